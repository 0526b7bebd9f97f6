// Decides which of the disks that are out of service are safe to pull. A restart forgets it all.
import ./scan { DiskId }

pub locked port Retirement = Verdicts {
  is_retired,
  begin_round,
  finish_round,
  note_fault,
  note_in_service,
}

// What one round of the patrol can say.
type Verdict {
  out: Set<DiskId> = Set(),     // These have been out of service ever since it began.
  needed: Set<DiskId> = Set(),  // It can't say that these are safe to pull.
}

fn Verdict.clears(self, id: DiskId) -> Bool { @out.has(id) and not @needed.has(id) }

// The round may have counted a copy on any disk that it doesn't have as out.
fn Verdict.note_fault(edit self, id: DiskId) {
  if not @out.has(id) { @needed.add_all(@out) }
}

// `running` has no disks between rounds.
pub type Verdicts { last: Verdict, running: Verdict }

pub fn Verdicts.new() -> Verdicts { Verdicts { last: Verdict {}, running: Verdict {} } }

pub fn Verdicts.is_retired(self, id: DiskId) -> Bool { @last.clears(id) }

pub fn Verdicts.begin_round(edit self, out: [DiskId]) { @running = Verdict { out: Set.of(out) } }

// `needed` are the disks that may have a file of a scan which the round left short.
pub fn Verdicts.finish_round(edit self, needed: [DiskId]) {
  @running.needed.extend(needed)
  @last = replace(edit @running, Verdict {})
}

// The disk has been seen to fail or stall.
pub fn Verdicts.note_fault(edit self, id: DiskId) {
  @last.note_fault(id)
  @running.note_fault(id)
}

pub fn Verdicts.note_in_service(edit self, id: DiskId) {
  _ = @last.out.swap_remove(id)
  _ = @running.out.swap_remove(id)
}
