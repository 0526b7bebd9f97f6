// Remembers which disks are `retired`, until a restart. retirement.stet says what counts for that.
import ./scan { DiskCount, DiskId }

pub locked port Retirement = Verdicts {
  is_retired,
  begin_round,
  finish_round,
  note_fault,
  note_needed,
  note_copies,
  note_in_service,
}

// What has just been seen of one scan.
pub data Sighting {
  good: List<DiskId>,     // These have all of it.
  holders: List<DiskId>,  // These have some of it, or didn't say.
  required: DiskCount,
}

// What one round of the patrol can say.
type Verdict {
  out: Set<DiskId> = Set(),     // These have been out of service ever since it began.
  needed: Set<DiskId> = Set(),  // It can't say that these are safe to pull.
}

fn Verdict.clears(self, id: DiskId) -> Bool { @out.has(id) and not @needed.has(id) }

// The round may have counted a copy on any disk that it doesn't have as out.
fn Verdict.note_fault(edit self, id: DiskId) {
  if not @out.has(id) { @needed.add_all(@out) }
}

// Returns whether that takes back a disk that was clear.
fn Verdict.note_needed(edit self, ids: [DiskId]) -> Bool {
  was_clear = ids.any(id => @clears(id))
  @needed.extend(ids)
  was_clear
}

fn Verdict.note_copies(edit self, sighting: Sighting) -> Bool {
  if sighting.good.count(id => not @out.has(id)) >= sighting.required { return false }
  @note_needed(sighting.holders)
}

// `running` has no disks between rounds.
pub type Verdicts { last: Verdict, running: Verdict }

pub fn Verdicts.new() -> Verdicts {
  claim every id: DiskId { result.holds_back(id) }

  Verdicts { last: Verdict {}, running: Verdict {} }
}

pub fn Verdicts.is_retired(self, id: DiskId) -> Bool { @last.clears(id) }

// Whether the running round could still end by retiring this disk.
spec fn Verdicts.may_retire(self, id: DiskId) -> Bool { @running.clears(id) }

spec fn Verdicts.holds_back(self, id: DiskId) -> Bool {
  not @is_retired(id) and not @may_retire(id)
}

// No disk has come any closer to being retired.
spec fn Verdicts.frees_nothing(self, before: Verdicts) -> Bool {
  every id: DiskId {
    (if @is_retired(id) { before.is_retired(id) }) and if @may_retire(id) { before.may_retire(id) }
  }
}

pub fn Verdicts.begin_round(edit self, out: [DiskId]) {
  claim every id: DiskId {
    @is_retired(id) == (old self).is_retired(id) and @may_retire(id) == out.has(id)
  }

  @running = Verdict { out: Set.of(out) }
}

// `needed` are the disks that may have a file of a scan which the round left short. Returns
// whether a disk is only held up by what happened meanwhile, so that another round may clear it.
pub fn Verdicts.finish_round(edit self, needed: [DiskId]) -> Bool {
  claim every id: DiskId {
    @is_retired(id) == ((old self).may_retire(id) and not needed.has(id)) and not @may_retire(id)
  }

  is_unsettled = @running.out.any(id => @running.needed.has(id) and not needed.has(id))
  @running.needed.extend(needed)
  @last = replace(edit @running, Verdict {})
  is_unsettled
}

// The disk has been seen to fail or stall.
pub fn Verdicts.note_fault(edit self, id: DiskId) {
  claim @frees_nothing(old self)

  // A round that may have counted on it retires no disk.
  claim if not (old @last).out.has(id) {
    every other: DiskId { not @is_retired(other) }
  }

  claim if not (old @running).out.has(id) {
    every other: DiskId { not @may_retire(other) }
  }

  @last.note_fault(id)
  @running.note_fault(id)
}

// These disks may have the only copy of something. Returns whether that calls for another round.
// What the running round sees for itself doesn't, as it goes on to repair the scan, or to report
// it.
pub fn Verdicts.note_needed(edit self, ids: [DiskId], is_by_patrol: Bool) -> Bool {
  claim @frees_nothing(old self)
  claim every id in ids {
    not @is_retired(id) and (is_by_patrol or not @may_retire(id))
  }

  was_retired = @last.note_needed(ids)
  if is_by_patrol { return false }

  _ = @running.note_needed(ids)
  was_retired
}

// The same for a scan's holders, if it has too few good copies on the disks in service.
pub fn Verdicts.note_copies(edit self, sighting: Sighting, is_by_patrol: Bool) -> Bool {
  claim @frees_nothing(old self)

  // No disk is safe to pull while it may hold a scan that has too few good copies without it.
  claim every id in sighting.holders {
    if sighting.good.count(other => other != id) < sighting.required {
      not @is_retired(id) and (is_by_patrol or not @may_retire(id))
    }
  }

  was_retired = @last.note_copies(sighting)
  if is_by_patrol { return false }

  _ = @running.note_copies(sighting)
  was_retired
}

pub fn Verdicts.note_in_service(edit self, id: DiskId) {
  claim @frees_nothing(old self) and @holds_back(id)
  claim not @last.out.has(id) and not @running.out.has(id)

  _ = @last.out.swap_remove(id)
  _ = @running.out.swap_remove(id)
}
