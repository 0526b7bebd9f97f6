// Remembers how each disk last answered its probe. A disk counts as working until it's seen not to.
import ./disk { Condition }
import ./scan { DiskId, max_disks }

pub locked port Health = DiskHealth {
  condition,
  see,
  begin_probe,
  note_answer,
  has_answered_since,
  blame_for_timeout,
}

type Seen {
  condition: Condition = :working,
  probed_since: MonotonicTime? = none,  // When the probe that's still waiting began.
  answered_at: MonotonicTime? = none,   // When a probe last got an answer.
  has_hung: Bool = false,               // Whether a call has timed out while probes got through.
}

pub type DiskHealth { disks: List<Seen> } where disks.size == max_disks

pub fn DiskHealth.new() -> DiskHealth { DiskHealth { disks: List.filled(max_disks, Seen {}) } }

pub fn DiskHealth.condition(self, id: DiskId) -> Condition { @disks[id - 1].condition }

// Returns whether that's a change.
pub fn DiskHealth.see(edit self, id: DiskId, condition: Condition) -> Bool {
  edit seen = @disks[id - 1]
  seen.probed_since = none
  replace(edit seen.condition, condition) != condition
}

pub fn DiskHealth.begin_probe(edit self, id: DiskId, now: MonotonicTime) {
  edit seen = @disks[id - 1]
  seen.probed_since = seen.probed_since else now
}

pub fn DiskHealth.note_answer(edit self, id: DiskId, now: MonotonicTime) {
  @disks[id - 1].answered_at = now
}

pub fn DiskHealth.has_answered_since(self, id: DiskId, since: MonotonicTime) -> Bool {
  @disks[id - 1].answered_at is some(at) and at > since
}

// Says whether a call that ran out its timeout shows that the whole disk has stalled. It does if a
// probe has been waiting since `overdue`. Otherwise the disk may only hang on one file, or on
// writes, and that's only news the first time.
pub fn DiskHealth.blame_for_timeout(edit self, id: DiskId, overdue: MonotonicTime) -> Bool {
  edit seen = @disks[id - 1]
  if seen.condition is :stalled or (seen.probed_since is some(since) and since <= overdue) {
    return true
  }

  not replace(edit seen.has_hung, true)
}
