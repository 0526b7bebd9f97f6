// Remembers how each disk has been answering. A disk counts as working until it's seen not to, and
// a restart forgets it all.
import tasks
import ./disk { Condition }
import ./scan { DiskCount, DiskId, max_disks }

pub locked port Health = DiskHealth {
  condition,
  is_left_out,
  has_stalled,
  is_in_doubt,
  return_count,
  begin_probe,
  end_probe,
  note_timeout,
  end_doubt,
}

// A stall lasts from when a call runs out its timeout until the disk next answers a probe, and
// requests go on without the disk meanwhile. It may be the whole disk that hangs, or only one file,
// or writes. The patrol and HEALTH each have to guess which, and a mistake costs them differently.
type Stall {
  // The patrol would leave a scan unrepaired if it wrongly went on without the disk. So it waits
  // for the next probe unless it's sure.
  is_in_doubt: Bool = true,
  // HEALTH says `stalled`, and that made a round due. A round too many costs little, so this takes
  // less evidence.
  is_reported: Bool = false,
}

type Seen {
  has_failed: Bool = false,  // Whether the last probe that was answered got an error.
  stall: Stall? = none,
  probed_since: MonotonicTime? = none,  // When the probe that's still waiting began.
  answered_at: MonotonicTime? = none,   // When a probe last got an answer.
  has_hung: Bool = false,               // Whether a call has timed out while probes got through.
}

fn Seen.condition(self) -> Condition {
  if @stall is some(stall) and stall.is_reported { return :stalled }
  if @has_failed { :failed } else { :working }
}

pub fn probe_interval(timeout: Duration) -> Duration { timeout / 2 }

// Whether no probe was answered while a call ran out its timeout. Then the whole disk has stalled.
fn Seen.was_silent(self, now: MonotonicTime, timeout: Duration) -> Bool {
  @answered_at is not some(at) or at <= now - timeout
}

// Whether a probe seems to be hanging too. That also covers a disk which stalled during the call.
fn Seen.has_overdue_probe(self, now: MonotonicTime, timeout: Duration) -> Bool {
  @probed_since is some(since) and since <= now - probe_interval(timeout) / 2
}

pub type DiskHealth { disks: List<Seen>, disk_count: DiskCount, returns: u64 = 0 }
  where disks.size == max_disks

const doubt_ended = tasks.Notify.new()

pub fn DiskHealth.new(disk_count: DiskCount) -> DiskHealth {
  DiskHealth { disks: List.filled(max_disks, Seen {}), disk_count }
}

pub fn DiskHealth.condition(self, id: DiskId) -> Condition { @disks[id - 1].condition() }

// A disk that --disks leaves out is only probed once a call has met a fault, and causes no rounds.
pub fn DiskHealth.is_left_out(self, id: DiskId) -> Bool { id > @disk_count }

pub fn DiskHealth.has_stalled(self, id: DiskId) -> Bool { @disks[id - 1].stall is not none }

pub fn DiskHealth.is_in_doubt(self, id: DiskId) -> Bool {
  @disks[id - 1].stall is some(stall) and stall.is_in_doubt
}

// How many stalls have ended.
pub fn DiskHealth.return_count(self) -> u64 { @returns }

pub fn DiskHealth.begin_probe(edit self, id: DiskId, now: MonotonicTime) {
  edit seen = @disks[id - 1]
  seen.probed_since = seen.probed_since else now
}

// Returns whether the disk's condition has changed. An error is an answer too, and ends a stall.
pub fn DiskHealth.end_probe(edit self, id: DiskId, found: Condition, now: MonotonicTime) -> Bool {
  before = @condition(id)
  @disks[id - 1].probed_since = none
  if found is :stalled { @report_stall(id) } else { @note_answer(id, found is :failed, now) }

  found != before
}

fn DiskHealth.note_answer(edit self, id: DiskId, is_error: Bool, now: MonotonicTime) {
  @end_doubt(id)
  edit seen = @disks[id - 1]
  seen.has_failed = is_error
  seen.answered_at = now
  if seen.stall.take() is not none { @returns += 1 }
}

// A call has run out its timeout. Returns whether the disk's condition has changed.
pub fn DiskHealth.note_timeout(
  edit self,
  id: DiskId,
  now: MonotonicTime,
  timeout: Duration,
) -> Bool {
  @disks[id - 1].stall = @disks[id - 1].stall else Stall {}

  // The silence of a disk that nobody was probing proves nothing.
  if @disks[id - 1].was_silent(now, timeout) and not @is_left_out(id) { @end_doubt(id) }
  if @condition(id) is :stalled { return false }

  // A disk that still answers probes is only reported the first time. Otherwise each round that met
  // its hang would cause another.
  edit seen = @disks[id - 1]
  if not seen.has_overdue_probe(now, timeout) {
    if seen.has_hung { return false }
    seen.has_hung = true
  }

  @report_stall(id)
  true
}

fn DiskHealth.report_stall(edit self, id: DiskId) {
  edit seen = @disks[id - 1]
  seen.stall = Stall { ..(seen.stall else Stall {}), is_reported: true }
}

pub fn DiskHealth.end_doubt(edit self, id: DiskId) {
  if edit @disks[id - 1].stall is some(stall) and stall.is_in_doubt {
    stall.is_in_doubt = false
    doubt_ended.wake_all()
  }
}

// Waits until a probe has shown whether the whole disk has stalled. It has if none is answered
// within `timeout`.
pub fn wait_out_doubt(id: DiskId, timeout: Duration) {
  if not doubt_ended.wait_until(timeout, () => not Health.is_in_doubt(id)) { Health.end_doubt(id) }
}
