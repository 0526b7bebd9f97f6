// Remembers which disks have run out their timeout and not answered since. A restart forgets them.
import tasks
import ./scan { DiskId }

pub locked port Stalls = StalledDisks { has, is_in_doubt, add, confirm, remove, return_count }

pub type StalledDisks {
  ids: Set<DiskId>,
  // These may only hang on one file, or on writes. Their next probe will tell.
  in_doubt: Set<DiskId> = Set(),
  returns: u64,
}

const doubt_ended = tasks.Notify.new()

pub fn StalledDisks.new() -> StalledDisks { StalledDisks { ids: Set(), returns: 0 } }

pub fn StalledDisks.has(self, id: DiskId) -> Bool { @ids.has(id) }

pub fn StalledDisks.is_in_doubt(self, id: DiskId) -> Bool { @in_doubt.has(id) }

pub fn StalledDisks.add(edit self, id: DiskId) {
  if @ids.add(id) { _ = @in_doubt.add(id) }
}

// The disk has stalled altogether.
pub fn StalledDisks.confirm(edit self, id: DiskId) { @end_doubt(id) }

pub fn StalledDisks.remove(edit self, id: DiskId) {
  if @ids.swap_remove(id) { @returns += 1 }
  @end_doubt(id)
}

fn StalledDisks.end_doubt(edit self, id: DiskId) {
  if @in_doubt.swap_remove(id) { doubt_ended.wake_all() }
}

// How many times a stalled disk has answered again.
pub fn StalledDisks.return_count(self) -> u64 { @returns }

// Waits until a probe has shown whether the disk has stalled altogether. It has if none is answered
// within `timeout`.
pub fn wait_out_doubt(id: DiskId, timeout: Duration) {
  if not doubt_ended.wait_until(timeout, () => not Stalls.is_in_doubt(id)) { Stalls.confirm(id) }
}
