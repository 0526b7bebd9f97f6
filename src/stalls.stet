// Remembers which disks have run out their timeout and not answered since. A restart forgets them.
import ./scan { DiskId }

pub locked port Stalls = StalledDisks { has, add, remove, return_count }

pub type StalledDisks { ids: Set<DiskId>, returns: u64 }

pub fn StalledDisks.new() -> StalledDisks { StalledDisks { ids: Set(), returns: 0 } }

pub fn StalledDisks.has(self, id: DiskId) -> Bool { @ids.has(id) }

pub fn StalledDisks.add(edit self, id: DiskId) { _ = @ids.add(id) }

pub fn StalledDisks.remove(edit self, id: DiskId) {
  if @ids.swap_remove(id) { @returns += 1 }
}

// How many times a stalled disk has answered again.
pub fn StalledDisks.return_count(self) -> u64 { @returns }
