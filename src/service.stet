// Takes disks out of service, and puts them back. The catalog remembers which are out, the
// patrol moves the scans, and retirement.stet decides when a disk is safe to pull.
import ./catalog
import ./rounds { Rounds }
import ./scan { DiskId }
import ./storage { Storage }
import ./verdicts { Retirement }

pub fn take_disk_out(disks: Storage, id: DiskId) {
  // A RETURN that was refused may have been saved all the same.
  if not catalog.out_of_service().has(id) { Retirement.note_in_service(id) }
  catalog.take_out_of_service(id, disks.disk_count)
  Rounds.ask()
}

pub fn put_disk_back(id: DiskId) {
  catalog.put_in_service(id)
  Retirement.note_in_service(id)
  Rounds.ask()
}

// The disks that are out of service, apart from any that --disks leaves out.
pub fn disks_out(disks: Storage) -> List<DiskId> {
  catalog.out_of_service().filter(id => id <= disks.disk_count)
}

// A restart may have come before the scans had moved.
pub fn ask_for_round_if_any_is_out(disks: Storage) {
  if not disks_out(disks).is_empty() { Rounds.ask() }
}
