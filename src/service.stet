// Takes disks out of service, and puts them back. The catalog remembers which are out, and the
// patrol moves the scans.
import ./catalog
import ./retirement { Retirement }
import ./rounds { Rounds }
import ./scan { DiskId }
import ./storage { Storage }

pub fn take_disk_out(disks: Storage, id: DiskId) {
  // A RETURN that was refused may have been saved all the same.
  if not catalog.out_of_service().has(id) { Retirement.note_in_service(id) }
  catalog.take_out_of_service(id, disks.disk_count)
  Rounds.ask()
}

pub fn put_disk_back(id: DiskId) {
  catalog.put_in_service(id)
  Retirement.note_in_service(id)
  Rounds.ask()
}

// A restart may have come before the scans had moved.
pub fn resume(disks: Storage) {
  if catalog.out_of_service().any(id => id <= disks.disk_count) { Rounds.ask() }
}
