// Takes disks out of service, and puts them back. The catalog remembers which are out, and the
// patrol moves the scans.
import ./catalog
import ./copies { Finding }
import ./reconcile
import ./retirement { Retirement, Sighting }
import ./rounds { Rounds }
import ./scan { DiskId, Label }
import ./storage { Storage }

pub fn take_disk_out(disks: Storage, id: DiskId) {
  // A RETURN that was refused may have been saved all the same.
  if not catalog.out_of_service().has(id) { Retirement.note_in_service(id) }
  catalog.take_out_of_service(id, disks.disk_count)
  Rounds.ask()
}

pub fn put_disk_back(id: DiskId) {
  catalog.put_in_service(id)
  Retirement.note_in_service(id)
  Rounds.ask()
}

// Takes back `retired` from any disk that a survey shows to be needed. `members` are the scan's
// set.
pub fn heed_survey(disks: Storage, confirmed: Label, members: [DiskId], findings: [Finding]) {
  // If the catalog has gone back, these may be the only copies of bytes that were confirmed.
  ahead = findings.filter(finding => reconcile.find_longer(confirmed, [finding]) is not none)
  heed_copies(disks, good: [], holders: ahead.map(finding => finding.disk))

  // A whole set is no news. If it has a disk that's out, a round has yet to move it, or couldn't.
  good = findings.filter(finding => reconcile.is_good(finding, confirmed)).map(each => each.disk)
  has_its_set = not members.is_empty() and members.all(id => good.has(id))
  if has_its_set or confirmed.contents.length == 0 { return }

  blank = findings.filter(finding => finding.prefix.length == 0).map(finding => finding.disk)
  heed_copies(
    disks,
    good,
    holders: disks.all_disks().map(disk => disk.id).filter(id => not blank.has(id)),
  )
}

pub fn heed_copies(disks: Storage, take good: List<DiskId>, take holders: List<DiskId>) {
  sighting = Sighting { good, holders, required: disks.required_copies }
  if Retirement.note_copies(sighting, disks.is_for_patrol()) { Rounds.ask() }
}

// A restart may have come before the scans had moved.
pub fn ask_for_round_if_any_is_out(disks: Storage) {
  if catalog.out_of_service().any(id => id <= disks.disk_count) { Rounds.ask() }
}
