// Decides when a disk that's out of service is safe to pull. Rounds and requests report here
// what they see of the scans. verdicts.stet remembers what follows from that, and is also told when
// a disk fails, stalls or is put back in service.
import tasks
import ./copies { Finding }
import ./disk { Fault, SimulatedDisk }
import ./forgotten { Search }
import ./health { Health }
import ./reconcile
import ./refusal { Refusal }
import ./rounds { Rounds, ShortScan }
import ./scan { DiskId, Label, Name }
import ./service
import ./storage { Storage }
import ./verdicts { Retirement, Sighting }

// ## Granting `retired`

// Returns the disks that the round may retire.
pub fn begin_round(disks: Storage) -> List<DiskId> {
  out = service.disks_out(disks)
  Retirement.begin_round(out)
  out
}

// Retires those of `out` that no scan needs, unless something has held them back meanwhile. A round
// that's cut short by a shutdown retires none.
pub fn finish_round(disks: Storage, out: [DiskId], search: Search, short: [ShortScan]) {
  needed = out.filter(id => {
    may_hide_scans = search.unlisted.has(id) and Health.condition(id) is :working
    may_hide_scans or short.any(scan => may_have_a_file(disks.disk(id), scan.name))
  })

  if tasks.is_canceled() { fail Refusal.busy }
  if Retirement.finish_round(needed) { Rounds.ask() }
}

fn may_have_a_file(disk: SimulatedDisk, name: Name) -> Bool {
  copies.has_any_file(disk, name) catch Fault(_) { true }
}

// ## Taking it back

// A disk that has a forgotten scan is needed until the round has moved that.
pub fn heed_search(disks: Storage, search: Search) { note_needed(disks, search.holders()) }

// A disk is needed if these findings show that a scan can't do without it. `members` are its set.
pub fn heed_findings(disks: Storage, confirmed: Label, members: [DiskId], findings: [Finding]) {
  // If the catalog has gone back, these may be the only copies of bytes that were confirmed.
  ahead = findings.filter(finding => reconcile.find_longer(confirmed, [finding]) is not none)
  note_needed(disks, ahead.map(finding => finding.disk))

  // A whole set is no news. If it has a disk that's out, a round has yet to move it, or couldn't.
  good = findings.filter(finding => reconcile.is_good(finding, confirmed)).map(each => each.disk)
  has_its_set = not members.is_empty() and members.all(id => good.has(id))
  if has_its_set or confirmed.contents.length == 0 { return }

  blank = findings.filter(finding => finding.prefix.length == 0).map(finding => finding.disk)
  holders = disks.all_disks().map(disk => disk.id).filter(id => not blank.has(id))
  sighting = Sighting { good, holders, required: disks.required_copies }
  if Retirement.note_copies(sighting, disks.is_for_patrol()) { Rounds.ask() }
}

fn note_needed(disks: Storage, ids: [DiskId]) {
  if Retirement.note_needed(ids, disks.is_for_patrol()) { Rounds.ask() }
}
