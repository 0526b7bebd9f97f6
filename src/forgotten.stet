// Takes up a scan that's on the disks, but that the catalog has forgotten. Only its labels say what
// was confirmed, so its files are left alone while they may be hiding a newer version.
import tasks
import ./catalog
import ./copies
import ./disk { Fault, SimulatedDisk }
import ./labels { Doubt }
import ./reconcile
import ./recovery
import ./refusal { Refusal }
import ./scan { DiskId, Label, Name }
import ./storage { Storage }

pub type LeftAlone = disks_away(Size) | in_doubt(Doubt)

pub LeftAlone is Shown {
  fn text(self) -> LogLine {
    match self {
      :disks_away(count) => "it isn't in the catalog, and {count} disks don't answer"
      :in_doubt(:no_label) => "it isn't in the catalog, and has no label on any disk that answers"
      :in_doubt(:unexplained_copy(disk)) =>
        "it isn't in the catalog, and has bytes on disk {disk} that no label accounts for"
    }
  }
}

// The scans that have a file on a disk, but no record. A disk that stops answering keeps its list,
// since it may have the only copy of one.
pub type Search {
  by_disk: Map<DiskId, Set<Name>> = Map(),
  pub readonly unlisted: List<DiskId> = [],  // These didn't answer the last time.
}

pub fn Search.new() -> Search { Search {} }

pub fn Search.update(edit self, disks: Storage) {
  @unlisted.clear()
  for (id, listed) in take tasks.map(disks.all_disks(), disk => (disk.id, try_to_list(disk))) {
    if take listed is some(names) { @by_disk[id] = names } else { @unlisted.push(id) }
  }

  for _, edit names in @by_disk { names.retain(name => catalog.find(name) is none) }
}

pub fn Search.names(self) -> Set<Name> {
  var all = Set<Name>()
  for _, names in @by_disk { all.add_all(names) }

  all
}

pub fn Search.holders(self) -> List<DiskId> {
  @by_disk.filter_map((id, names) => if names.is_empty() { none } else { id })
}

fn try_to_list(disk: SimulatedDisk) -> Set<Name>? {
  copies.list_scans(disk) catch Fault(fault) {
    Log.line("the patrol couldn't look for forgotten scans: {fault}")
    return none
  }
}

// A scan is forgotten if it has no record, or one that has confirmed nothing, which a take-up
// that's cut short may leave. A record that has only missed some changes is out of date, and any
// recovery mends that.
pub fn is_forgotten(name: Name) -> Bool {
  catalog.find(name) is not some(record) or record.confirmed.generation == 0
}

// Gives the scan a record and a full set of copies. The caller must have the scan's turn.
pub fn take_up(disks: Storage, name: Name) {
  // Nothing is recorded or written except on the word of the newest label.
  claim before catalog.add_finished(_, label) { is_safe_to_keep(disks, name, label) }
  claim before recovery.recover(_, _, _, found) {
    found is some(label) and is_safe_to_keep(disks, name, label)
  }

  seen = labels.read_one(disks, name)

  // A whole set of disks could have all of the newest labels.
  if seen.disks_away >= disks.required_copies { fail LeftAlone.disks_away(seen.disks_away) }

  // A first OPEN that was refused leaves a record, and may leave no label.
  newest =
    seen.newest.get(name) else catalog.find(name)?.confirmed else fail LeftAlone.in_doubt(:no_label)

  if newest.is_finished {
    inspections = storage.inspect_all(disks.all_disks(), name, newest)
    if not inspections.any(each => reconcile.is_good(each.finding, newest)) {
      fail Refusal.no_good_copy
    }

    catalog.add_finished(name, newest)
  } else {
    for (_, id) in seen.unlabeled {
      if seen.doubt_about(disks.disk(id), name, newest) is some(doubt) {
        fail LeftAlone.in_doubt(doubt)
      }
    }
  }

  _ = recovery.recover(disks, name, found: newest)
}

spec fn is_safe_to_keep(disks: Storage, name: Name, label: Label) -> Bool {
  any labels.read_one(_, asked) returned seen {
    asked == name
      and seen.disks_away < disks.required_copies
      and (seen.newest.get(name) is none or seen.newest.get(name) == label)
  }
}
