// Takes up a scan that's on the disks, but that the catalog has forgotten. Only its labels say what
// was confirmed, so its files are left alone while they may be hiding a newer version.
import tasks
import ./catalog
import ./copies
import ./disk { Fault, SimulatedDisk }
import ./rebuild
import ./reconcile
import ./recovery
import ./refusal { Refusal }
import ./scan { DiskId, Label, Name }
import ./storage { Storage }

pub type LeftAlone = disks_away(Size) | no_label | unexplained_copy(DiskId)

pub LeftAlone is Shown {
  fn text(self) -> LogLine {
    match self {
      :disks_away(count) => "it isn't in the catalog, and {count} disks don't answer"
      :no_label => "it isn't in the catalog, and has no label on any disk that answers"
      :unexplained_copy(disk) =>
        "it isn't in the catalog, and has bytes on disk {disk} that no label accounts for"
    }
  }
}

// The scans that have a file on a disk, but no record. A disk that stops answering keeps its list,
// since it may have the only copy of one.
pub type Search {
  by_disk: Map<DiskId, Set<Name>> = Map(),
  pub readonly unlisted: List<DiskId> = [],  // These didn't answer the last time.
}

pub fn Search.new() -> Search { Search {} }

pub fn Search.update(edit self, disks: Storage) {
  @unlisted.clear()
  for (id, listed) in take tasks.map(disks.all_disks(), disk => (disk.id, try_to_list(disk))) {
    if take listed is some(names) { @by_disk[id] = names } else { @unlisted.push(id) }
  }

  for _, edit names in @by_disk { names.retain(name => catalog.find(name) is none) }
}

pub fn Search.names(self) -> Set<Name> {
  var all = Set<Name>()
  for _, names in @by_disk { all.add_all(names) }

  all
}

pub fn Search.holders(self) -> List<DiskId> {
  @by_disk.filter_map((id, names) => if names.is_empty() { none } else { id })
}

fn try_to_list(disk: SimulatedDisk) -> Set<Name>? {
  copies.list_scans(disk) catch Fault(fault) {
    Log.line("the patrol couldn't look for forgotten scans: {fault}")
    return none
  }
}

// A take-up that's cut short may leave a record that has confirmed nothing.
pub fn is_forgotten(name: Name) -> Bool {
  catalog.find(name) is not some(record) or record.confirmed.generation == 0
}

// Gives the scan a record and a full set of copies. The caller must have the scan's turn.
pub fn take_up(disks: Storage, name: Name) {
  // Nothing is recorded or written except on the word of the newest label.
  claim before catalog.add_finished(_, label) { is_safe_to_keep(disks, name, label) }
  claim before recovery.recover(_, _, _, found) {
    found is some(label) and is_safe_to_keep(disks, name, label)
  }

  labels = read_labels(disks, name)

  // A whole set of disks could have all of the newest labels.
  if labels.disks_away >= disks.required_copies { fail LeftAlone.disks_away(labels.disks_away) }

  // A first OPEN that was refused leaves a record, and may leave no label.
  newest = labels.newest else catalog.find(name)?.confirmed else fail LeftAlone.no_label

  if newest.is_finished {
    inspections = storage.inspect_all(disks.all_disks(), name, newest)
    if not inspections.any(each => reconcile.is_good(each.finding, newest)) {
      fail Refusal.no_good_copy
    }

    catalog.add_finished(name, newest)
  } else {
    // As in a rebuild, a copy that has lost its label may be the newest.
    for disk in labels.unlabeled {
      if not rebuild.accounts_for(labels.answering, name, newest, disk) {
        fail LeftAlone.unexplained_copy(disk.id)
      }
    }
  }

  _ = recovery.recover(disks, name, found: newest)
}

spec fn is_safe_to_keep(disks: Storage, name: Name, label: Label) -> Bool {
  any read_labels(_, asked) returned labels {
    asked == name
      and labels.disks_away < disks.required_copies
      and (labels.newest is none or labels.newest == label)
  }
}

// No label of the scan that has been read is newer than this, or longer in the same generation.
spec fn is_newest(name: Name, best: Label?) -> Bool {
  every copies.read_label(_, asked) returned found {
    if asked == name and found is some(label) {
      best is some(newest)
        and (newest.generation > label.generation
          or (newest.generation == label.generation
            and newest.contents.length >= label.contents.length))
    }
  }
}

type Labels {
  newest: Label? = none,
  answering: List<SimulatedDisk> = [],
  unlabeled: List<SimulatedDisk> = [],  // Those that have bytes, but no label.
  disks_away: Size = 0,
}

// These aren't checked against their bytes, since a damaged copy's label still says what was there.
// A disk that --disks leaves out may have the newest.
fn read_labels(disks: Storage, name: Name) -> Labels {
  claim if succeeds { is_newest(name, result.newest) }

  var labels = Labels {}
  for disk in disks.all_possible_disks() {
    {
      if copies.read_label(disk, name) is some(label) {
        if labels.newest is not some(best) or reconcile.outranks(label, best) {
          labels.newest = label
        }
      } else if copies.has_bytes(disk, name) {
        labels.unlabeled.push(disk)
      }

      labels.answering.push(disk)
    } catch Fault(fault) {
      Log.line("scan {name}: {fault}")
      labels.disks_away += 1
    }
  }

  labels
}
