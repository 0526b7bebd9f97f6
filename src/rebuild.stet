// Fills a new catalog from the labels on the disks, so that losing the catalog loses no scan.
import ./catalog
import ./copies
import ./disk { Fault, SimulatedDisk }
import ./reconcile
import ./scan { DiskId, Label, Name }
import ./storage { Storage }

// Keeps each change to the catalog small.
const batch_size = 1000

pub type CannotRebuild = disk_fault(Fault) | no_label(Name) | unexplained_copy(Name, DiskId)

pub CannotRebuild is Shown {
  fn text(self) -> LogLine {
    match self {
      :disk_fault(fault) => "can't rebuild the catalog until every disk answers: {fault}"
      :no_label(name) =>
        "can't rebuild the catalog: scan {name} has bytes, but no label on any disk"
      :unexplained_copy(name, disk) =>
        "can't rebuild the catalog: scan {name} has bytes on disk {disk} that no label accounts for"
    }
  }
}

// This has to finish before any station is served. If it's cut short, the next start does it again.
pub fn rebuild_if_needed(disks: Storage) {
  if catalog.is_complete() { return }

  // Any disk might be the only one with a scan's newest version, so none can be left out.
  labels = newest_labels(disks) catch Fault(fault) { fail CannotRebuild.disk_fault(fault) }
  entries = labels.map((name, label) => (name, label))
  for batch in entries.chunks(batch_size) { catalog.add_missing(batch) }

  catalog.mark_complete()
  if not labels.is_empty() { Log.line("rebuilt the catalog, with {labels.size} scans") }
}

// No label that has been read loses to an older one, or to a shorter one of its own generation.
spec fn has_newest(labels: Map<Name, Label>) -> Bool {
  every copies.read_label(_, name) returned found {
    if found is some(label) {
      labels.get(name) is some(best)
        and (best.generation > label.generation
          or (best.generation == label.generation
            and best.contents.length >= label.contents.length))
    }
  }
}

// Returns each scan's newest label, and the copies that have bytes but no label.
fn read_labels(disks: Storage) -> (Map<Name, Label>, List<(Name, DiskId)>) {
  claim if succeeds { has_newest(result.0) }

  var newest = Map<Name, Label>(), unlabeled = List<(Name, DiskId)>()
  for disk in disks.all_possible_disks() {
    invariant has_newest(newest)

    for name in copies.list_scans(disk) {
      label = copies.read_label(disk, name) else {
        if copies.has_bytes(disk, name) { unlabeled.push((name, disk.id)) }
        continue
      }

      edit best = newest.get_or_insert(name, label)
      if reconcile.outranks(label, best) { best = label }
    }
  }

  (newest, unlabeled)
}

fn newest_labels(disks: Storage) -> Map<Name, Label> {
  (newest, unlabeled) = read_labels(disks)

  // A copy that has lost its label may be the newest, and a recovery would overwrite it.
  for (name, id) in unlabeled {
    label = newest.get(name) else fail CannotRebuild.no_label(name)
    if not accounts_for(disks.all_possible_disks(), name, label, disks.disk(id)) {
      fail CannotRebuild.unexplained_copy(name, id)
    }
  }

  newest
}

// Whether the version with this label begins with all the bytes of the copy on `disk`.
pub fn accounts_for(disks: [SimulatedDisk], name: Name, label: Label, disk: SimulatedDisk) -> Bool {
  // Reading one more byte shows whether the copy is longer.
  found = copies.inspect(disk, name, label.contents.length + 1).finding.prefix
  if found == label.contents { return true }
  for other in disks {
    finding = copies.inspect(other, name, found.length).finding
    if finding.label == label and finding.prefix == found { return true }
  }

  false
}
