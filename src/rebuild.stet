// Fills a new catalog from the labels on the disks, so that losing the catalog loses no scan.
import ./catalog
import ./copies
import ./disk { Fault }
import ./reconcile
import ./scan { Label, Name }
import ./storage { Storage }

// Keeps each change to the catalog small.
const batch_size = 1000

pub type CannotRebuild = disk_fault(Fault) | no_label(Name)

pub CannotRebuild is Shown {
  fn text(self) -> LogLine {
    match self {
      :disk_fault(fault) => "can't rebuild the catalog until every disk answers: {fault}"
      :no_label(name) =>
        "can't rebuild the catalog: scan {name} has bytes, but no label on any disk"
    }
  }
}

// This has to finish before any station is served. If it's cut short, the next start does it again.
pub fn rebuild_if_needed(disks: Storage) {
  if catalog.is_complete() { return }

  // Any disk might be the only one with a scan's newest version, so none can be left out.
  labels = newest_labels(disks) catch Fault(fault) { fail CannotRebuild.disk_fault(fault) }
  entries = labels.map((name, label) => (name, label))
  for batch in entries.chunks(batch_size) { catalog.add_missing(batch) }

  catalog.mark_complete()
  if not labels.is_empty() { Log.line("rebuilt the catalog, with {labels.size} scans") }
}

fn newest_labels(disks: Storage) -> Map<Name, Label> {
  var newest = Map<Name, Label>(), with_bytes = Set<Name>()
  for disk in disks.all_disks() {
    for name in copies.list_scans(disk) {
      label = copies.read_label(disk, name) else {
        if copies.has_bytes(disk, name) { with_bytes.add(name) }
        continue
      }

      edit best = newest.get_or_insert(name, label)
      if reconcile.outranks(label, best) { best = label }
    }
  }

  // Without a record, these would be taken for new scans and overwritten.
  for name in with_bytes {
    if not newest.has(name) { fail CannotRebuild.no_label(name) }
  }

  newest
}
