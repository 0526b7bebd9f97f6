// Fills a new catalog from the labels on the disks, so that losing the catalog loses no scan.
import ./catalog
import ./disk { Fault }
import ./labels { Doubt }
import ./scan { Label, Name }
import ./storage { Storage }

// Keeps each change to the catalog small.
const batch_size = 1000

pub type CannotRebuild = disk_fault(Fault) | in_doubt(Name, Doubt)

pub CannotRebuild is Shown {
  fn text(self) -> LogLine {
    match self {
      :disk_fault(fault) => "can't rebuild the catalog until every disk answers: {fault}"
      :in_doubt(name, :no_label) =>
        "can't rebuild the catalog: scan {name} has bytes, but no label on any disk"
      :in_doubt(name, :unexplained_copy(disk)) =>
        "can't rebuild the catalog: scan {name} has bytes on disk {disk} that no label accounts for"
    }
  }
}

// This has to finish before any station is served. If it's cut short, the next start does it again.
pub fn rebuild_if_needed(disks: Storage) {
  if catalog.is_complete() { return }

  newest = newest_labels(disks) catch Fault(fault) { fail CannotRebuild.disk_fault(fault) }
  entries = newest.map((name, label) => (name, label))
  for batch in entries.chunks(batch_size) { catalog.add_missing(batch) }

  catalog.mark_complete()
  if not newest.is_empty() { Log.line("rebuilt the catalog, with {newest.size} scans") }
}

fn newest_labels(disks: Storage) -> Map<Name, Label> {
  found = labels.read_all(disks)
  for (name, id) in found.unlabeled {
    if found.doubt_about(disks.disk(id), name, found.newest.get(name)) is some(doubt) {
      fail CannotRebuild.in_doubt(name, doubt)
    }
  }

  found.newest
}
