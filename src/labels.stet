// Finds a scan's newest version when the catalog has no record of it, and only its labels say what
// was confirmed. A rebuild does that for every scan, and the patrol for one that's forgotten.
import ./copies
import ./disk { Fault, SimulatedDisk }
import ./reconcile
import ./scan { DiskId, Label, Name }
import ./storage { Storage }

// These aren't checked against their bytes, since a damaged copy's label still says what was there.
// They're from the disks that --disks leaves out too, since one of those may have the newest.
pub type Labels {
  pub readonly newest: Map<Name, Label> = Map(),
  pub readonly unlabeled: List<(Name, DiskId)> = [],  // The copies that have bytes, but no label.
  answering: List<SimulatedDisk> = [],
  pub readonly disks_away: Size = 0,
}

// No label that has been read loses to an older one, or to a shorter one of its own generation.
spec fn has_newest(newest: Map<Name, Label>) -> Bool {
  every copies.read_label(_, name) returned found {
    if found is some(label) {
      newest.get(name) is some(best)
        and (best.generation > label.generation
          or (best.generation == label.generation
            and best.contents.length >= label.contents.length))
    }
  }
}

// Any disk might be the only one with some scan's newest version, so this fails if one does.
pub fn read_all(disks: Storage) -> Labels {
  claim if succeeds { has_newest(result.newest) }

  var labels = Labels { answering: disks.all_possible_disks() }
  for disk in disks.all_possible_disks() {
    invariant has_newest(labels.newest)

    for name in copies.list_scans(disk) { labels.read_copy(disk, name) }
  }

  labels
}

// Reads one scan's labels, and counts the disks that don't answer.
pub fn read_one(disks: Storage, name: Name) -> Labels {
  claim if succeeds { has_newest(result.newest) }

  var labels = Labels {}
  for disk in disks.all_possible_disks() {
    labels.read_copy(disk, name) catch Fault(fault) {
      Log.line("scan {name}: {fault}")
      labels.disks_away += 1
      continue
    }

    labels.answering.push(disk)
  }

  labels
}

fn Labels.read_copy(edit self, disk: SimulatedDisk, name: Name) {
  if copies.read_label(disk, name) is some(label) {
    edit best = @newest.get_or_insert(name, label)
    if reconcile.outranks(label, best) { best = label }
  } else if copies.has_bytes(disk, name) {
    @unlabeled.push((name, disk.id))
  }
}

// Why the labels can't say which version of a scan is the newest.
pub type Doubt = no_label | unexplained_copy(DiskId)

// A copy that has lost its label may be the newest, and a recovery would overwrite it. So the one
// on `disk` is in doubt unless the version with the label `newest` begins with all of its bytes.
pub fn Labels.doubt_about(self, disk: SimulatedDisk, name: Name, newest: Label?) -> Doubt? {
  label = newest else return :no_label

  // Reading one more byte shows whether the copy is longer.
  found = copies.inspect(disk, name, label.contents.length + 1).finding.prefix
  if found == label.contents { return none }
  for other in @answering {
    finding = copies.inspect(other, name, found.length).finding
    if finding.label == label and finding.prefix == found { return none }
  }

  :unexplained_copy(disk.id)
}
