// All of the server's disks, and how many of them have to hold a piece.
import tasks
import ./copies { Inspection }
import ./disk { Fault, SimulatedDisk }
import ./scan { DiskCount, DiskId, Label, Name, max_disks }

pub type Storage {
  folder: Path,
  disk_timeout: Duration,
  pub readonly disk_count: DiskCount,
  pub readonly required_copies: DiskCount,
}

pub fn Storage.new(
  folder: Path,
  disk_timeout: Duration,
  disk_count: DiskCount,
  required_copies: DiskCount,
) -> Storage {
  claim result.required_copies == required_copies

  Storage { folder, disk_timeout, disk_count, required_copies }
}

pub fn Storage.disk(self, id: DiskId) -> SimulatedDisk { SimulatedDisk(@folder, id, @disk_timeout) }

pub fn Storage.all_disks(self) -> List<SimulatedDisk> {
  List.filled_by(@disk_count, index => @disk(index + 1))
}

// Also has the disks that an earlier run may have used, with a larger --disks. One that was never
// used looks blank.
pub fn Storage.all_possible_disks(self) -> List<SimulatedDisk> {
  List.filled_by(max_disks, index => @disk(index + 1))
}

// Inspects a scan on all of `disks` at once, and leaves out those that fail.
pub fn survey(disks: [SimulatedDisk], name: Name, confirmed: Label) -> List<Inspection> {
  inspections = tasks.map(disks, disk => try_to_inspect(disk, name, confirmed))
  inspections.filter_map(inspection => inspection)
}

fn try_to_inspect(disk: SimulatedDisk, name: Name, confirmed: Label) -> Inspection? {
  copies.inspect(disk, name, confirmed.contents.length) catch Fault(fault) {
    Log.line("scan {name}: {fault}")
    return none
  }
}
