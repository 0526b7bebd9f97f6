// All of the server's disks, and how many of them have to hold a piece.
import tasks
import ./copies { Inspection }
import ./disk { Fault, OnStall, SimulatedDisk }
import ./health { Health }
import ./refusal { Refusal }
import ./scan { DiskCount, DiskId, Label, Name, max_disks }

// Who is using the disks, which decides what's done about one that has stalled.
type Caller =
  | request
  | second_chance(answered: List<DiskId>)  // A request that's being tried again.
  | patrol

fn Caller.on_stall(self, id: DiskId) -> OnStall {
  match self {
    :request => :skip
    // These are asked even if another request has given up on them again meanwhile.
    :second_chance(answered) => if answered.has(id) { :insist } else { :skip }
    // A round meets the scans in the same order each time, so a hang on one mustn't cost the next.
    :patrol => :probe_then_skip
  }
}

pub type Storage {
  folder: Path,
  disk_timeout: Duration,
  pub readonly disk_count: DiskCount,
  pub readonly required_copies: DiskCount,
  caller: Caller = :request,
}

pub fn Storage.new(
  folder: Path,
  disk_timeout: Duration,
  disk_count: DiskCount,
  required_copies: DiskCount,
) -> Storage {
  claim result.required_copies == required_copies

  Storage { folder, disk_timeout, disk_count, required_copies }
}

pub fn Storage.for_patrol(self) -> Storage { Storage { ..self, caller: :patrol } }

pub fn Storage.is_for_patrol(self) -> Bool { @caller is :patrol }

pub fn Storage.disk(self, id: DiskId) -> SimulatedDisk {
  SimulatedDisk(@folder, id, @disk_timeout, @caller.on_stall(id))
}

pub fn Storage.all_disks(self) -> List<SimulatedDisk> {
  List.filled_by(@disk_count, index => @disk(index + 1))
}

// Also has the disks that an earlier run may have used, with a larger --disks. One that was never
// used looks blank.
pub fn Storage.all_possible_disks(self) -> List<SimulatedDisk> {
  List.filled_by(max_disks, index => @disk(index + 1))
}

// Keeps each disk's health up to date, and puts a stalled one back in use as soon as it answers.
// Runs until it's canceled.
pub fn Storage.watch(self) { _ = tasks.map(@all_possible_disks(), disk => disk.watch()) }

// Gives the disks that have stalled their full timeout, all at once. Returns those that are in use
// afterward.
pub fn Storage.wait_for_stalled(self) -> List<DiskId> {
  answers = tasks.map(@all_disks(), disk => (disk.id, not disk.has_stalled() or disk.probe()))
  answers.filter_map(((id, has_answered)) => if has_answered { id } else { none })
}

// Runs `request` without the disks that have stalled. Before it's refused for want of disks, they
// get their full timeout, and it's run again if any has come back since it began.
pub fn Storage.with_second_chance<R: Owned, E>(
  self,
  request: fn(Storage) -> R fails E | Refusal,
) -> R {
  returns = Health.return_count()
  request(self) catch Refusal(reason) {
    if not reason.is_for_want_of_disks() { fail reason }
    answered = @wait_for_stalled()
    if Health.return_count() == returns { fail reason }
    request(Storage { ..self, caller: :second_chance(answered) })
  }
}

// Inspects a scan on all of `disks` at once, and leaves out those that fail.
pub fn inspect_all(disks: [SimulatedDisk], name: Name, confirmed: Label) -> List<Inspection> {
  inspections = tasks.map(disks, disk => try_to_inspect(disk, name, confirmed))
  inspections.filter_map(inspection => inspection)
}

fn try_to_inspect(disk: SimulatedDisk, name: Name, confirmed: Label) -> Inspection? {
  copies.inspect(disk, name, confirmed.contents.length) catch Fault(fault) {
    Log.line("scan {name}: {fault}")
    return none
  }
}
