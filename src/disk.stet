// A simulated disk is a folder. Every call to one has a time limit, and holds up only its caller.
import cores
import io
import tasks
import ./refusal { Refusal }
import ./scan { DiskId }

pub type SimulatedDisk { pub readonly id: DiskId, pub readonly folder: Path, timeout: Duration }

pub fn SimulatedDisk.new(data: Path, id: DiskId, timeout: Duration) -> SimulatedDisk {
  SimulatedDisk { id, folder: "{data}/disks/{id}", timeout }
}

pub fn SimulatedDisk.scans_folder(self) -> Path { "{@folder}/scans" }

// This is kept in a file in the disk's folder, since a restart doesn't mend a disk.
pub type Condition = working | stalled | failed

pub fn SimulatedDisk.set_condition(self, condition: Condition) {
  io.save("{@folder}/condition", condition.name)
}

fn SimulatedDisk.condition(self) -> Condition {
  path: Path = "{@folder}/condition"
  text = io.read_text(path) catch io.Error { reason: :missing, .. } { return :working }
  Condition.from_name(text.trim()) else fail io.error(path, :invalid)
}

const stall_poll_interval = 50ms

fn SimulatedDisk.wait_until_working(self) {
  loop {
    match @condition() {
      :working => return
      :failed => fail io.error(@folder, :other)
      :stalled => if tasks.sleep(stall_poll_interval) is not :woke { fail io.error(@folder, :busy) }
    }
  }
}

pub type Cause =
  | stalled
  | file_error(io.Error)
  | wrong_contents  // It doesn't hold what it did before.

// After a fault, the disk may have done all of what it was asked, part of it or none.
pub data Fault { disk: DiskId, cause: Cause }

pub Fault is Shown {
  fn text(self) -> LogLine {
    match @cause {
      :stalled => "disk {@disk} didn't answer in time"
      :file_error(e) => "disk {@disk} failed: {e}"
      :wrong_contents => "disk {@disk} has lost what it held"
    }
  }
}

pub fn SimulatedDisk.fault(self, take cause: Cause) -> Fault { Fault { disk: @id, cause } }

// Runs `work` on this disk's files. It all has to fit in one time limit, so work on a whole scan
// takes a call for each chunk. A shutdown isn't the disk's fault, so that fails with `busy`.
pub fn SimulatedDisk.call<R: Owned>(self, work: concurrent fn() -> R fails io.Error) -> R {
  tasks.limit_waits(@timeout, () => cores.without_blocking(() => {
    @wait_until_working()
    work()
  })) catch e {
    match e {
      cores.Interrupted(_) if tasks.is_canceled() => fail Refusal.busy
      cores.Interrupted(_) => fail @fault(:stalled)
      io.Error(cause) => fail @fault(:file_error(cause))
    }
  }
}
