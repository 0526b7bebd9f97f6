// A simulated disk is a folder. Every call to one has a time limit, and holds up only its caller.
import cores
import io
import tasks
import ./health { Health }
import ./refusal { Refusal }
import ./retirement { Retirement }
import ./rounds { Rounds }
import ./scan { DiskId }
import ./stalls { Stalls }

pub type SimulatedDisk {
  pub readonly id: DiskId,
  pub readonly folder: Path,
  timeout: Duration,
  is_awaited: Bool = false,
  is_patient: Bool = false,
  is_left_out: Bool = false,
}

pub fn SimulatedDisk.new(data: Path, id: DiskId, timeout: Duration) -> SimulatedDisk {
  SimulatedDisk { id, folder: "{data}/disks/{id}", timeout }
}

// The same disk, but its calls get their full timeout even if it's known to have stalled.
pub fn SimulatedDisk.awaited(self) -> SimulatedDisk { SimulatedDisk { ..self, is_awaited: true } }

// The same disk, but a hang on one file, or on writes, isn't enough to go on without it. After a
// timeout in which it still answered probes, its calls wait for the next one.
pub fn SimulatedDisk.patient(self) -> SimulatedDisk { SimulatedDisk { ..self, is_patient: true } }

// The same disk, as one that --disks leaves out. It's only probed once a call has met a fault.
pub fn SimulatedDisk.left_out(self) -> SimulatedDisk { SimulatedDisk { ..self, is_left_out: true } }

pub fn SimulatedDisk.scans_folder(self) -> Path { "{@folder}/scans" }

// This is kept in a file in the disk's folder, since a restart doesn't mend a disk.
pub type Condition = working | stalled | failed

pub fn SimulatedDisk.set_condition(self, condition: Condition) {
  io.save("{@folder}/condition", condition.name)
}

fn SimulatedDisk.condition(self) -> Condition {
  path: Path = "{@folder}/condition"
  text = io.read_text(path) catch io.Error { reason: :missing, .. } { return :working }
  Condition.from_name(text.trim()) else fail io.error(path, :invalid)
}

const stall_poll_interval = 50ms

fn SimulatedDisk.wait_until_working(self) {
  loop {
    match @condition() {
      :working => return
      :failed => fail io.error(@folder, :other)
      :stalled => if tasks.sleep(stall_poll_interval) is not :woke { fail io.error(@folder, :busy) }
    }
  }
}

pub type Cause =
  | stalled
  | file_error(io.Error)
  | wrong_contents  // It doesn't hold what it did before.

// After a fault, the disk may have done all of what it was asked, part of it or none.
pub data Fault { disk: DiskId, cause: Cause }

pub Fault is Shown {
  fn text(self) -> LogLine {
    match @cause {
      :stalled => "disk {@disk} didn't answer in time"
      :file_error(e) => "disk {@disk} failed: {e}"
      :wrong_contents => "disk {@disk} has lost what it held"
    }
  }
}

pub fn SimulatedDisk.fault(self, take cause: Cause) -> Fault { Fault { disk: @id, cause } }

// Runs `work` on this disk's files. It all has to fit in one time limit, so work on a whole scan
// takes a call for each chunk. A shutdown isn't the disk's fault, so that fails with `busy`.
pub fn SimulatedDisk.call<R: Owned>(self, work: concurrent fn() -> R fails io.Error) -> R {
  if @is_patient { stalls.wait_out_doubt(@id, @timeout) }
  if @has_stalled() and not @is_awaited { fail @fault(:stalled) }

  @attempt(work) catch Fault(fault) {
    // An error may be about just one file, so a probe decides whether the disk has failed.
    if fault.cause is :file_error(_) and Health.condition(@id) is not :failed { _ = @probe() }
    fail fault
  }
}

fn SimulatedDisk.attempt<R: Owned>(self, work: concurrent fn() -> R fails io.Error) -> R {
  tasks.limit_waits(@timeout, () => cores.without_blocking(() => {
    @wait_until_working()
    work()
  })) catch e {
    match e {
      cores.Interrupted(_) if tasks.is_canceled() => fail Refusal.busy
      cores.Interrupted(_) => {
        @give_up()
        fail @fault(:stalled)
      }
      io.Error(cause) => fail @fault(:file_error(cause))
    }
  }
}

// ## Watching a disk

const stall_noticed = tasks.Notify.new()

// Whether it has run out its timeout, and hasn't answered a probe since.
pub fn SimulatedDisk.has_stalled(self) -> Bool { Stalls.has(@id) }

// If the whole disk has stalled, a probe has been waiting for over half of the call's timeout.
fn SimulatedDisk.probe_interval(self) -> Duration { @timeout / 2 }

// Any change calls for a round, since scans may have lost a copy, or may now have room for one.
fn SimulatedDisk.see(self, condition: Condition) {
  if not Health.see(@id, condition) or @is_left_out { return }
  if condition is not :working { Retirement.note_fault(@id) }
  Rounds.ask()
}

fn SimulatedDisk.give_up(self) {
  now = Clock.monotonic()
  Stalls.add(@id)
  if not @is_left_out and not Health.has_answered_since(@id, now - @timeout) { Stalls.confirm(@id) }
  stall_noticed.wake_all()
  overdue = now - @probe_interval() / 2
  if Health.blame_for_timeout(@id, overdue) { @see(:stalled) }
}

// Gives the disk its full timeout, and puts it back in use if it answers. An error is an answer
// too, since a disk that fails at once holds nobody up.
pub fn SimulatedDisk.probe(self) -> Bool {
  Health.begin_probe(@id, Clock.monotonic())
  condition = @look_up_scans()
  @see(condition)
  if condition is :stalled { return false }

  Health.note_answer(@id, Clock.monotonic())
  Stalls.remove(@id)
  true
}

fn SimulatedDisk.look_up_scans(self) -> Condition {
  @attempt(() => { _ = io.exists(@scans_folder()) }) catch Fault(fault) {
    return if fault.cause is :stalled { :stalled } else { :failed }
  }

  :working
}

// Probes the disk now and then, and keeps a probe waiting whenever it has stalled, so that no
// request has to find out when it's back. Runs until it's canceled.
pub fn SimulatedDisk.watch(self) {
  pause = if @is_left_out { forever } else { @probe_interval() }
  while not tasks.is_canceled() {
    if not @is_left_out or @has_stalled() {
      @probe_until_answered() catch Refusal(_) { return }
    }

    _ = stall_noticed.wait_until(pause, () => @has_stalled())
  }
}

fn SimulatedDisk.probe_until_answered(self) {
  began = Clock.monotonic()
  loop {
    // A probe that times out on a hung folder keeps a thread until the folder answers. So in a
    // long stall each waits for longer, or they'd use up the machine's threads within days.
    timeout = max(@timeout, (Clock.monotonic() - began) / 20)
    if (SimulatedDisk { ..self, timeout }).probe() { return }
  }
}
