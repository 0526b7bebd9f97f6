// A simulated disk is a folder. Every call to one has a time limit, and holds up only its caller.
import cores
import io
import tasks
import ./health { Health }
import ./refusal { Refusal }
import ./rounds { Rounds }
import ./scan { DiskId }
import ./verdicts { Retirement }

// What a call does if its disk has stalled (health.stet). It may first wait for the next probe, if
// there's any doubt that the whole disk hangs. If the stall is still on, the call fails at once,
// unless it tries anyway and gives the disk its full timeout.
pub table OnStall   | waits_for_probe: Bool | tries_anyway: Bool {
  skip              | false                 | false
  insist            | false                 | true
  probe_then_skip   | true                  | false
  probe_then_insist | true                  | true
}

pub type SimulatedDisk {
  pub readonly id: DiskId,
  pub readonly folder: Path,
  timeout: Duration,
  on_stall: OnStall,
}

pub fn SimulatedDisk.new(
  data: Path,
  id: DiskId,
  timeout: Duration,
  on_stall: OnStall = :skip,
) -> SimulatedDisk {
  SimulatedDisk { id, folder: "{data}/disks/{id}", timeout, on_stall }
}

// The same disk, for a caller that can't do without it.
pub fn SimulatedDisk.insisting(self) -> SimulatedDisk {
  SimulatedDisk { ..self, on_stall: :insist }
}

// The same disk, for a caller that can still use it if it only hangs on writes or on another file.
pub fn SimulatedDisk.probing_first(self) -> SimulatedDisk {
  on_stall: OnStall = if @on_stall.tries_anyway { :probe_then_insist } else { :probe_then_skip }
  SimulatedDisk { ..self, on_stall }
}

pub fn SimulatedDisk.scans_folder(self) -> Path { "{@folder}/scans" }

// This is kept in a file in the disk's folder, since a restart doesn't mend a disk.
pub type Condition = working | stalled | failed

pub fn SimulatedDisk.set_condition(self, condition: Condition) {
  io.save("{@folder}/condition", condition.name)
}

fn SimulatedDisk.condition(self) -> Condition {
  path: Path = "{@folder}/condition"
  text = io.read_text(path) catch io.Error { reason: :missing, .. } { return :working }
  Condition.from_name(text.trim()) else fail io.error(path, :invalid)
}

const stall_poll_interval = 50ms

fn SimulatedDisk.wait_until_working(self) {
  loop {
    match @condition() {
      :working => return
      :failed => fail io.error(@folder, :other)
      :stalled => if tasks.sleep(stall_poll_interval) is not :woke { fail io.error(@folder, :busy) }
    }
  }
}

pub type Cause =
  | stalled
  | file_error(io.Error)
  | wrong_contents  // It doesn't hold what it did before.

// After a fault, the disk may have done all of what it was asked, part of it or none.
pub data Fault { disk: DiskId, cause: Cause }

pub Fault is Shown {
  fn text(self) -> LogLine {
    match @cause {
      :stalled => "disk {@disk} didn't answer in time"
      :file_error(e) => "disk {@disk} failed: {e}"
      :wrong_contents => "disk {@disk} has lost what it held"
    }
  }
}

pub fn SimulatedDisk.fault(self, take cause: Cause) -> Fault { Fault { disk: @id, cause } }

// Runs `work` on this disk's files. It all has to fit in one time limit, so work on a whole scan
// takes a call for each chunk. A shutdown isn't the disk's fault, so that fails with `busy`.
pub fn SimulatedDisk.call<R: Owned>(self, work: concurrent fn() -> R fails io.Error) -> R {
  if @on_stall.waits_for_probe { health.wait_out_doubt(@id, @timeout) }
  if @has_stalled() and not @on_stall.tries_anyway { fail @fault(:stalled) }

  @attempt(work) catch Fault(fault) {
    // An error may be about just one file, so a probe decides whether the disk has failed.
    if fault.cause is :file_error(_) and Health.condition(@id) is not :failed { _ = @probe() }
    fail fault
  }
}

fn SimulatedDisk.attempt<R: Owned>(self, work: concurrent fn() -> R fails io.Error) -> R {
  tasks.limit_waits(@timeout, () => cores.without_blocking(() => {
    @wait_until_working()
    work()
  })) catch e {
    match e {
      cores.Interrupted(_) if tasks.is_canceled() => fail Refusal.busy
      cores.Interrupted(_) => {
        @give_up()
        fail @fault(:stalled)
      }
      io.Error(cause) => fail @fault(:file_error(cause))
    }
  }
}

// ## Watching a disk

const stall_noticed = tasks.Notify.new()

// Whether it has run out its timeout, and hasn't answered a probe since.
pub fn SimulatedDisk.has_stalled(self) -> Bool { Health.has_stalled(@id) }

// Any change calls for a round, since scans may have lost a copy, or may now have room for one.
fn SimulatedDisk.report_change(self, condition: Condition) {
  if Health.is_left_out(@id) { return }
  if condition is not :working { Retirement.note_fault(@id) }
  Rounds.ask()
}

fn SimulatedDisk.give_up(self) {
  has_changed = Health.note_timeout(@id, Clock.monotonic(), @timeout)
  stall_noticed.wake_all()
  if has_changed { @report_change(:stalled) }
}

// Gives the disk its full timeout, and puts it back in use if it answers. An error is an answer
// too, since a disk that fails at once holds nobody up.
pub fn SimulatedDisk.probe(self) -> Bool {
  Health.begin_probe(@id, Clock.monotonic())
  condition = @look_up_scans()
  if Health.end_probe(@id, condition, Clock.monotonic()) { @report_change(condition) }
  condition is not :stalled
}

fn SimulatedDisk.look_up_scans(self) -> Condition {
  @attempt(() => { _ = io.exists(@scans_folder()) }) catch Fault(fault) {
    return if fault.cause is :stalled { :stalled } else { :failed }
  }

  :working
}

// Probes the disk now and then, and keeps a probe waiting whenever it has stalled, so that no
// request has to find out when it's back. Runs until it's canceled.
pub fn SimulatedDisk.watch(self) {
  is_left_out = Health.is_left_out(@id)
  pause = if is_left_out { forever } else { health.probe_interval(@timeout) }
  while not tasks.is_canceled() {
    if not is_left_out or @has_stalled() {
      @probe_until_answered() catch Refusal(_) { return }
    }

    _ = stall_noticed.wait_until(pause, () => @has_stalled())
  }
}

fn SimulatedDisk.probe_until_answered(self) {
  began = Clock.monotonic()
  loop {
    // A probe that times out on a hung folder keeps a thread until the folder answers. So in a
    // long stall each waits for longer, or they'd use up the machine's threads within days.
    timeout = max(@timeout, (Clock.monotonic() - began) / 20)
    if (SimulatedDisk { ..self, timeout }).probe() { return }
  }
}
