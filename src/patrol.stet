// Recovers every scan now and then. Nobody opens a finished scan, so otherwise its copies could be
// lost one by one without anyone noticing.
import tasks
import ./catalog
import ./forgotten
import ./recovery
import ./refusal { Refusal }
import ./scan { Name }
import ./stalls { Stalls }
import ./storage { Storage }
import ./uploads

// Stations that were cut off by a crash get the disks to themselves at first.
const first_pause = 10m

// Runs until it's canceled, with a pause of `interval` between rounds.
pub fn run(disks: Storage, interval: Duration) {
  var pause = min(first_pause, interval)
  while tasks.sleep(pause) is :woke {
    run_round(disks) catch Refusal(_) { return }  // The server is shutting down.
    pause = interval
  }
}

fn run_round(disks: Storage) {
  returns = Stalls.return_count()
  var short_of_disks = List<Name>(), previous: Text = ""
  while catalog.name_after(previous) is some(name) {
    if check(disks, name) is :short_of_disks { short_of_disks.push(name) }
    previous = name
  }

  for name in forgotten.list(disks) {
    if check(disks, name) is :short_of_disks { short_of_disks.push(name) }
  }

  // These scans share one wait for the stalled disks, since a wait for each could take days.
  if short_of_disks.is_empty() { return }
  _ = disks.wait_for_stalled()
  if Stalls.return_count() == returns { return }
  for name in short_of_disks { _ = check(disks, name) }
}

type Outcome = restored | short_of_disks | failed

fn check(disks: Storage, name: Name) -> Outcome {
  if tasks.is_canceled() { fail Refusal.busy }
  tasks.isolated(() => uploads.take_turn(name, () => restore(disks, name))) catch e {
    Log.line("scan {name}: the patrol couldn't restore its copies: {e}")
    if e is Refusal(reason) and reason.is_for_want_of_disks() { return :short_of_disks }
    return :failed
  }

  :restored
}

fn restore(disks: Storage, name: Name) {
  if forgotten.is_forgotten(name) {
    forgotten.take_up(disks, name)
  } else {
    _ = recovery.recover(disks, name)
  }
}
