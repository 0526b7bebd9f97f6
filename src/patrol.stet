// Recovers every scan now and then. Nobody opens a finished scan, so otherwise its copies could be
// lost one by one without anyone noticing.
import tasks
import ./catalog
import ./scan { Name }
import ./storage { Storage }
import ./uploads

// Stations that were cut off by a crash get the disks to themselves at first.
const first_pause = 10m

// Runs until it's canceled, with a pause of `interval` between rounds.
pub fn run(disks: Storage, interval: Duration) {
  var pause = min(first_pause, interval)
  while tasks.sleep(pause) is :woke {
    var previous: Text = ""
    while not tasks.is_canceled() and catalog.name_after(previous) is some(name) {
      check(disks, name)
      previous = name
    }

    pause = interval
  }
}

fn check(disks: Storage, name: Name) {
  tasks.isolated(() => { _ = uploads.open(disks, name) }) catch e {
    Log.line("scan {name}: the patrol couldn't restore its copies: {e}")
  }
}
