// Recovers every scan now and then, and whenever a round is asked for. Nobody opens a finished
// scan, so otherwise its copies could be lost one by one without anyone noticing.
import tasks
import ./catalog
import ./copies
import ./disk { Fault, SimulatedDisk }
import ./forgotten
import ./health { Health }
import ./recovery
import ./refusal { Refusal }
import ./retirement { Retirement }
import ./rounds { Rounds, ShortScan }
import ./scan { Name }
import ./service
import ./storage { Storage }
import ./uploads

// Stations that were cut off by a crash get the disks to themselves at first.
const first_pause = 10m

// Runs until it's canceled, with a pause of `interval` between rounds unless one is asked for.
pub fn run(disks: Storage, interval: Duration) {
  var pause = min(first_pause, interval), search = forgotten.Search()
  while rounds.wait_until_due(pause) {
    // The server is shutting down.
    run_round(disks.for_patrol(), edit search) catch Refusal(_) { return }
    pause = interval
  }
}

fn run_round(disks: Storage, edit search: forgotten.Search) {
  Rounds.begin()
  out = catalog.out_of_service().filter(id => id <= disks.disk_count)
  Retirement.begin_round(out)

  // This comes first. Otherwise a scan that a station opens meanwhile could get its record too late
  // for the pass through the catalog, and too early for the search.
  search.update(disks)
  service.heed_copies(disks, good: [], holders: search.holders())

  failures = check_all(disks, search.names())
  needed = out.filter(id => {
    may_hide_scans = search.unlisted.has(id) and Health.condition(id) is :working
    may_hide_scans or failures.any(failure => may_have_a_file(disks.disk(id), failure.name))
  })

  if tasks.is_canceled() { fail Refusal.busy }

  if Retirement.finish_round(needed) { Rounds.ask() }
  short = failures.map(failure => ShortScan { name: failure.name, reason: failure.reason })
  Rounds.finish(short.sorted_by(scan => scan.name[..]))
}

fn may_have_a_file(disk: SimulatedDisk, name: Name) -> Bool {
  copies.has_any_file(disk, name) catch Fault(_) { true }
}

// A scan that isn't on a full set after its check.
data Failure { name: Name, reason: Text, is_for_want_of_disks: Bool }

fn check_all(disks: Storage, unrecorded: Set<Name>) -> List<Failure> {
  returns = Health.return_count()
  var failures = Map<Name, Failure>(), previous: Text = ""
  while catalog.name_after(previous) is some(name) {
    if check(disks, name) is some(failure) { failures[name] = failure }
    previous = name
  }

  for name in unrecorded {
    if check(disks, name) is some(failure) { failures[name] = failure }
  }

  give_second_chance(disks, failures.values(), returns)
}

// The scans that were short of disks share one wait for those that have stalled, since a wait for
// each could take days. `returns` is from before they were checked.
fn give_second_chance(disks: Storage, take failures: List<Failure>, returns: u64) -> List<Failure> {
  if not failures.any(failure => failure.is_for_want_of_disks) { return failures }
  _ = disks.wait_for_stalled()
  if Health.return_count() == returns { return failures }
  failures.filter_map(failure => {
    if failure.is_for_want_of_disks { check(disks, failure.name) } else { failure }
  })
}

fn check(disks: Storage, name: Name) -> Failure? {
  if tasks.is_canceled() { fail Refusal.busy }
  tasks.isolated(() => uploads.take_turn(name, () => restore(disks, name))) catch e {
    Log.line("scan {name}: the patrol couldn't restore its copies: {e}")
    refusal: Refusal = if e is Refusal(reason) { reason } else { :busy }
    return Failure {
      name,
      reason: if forgotten.is_forgotten(name) { "left_alone" } else { refusal.name },
      is_for_want_of_disks: refusal.is_for_want_of_disks(),
    }
  }

  none
}

fn restore(disks: Storage, name: Name) {
  if forgotten.is_forgotten(name) {
    forgotten.take_up(disks, name)
  } else {
    _ = recovery.recover(disks, name)
  }
}
