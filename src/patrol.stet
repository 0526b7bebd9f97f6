// Recovers every scan now and then, and whenever a round is asked for. Nobody opens a finished
// scan, so otherwise its copies could be lost one by one without anyone noticing.
import tasks
import ./catalog
import ./forgotten
import ./health { Health }
import ./recovery
import ./refusal { Refusal }
import ./retirement
import ./rounds { Rounds, ShortScan }
import ./scan { Name }
import ./storage { Storage }
import ./uploads

// Stations that were cut off by a crash get the disks to themselves at first.
const first_pause = 10m

// Runs until it's canceled, with a pause of `interval` between rounds unless one is asked for.
pub fn run(disks: Storage, interval: Duration) {
  var pause = min(first_pause, interval), search = forgotten.Search()
  while rounds.wait_until_due(pause) {
    // The server is shutting down.
    run_round(disks.for_patrol(), edit search) catch Refusal(_) { return }
    pause = interval
  }
}

fn run_round(disks: Storage, edit search: forgotten.Search) {
  Rounds.begin()
  out = retirement.begin_round(disks)

  // This comes first. Otherwise a scan that a station opens meanwhile could get its record too late
  // for the pass through the catalog, and too early for the search.
  search.update(disks)
  retirement.heed_search(disks, search)

  short = check_all(disks, search.names())
  retirement.finish_round(disks, out, search, short)
  Rounds.finish(short.sorted_by(scan => scan.name[..]))
}

fn check_all(disks: Storage, unrecorded: Set<Name>) -> List<ShortScan> {
  returns = Health.return_count()
  var short = Map<Name, ShortScan>(), previous: Text = ""
  while catalog.name_after(previous) is some(name) {
    if check(disks, name) is some(scan) { short[name] = scan }
    previous = name
  }

  for name in unrecorded {
    if check(disks, name) is some(scan) { short[name] = scan }
  }

  give_second_chance(disks, short.values(), returns)
}

// The scans that were short of disks share one wait for those that have stalled, since a wait for
// each could take days. `returns` is from before they were checked.
fn give_second_chance(
  disks: Storage,
  take short: List<ShortScan>,
  returns: u64,
) -> List<ShortScan> {
  if not short.any(scan => scan.refusal.is_for_want_of_disks()) { return short }
  _ = disks.wait_for_stalled()
  if Health.return_count() == returns { return short }
  short.filter_map(scan => {
    if scan.refusal.is_for_want_of_disks() { check(disks, scan.name) } else { scan }
  })
}

// Returns none if the scan is on a full set afterward.
fn check(disks: Storage, name: Name) -> ShortScan? {
  if tasks.is_canceled() { fail Refusal.busy }
  tasks.isolated(() => uploads.take_turn(name, () => restore(disks, name))) catch e {
    Log.line("scan {name}: the patrol couldn't restore its copies: {e}")
    refusal: Refusal = if e is Refusal(reason) { reason } else { :busy }
    return ShortScan { name, refusal, is_forgotten: forgotten.is_forgotten(name) }
  }

  none
}

fn restore(disks: Storage, name: Name) {
  if forgotten.is_forgotten(name) {
    forgotten.take_up(disks, name)
  } else {
    _ = recovery.recover(disks, name)
  }
}
