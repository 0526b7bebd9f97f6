// Random histories of uploads, crashes and bad disks, in which each scan is judged by a model.
import random
import tasks
import server/scenarios {
  checkpoint, close, kill, power_loss, read_file_bytes, remove_file, set_disk_fault, start,
  start_command, wait, write_file,
}
import ./helpers/data_folder { label_file, lose_catalog, scan_file }
import ./helpers/scenes { usual_settings, with_server }
import ./helpers/slow_patrol { with_slow_patrol }
import ./helpers/station {
  ask, download, drill, exchange, ok, put, send, short_scans, wait_until_idle,
}
import ./model { Disks, Model, Version, all_disks }

with scenarios

const disk_timeout = 200ms

fn options() -> List<Text> { ["--drills", "--disk-timeout", "{disk_timeout}"] }

// There are few, and some begin alike, so that different stations' pieces often overlap.
const pieces: List<Text> = ["a", "ab", "b", "cde"]

// A station's connection, and what it was last told of the scan that it has open.
data Station { connection: Text, scan: Size, known: Text, last_heard: Int }

type Action = open | put(Text) | finish

data Request { station: Station, action: Action }

fn Request.version(self) -> Version? {
  match @action {
    :open => none
    :put(piece) => Version { text: @station.known + piece }
    :finish => Version { text: @station.known, is_finished: true }
  }
}

type History {
  rng: random.Rng,
  scans: List<Model>,
  stations: List<Station> = [],  // Those that have a scan open, and aren't in a request.
  connections: Int = 0,
  power_cuts: Int = 0,
  disks: Disks = Disks {},
  // Whether rounds start by themselves. Each is then waited for, so that replies can be foretold.
  has_prompt_patrol: Bool,
}

// ## Requests

// Picks a station's next request, or has a new station open a scan.
fn History.draw_request(edit self) -> Request {
  // The server closes a connection that has been silent for a minute.
  now = checkpoint().at
  @stations.retain(station => now - station.last_heard < 30_000)

  if @stations.is_empty() or @rng.below(4) == 0 {
    @connections += 1
    scan = @rng.below(@scans.size)
    station = Station { connection: "station-{@connections}", scan, known: "", last_heard: now }
    return Request { station, action: :open }
  }

  station = @stations.remove(@rng.below(@stations.size))
  action: Action = if @rng.below(12) == 0 { :finish } else { :put(pieces[@rng.below(pieces.size)]) }
  Request { station, action }
}

fn History.send(self, request: Request) -> Text {
  station = request.station
  match request.action {
    :open => send(station.connection, "OPEN {@scans[station.scan].name}")
    :put(piece) => put(station.connection, station.known, piece)
    :finish => send(station.connection, "FINISH")
  }
}

fn Request.refusal(self, scan: Model, disks: Disks) -> Text? {
  if @action is :put(_) { scan.piece_refusal(disks) } else { scan.refusal(disks) }
}

// The reply that's due, given the scan as it is afterward, and any `refusal` for lack of disks.
fn Request.due_reply(self, scan: Model, refusal: Text?) -> Text? {
  version = @version() else return refusal else ok(scan.confirmed.text)
  verdict = scan.verdict(@station.known, version)
  if @action is :finish { refusal else verdict } else { verdict else refusal }
}

fn History.propose(edit self, request: Request) {
  version = request.version() else return
  @scans[request.station.scan].propose(request.station.known, version)
}

fn History.make_request(edit self) {
  request = @draw_request()
  refusal = request.refusal(@scans[request.station.scan], @disks)
  @propose(request)
  reply = @send(request)
  @observe()

  scan = @scans[request.station.scan]
  expect reply == request.due_reply(scan, refusal)
  if refusal is none and request.action is not :put(_) { scan.expect_healthy(@disks) }
  @carry_on(request, reply)
}

// Either request may have the first turn, and the other may then change the scan or its set.
fn History.make_two_requests(edit self) {
  requests = [@draw_request(), @draw_request()]
  before = copy @scans
  refusals = requests.map(request => request.refusal(@scans[request.station.scan], @disks))
  for request in requests { @propose(request) }

  replies = tasks.map(requests, request => @send(request))
  @observe()
  for at, request in requests {
    scan = @scans[request.station.scan]
    allowed = [
      request.due_reply(before[request.station.scan], refusals[at]),
      request.due_reply(scan, refusals[at]),
      request.due_reply(scan, request.refusal(scan, @disks)),
    ]
    expect allowed.has(replies[at])
    @carry_on(request, replies[at])
  }
}

// A station whose piece was refused for lack of disks may send that one again, or another.
fn History.carry_on(edit self, request: Request, reply: Str) {
  var station = Station { ..request.station, last_heard: checkpoint().at }
  if reply.starts_with("OK") {
    length = reply.words().get(1)?.to_int() else panic("no length: {reply}")
    station.known = @scans[station.scan].confirmed.text.first_bytes(length)
  } else if request.action is :open or reply is "ERR moved" | "ERR finished" {
    return close(station.connection)
  }

  @stations.push(station)
}

// A download may confirm a piece that has survived, as any recovery does.
fn History.read_back(edit self) {
  at = @rng.below(@scans.size)
  text = download(@scans[at].name)
  @observe()
  scan = @scans[at]
  expect text
    == if not scan.exists() {
      "ERR missing"
    } else if scan.has_good_copy(@disks) {
      scan.confirmed.text
    } else {
      "ERR no_good_copy"
    }

  @read_part(scan.name, text)
}

// A part can be had whenever the whole scan can. `whole` is what a download has just given.
fn History.read_part(self, name: Str, whole: Str) {
  var rng = copy @rng  // Reading a part doesn't change what else is drawn.
  offset = rng.below(whole.size + 2)
  size = 1 + rng.below(whole.size + 1)
  reply = exchange("reader", "GET {name} {offset} {size}").utf8_lossy()
  close("reader")
  expect reply
    == if whole.starts_with("ERR ") {
      "{whole}\n"
    } else if offset > whole.size {
      "ERR wrong_offset\n"
    } else {
      "{ok(whole)}\n{whole[offset..].first_bytes(size)}"
    }
}

fn History.observe(edit self) {
  if @has_prompt_patrol { wait_until_idle() }
  for edit scan in @scans { scan.observe(@disks) }
}

// Lets the patrol come round, which has to restore each scan that it can.
fn History.await_patrol(edit self) {
  if @has_prompt_patrol {
    expect ask("REPAIR") == "OK"
    return @judge_prompt_round()
  }

  can_restore = @scans.map(scan => scan.exists() and scan.refusal(@disks) is none)
  wait(48h, jumps: 2)
  wait(5s)
  @observe()
  for at, scan in @scans {
    if can_restore[at] { scan.expect_healthy(@disks) }
  }
}

// Something has just called for a round.
fn History.judge_prompt_round(edit self) {
  wait(disk_timeout * 3)
  @observe()
  for edit scan in @scans {
    scan.observe_round(@disks)
    if scan.exists() and scan.refusal(@disks) is none { scan.expect_healthy(@disks) }
  }

  lines = @scans.filter_map(scan => scan.short_line(@disks))
  count: Text = "OK {lines.size}"
  expect short_scans() == [count] + lines

  states = all_disks.map(disk => "{disk}={model.due_state(disk, @scans, @disks)}")
  expect ask("HEALTH") == "OK idle {states.join(" ")}"
}

fn History.retire_or_return(edit self) {
  disk = 1 + @rng.below(5)
  if @rng.below(2) == 0 {
    expect ask("RETURN {disk}") == "OK"
    _ = @disks.out.swap_remove(disk)
  } else if @disks.out.count(other => other != disk) == 2 {
    expect ask("RETIRE {disk}") == "ERR too_few_disks"
    return
  } else {
    expect ask("RETIRE {disk}") == "OK"
    @disks.out.add(disk)
  }

  if @has_prompt_patrol { @judge_prompt_round() }
}

// ## Faults

fn History.restart(edit self) {
  start([])
  @stations.clear()
  for edit scan in @scans { scan.observe_restart() }

  if @has_prompt_patrol and @disks.usable() != all_disks { return @judge_prompt_round() }
  @observe()
}

fn History.crash(edit self) {
  power_loss()
  @power_cuts += 1
  @restart()
}

// Syncs are slowed down, so that the crash can fall between any two of them.
fn History.crash_in_request(edit self) {
  request = @draw_request()
  @propose(request)
  stall: Duration = if @disks.stalled.is_empty() { 0s } else { disk_timeout * @rng.below(2) }
  delay = stall + 1ms * @rng.below(1 + @rng.below(80))
  loses_power = @rng.below(2) == 0

  set_disk_fault(:slow(2ms), optional: true)
  (reply, _) = tasks.all(
    () => @send(request),
    () => {
      wait(delay)
      if loses_power { power_loss() } else { kill() }
    },
  )
  set_disk_fault(:ok)
  if loses_power { @power_cuts += 1 }
  @restart()
  if reply.starts_with("OK") {
    expect reply == request.due_reply(@scans[request.station.scan], none)
  }
}

fn History.set_condition(edit self, disks: [Int], action: Str) {
  if not @has_prompt_patrol { return @apply_drill(disks, action) }
  for disk in disks {
    before = copy @disks
    @apply_drill([disk], action)
    if @disks != before { @judge_prompt_round() }
  }
}

fn History.apply_drill(edit self, disks: [Int], action: Str) {
  drill(disks, action)
  @disks.failed.retain(disk => not disks.has(disk))
  @disks.stalled.retain(disk => not disks.has(disk))
  if action == "fail" { @disks.failed.extend(disks) }
  if action == "stall" { @disks.stalled.extend(disks) }
}

fn History.heal(edit self, disks: [Int]) { @set_condition(disks, "heal") }

// A piece may reach just one disk, which then misses a generation and returns. Faults that are
// drawn one at a time seldom add up to that.
fn History.strand_disk(edit self) {
  disk = 1 + @rng.below(5)
  others = all_disks.filter(other => other != disk)
  @heal([disk])
  @set_condition(others, "fail")
  @make_request()

  @set_condition([disk], "fail")
  @heal(others)
  if @rng.below(2) == 0 { @crash() }
  @make_request()
  @heal([disk])
}

// A rebuild needs every disk to answer, and a copy without a label may have to be moved away.
fn History.rebuild_catalog(edit self) {
  if not @scans.all(scan => scan.is_on_a_label()) { return }

  @heal(all_disks)
  lose_catalog()
  @disks.out.clear()
  for scan in @scans {
    for disk in scan.unlabeled_disks() { remove_file(scan_file(disk, scan.name)) }
  }

  // What it finds mustn't depend on how many of the disks are in use just then.
  start(usual_settings + options() + ["--disks", "{1 + @rng.below(5)}", "--copies", "1"])
  start(usual_settings + options())
  @stations.clear()
  for edit scan in @scans { scan.observe_rebuild() }
}

// Here nobody tidies up. The server may refuse to start, but a good copy that has only lost its
// label isn't overruled.
fn History.end_without_catalog(edit self) {
  @heal(all_disks)
  lose_catalog()
  server = start_command(usual_settings.join(" "))
  wait(1s)
  if server.stderr().contains("can't rebuild the catalog") {
    expect @scans.any(scan => not scan.unlabeled_disks().is_empty())
    expect server.wait_for_exit(1s) == 1
    return
  }

  for scan in @scans {
    text = scan.confirmed.text
    if scan.is_on_a_label() or not scan.holders(scan.unlabeled_disks(), text).is_empty() {
      // The newest label may be for a piece that wasn't confirmed, and whose only copy is damaged.
      read_back = download(scan.name)
      expect read_back.starts_with(text) or read_back == "ERR no_good_copy"
    }
  }
}

type Fault = fail | stall | snapshot | rollback | wipe | damage_label | damage_bytes | cut_bytes

fn History.misbehave(edit self, faults: [Fault]) {
  if @rng.below(3) == 0 {
    return @heal(all_disks.filter(disk => not @disks.working().has(disk)).first_items(2))
  }

  disk = 1 + @rng.below(5)
  name = @scans[@rng.below(@scans.size)].name
  fault = faults[@rng.below(faults.size)]
  match fault {
    :fail | :stall => @set_condition([disk], fault.name)
    :snapshot | :wipe => drill([disk], fault.name)
    :rollback => _ = ask("DISK {disk} rollback")  // It may have no snapshot.
    :damage_label => write_file(label_file(disk, name), "nonsense")
    :damage_bytes | :cut_bytes => {
      var bytes = read_file_bytes(scan_file(disk, name)) else return
      if bytes.is_empty() { return }
      at = @rng.below(bytes.size)
      if fault is :cut_bytes { bytes.truncate(at) } else { bytes[at] = '#' }
      write_file(scan_file(disk, name), bytes)
    }
  }
}

// ## Playing

// Whatever the server does, a disk that had a scan's confirmed bytes still has them, and one that's
// out of service isn't changed. Only a power cut may take bytes, and only those of a disk outside
// the set that were never synced.
fn History.take_step(edit self) {
  texts = @scans.map(scan => scan.confirmed.text)
  holders = @scans.map(scan => scan.holders(all_disks, scan.confirmed.text))
  unsynced = @scans.map(scan => scan.unsynced_holders())
  power_cuts = @power_cuts
  untouched = @files_out_of_service()
  match @rng.below(20) {
    0 => @crash()
    1..=2 => @crash_in_request()
    3..=4 => @read_back()
    5 => @await_patrol()
    6..=9 => @make_two_requests()
    10..=11 => @strand_disk()
    else => @make_request()
  }

  for at, scan in @scans {
    due = holders[at].filter(disk => @power_cuts == power_cuts or not unsynced[at].has(disk))
    expect scan.holders(due, texts[at]) == due
  }

  expect @files_out_of_service() == untouched
}

fn History.files_out_of_service(self) -> List<List<u8>?> {
  @disks.out.keys().flat_map(disk => @scans.flat_map(scan => scan.files_on(disk)))
}

fn play_history(seed: u64, retires_disks: Bool = false, has_prompt_patrol: Bool = false) {
  var rng = random.new(seed)
  scans = ["hip", "knee"].first_items(1 + rng.below(2)).map(name => Model(name))

  // Some histories are calm enough for a scan to grow long, and others are stormy. Each has only
  // some kinds of fault, so that those meet more often.
  faults = [Fault.fail] + Fault.all.filter(_ => rng.below(3) > 0)
  most_faults = 1 + rng.below(3)
  var history = History { rng, scans, has_prompt_patrol }
  for _ in 0..30 {
    history.take_step()
    for _ in 0..history.rng.below(most_faults + 1) { history.misbehave(faults) }
    if retires_disks and history.rng.below(3) == 0 { history.retire_or_return() }
    if history.rng.below(20) == 0 { history.rebuild_catalog() }
  }

  history.end_without_catalog()
}

test "in any history, a confirmed piece is on three disks and stays while a good copy does" {
  set_time_limit(120s)
  seed = u64(each(0..200))
  with_slow_patrol(options(), () => play_history(seed))
}

test "that holds too when disks are retired and returned, and no request writes to one that's out" {
  set_time_limit(120s)
  seed = u64(each(200..260))
  with_slow_patrol(options(), () => play_history(seed, retires_disks: true))
}

// A kill leaves "ab" unsynced on disk 1, which is then replaced. The other disks confirm "a", so
// disk 1 happens to have all of the scan, until the power fails.
test "a power cut may take what a disk that has left the set never synced" {
  with_slow_patrol(options(), () => play_history(478, retires_disks: true))
}

test "in any history, each change to a disk is followed by a round, whose report is right" {
  set_time_limit(120s)
  seed = u64(each(300..360))
  with_server(options(), () => play_history(seed, retires_disks: true, has_prompt_patrol: true))
}
