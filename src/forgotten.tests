// Scans that are on the disks, but not in the catalog. Nobody opens or reads them until the end.
import random
import sim
import tasks
import server/scenarios { checkpoint, kill, remove_file, set_disk_fault, start, wait, write_file }
import ./helpers/data_folder {
  StoredCopy, condition_file, disks_with, files_of, read_journal, scan_file, set_condition,
  start_with,
}
import ./helpers/scenes { with_server }
import ./helpers/station { ask, download, drill, ok, put, send, upload, upload_and_finish }

with scenarios

fn with_patrol(settings: [Text] = [], scene: fn()) {
  patrol_settings: List<Text> = ["--drills", "--disk-timeout", "1s", "--patrol-every", "1s"]
  with_server(patrol_settings + settings, scene)
}

fn wait_for_rounds(count: Int) { wait(1s * count + 500ms) }

// Finishes "a" and then "b", and stops the server. Returns a catalog that only knows of "a".
fn forget_b() -> List<u8> {
  upload_and_finish("abc", "a")
  journal = read_journal()
  upload_and_finish("defg", "b")
  kill()
  journal
}

test "a scan that the catalog has forgotten outlives all of its first disks" {
  with_patrol(() => {
    start_with(forget_b())
    wait_for_rounds(1)
    expect ask("STATUS b") == "{ok("defg")} finished generation=2 disks=1,2,3"

    for disk in [1, 2, 3] {
      drill([disk], "wipe")
      wait_for_rounds(1)
    }

    expect download("a") == "abc" and download("b") == "defg"
  })
}

test "a forgotten scan whose copies are all damaged is logged, and left as it is" {
  with_patrol(() => {
    journal = forget_b()
    for disk in [1, 2, 3] { write_file(scan_file(disk, "b"), "dXfg") }

    files = files_of("b")
    since = checkpoint()
    start_with(journal)
    wait_for_rounds(2)
    expect ask("STATUS b") == "ERR missing"
    expect since.was_logged("scan b: the patrol couldn't")
    expect files_of("b") == files
  })
}

test "a forgotten scan waits while a whole set of disks is away" {
  with_patrol(["--disks", "6"], () => {
    journal = read_journal()
    upload("abc", "b")
    drill([1], "fail")
    expect put("station", "abc", "def") == ok("abcdef")
    expect send("station", "FINISH") == ok("abcdef")
    drill([2, 3, 4], "fail")
    kill()
    remove_file(condition_file(1))

    files = files_of("b")
    start_with(journal)
    wait_for_rounds(2)
    expect ask("STATUS b") == "ERR missing"
    expect files_of("b") == files

    drill([2, 3, 4], "heal")
    wait_for_rounds(1)
    expect ask("STATUS b").starts_with("{ok("abcdef")} finished")
    expect download("b") == "abcdef"
  })
}

// ## Any copies on any disks

// What the disks might hold of one upload, from oldest to newest. "XXXX" was never confirmed.
const versions: List<StoredCopy> = [
  StoredCopy { generation: 1, text: "abc" },
  StoredCopy { generation: 1, text: "abcXXXX" },
  StoredCopy { generation: 2, text: "abcd" },
  StoredCopy { generation: 2, text: "abcde" },
  StoredCopy { generation: 2, text: "abcde", is_finished: true },
]

// One disk's share of the scan "hip". Its label is a position in `versions`.
data Share { disk: Int, label: Size?, text: Text, condition: Text = "working" }

fn Share.whole(disk: Int, version: Size) -> Share {
  Share { disk, label: version, text: versions[version].text }
}

fn Share.write(self) {
  set_condition(@disk, @condition)
  if not @text.is_empty() { write_file(scan_file(@disk), @text) }
  if @label is some(version) { versions[version].write_label(@disk) }
}

fn draw_share(edit rng: random.Rng, disk: Int) -> Share {
  var share = Share.whole(disk, rng.below(versions.size))
  match rng.below(8) {
    0..=1 => share = Share { disk, label: none, text: "" }
    2 => share.text.truncate(rng.below(share.text.size))
    3 => share.text = share.text.replace("b", "#")
    else => {}
  }

  if rng.below(5) == 0 { share.label = none }
  if rng.below(4) == 0 {
    share.condition = if rng.below(2) == 0 { "failed" } else { "stalled" }
  }

  share
}

// The version that the patrol has to take up, if any. It can't use the disks after `in_use`.
fn due_version(shares: [Share], in_use: Int) -> StoredCopy? {
  readable = shares.filter(share => share.condition == "working")
  if shares.size - readable.size >= 3 { return none }
  newest = try readable.filter_map(share => share.label).max()
  version = versions[newest]
  if not readable.any(share => share.disk <= in_use and share.text.starts_with(version.text)) {
    return none
  }

  // Bytes without a label might be newer, unless a copy with the newest label has them too.
  has_intact = readable.any(share => share.label == newest and share.text == version.text)
  is_explained = readable.all(share => {
    share.label is not none
      or share.text.is_empty()
      or share.text == version.text
      or (has_intact and version.text.starts_with(share.text))
  })

  if version.is_finished or is_explained { version } else { none }
}

fn expect_on_a_full_set(version: StoredCopy) {
  status = ask("STATUS hip")
  state = if version.is_finished { "finished" } else { "unfinished" }
  expect status.starts_with("{ok(version.text)} {state}")
  members = status.cut_text("disks=").1?.split(',').filter_map(disk => disk.to_int()) else []
  expect members.size == 3 and members.all(disk => disks_with(version.text).has(disk))
  expect download() == version.text
}

test "whatever the disks hold of a forgotten scan, it gets its newest version or is left alone" {
  set_time_limit(120s)
  var rng = random.new(u64(each(0..400)))

  // A sixth disk is one that --disks leaves out.
  shares = List.filled_by(5 + rng.below(2), at => draw_share(edit rng, at + 1))
  with_patrol(() => {
    kill()
    for share in shares { share.write() }

    files = files_of("hip")
    since = checkpoint()
    start([])
    wait(6s)
    if due_version(shares, in_use: 5) is some(version) { return expect_on_a_full_set(version) }

    expect ask("STATUS hip") == "ERR missing"
    expect files_of("hip") == files
    is_in_sight = shares[..5].any(share => {
      share.condition == "working" and (share.label is not none or not share.text.is_empty())
    })

    expect since.was_logged("scan hip: the patrol couldn't") == is_in_sight
  })
}

// Disks 1 and 2 have an older version. The newest label's own copy is damaged, so that only disk 4
// has all that it says. The first round begins a second after this returns.
fn leave_one_good_copy(newest: Size) {
  kill()
  for share in [
    Share.whole(1, 0),
    Share.whole(2, 1),
    Share { disk: 3, label: newest, text: "a#cde" },
    Share { ..Share.whole(4, newest), label: none },
  ] {
    share.write()
  }

  start([])
}

test "a forgotten scan doesn't go back to an older copy if its good one is lost at any step" {
  with_patrol(["--disks", "6"], () => {
    newest = each(3, 4)
    leave_one_good_copy(newest)
    set_disk_fault(:slow(50ms), optional: true)  // The first step comes before any sync.
    wait(1s + 25ms + 100ms * each(0..8))
    set_condition(4, "failed")
    wait(10s)

    // Unless the newest version got onto another disk in time, the older ones are still there.
    expect disks_with("abcde").size > 1 or disks_with("abcXXXX") == [2]
    set_disk_fault(:ok)
    drill([4], "heal")
    wait_for_rounds(2)
    expect_on_a_full_set(versions[newest])
  })
}

test "whatever fails while a forgotten scan is taken up, a later round finishes the job" {
  set_time_limit(120s)
  with_patrol(() => {
    newest = each(3, 4)
    leave_one_good_copy(newest)

    // The longer a run is, the fewer faults a simulation tries, and a round is too long for them
    // all. So errors and the other kinds each get a simulation, as well as one that mixes them.
    all: List<sim.FaultKind> = copy sim.FaultKind.all
    (only, except): (List<sim.FaultKind>, List<sim.FaultKind>) =
      each((all, []), ([:error], []), (all, [:error]))
    simulate(only, except, () => wait_for_rounds(1))
    wait_for_rounds(2)
    expect_on_a_full_set(versions[newest])
  })
}

test "a station, a reader and the patrol can all come upon a forgotten scan at once" {
  with_patrol(() => {
    start_with(forget_b())
    wait(1s - 1ms * each(0..4))
    (reply, read_back) =
      simulate(only: [], () => tasks.all(() => ask("OPEN b"), () => download("b")))
    expect reply == ok("defg") and read_back == "defg"
    expect ask("STATUS b") == "{ok("defg")} finished generation=2 disks=1,2,3"
  })
}

test "with too few disks for a full set, a forgotten scan is only recorded if it's finished" {
  with_patrol(["--disks", "3"], () => {
    kill()
    version = versions[each(3, 4)]
    Share.whole(1, if version.is_finished { 4 } else { 3 }).write()
    set_condition(3, each("failed", "stalled"))
    start([])
    wait(6s)
    expect ask("STATUS hip")
      == if version.is_finished {
        "{ok("abcde")} finished generation=2 disks="
      } else {
        "ERR missing"
      }

    drill([3], "heal")
    wait_for_rounds(2)
    expect_on_a_full_set(version)
  })
}
