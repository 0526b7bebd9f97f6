// Requests and rounds that find too few disks, while the catalog has gone back and the up-to-date
// disks are away. Those return in the end, and the scan has to be as they left it.
import random
import server/scenarios { becomes_true, kill, remove_file, set_disk_fault, start, wait }
import ./helpers/data_folder { disks_with, label_file, lose_catalog, read_journal, start_with }
import ./helpers/scenes { with_drills }
import ./helpers/station {
  ask, download, drill, ok, put, repair, send, settle, short_scans, upload,
}
import ./helpers/troubles { Trouble }

with scenarios

fn expect_whole_scan(is_finished: Bool) {
  expect download() == "abcdef"
  state = if is_finished { "finished" } else { "unfinished" }
  expect ask("STATUS hip").starts_with("{ok("abcdef")} {state}")
  expect short_scans() == ["OK 0"]
}

test "OPENs that are refused don't erase a scan that the catalog has forgotten" {
  with_drills(() => {
    journal = read_journal()
    upload("abcdef")
    is_finished = each(true, false)
    if is_finished { expect send("station", "FINISH") == ok("abcdef") }
    drill([1, 2, 3], "fail")
    kill()
    start_with(journal)
    for _ in 0..2 { expect ask("OPEN hip") == "ERR too_few_disks" }

    drill([1, 2, 3], "heal")
    settle()
    expect_whole_scan(is_finished)
  })
}

test "rounds that find too few disks don't erase a scan that the catalog remembers as empty" {
  with_drills(() => {
    expect ask("OPEN hip") == ok("")
    journal = read_journal()
    upload("abcdef")
    expect send("station", "FINISH") == ok("abcdef")
    drill([1, 2, 3], "fail")
    kill()
    start_with(journal)
    settle()

    drill([1, 2, 3], "heal")
    settle()
    expect_whole_scan(is_finished: true)
  })
}

// ## Any refusal

// How a disk lets a recovery down. The last kind only shows once the others have been written to.
const outages: List<Trouble> = [:failed, :stalled, :takes_no_copy]

// Uploads "abc" and then "def", and returns the journal from before one of the requests. Disk 1
// takes a snapshot at the same point.
fn upload_past_a_journal(edit rng: random.Rng, is_finished: Bool) -> List<u8> {
  var journal = List<u8>()
  saved_at = rng.below(3)
  for step in 0..3 {
    if step == saved_at {
      journal = read_journal()
      drill([1], "snapshot")
    }

    match step {
      0 => { expect send("station", "OPEN hip") == ok("") }
      1 => { expect put("station", "", "abc") == ok("abc") }
      else => { expect put("station", "abc", "def") == ok("abcdef") }
    }
  }

  if is_finished { expect send("station", "FINISH") == ok("abcdef") }
  journal
}

test "however an OPEN or a round comes to have too few disks, it costs the scan nothing" {
  set_time_limit(120s)
  var rng = random.new(u64(each(0..100)))
  with_drills(["--disks", "6"], () => {
    is_finished = rng.below(3) == 0
    journal = upload_past_a_journal(edit rng, is_finished)
    has_old_disk = rng.below(2) == 0
    if has_old_disk { drill([1], "rollback") }
    kill()

    // Just two disks are left that can take a copy, and neither is up to date.
    var troubled = List<(Int, Trouble)>()
    for disk in 1..=3 {
      if disk != 1 or not has_old_disk { troubled.push((disk, outages[rng.below(2)])) }
    }

    var spares: List<Int> = [4, 5, 6]
    rng.shuffle(edit spares)
    for disk in spares.first_items(4 - troubled.size) {
      troubled.push((disk, outages[rng.below(3)]))
    }

    for (disk, trouble) in troubled { trouble.begin(disk) }

    start_with(journal)
    for _ in 0..1 + rng.below(3) {
      if rng.below(2) == 0 {
        repair()
      } else {
        expect ask("OPEN hip") is "ERR too_few_disks" | "ERR no_good_copy"
      }
    }

    // A round that's killed hasn't found out that it has too few disks, so it's left to end.
    settle()

    // The disks all return at once, since a round that found three would go on without the rest.
    if rng.below(3) == 0 { lose_catalog() } else { kill() }
    for (disk, trouble) in troubled { trouble.end(disk) }

    start([])
    if rng.below(2) == 0 { expect ask("OPEN hip") == ok("abcdef") }
    repair()
    expect_whole_scan(is_finished)
  })
}

test "nor does a recovery that loses its third disk while it's writing to the other two" {
  with_drills(() => {
    upload("abc")
    drill([1], "snapshot")
    journal = read_journal()
    expect put("station", "abc", "def") == ok("abcdef")
    drill([1], "rollback")
    kill()
    for disk in [2, 3] { Trouble.failed.begin(disk) }

    // The round that follows the start puts "abc" on disks 1, 4 and 5, in that order.
    set_disk_fault(:slow(20ms))
    start_with(journal)
    wait(40ms * each(0..8))
    Trouble.failed.begin(5)
    settle()
    expect short_scans() == ["OK 1", "hip too_few_disks"]

    kill()
    for disk in [2, 3, 5] { Trouble.failed.end(disk) }

    start([])
    repair()
    expect_whole_scan(is_finished: false)
  })
}

test "nor does one that loses its source as well, and starts over" {
  with_drills(["--disks", "6"], () => {
    upload("abc")
    drill([1], "snapshot")
    journal = read_journal()
    expect put("station", "abc", "def") == ok("abcdef")
    drill([1], "rollback")
    kill()

    // Disk 1 has the only good copy, and takes no new one. Disk 4 is the first that does.
    remove_file(label_file(1))
    Trouble.takes_no_copy.begin(1)
    for disk in [2, 3] { Trouble.failed.begin(disk) }

    set_disk_fault(:slow(200ms))
    start_with(journal)
    expect becomes_true(1m, () => disks_with("abc") == [1, 4])
    for disk in [1, 6] { Trouble.failed.begin(disk) }

    settle()
    expect short_scans() == ["OK 1", "hip too_few_disks"]

    kill()
    for disk in [1, 2, 3, 6] { Trouble.failed.end(disk) }

    start([])
    repair()
    expect_whole_scan(is_finished: false)
  })
}
