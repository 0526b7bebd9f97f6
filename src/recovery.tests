// Crashes, and disks that come back with other contents.
import tasks
import server/scenarios {
  becomes_true, checkpoint, kill, power_loss, remove_file, set_disk_fault, start, wait, write_file,
}
import ./helpers/data_folder {
  condition_file, disks_with, label_file, obstruct, scan_file, set_condition,
}
import ./helpers/scenes { with_server }
import ./helpers/station {
  ask, download, drill, leave_a_longer_copy_behind, ok, placement, put, send, upload,
}

with scenarios

fn crash() {
  power_loss()
  start([])
}

// Leaves `piece` on one disk alone, as a crash in the middle of a PUT would.
fn write_to_only(disk: Int, before: Str, piece: Str) {
  others = [1, 2, 3, 4, 5].filter(other => other != disk)
  drill(others, "fail")
  expect put("station", before, piece) == "ERR too_few_disks"
  drill(others, "heal")
}

test "after a crash the longest copy is spread to the others, and the station resumes after it" {
  with_server(["--drills"], () => {
    upload("abc")
    write_to_only(each(1, 2, 3), "abc", "de")
    crash()
    expect send("resumed", "OPEN hip") == ok("abcde")
    expect disks_with("abcde") == [1, 2, 3]
    expect placement() == "generation=2 disks=1,2,3"
  })
}

// Opens the scan while each sync takes a second, and calls `mishap` after `delay`.
fn open_during(delay: Duration, mishap: concurrent fn()) -> Text {
  set_disk_fault(:slow(1s))
  (reply, _) = tasks.all(
    () => send("resumed", "OPEN hip"),
    () => {
      wait(delay)
      mishap()
    },
  )
  set_disk_fault(:ok)
  reply
}

test "if the longest copy is lost while it's being spread, the confirmed bytes are kept" {
  with_server(["--drills"], () => {
    upload("abc")
    write_to_only(1, "abc", "de")
    crash()
    expect open_during(500ms, () => set_condition(1, "failed")) == ok("abc")
    expect placement().ends_with("disks=2,3,4")
  })
}

test "whichever disk goes wrong at any step of a recovery, a good copy on another is enough" {
  set_time_limit(120s)
  with_server(["--drills"], () => {
    upload("abc")
    if each(true, false) { write_to_only(1, "abc", "de") }
    drill([2], "wipe")

    disk = each(1, 2, 3)
    (file, text) = each(
      (condition_file(disk), "failed"),
      (condition_file(disk), "stalled"),
      (scan_file(disk), "ab"),
      (scan_file(disk), "aXcde"),
    )
    reply = open_during(500ms + 2s * each(0..8), () => write_file(file, text))
    expect reply == ok("abc") or reply == ok("abcde")
    expect ok(download()) == reply
  })
}

test "a recovery gives up on a source that goes wrong each time it's copied from" {
  with_server(["--drills"], () => {
    upload("abc")
    drill([2, 3], "wipe")

    // Disk 1 stalls just after each survey, and is back in time for the next. Its first stall
    // leaves no good copy, so the six tries are those of the request's second chance.
    reply = open_during(500ms, () => {
      for _ in 0..7 {
        since = checkpoint()
        set_condition(1, "stalled")
        expect becomes_true(1m, () => since.was_logged("lost the copies"))
        set_condition(1, "working")
        wait(500ms)
      }
    })

    expect reply == "ERR unsteady_disks"
    expect send("resumed", "OPEN hip") == ok("abc")
  })
}

test "a longer copy that fails its checksum doesn't survive" {
  with_server(["--drills"], () => {
    upload("abc")
    write_to_only(1, "abc", "de")
    write_file(scan_file(1), each("abcd", "abcdX", "Xbcde"))
    crash()
    expect send("resumed", "OPEN hip") == ok("abc")
    expect disks_with("abc") == [1, 2, 3]
  })
}

test "one good copy restores the scan, whatever happened to the others" {
  with_server(["--drills"], () => {
    upload("abc")
    drill([1], "snapshot")
    expect put("station", "abc", "de") == ok("abcde")
    drill([1], each("rollback", "wipe"))
    write_file(scan_file(2), each("aXcde", "ab"))
    if each(true, false) { write_file(label_file(3), "nonsense") }
    crash()
    expect send("resumed", "OPEN hip") == ok("abcde")
    expect disks_with("abcde") == [1, 2, 3]
  })
}

test "a copy is still good if its label can't be read" {
  with_server(["--drills"], () => {
    upload("abc")
    drill([1, 2], "wipe")
    remove_file(label_file(3))
    obstruct(label_file(3))
    expect ask("OPEN hip") == ok("abc")
    expect placement() == "generation=2 disks=1,2,4"
  })
}

test "two old copies that agree don't shorten a scan whose good copy is out of reach" {
  with_server(["--drills"], () => {
    upload("abc")
    drill([1, 2], "snapshot")
    expect put("station", "abc", "de") == ok("abcde")
    drill([1, 2], "rollback")
    drill([3], each("stall", "fail"))
    crash()
    expect send("resumed", "OPEN hip") == "ERR no_good_copy"
    expect disks_with("abc") == [1, 2]

    drill([3], "heal")
    expect send("resumed", "OPEN hip") == ok("abcde")
  })
}

test "a longer copy from an older generation doesn't overrule a newer one" {
  with_server(["--drills"], () => {
    leave_a_longer_copy_behind()
    expect put("station", "abc", "d") == ok("abcd")
    drill([2, 3], "fail")
    crash()
    expect send("resumed", "OPEN hip") == ok("abcd")
    expect disks_with("abcd") == [1, 2, 3, 4, 5]
  })
}

test "an older generation has no say even when it has the only copy" {
  with_server(["--drills"], () => {
    leave_a_longer_copy_behind()
    drill([2, 3, 4], "wipe")
    crash()
    expect send("resumed", "OPEN hip") == ok("abc")
    expect disks_with("abc") == [1, 2, 3]
  })
}

test "a member that goes back to a longer, older copy doesn't count for the next piece" {
  with_server(["--drills"], () => {
    leave_a_longer_copy_behind()
    drill([1], "snapshot")
    expect put("station", "abc", "d") == ok("abcd")
    drill([4], "fail")
    expect put("station", "abcd", "e") == ok("abcde")
    expect placement() == "generation=3 disks=1,2,3"

    drill([1], "rollback")
    expect put("station", "abcde", "f") == ok("abcdef")
    expect disks_with("abcdef") == [1, 2, 3]
  })
}

test "a piece that's sent to a scan after a refused OPEN doesn't go to the one before" {
  with_server(["--drills"], () => {
    upload("abc")
    drill([1, 2, 3], "fail")
    expect send("station", "OPEN knee") == "ERR too_few_disks"
    drill([1, 2, 3], "heal")
    expect put("station", "abc", "d") == "ERR not_open"
  })
}

// Checks that the scan resumes at one of `allowed`, that it's then on three disks for good, and
// that the upload can be finished.
fn expect_to_resume(allowed: [Text]) {
  reply = send("resumed", "OPEN hip")
  text = allowed.first_where(text => reply == ok(text)) else panic("it resumed at {reply}")
  expect put("resumed", text, "!") == ok("{text}!")

  power_loss()
  expect disks_with("{text}!").size == 3
  start([])
  expect download() == "{text}!"
}

// These run many times, each with a different fault inside `simulate`: a crash, a power loss, a
// full disk or a failed sync, at each write and sync in turn.
test "whatever fails during a piece, it's kept whole or not at all, and kept if it was confirmed" {
  with_server(() => {
    upload("abc")
    reply = simulate(() => put("station", "abc", "de"))
    if reply == ok("abcde") { expect disks_with("abcde").size >= 3 }
    expect_to_resume(if reply == ok("abcde") { ["abcde"] } else { ["abc", "abcde"] })
  })
}

test "whatever fails while a disk is being replaced, nothing confirmed is lost" {
  set_time_limit(120s)
  with_server(["--drills"], () => {
    upload("abc")
    drill([2], "fail")
    reply = simulate(() => put("station", "abc", "de"))
    if reply == ok("abcde") { expect disks_with("abcde").size >= 3 }
    expect_to_resume(if reply == ok("abcde") { ["abcde"] } else { ["abc", "abcde"] })
  })
}

test "whatever fails during a recovery, the last good copy isn't harmed" {
  set_time_limit(120s)
  with_server(["--drills"], () => {
    upload("abc")
    write_to_only(1, "abc", "de")
    drill([2], "wipe")
    write_file(scan_file(3), "aXc")
    reply = simulate(() => send("station", "OPEN hip"))
    expect_to_resume(if reply == ok("abcde") { ["abcde"] } else { ["abc", "abcde"] })
  })
}

test "whatever fails while a scan is being finished, it keeps its bytes" {
  with_server(() => {
    upload("abc")
    reply = simulate(() => send("station", "FINISH"))
    kill()
    start([])
    expect send("resumed", "OPEN hip") == ok("abc")
    if reply == ok("abc") { expect put("resumed", "abc", "d") == "ERR finished" }
    expect send("resumed", "FINISH") == ok("abc")
  })
}
