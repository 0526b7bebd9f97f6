import server/scenarios { kill, remove_file, run_command, start, write_file }
import ./helpers/data_folder { condition_file, disks_with, label_file, lose_catalog, scan_file }
import ./helpers/scenes { usual_settings, with_server }
import ./helpers/station {
  ask, download, drill, leave_a_longer_copy_behind, ok, placement, put, send, upload,
}

with scenarios

// Disk 1 is left in generation 1 with "abc", and disks 2 to 4 have "abcd" in generation 2.
fn upload_in_two_generations() {
  upload("abc")
  drill([1], "fail")
  expect put("station", "abc", "d") == ok("abcd")
  drill([1], "heal")
}

test "a lost catalog is rebuilt from the newest labels" {
  with_server(["--drills"], () => {
    upload_in_two_generations()
    expect send("station", "FINISH") == ok("abcd")
    drill([2, 3], "wipe")
    lose_catalog()
    start([])
    expect ask("STATUS hip") == "{ok("abcd")} finished generation=2 disks="
    expect download() == "abcd"
    expect ask("OPEN hip") == ok("abcd")
    expect placement() == "generation=3 disks=1,2,4"
  })
}

test "after a rebuild, an older generation still doesn't overrule a damaged newer one" {
  with_server(["--drills"], () => {
    upload_in_two_generations()
    for disk in [2, 3, 4] { write_file(scan_file(disk), "abcX") }

    lose_catalog()
    start([])
    expect ask("OPEN hip") == "ERR no_good_copy"
    expect disks_with("abcX") == [2, 3, 4]
  })
}

fn expect_not_to_start(reason: Str) {
  outcome = run_command(usual_settings.join(" "))
  expect outcome.exit_code == 1 and outcome.stderr.contains(reason)
}

test "the catalog isn't rebuilt without one of the disks" {
  with_server(["--drills"], () => {
    upload("abc")
    drill([5], each("stall", "fail"))
    lose_catalog()
    expect_not_to_start("until every disk answers")

    remove_file(condition_file(5))
    start([])
    expect ask("OPEN hip") == ok("abc")
  })
}

test "a rebuild doesn't overlook the disks that --disks leaves out" {
  with_server(["--drills"], () => {
    upload_in_two_generations()
    drill([2, 3], "wipe")
    lose_catalog()
    start(usual_settings + ["--disks", "3"])
    expect download() == "ERR no_good_copy"

    kill()
    start(usual_settings)
    expect download() == "abcd"
  })
}

test "a scan that has lost all of its labels isn't forgotten" {
  with_server(() => {
    upload("abc")
    for disk in [1, 2, 3] { remove_file(label_file(disk)) }

    lose_catalog()
    expect_not_to_start("no label on any disk")
  })
}

test "a rebuild doesn't go back to an older label while a copy without one has more" {
  with_server(["--drills"], () => {
    upload_in_two_generations()
    drill([2, 3], "wipe")
    if each(true, false) {
      write_file(label_file(4), "nonsense")
    } else {
      remove_file(label_file(4))
    }

    lose_catalog()
    expect_not_to_start("scan hip has bytes on disk 4 that no label accounts for")
    expect disks_with("abcd") == [4]
  })
}

test "a rebuild takes a newer generation over a longer copy" {
  with_server(["--drills"], () => {
    leave_a_longer_copy_behind(next_piece: "d")
    lose_catalog()
    start([])
    expect download() == "abcd"
  })
}

test "a rebuild doesn't let a longer, older copy overrule one that has lost its label" {
  with_server(["--drills"], () => {
    leave_a_longer_copy_behind(next_piece: "d")
    for disk in [2, 3, 4] { write_file(label_file(disk), "nonsense") }

    lose_catalog()
    expect_not_to_start("that no label accounts for")
  })
}

test "a copy without a label doesn't stop a rebuild, if it agrees with the newest one" {
  with_server(["--drills"], () => {
    upload_in_two_generations()
    write_file(label_file(each(1, 2)), "nonsense")
    lose_catalog()
    start([])
    expect ask("OPEN hip") == ok("abcd")
  })
}

test "whatever fails during a rebuild, the scan is found" {
  with_server(["--drills"], () => {
    upload_in_two_generations()
    lose_catalog()
    simulate(() => start([]))
    expect ask("OPEN hip") == ok("abcd")
  })
}
