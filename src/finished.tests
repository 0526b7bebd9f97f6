// A finished scan meets a newer generation, which began while its disks were away and the catalog
// had gone back.
import server/scenarios { kill }
import ./old_catalog { read_journal, start_with }
import ./stalled_disks { with_drills }
import ./station {
  ask, disks_with, download, drill, ok, placement, put, retire, send, settle, upload,
}

with scenarios

// Disks 2 and 3 are left stalled with "abcdef", finished. The others go on from "abc".
fn go_on_from_old_contents() {
  upload("abc")
  drill([1], "snapshot")
  journal = read_journal()
  expect put("station", "abc", "def") == ok("abcdef")
  expect send("station", "FINISH") == ok("abcdef")
  drill([1], "rollback")
  drill([2, 3], "stall")
  kill()
  start_with(journal)
  settle()
  expect placement() == "generation=2 disks=1,4,5"
}

fn heal_and_expect(text: Str, state: Str) {
  drill([2, 3], "heal")
  settle()
  expect ask("STATUS hip").starts_with("{ok(text)} {state}")
  expect download() == text
}

test "old contents don't overrule a finished scan" {
  with_drills(() => {
    go_on_from_old_contents()
    heal_and_expect("abcdef", "finished")
    for disk in [4, 5] { retire(disk) }

    settle()
    expect disks_with("abcdef").first_items(3) == [1, 2, 3]
  })
}

test "a station's other bytes still stand against an older finished scan, and so does its FINISH" {
  with_drills(() => {
    go_on_from_old_contents()
    expect send("resumed", "OPEN hip") == ok("abc")
    if each(true, false) {
      expect put("resumed", "abc", "xy") == ok("abcxy")
      heal_and_expect("abcxy", "unfinished")
    } else {
      expect send("resumed", "FINISH") == ok("abc")
      heal_and_expect("abc", "finished")
    }
  })
}

test "an older copy that's only longer, and isn't finished, still loses" {
  with_drills(() => {
    upload("abc")
    drill([2, 3, 4, 5], "fail")
    expect put("station", "abc", "de") == "ERR too_few_disks"
    drill([1], "fail")
    drill([2, 3, 4, 5], "heal")
    expect ask("OPEN hip") == ok("abc")
    drill([1], "heal")
    settle()
    expect download() == "abc"
  })
}
