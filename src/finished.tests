// A finished scan meets a newer generation, which began while its disks were away and the catalog
// had gone back.
import random
import tasks
import server/scenarios { kill, start, wait, write_file }
import ./helpers/data_folder {
  StoredCopy, disks_with, lose_catalog, new_file, obstruct, read_journal, scan_file, set_condition,
  start_with,
}
import ./helpers/scenes { with_drills }
import ./helpers/station {
  ask, download, drill, members, ok, placement, put, repair, retire, send, settle, state_of, upload,
}

with scenarios

// Disks 2 and 3 are left stalled with "abcdef", finished. The others go on from "abc".
fn go_on_from_old_contents() {
  upload("abc")
  drill([1], "snapshot")
  journal = read_journal()
  expect put("station", "abc", "def") == ok("abcdef")
  expect send("station", "FINISH") == ok("abcdef")
  drill([1], "rollback")
  drill([2, 3], "stall")
  kill()
  start_with(journal)
  settle()
  expect placement() == "generation=2 disks=1,4,5"
}

fn heal_and_expect(text: Str, state: Str) {
  drill([2, 3], "heal")
  settle()
  expect ask("STATUS hip").starts_with("{ok(text)} {state}")
  expect download() == text
}

test "old contents don't overrule a finished scan" {
  with_drills(() => {
    go_on_from_old_contents()
    heal_and_expect("abcdef", "finished")
    for disk in [4, 5] { retire(disk) }

    settle()
    expect disks_with("abcdef").first_items(3) == [1, 2, 3]
  })
}

test "a station's other bytes still stand against an older finished scan, and so does its FINISH" {
  with_drills(() => {
    go_on_from_old_contents()
    expect send("resumed", "OPEN hip") == ok("abc")
    if each(true, false) {
      expect put("resumed", "abc", "xy") == ok("abcxy")
      heal_and_expect("abcxy", "unfinished")
    } else {
      expect send("resumed", "FINISH") == ok("abc")
      heal_and_expect("abc", "finished")
    }
  })
}

test "an older copy that's only longer, and isn't finished, still loses" {
  with_drills(() => {
    upload("abc")
    drill([2, 3, 4, 5], "fail")
    expect put("station", "abc", "de") == "ERR too_few_disks"
    drill([1], "fail")
    drill([2, 3, 4, 5], "heal")
    expect ask("OPEN hip") == ok("abc")
    drill([1], "heal")
    settle()
    expect download() == "abc"
  })
}

test "with too few disks to go back to the finished scan, its beginning isn't read in its place" {
  with_drills(() => {
    go_on_from_old_contents()
    drill([1, 4, 5], "fail")
    drill([2, 3], "heal")
    settle()
    expect download() == "ERR too_few_disks"

    drill([1], "heal")
    expect download() == "abcdef"
  })
}

test "a station, a reader and the patrol can all be there when the finished scan returns" {
  with_drills(() => {
    go_on_from_old_contents()
    expect send("resumed", "OPEN hip") == ok("abc")
    (_, reply, read_back) = simulate(
      only: [],
      () => tasks.all(() => drill([2], "heal"), () => put("resumed", "abc", "d"), () => download()),
    )
    expect reply == ok("abcd") or reply == "ERR moved"
    expect read_back is "abc" | "abcd" | "abcdef"
    heal_and_expect("abcdef", "finished")
  })
}

test "a retired disk that returns with the finished scan is needed again" {
  with_drills(() => {
    go_on_from_old_contents()
    retire(2)
    settle()
    expect state_of(2) == "retired"

    // Disk 5 can't take the finished scan, so there's no full set for it.
    drill([5], "wipe")
    obstruct(new_file(5))
    drill([2], "heal")
    settle()
    expect state_of(2) == "retiring"
  })
}

// ## Any versions on any disks

const texts: List<Text> = ["", "abc", "abcd", "abcxy", "abcdef", "abcdefg"]

fn rank(held: StoredCopy) -> (Int, Int, Bool) {
  (held.generation, held.text.size, held.is_finished)
}

// The newest version wins, unless it's an unfinished beginning of a finished one.
fn due_winner(intact: [StoredCopy]) -> StoredCopy {
  newest = intact.max_by(each => rank(each)) else panic("there's no copy")
  if newest.is_finished { return newest }
  whole = intact.filter(each => {
    each.is_finished and each.text != newest.text and each.text.starts_with(newest.text)
  })

  whole.max_by(each => rank(each)) else newest
}

type CatalogState = forgotten | remembers_empty | remembers_abc | lost

test "whatever the disks hold, a finished scan beats its own beginning, and otherwise the newest wins" {
  set_time_limit(120s)
  var rng = random.new(u64(each(0..300)))
  with_drills(() => {
    state = CatalogState.all[rng.below(4)]
    confirmed: Text = if state is :remembers_abc { "abc" } else { "" }
    if state is :remembers_empty { expect ask("OPEN hip") == ok("") }
    if state is :remembers_abc { upload("abc") }
    if state is :lost { lose_catalog() } else { kill() }

    choices = texts.filter(text => text.starts_with(confirmed))
    var held = List<StoredCopy>()
    for disk in 1..=5 {
      text = choices[rng.below(choices.size)]
      held.push(StoredCopy { generation: 1 + rng.below(3), text, is_finished: rng.below(3) == 0 })
      held[disk - 1].write(disk)
    }

    // A damaged copy has no say. One with the newest label would hold the scan up instead.
    at = rng.below(5)
    if not held[at].text.is_empty() and held.any(other => rank(other) > rank(held[at])) {
      damaged = held.remove(at).text
      write_file(scan_file(at + 1), "{damaged.first_bytes(damaged.size - 1)}#")
    }

    winner = due_winner(held)
    start([])
    match rng.below(3) {
      0 => { expect ask("OPEN hip") == ok(winner.text) }
      1 if not winner.text.is_empty() => { expect download() == winner.text }
      else => {}
    }

    // That's so after the first round, and neither the next nor a rebuild takes it back.
    for step in 0..3 {
      if step == 2 and winner.is_finished {
        lose_catalog()
        start([])
      }

      repair()
      finish = if winner.is_finished { "finished" } else { "unfinished" }
      expect ask("STATUS hip").starts_with("{ok(winner.text)} {finish}")
      expect members().size == 3 and members().all(disk => disks_with(winner.text).has(disk))
    }
  })
}

test "a finished copy isn't cut because its disk fails for a moment, at any step of a recovery" {
  set_time_limit(120s)
  with_drills(["--disks", "3"], () => {
    upload("abc")
    for disk in [1, 3] { StoredCopy { generation: 2, text: "abcd" }.write(disk) }

    StoredCopy { generation: 1, text: "abcdef", is_finished: true }.write(2)
    delay = 2ms * each(0..40)
    _ = tasks.all(
      () => ask("OPEN hip"),
      () => {
        wait(delay)
        set_condition(2, "failed")
        wait(4ms)
        set_condition(2, "working")
      },
    )

    expect ask("OPEN hip") == ok("abcdef")
  })
}
