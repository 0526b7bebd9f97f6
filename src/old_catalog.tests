// A catalog that opens without complaint, but has forgotten its latest changes.
import tasks
import server/scenarios { kill }
import ./helpers/data_folder { read_journal, start_with }
import ./helpers/scenes { with_server }
import ./helpers/station { ask, download, drill, ok, put, send, upload }

with scenarios

fn restart_with(journal: [u8]) {
  kill()
  start_with(journal)
}

test "a finished scan isn't read back short from a catalog that has lost its end" {
  with_server(() => {
    upload("abc")
    journal = read_journal()
    expect put("station", "abc", "de") == ok("abcde")
    expect send("station", "FINISH") == ok("abcde")

    restart_with(journal)
    expect download() == "abcde"
  })
}

// Uploads "abc" a byte at a time, and replaces disk 1 before the byte at `replaced_at`, if there is
// one. Returns the journal as it was before each request.
fn upload_in_steps(replaced_at: Int, is_finished: Bool) -> List<List<u8>> {
  var journals: List<List<u8>> = [read_journal()]
  expect send("station", "OPEN hip") == ok("")
  for at in 0..3 {
    journals.push(read_journal())
    if at == replaced_at { drill([1], "fail") }
    expect put("station", "abc"[..at], "abc"[at..at + 1]) == ok("abc"[..at + 1])
  }

  journals.push(read_journal())
  if is_finished { expect send("station", "FINISH") == ok("abc") }
  drill([1], "heal")
  journals
}

test "however far back the catalog has gone, one up-to-date disk gives readers the whole scan" {
  set_time_limit(120s)
  with_server(["--drills"], () => {
    journals = upload_in_steps(replaced_at: each(0..=3), is_finished: each(true, false))
    if each(true, false) { drill([2, 4], "wipe") }
    restart_with(journals[each(0..5)])

    replies = tasks.map(["first", "second"], reader => download("hip", reader))
    expect replies == ["abc", "abc"]
  })
}

test "with too few disks to mend an old catalog, a finished scan is refused and not cut short" {
  with_server(["--drills"], () => {
    journals = upload_in_steps(replaced_at: each(0..=3), is_finished: true)
    drill([2, 4, 5], "fail")
    restart_with(journals[each(0..4)])
    for _ in 0..2 { expect download() == "ERR too_few_disks" }

    drill([5], "heal")
    expect download() == "abc"
    expect ask("STATUS hip").starts_with("{ok("abc")} finished")
  })
}
