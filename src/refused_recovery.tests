// Requests and rounds that find too few disks, while the catalog has gone back and the up-to-date
// disks are away. Those return in the end, and the scan has to be as they left it.
import server/scenarios { kill }
import ./old_catalog { read_journal, start_with }
import ./stalled_disks { with_drills }
import ./station { ask, download, drill, ok, put, send, settle, short_scans, upload }

with scenarios

fn expect_whole_scan(is_finished: Bool) {
  expect download() == "abcdef"
  state = if is_finished { "finished" } else { "unfinished" }
  expect ask("STATUS hip").starts_with("{ok("abcdef")} {state}")
  expect short_scans() == ["OK 0"]
}

test "OPENs that are refused don't erase a scan that the catalog has forgotten" {
  with_drills(() => {
    journal = read_journal()
    upload("abcdef")
    is_finished = each(true, false)
    if is_finished { expect send("station", "FINISH") == ok("abcdef") }
    drill([1, 2, 3], "fail")
    kill()
    start_with(journal)
    for _ in 0..2 { expect ask("OPEN hip") == "ERR too_few_disks" }

    drill([1, 2, 3], "heal")
    settle()
    expect_whole_scan(is_finished)
  })
}

test "rounds that find too few disks don't erase a scan that the catalog remembers as empty" {
  with_drills(() => {
    expect ask("OPEN hip") == ok("")
    journal = read_journal()
    upload("abcdef")
    expect send("station", "FINISH") == ok("abcdef")
    drill([1, 2, 3], "fail")
    kill()
    start_with(journal)
    settle()

    drill([1, 2, 3], "heal")
    settle()
    expect_whole_scan(is_finished: true)
  })
}
