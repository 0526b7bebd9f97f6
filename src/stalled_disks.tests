// A disk that has run out its timeout, and what it costs the requests and scans that come after.
import server/scenarios { checkpoint, wait, write_bytes_until }
import ./main { with_server }
import ./station { ask, download, drill, ok, placement, upload_and_finish }

with scenarios

const timeout_ms = 1000

fn with_drills(settings: [Text] = [], scene: fn()) {
  drill_settings: List<Text> = ["--drills", "--disk-timeout", "{timeout_ms}ms"]
  with_server(drill_settings + settings, scene)
}

fn ms_taken(work: fn()) -> Int {
  since = checkpoint()
  work()
  checkpoint().at - since.at
}

// Unlike `download`, this returns as soon as the last byte has come.
fn expect_to_read(text: Str, name: Str) {
  due = "{ok(text)}\n{text}"
  reply = write_bytes_until("station", "GET {name}\n", 1m, reply => reply.bytes().size >= due.size)
  expect reply.bytes() == due
}

fn names(prefix: Str, count: Size) -> List<Text> { List.filled_by(count, at => "{prefix}-{at}") }

test "the patrol doesn't wait for a stalled disk at every scan" {
  with_drills(["--patrol-every", "1s"], () => {
    for name in names("hip", 40) { upload_and_finish("abc", name) }

    drill([1], "stall")
    wait(10s)
    for name in names("hip", 40) { expect placement(name).ends_with("disks=2,3,4") }
  })
}

fn send_and_read_ten(prefix: Str) {
  for name in names(prefix, 10) {
    upload_and_finish("abc", name)
    expect_to_read("abc", name)
  }
}

test "stations don't wait for a stalled spare at every request" {
  with_drills(() => {
    // A scene lingers after each reply, which isn't the server's time.
    usual = ms_taken(() => send_and_read_ten("ankle"))

    drill([5], "stall")
    expect ms_taken(() => send_and_read_ten("hip")) - usual < 3000
    wait(10s)
    expect ms_taken(() => send_and_read_ten("knee")) - usual < 1000
  })
}

test "the only good copy can be read as soon as its disk is healed" {
  with_drills(() => {
    upload_and_finish("abc", "a")
    drill([1], "stall")
    drill([2, 3], "wipe")
    expect ask("GET a") == "ERR no_good_copy"
    drill([1], "heal")
    expect download("a") == "abc"
  })
}

test "a scan can be opened as soon as the third of three disks is healed" {
  with_drills(["--disks", "3"], () => {
    drill([3], "stall")
    expect ask("OPEN a") == "ERR too_few_disks"
    drill([3], "heal")
    expect ask("OPEN a") == ok("")
  })
}

test "a disk that answers again gets new scans" {
  with_drills(() => {
    drill([1], "stall")
    upload_and_finish("abc", "a")
    expect placement("a").ends_with("disks=2,3,4")

    drill([1], "heal")
    wait(2s)
    upload_and_finish("defg", "b")
    expect placement("b").ends_with("disks=1,2,3")
  })
}
