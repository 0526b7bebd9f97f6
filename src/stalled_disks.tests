// A disk that has run out its timeout, and what it costs the requests and scans that come after.
import tasks
import server/scenarios {
  checkpoint, set_disk_fault, wait, write_bytes, write_bytes_until, write_file,
}
import ./helpers/data_folder { scan_file, set_condition }
import ./helpers/scenes { ms_taken, timeout_ms, with_drills, with_server }
import ./helpers/station {
  ask, download, drill, names, ok, placement, put, send, upload, upload_and_finish,
}
import ./helpers/troubles { whole_disk_stalls }

with scenarios

// Unlike `download`, this returns as soon as the last byte has come.
fn expect_to_read(text: Str, name: Str) {
  due = "{ok(text)}\n{text}"
  reply = write_bytes_until("station", "GET {name}\n", 1m, reply => reply.bytes().size >= due.size)
  expect reply.bytes() == due
}

test "the patrol doesn't wait for a stalled disk at every scan" {
  with_drills(["--patrol-every", "1s"], () => {
    for name in names("hip", 40) { upload_and_finish("abc", name) }

    drill([1], "stall")
    wait(10s)
    for name in names("hip", 40) { expect placement(name).ends_with("disks=2,3,4") }
  })
}

fn send_and_read_ten(prefix: Str) {
  for name in names(prefix, 10) {
    upload_and_finish("abc", name)
    expect_to_read("abc", name)
  }
}

test "stations don't wait for a stalled spare at every request" {
  with_drills(() => {
    // A scene lingers after each reply, which isn't the server's time.
    usual = ms_taken(() => send_and_read_ten("ankle"))

    drill([5], "stall")
    expect ms_taken(() => send_and_read_ten("hip")) - usual < 3000
    wait(10s)
    expect ms_taken(() => send_and_read_ten("knee")) - usual < 1000
  })
}

test "the only good copy can be read as soon as its disk is healed" {
  with_drills(() => {
    upload_and_finish("abc", "a")
    drill([1], "stall")
    drill([2, 3], "wipe")
    expect ask("GET a") == "ERR no_good_copy"
    drill([1], "heal")
    expect download("a") == "abc"
  })
}

test "a scan can be opened as soon as the third of three disks is healed" {
  with_drills(["--disks", "3"], () => {
    drill([3], "stall")
    expect ask("OPEN a") == "ERR too_few_disks"
    drill([3], "heal")
    expect ask("OPEN a") == ok("")
  })
}

test "a disk that answers again gets new scans" {
  with_drills(() => {
    drill([1], "stall")
    upload_and_finish("abc", "a")
    expect placement("a").ends_with("disks=2,3,4")

    drill([1], "heal")
    wait(2s)
    upload_and_finish("defg", "b")
    expect placement("b").ends_with("disks=1,2,3")
  })
}

// ## Any stall

type Request = open_new | open_old | put | finish | get

// Sends the request about "hip", which the station has open with "abc". Returns the reply's line.
fn Request.send(self) -> Text {
  match self {
    :open_new => ask("OPEN knee")
    :open_old => ask("OPEN hip")
    :put => put("station", "abc", "d")
    :finish => send("station", "FINISH")
    :get => {
      reply = write_bytes_until("reader", "GET hip\n", 1m, reply => reply.bytes().contains("\n"))
      reply.bytes().utf8_lossy().cut('\n').0
    }
  }
}

fn Request.due_reply(self) -> Text {
  match self {
    :open_new => ok("")
    :put => ok("abcd")
    :open_old | :finish | :get => ok("abc")
  }
}

// Has each disk that's stalled run out its timeout, without changing any scan.
fn notice_stalls() { expect ask("GET nothing") == "ERR missing" }

test "once a disk has run out its timeout, no request waits for it, however long the stall lasts" {
  set_time_limit(120s)
  with_drills(() => {
    upload("abc")
    each(whole_disk_stalls).begin(each(1, 3, 5))
    notice_stalls()
    wait(each(0s, 1500ms, 40s))

    request = each(Request.all)
    expect ms_taken(() => { expect request.send() == request.due_reply() }) < timeout_ms / 2
    expect ms_taken(notice_stalls) < timeout_ms / 2
  })
}

test "a disk that stalls at any step of a recovery is only waited for once" {
  with_server(["--drills", "--disk-timeout", "30s"], () => {
    upload("abc")
    drill([2, 3], "wipe")
    write_file(scan_file(4), "abc")

    disk = each(1, 2, 3)
    delay = 50ms + 200ms * each(0..8)
    set_disk_fault(:slow(100ms))
    _ = tasks.all(
      () => {
        expect ms_taken(() => { expect ask("OPEN hip") == ok("abc") }) < 40_000
      },
      () => {
        wait(delay)
        set_condition(disk, "stalled")
      },
    )
  })
}

test "a disk that answers again is back in use within one timeout, however long it was stalled" {
  with_drills(() => {
    upload("abc")
    stall = each(whole_disk_stalls)
    stall.begin(1)
    notice_stalls()
    wait(each(0s, 300ms, 1700ms, 2m))
    stall.end(1)

    wait(1ms * timeout_ms)
    expect ask("OPEN knee") == ok("")
    expect placement("knee") == "generation=1 disks=1,2,3"
  })
}

// What a request can't do without: the only good copy, a third member, or the last spare.
type Need = good_copy | member | spare

// Stalls the disk that's needed, and returns it. Disk 5 is stalled too, and never comes back.
fn Need.withhold(self) -> Int {
  drill([5], "stall")
  needed = match self {
    :good_copy => {
      drill([2, 3], "wipe")
      1
    }
    :member => {
      drill([4], "fail")
      3
    }
    :spare => {
      drill([3], "fail")
      4
    }
  }

  drill([needed], "stall")
  notice_stalls()
  needed
}

test "before any request is refused, a stalled disk gets its full timeout, and is used if it answers" {
  set_time_limit(120s)
  with_drills(() => {
    upload("abc")
    need = each(Need.all)
    disk = need.withhold()
    request = each(Request.all)
    heals_after = each(0ms, 500ms, 900ms)
    (reply, _) = tasks.all(
      () => request.send(),
      () => {
        wait(heals_after)
        set_condition(disk, "working")
      },
    )
    expect reply == request.due_reply()
  })
}

test "a download only waits for a source that has stalled if it has no other" {
  with_drills(() => {
    text = "x".repeat(3 << 20)
    upload(text)
    has_others = each(true, false)
    if not has_others { drill([2, 3], "wipe") }

    // The server stops after the first chunk, since the reader isn't reading yet.
    expect write_bytes("reader", "GET hip\n", 0s).bytes() == ""
    wait(1s)
    drill([1], "stall")
    notice_stalls()

    due = "{ok(text)}\n{text}"
    _ = tasks.all(
      () => {
        since = checkpoint()
        reply = write_bytes_until("reader", "", 1m, reply => reply.bytes().size >= due.size)
        expect reply.bytes() == due
        expect (checkpoint().at - since.at < 800) == has_others
      },
      () => {
        wait(800ms)
        drill([1], "heal")
      },
    )
  })
}

test "stations that all need a stalled disk are all served when it answers" {
  with_drills(["--disks", "3"], () => {
    drill([3], "stall")
    notice_stalls()
    (replies, _) = simulate(
      only: [],
      () => tasks.all(
        () => tasks.map(names("hip", 3), name => send(name, "OPEN {name}")),
        () => drill([3], "heal"),
      ),
    )
    expect replies.all(reply => reply == ok(""))
  })
}

test "scans that can't do without a stalled disk don't hold the patrol up either" {
  with_drills(["--patrol-every", "1s"], () => {
    drill([4, 5], "fail")
    for name in names("ankle", 20) { upload_and_finish("abc", name) }

    drill([1], "stall")
    drill([2, 3], "wipe")
    drill([4, 5], "heal")
    upload_and_finish("defg")
    drill([2], "fail")
    wait(5s)
    expect placement().ends_with("disks=3,4,5")
  })
}

test "a round doesn't give up on a scan until its stalled disk has had its full timeout" {
  with_drills(["--patrol-every", "1m"], () => {
    started = checkpoint().at
    upload_and_finish("abc")
    drill([1], "stall")
    drill([2, 3], "wipe")
    notice_stalls()

    // This is half a timeout into the first round.
    wait(1m + 500ms - 1ms * (checkpoint().at - started))
    drill([1], "heal")
    wait(2s)
    expect placement() == "generation=2 disks=1,2,3"
  })
}
