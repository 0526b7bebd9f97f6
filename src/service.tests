// Taking a disk out of service, and putting it back.
import tasks
import server/scenarios { kill, power_loss, set_disk_fault, start, wait, write_bytes }
import ./helpers/data_folder { disks_with, files_of, lose_catalog }
import ./helpers/scenes { ms_taken, usual_settings, with_drills, with_server }
import ./helpers/slow_patrol { with_slow_patrol }
import ./helpers/station {
  ask, download, drill, members, ok, placement, put, put_back, retire, send, settle, state_of,
  upload, upload_and_finish,
}

with scenarios

test "enough disks have to stay in service, working or not" {
  with_drills(() => {
    for disk in [1, 2] { retire(disk) }

    expect ask("RETIRE 3") == "ERR too_few_disks"
    retire(1)
    expect ask("RETIRE 6") == "ERR missing"
    put_back(5)

    drill([3], "fail")
    expect ask("OPEN a") == "ERR too_few_disks"
    put_back(1)
    expect ask("OPEN a") == ok("")
    expect placement("a").ends_with("disks=1,4,5")
    expect ask("RETIRE 0") == "ERR bad_request"
    retire(4)
  })
}

test "a wrong disk number is refused as it is for DISK" {
  with_drills(() => {
    number = each("0", "6", "32", "33", "-1", "x", "", "1 2")
    drilled = write_bytes("first", "DISK {number} heal\n", 1s)
    reply = write_bytes("second", "{each("RETIRE", "RETURN")} {number}\n", 1s)
    expect reply.bytes().starts_with("ERR")
    expect reply.bytes() == drilled.bytes() and reply.is_closed() == drilled.is_closed()
  })
}

test "operators who retire disks at the same time leave enough in service" {
  with_server(() => {
    replies = simulate(
      only: [],
      () => tasks.map([1, 2, 3, 4], disk => send("operator-{disk}", "RETIRE {disk}")),
    )
    expect replies.sorted() == ["ERR too_few_disks", "ERR too_few_disks", "OK", "OK"]
    for at, reply in replies { expect (state_of(at + 1) == "working") == (reply != "OK") }
  })
}

test "RETIRE and RETURN wait for no disk and no round" {
  with_server(["--drills", "--disk-timeout", "1m"], () => {
    upload("abc")
    drill([1, 2, 3, 4, 5], "stall")
    for disk in [1, 2] { expect ms_taken(() => retire(disk)) < 500 }

    expect ms_taken(() => put_back(1)) < 500
  })
}

test "no request writes to a disk that's out of service, even before a round has moved its scan" {
  with_slow_patrol([], () => {
    upload("abc")
    before = files_of("hip").filter_map((path, bytes) => on_disk_2(path, bytes))
    retire(2)
    match each(0..3) {
      0 => { expect put("station", "abc", "d") == ok("abcd") }
      1 => { expect send("station", "FINISH") == ok("abc") }
      else => { expect ask("OPEN hip") == ok("abc") }
    }

    expect placement() == "generation=2 disks=1,3,4"
    expect files_of("hip").filter_map((path, bytes) => on_disk_2(path, bytes)) == before
  })
}

fn on_disk_2(path: Str, bytes: [u8]) -> (Text, List<u8>)? {
  if path.starts_with("data/disks/2/") { (path, copy bytes) } else { none }
}

test "with too few other disks an upload is refused, and goes on when the disk is returned" {
  with_drills(() => {
    upload("abc")
    drill([4, 5], "fail")
    retire(1)
    expect put("station", "abc", "d") == "ERR too_few_disks"
    expect send("station", "FINISH") == "ERR too_few_disks"
    expect download() == "abc" and disks_with("abc") == [1, 2, 3]

    put_back(1)
    expect put("station", "abc", "d") == ok("abcd")
    expect placement() == "generation=1 disks=1,2,3"
  })
}

test "a scan that's being opened while a disk is taken out doesn't stay on it" {
  with_drills(() => {
    delay = 100ms * each(0..12)
    set_disk_fault(:slow(50ms))
    (reply, _) = tasks.all(
      () => send("station", "OPEN hip"),
      () => {
        wait(delay)
        retire(1)
      },
    )
    expect reply == ok("")
    settle()
    expect placement().ends_with("disks=2,3,4")
  })
}

test "a disk stays out through a wipe and a power cut, but not without the catalog" {
  with_drills(() => {
    retire(1)
    drill([1], "wipe")
    power_loss()
    start([])
    upload_and_finish("abc")
    expect placement().ends_with("disks=2,3,4")

    lose_catalog()
    start([])
    expect state_of(1) == "working"
  })
}

test "a start that leaves too few disks in service can be mended by RETURN" {
  with_server(() => {
    for disk in [1, 5] { retire(disk) }

    kill()
    start(usual_settings + ["--disks", "3"])
    expect ask("OPEN hip") == "ERR too_few_disks"
    put_back(1)
    expect ask("OPEN hip") == ok("")
  })
}

test "RETIRE doesn't say OK if it can't be saved" {
  with_server(() => {
    set_disk_fault(:error)
    expect ask("RETIRE 1") != "OK"
  })
}

test "whatever fails while the disk with the only good copy is retired, nothing is lost" {
  set_time_limit(120s)
  with_drills(() => {
    upload("abc")
    drill([2, 3], "wipe")
    reply = simulate(() => {
      answer = ask("RETIRE 1")
      wait(1s)
      answer
    })

    kill()
    start([])
    settle()

    // A disk that meets the fault is passed over for disk 5.
    if reply == "OK" {
      expect members().size == 3 and not members().has(1)
      expect members().all(disk => disks_with("abc").has(disk))
    }

    expect download() == "abc"
  })
}

test "whatever fails while a disk with an older copy is returned, nothing is lost" {
  set_time_limit(120s)
  with_drills(() => {
    upload("abc")
    retire(1)
    expect put("station", "abc", "de") == ok("abcde")
    drill([3, 4, 5], "fail")
    drill([3], "wipe")
    drill([3], "heal")
    settle()
    reply = simulate(() => {
      answer = ask("RETURN 1")
      wait(1s)
      answer
    })

    kill()
    start([])
    settle()
    if reply == "OK" { expect placement().ends_with("disks=1,2,3") }
    expect download() == "abcde"
  })
}
