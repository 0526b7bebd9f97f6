// The protocol and the options, tried on the real main.
import tasks
import server/scenarios {
  checkpoint, close, power_loss, run_command, send_sigterm, set_disk_fault, start, wait,
  write_bytes, write_bytes_until, write_file,
}
import ./helpers/data_folder { disks_with, scan_file }
import ./helpers/scenes { usual_settings, with_server }
import ./helpers/station { checksum, download, drill, ok, placement, put, send, upload }

with scenarios

test "a scan that was never opened is missing" {
  with_server(() => {
    expect send("station", "STATUS hip") == "ERR missing"
    expect download() == "ERR missing"
  })
}

test "a line that isn't a request closes the connection" {
  with_server(() => {
    reply = write_bytes("stranger", "{each("HELLO", "x".repeat(300))}\nSTATUS hip\n", 1s)
    expect reply.bytes() == "ERR bad_request\n"
    expect reply.is_closed()
  })
}

test "a shutdown doesn't wait for an idle station" {
  with_server(() => {
    expect send("station", "STATUS hip") == "ERR missing"
    since = checkpoint()
    send_sigterm()
    expect since.exit_codes() == [0]
    expect checkpoint().at - since.at < 1000
  })
}

test "a shutdown doesn't tell a station that its scan has no good copy" {
  with_server(["--drills", "--disk-timeout", "1m"], () => {
    upload("abc")

    // This stands for a large scan, whose disks are still being read and are within their limit.
    drill([1, 2, 3], "stall")
    (reply, _) = tasks.all(
      () => send("station", "OPEN hip"),
      () => {
        wait(100ms)
        send_sigterm()
      },
    )
    expect reply == "ERR busy"
  })
}

test "whenever a shutdown cuts a request short, no disk is blamed and nothing is lost" {
  with_server(["--drills", "--disk-timeout", "1m"], () => {
    upload("abc")
    if each(true, false) { drill([2], "wipe") }
    (line, body, text) = each(
      ("OPEN hip", "", "abc"),
      ("OPEN knee", "", ""),
      ("PUT 3 1 {checksum("abcd")}", "d", "abcd"),
      ("FINISH", "", "abc"),
    )
    delay = 500ms + 2s * each(0..8)

    since = checkpoint()
    set_disk_fault(:slow(2s), optional: true)
    (reply, _) = tasks.all(
      () => send("station", line, body),
      () => {
        wait(delay)
        send_sigterm()
      },
    )

    // The last of these is for a shutdown that comes while the record is being saved.
    expect [ok(text), "ERR busy", "ERR catalog_failed"].has(reply)
    expect not since.was_logged("didn't answer in time")

    set_disk_fault(:ok)
    start([])
    resumed = send("later", "OPEN hip")
    expect resumed == ok("abcd") or (resumed == ok("abc") and reply != ok("abcd"))
  })
}

test "a new scan starts its first generation on three disks" {
  with_server(() => {
    expect send("station", "OPEN hip") == ok("")
    expect send("station", "STATUS hip") == "{ok("")} unfinished generation=1 disks=1,2,3"
    expect disks_with("") == [1, 2, 3]
  })
}

test "opening a healthy scan again changes nothing" {
  with_server(() => {
    for _ in 0..2 { expect send("station", "OPEN hip") == ok("") }

    expect placement() == "generation=1 disks=1,2,3"
  })
}

test "the number of copies is an option" {
  with_server(["--copies", "2"], () => {
    expect send("station", "OPEN hip") == ok("")
    expect placement() == "generation=1 disks=1,2"
  })
}

test "a scan gets the new number of copies after a restart" {
  with_server(() => {
    upload("abc")
    (copies, disks) = each((2, "1,2"), (4, "1,2,3,4"))
    start(usual_settings + ["--copies", "{copies}"])
    expect send("later", "OPEN hip") == ok("abc")
    expect put("later", "abc", "d") == ok("abcd")
    expect disks_with("abcd").size == copies
    expect placement() == "generation=2 disks={disks}"
  })
}

test "a disk whose folder hangs is passed over, and holds up nobody else" {
  with_server(() => {
    write_file("data/disks/2/scans/other.scan", "")
    set_disk_fault(:stalled("data/disks/2"))
    expect write_bytes("station", "OPEN hip\n", 1s).bytes() == ""
    expect write_bytes("other", "STATUS knee\n", 1s).bytes() == "ERR missing\n"
    expect write_bytes("station", "", 10s).bytes() == "{ok("")}\n"
    expect placement() == "generation=1 disks=1,3,4"
  })
}

test "options that can't work are refused" {
  scenarios.run(main, autostart: false, () => {
    option = each("--copies 6", "--copies 0", "--disks 2", "--disk-timeout 0s", "--patrol-every 0s")
    expect run_command("{usual_settings.join(" ")} {option}").exit_code == 2
  })
}

test "a confirmed piece is on three disks, even if the power fails at once" {
  with_server(() => {
    upload("abc")
    expect put("station", "abc", "de") == ok("abcde")

    power_loss()
    expect disks_with("abcde") == [1, 2, 3]

    start([])
    expect send("later", "OPEN hip") == ok("abcde")
    expect put("later", "abcde", "f") == ok("abcdef")
  })
}

test "a refused piece changes nothing, and the upload can go on" {
  with_server(() => {
    upload("abc")
    expect put("stranger", "abc", "de") == "ERR not_open"
    expect put("station", "", "abc") == "ERR wrong_offset"
    expect put("station", "abcd", "e") == "ERR wrong_offset"
    expect put("station", "xyz", "de") == "ERR wrong_checksum"
    expect send("station", "PUT 3 2 {checksum("abcde")}", "dX") == "ERR wrong_checksum"
    expect disks_with("abc") == [1, 2, 3]

    expect put("station", "abc", "de") == ok("abcde")
  })
}

test "half a piece isn't written" {
  with_server(() => {
    upload("abc")
    expect write_bytes("station", "PUT 3 2 {checksum("abcde")}\nd", 1s).bytes() == ""
    close("station")
    expect send("station", "OPEN hip") == ok("abc")
  })
}

test "pieces can be sent without waiting for their replies" {
  with_server(() => {
    requests = "OPEN hip\nPUT 0 1 {checksum("a")}\naPUT 1 1 {checksum("ab")}\nb"
    replies = "{ok("")}\n{ok("a")}\n{ok("ab")}\n"
    expect write_bytes_until("station", requests, 1m, reply => reply.bytes().size >= replies.size)
        .bytes()
      == replies
  })
}

test "when two stations add to one scan at once, only one piece is confirmed" {
  with_server(() => {
    pieces: List<Text> = ["abc", "xyz"]
    replies = simulate(only: [], () => {
      expect tasks.map(pieces, piece => send(piece, "OPEN hip")) == [ok(""), ok("")]
      tasks.map(pieces, piece => put(piece, "", piece))
    })

    winner = if replies[0] == "ERR moved" { 1 } else { 0 }
    expect replies[winner] == ok(pieces[winner]) and replies[1 - winner] == "ERR moved"
    expect disks_with(pieces[winner]) == [1, 2, 3]
  })
}

test "a finished scan can be read and finished again, but not added to" {
  with_server(() => {
    expect send("station", "FINISH") == "ERR not_open"
    upload("abc")
    expect download() == "abc"
    expect send("station", "FINISH") == ok("abc")
    expect put("station", "abc", "d") == "ERR finished"

    power_loss()
    start([])
    expect send("later", "OPEN hip") == ok("abc")
    expect put("later", "abc", "d") == "ERR finished"
    expect send("later", "FINISH") == ok("abc")
    expect send("later", "STATUS hip") == "{ok("abc")} finished generation=1 disks=1,2,3"
    expect download() == "abc"
  })
}

test "a station can't finish a scan that another has added to" {
  with_server(() => {
    upload("abc")
    expect send("other", "OPEN hip") == ok("abc")
    expect put("other", "abc", "d") == ok("abcd")
    expect send("station", "FINISH") == "ERR moved"
  })
}

test "finishing repairs a copy that was damaged during the upload" {
  with_server(() => {
    upload("abc")
    write_file(scan_file(2), "aXc")
    expect put("station", "abc", "d") == ok("abcd")
    expect send("station", "FINISH") == ok("abcd")
    expect disks_with("abcd") == [1, 2, 3]
    expect placement() == "generation=2 disks=1,2,3"
  })
}

test "a scan is read from its last good copy, and never from a damaged one" {
  with_server(() => {
    upload("abc")
    for disk in [1, 2] { write_file(scan_file(disk), "aXc") }

    expect download() == "abc"

    write_file(scan_file(3), "ab")
    expect download() == "ERR no_good_copy"
  })
}

test "a download is cut short if its copies are damaged after it began" {
  with_server(() => {
    text = "x".repeat(3 << 20)
    upload(text)

    // The server stops after the first chunk, since the reader isn't reading yet.
    expect write_bytes("reader", "GET hip\n", 0s).bytes() == ""
    wait(1s)
    for disk in [1, 2, 3] { write_file(scan_file(disk), "y".repeat(text.size)) }

    rest = write_bytes_until("reader", "", 1m, _ => false)
    expect rest.bytes().starts_with(ok(text))
    expect rest.is_closed() and rest.bytes().size < text.size
  })
}
