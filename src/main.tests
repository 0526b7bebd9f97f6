// The protocol and the options, tried on the real main.
import server/scenarios {
  checkpoint, run_command, send_sigterm, set_disk_fault, write_bytes, write_file,
}
import ./station { disks_with, ok, placement, send, usual_settings }

with scenarios

pub fn with_server(settings: [Text] = [], scene: fn()) {
  all_settings = usual_settings + settings
  scenarios.run(main, settings: all_settings.map(setting => setting[..]), scene)
}

test "a scan that was never opened is missing" {
  with_server(() => { expect send("station", "STATUS hip") == "ERR missing" })
}

test "a line that isn't a request closes the connection" {
  with_server(() => {
    reply = write_bytes("stranger", "{each("HELLO", "x".repeat(300))}\nSTATUS hip\n", 1s)
    expect reply.bytes() == "ERR bad_request\n"
    expect reply.is_closed()
  })
}

test "a shutdown doesn't wait for an idle station" {
  with_server(() => {
    expect send("station", "STATUS hip") == "ERR missing"
    since = checkpoint()
    send_sigterm()
    expect since.exit_codes() == [0]
    expect checkpoint().at - since.at < 1000
  })
}

test "a new scan starts its first generation on three disks" {
  with_server(() => {
    expect send("station", "OPEN hip") == ok("")
    expect send("station", "STATUS hip") == "{ok("")} unfinished generation=1 disks=1,2,3"
    expect disks_with("") == [1, 2, 3]
  })
}

test "opening a healthy scan again changes nothing" {
  with_server(() => {
    for _ in 0..2 { expect send("station", "OPEN hip") == ok("") }

    expect placement() == "generation=1 disks=1,2,3"
  })
}

test "the number of copies is an option" {
  with_server(["--copies", "2"], () => {
    expect send("station", "OPEN hip") == ok("")
    expect placement() == "generation=1 disks=1,2"
  })
}

test "a disk whose folder hangs is passed over, and holds up nobody else" {
  with_server(() => {
    write_file("data/disks/2/scans/other.scan", "")
    set_disk_fault(:stalled("data/disks/2"))
    expect write_bytes("station", "OPEN hip\n", 1s).bytes() == ""
    expect write_bytes("other", "STATUS knee\n", 1s).bytes() == "ERR missing\n"
    expect write_bytes("station", "", 10s).bytes() == "{ok("")}\n"
    expect placement() == "generation=1 disks=1,3,4"
  })
}

test "options that could never confirm a piece are refused" {
  scenarios.run(main, autostart: false, () => {
    option = each("--copies 6", "--copies 0", "--disks 2", "--disk-timeout 0s")
    expect run_command("{usual_settings.join(" ")} {option}").exit_code == 2
  })
}
