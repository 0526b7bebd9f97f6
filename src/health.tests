// What the server notices of its disks by itself. The timeout is a second in these scenes.
import server/scenarios { checkpoint, kill, start, wait }
import ./helpers/data_folder { damage, label_file, obstruct, set_condition }
import ./helpers/scenes { ms_taken, with_drills, with_server }
import ./helpers/station {
  ask, drill, names, ok, placement, repair, settle, short_scans, state_of, upload_and_finish,
}
import ./helpers/troubles { Trouble, whole_disk_stalls }

with scenarios

test "HEALTH gives each disk in order, and needs no drills" {
  with_server(["--disks", "3"], () => {
    expect ask("HEALTH") == "OK idle 1=working 2=working 3=working"
  })
}

test "any change in a disk's condition shows within three timeouts, with no station connected" {
  with_drills(() => {
    wait(100ms * each(0..5))
    for _ in 0..2 {
      condition = each("working", "failed", "stalled")
      set_condition(2, condition)
      wait(3s)
      expect state_of(2) == condition
    }
  })
}

test "a disk whose files really hang shows as stalled until they answer" {
  with_drills(() => {
    stall = each(whole_disk_stalls)
    stall.begin(4)
    wait(each(3s, 40s))
    expect state_of(4) == "stalled"
    stall.end(4)
    wait(3s)
    expect state_of(4) == "working"
  })
}

test "what a request has met shows at once, without waiting for the next probe" {
  with_drills(() => {
    for _ in 0..3 {
      (action, state) = each(("fail", "failed"), ("stall", "stalled"))
      drill([2], action)
      expect ask("GET nothing") == "ERR missing"
      expect state_of(2) == state
      drill([2], "heal")
      wait(3s)
    }
  })
}

test "an error on one file doesn't make a disk failed" {
  with_drills(() => {
    obstruct(label_file(1))
    expect ask("OPEN hip") == ok("")
    expect state_of(1) == "working"
  })
}

test "HEALTH, REPAIR and SHORT wait for no disk" {
  with_server(["--drills", "--disk-timeout", "1m"], () => {
    drill([1, 2, 3, 4, 5], "stall")
    for request in ["REPAIR", "HEALTH", "SHORT", "REPAIR"] {
      expect ms_taken(() => { _ = ask(request) }) < 500
    }
  })
}

// ## Repairs that start by themselves

test "scans leave a disk that fails or stalls, without anyone asking" {
  with_drills(() => {
    expect ask("HEALTH") == "OK idle 1=working 2=working 3=working 4=working 5=working"
    expect short_scans() == ["ERR unchecked"]
    for name in names("hip", 40) { upload_and_finish("abc", name) }

    (action, state) = each(("fail", "failed"), ("stall", "stalled"))
    drill([1], action)
    wait(10s)
    expect ask("HEALTH") == "OK idle 1={state} 2=working 3=working 4=working 5=working"
    expect short_scans() == ["OK 0"]
    for name in names("hip", 40) { expect placement(name).ends_with("disks=2,3,4") }
  })
}

test "a scan that was short of disks is repaired when one answers again" {
  with_drills(["--disks", "3"], () => {
    upload_and_finish("abc")
    drill([3], each("fail", "stall"))
    drill([3], "wipe")
    settle()
    expect short_scans() == ["OK 1", "hip too_few_disks"]

    drill([3], "heal")
    settle()
    expect short_scans() == ["OK 0"] and placement() == "generation=2 disks=1,2,3"
  })
}

test "a start is only followed by a round at once if a disk is failed or stalled" {
  with_drills(() => {
    upload_and_finish("abc")
    kill()
    condition = each("working", "failed", "stalled")
    set_condition(1, condition)
    start([])
    settle()
    if condition == "working" { return expect_no_round_yet() }
    expect short_scans() == ["OK 0"] and placement() == "generation=2 disks=2,3,4"
  })
}

fn expect_no_round_yet() { expect short_scans() == ["ERR unchecked"] }

// Each round logs the scan "lost" once, if it has been damaged and no stalled disk comes back.
fn rounds_during(scene: fn()) -> Int {
  since = checkpoint()
  scene()
  since.log_lines().count(line => line.contains("scan lost: the patrol couldn't"))
}

test "a disk that stays as it is causes no more rounds, however often it's met" {
  set_time_limit(120s)
  with_drills(() => {
    for name in ["hip", "lost"] { upload_and_finish("abc", name) }

    damage("lost")
    each(Trouble.failed, :stalled, :hung_disk, :hung_file, :bad_file).begin(4)
    repair()
    settle()
    expect rounds_during(() => {
      for _ in 0..5 {
        expect ask("OPEN hip") == ok("abc")
        wait(5s)
      }
    }) == 0

    expect rounds_during(repair) > 0
    expect rounds_during(() => wait(10s)) == 0
  })
}

test "a disk that hangs on one file shows as working, though it's waited for each time" {
  with_drills(() => {
    upload_and_finish("abc")
    Trouble.hung_file.begin(4)
    for _ in 0..3 {
      expect ms_taken(() => { expect ask("OPEN hip") == ok("abc") }) >= 1000
      settle()
      expect state_of(4) == "working"
    }

    expect short_scans() == ["OK 0"]  // The first time caused a round.
  })
}

test "a stall that ends just after a request has run out its timeout is followed by a round" {
  with_drills(() => {
    upload_and_finish("abc", "lost")
    damage("lost")
    delay = 100ms * each(0..5)
    for _ in 0..3 {
      wait(delay)
      expect rounds_during(() => {
        set_condition(4, "stalled")
        expect ask("GET nothing") == "ERR missing"
        set_condition(4, "working")
        settle()
      }) > 0
    }
  })
}

test "a disk that --disks leaves out causes no round" {
  with_drills(["--disks", "3"], () => {
    kill()
    set_condition(4, each("failed", "stalled"))
    start([])
    settle()
    expect_no_round_yet()
  })
}

// ## What a timeout says of the whole disk

// Disk 1 last answered a probe at `answered`, and has had one waiting since `probed`. Returns what
// is made of a call that runs out its timeout of 4 s at 10 s: the condition, and whether in doubt.
fn judge_timeout(answered: Duration, probed: Duration?, has_hung: Bool) -> (Condition, Bool) {
  zero = Clock.monotonic()
  var disks = DiskHealth(1)
  if has_hung { _ = disks.note_timeout(1, zero, 4s) }
  _ = disks.end_probe(1, :working, zero + answered)
  if probed is some(since) { disks.begin_probe(1, zero + since) }
  _ = disks.note_timeout(1, zero + 10s, 4s)
  expect disks.has_stalled(1)
  (disks.condition(1), disks.is_in_doubt(1))
}

test "HEALTH takes less evidence of a stall than the patrol does" {
  has_hung = each(true, false)
  expect judge_timeout(answered: 5s, probed: 7s, has_hung: has_hung) == (:stalled, false)
  expect judge_timeout(answered: 7s, probed: 9s, has_hung: has_hung) == (:stalled, true)
  expect judge_timeout(answered: 9s, probed: none, has_hung: has_hung)
    == (if has_hung { Condition.working } else { :stalled }, true)
}
