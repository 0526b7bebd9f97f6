// What the server notices of its disks by itself. The timeout is a second in these scenes.
import server/scenarios { kill, start, wait, write_file }
import ./main { with_server }
import ./stalled_disks { Stall, ms_taken, with_drills }
import ./station { ask, drill, label_file, ok, state_of, wait_until_idle }

with scenarios

test "HEALTH gives each disk in order, and needs no drills" {
  with_server(["--disks", "3"], () => {
    expect ask("HEALTH") == "OK idle 1=working 2=working 3=working"
  })
}

fn set_condition(disk: Int, condition: Str) { write_file("data/disks/{disk}/condition", condition) }

test "any change in a disk's condition shows within three timeouts, with no station connected" {
  with_drills(() => {
    wait(100ms * each(0..5))
    for _ in 0..2 {
      condition = each("working", "failed", "stalled")
      set_condition(2, condition)
      wait(3s)
      expect state_of(2) == condition
    }
  })
}

test "a disk whose files really hang shows as stalled until they answer" {
  with_drills(() => {
    stall = each(Stall.all)
    stall.begin(4)
    wait(each(3s, 40s))
    expect state_of(4) == "stalled"
    stall.end(4)
    wait(3s)
    expect state_of(4) == "working"
  })
}

test "what a request has met shows at once, without waiting for the next probe" {
  with_drills(() => {
    for _ in 0..3 {
      (action, state) = each(("fail", "failed"), ("stall", "stalled"))
      drill([2], action)
      expect ask("GET nothing") == "ERR missing"
      expect state_of(2) == state
      drill([2], "heal")
      wait(3s)
    }
  })
}

test "an error on one file doesn't make a disk failed" {
  with_drills(() => {
    write_file("{label_file(1)}/in-the-way", "")
    expect ask("OPEN hip") == ok("")
    expect state_of(1) == "working"
  })
}

test "HEALTH, REPAIR and SHORT wait for no disk" {
  with_server(["--drills", "--disk-timeout", "1m"], () => {
    drill([1, 2, 3, 4, 5], "stall")
    for request in ["REPAIR", "HEALTH", "SHORT", "REPAIR"] {
      expect ms_taken(() => { _ = ask(request) }) < 500
    }
  })
}
