// When a disk that's out of service is called safe to pull.
import tasks
import server/scenarios {
  becomes_true, consistently, kill, remove_file, set_disk_fault, start, wait, write_file,
}
import ./helpers/data_folder {
  disks_with, files_of, label_file, new_file, obstruct, read_journal, scan_file, set_condition,
  start_with,
}
import ./helpers/scenes { with_drills }
import ./helpers/slow_patrol { with_slow_patrol }
import ./helpers/station {
  ask, download, drill, members, ok, placement, put, put_back, repair, retire, send, settle,
  short_scans, state_of, upload, upload_and_finish, wait_until_idle,
}

with scenarios

fn retire_and_wait(disk: Int) {
  retire(disk)
  expect becomes_true(1m, () => state_of(disk) == "retired")
}

test "a scan outlives a swap of each of its disks" {
  with_drills(() => {
    upload_and_finish("abc")
    for (disk, others) in [(1, [2, 3, 4]), (2, [1, 3, 4]), (3, [1, 2, 4])] {
      retire_and_wait(disk)
      drill([disk], "wipe")
      put_back(disk)
      settle()
      expect members() == others
    }

    expect placement() == "generation=4 disks=1,2,4"
    drill([4], "wipe")
    repair()
    expect placement() == "generation=5 disks=1,2,4"
    expect disks_with("abc") == [1, 2, 4] and download() == "abc"
  })
}

test "an upload goes on without a disk that's retired, and the disk stays out after a crash" {
  with_drills(() => {
    upload("abc")
    retire(2)
    expect put("station", "abc", "de") == ok("abcde")
    expect ask("STATUS hip") == "{ok("abcde")} unfinished generation=2 disks=1,3,4"
    expect disks_with("abc") == [2]

    kill()
    start([])
    expect ask("OPEN knee") == ok("")
    expect members("knee") == [1, 3, 4]
    settle()
    expect state_of(2) == "retired"

    put_back(2)
    settle()
    expect state_of(2) == "working" and download() == "abcde"
  })
}

test "a disk that's out of service supplies the only good copy" {
  with_drills(() => {
    upload_and_finish("abc")
    drill([2, 3], "wipe")
    retire(1)
    settle()
    expect state_of(1) == "retired" and members() == [2, 3, 4]
    drill([1], "wipe")
    expect state_of(1) == "retired" and download() == "abc"
    expect state_of(1) == "retired"
  })
}

test "a disk is only retired while there are enough others for its scans" {
  with_drills(() => {
    upload_and_finish("abc", "a")
    drill([4, 5], "fail")
    retire(1)
    settle()
    expect ask("HEALTH") == "OK idle 1=retiring 2=working 3=working 4=failed 5=failed"
    expect short_scans() == ["OK 1", "a too_few_disks"]
    expect download("a") == "abc"

    drill([5], "heal")
    settle()
    expect state_of(1) == "retired" and members("a") == [2, 3, 5]
    expect short_scans() == ["OK 0"]

    drill([2], "fail")
    settle()
    expect state_of(1) == "retiring"
  })
}

test "a scan that's short only holds up the disks that may have a file of it" {
  with_drills(() => {
    upload_and_finish("abc", "a")
    upload_and_finish("defg", "b")
    for disk in [1, 2, 3] { write_file(scan_file(disk, "b"), "dXfg") }

    files = files_of("b")
    for disk in [1, 5] { retire(disk) }

    settle()
    expect ask("HEALTH") == "OK idle 1=retiring 2=working 3=working 4=working 5=retired"
    expect short_scans() == ["OK 1", "b no_good_copy"]
    expect members("a") == [2, 3, 4] and files_of("b") == files

    match each("fail", "stall", "scan", "label", "new") {
      "fail" => drill([5], "fail")
      "stall" => drill([5], "stall")
      suffix => write_file("data/disks/5/scans/b.{suffix}", "")
    }

    repair()
    expect state_of(5) == "retiring"
  })
}

test "a forgotten scan is moved before its disk is retired" {
  with_drills(() => {
    journal = read_journal()
    upload_and_finish("defg", "b")
    kill()
    start_with(journal)
    drill([2, 3], "wipe")
    retire_and_wait(1)
    expect ask("STATUS b") == "{ok("defg")} finished generation=2 disks=2,3,4"
    drill([1], "wipe")
    expect download("b") == "defg"
  })
}

test "a disk that doesn't answer can be retired" {
  with_drills(() => {
    upload("abc")
    drill([1], each("fail", "stall"))
    retire(1)
    settle()
    expect state_of(1) == "retired" and members() == [2, 3, 4]
  })
}

// Leaves disk 1 retired, and two scans on disks 2 to 4. From then on a repair takes seconds.
fn retire_with_slow_repairs() {
  retire_and_wait(1)
  for name in ["hip", "knee"] { upload_and_finish("abc", name) }

  set_disk_fault(:slow(300ms))
}

// Returns when the round has passed "hip", and is repairing "knee".
fn begin_slow_round() {
  write_file(scan_file(2, "knee"), "")
  expect ask("REPAIR") == "OK"
  wait(200ms)
}

// Only a round that begins from now on can mend the copy that this damages.
fn expect_another_round_first(cause: fn()) {
  write_file(scan_file(2), "")
  cause()
  expect state_of(1) == "retiring"
  expect becomes_true(1m, () => state_of(1) == "retired")
  expect placement() == "generation=2 disks=2,3,4"
}

test "after a restart, a disk isn't retired until another round is over" {
  with_drills(() => {
    retire_with_slow_repairs()
    kill()
    expect_another_round_first(() => start([]))
  })
}

test "a round that began before a disk was last taken out doesn't retire it" {
  with_drills(() => {
    retire_with_slow_repairs()
    begin_slow_round()
    expect_another_round_first(() => {
      put_back(1)
      retire(1)
    })
  })
}

test "when even a spare fails or stalls, a disk isn't retired until a round begun after that" {
  with_drills(() => {
    retire_with_slow_repairs()
    if each(true, false) { begin_slow_round() }
    condition = each("failed", "stalled")
    expect_another_round_first(() => {
      set_condition(5, condition)
      expect becomes_true(3s, () => state_of(5) == condition)
    })
  })
}

test "a disk stays retired through what can't have cost a scan a copy" {
  with_drills(() => {
    upload_and_finish("abc")
    retire_and_wait(1)
    match each(0..6) {
      0 => { expect ask("REPAIR") == "OK" }
      1 => retire(1)
      2 => retire(2)
      3 => put_back(5)
      4 => drill([1], "fail")
      else => drill([1], "stall")
    }

    expect consistently(10s, () => state_of(1) == "retired")
  })
}

// ## What's seen between rounds

test "a disk isn't retired once any request has seen that a scan needs it" {
  with_slow_patrol(["--drills", "--patrol-every", "20s"], () => {
    upload("abc")
    retire_and_wait(1)
    drill([2, 3, 4].first_items(each(1, 3)), "wipe")
    expect state_of(1) == "retired"

    // No other disk can take a copy, though none has failed.
    for disk in [2, 3, 4, 5] { obstruct(new_file(disk)) }

    match each(0..4) {
      0 => { expect download() == "abc" }
      1 => { expect ask("OPEN hip") == "ERR too_few_disks" }
      2 => { expect put("station", "abc", "d") == "ERR too_few_disks" }
      else => { expect send("station", "FINISH") == "ERR too_few_disks" }
    }

    expect consistently(30s, () => state_of(1) == "retiring")
  })
}

test "a download that needs a retired disk is followed by a round, which frees the disk again" {
  with_drills(() => {
    upload_and_finish("abc")
    retire_and_wait(1)
    drill([2, 3, 4], "wipe")
    expect download() == "abc"
    settle()
    expect state_of(1) == "retired" and disks_with("abc") == [1, 2, 3, 4]
  })
}

test "a round doesn't retire a disk if a scan that it has passed is seen to need it" {
  with_drills(() => {
    for name in ["hip", "knee"] { upload_and_finish("abc", name) }

    set_disk_fault(:slow(300ms))
    retire(1)
    expect becomes_true(1m, () => members() == [2, 3, 4])
    write_file(scan_file(2), "")
    expect download() == "abc"
    expect becomes_true(1m, () => state_of(1) == "retired")
    expect disks_with("abc") == [1, 2, 3, 4]
  })
}

test "a disk isn't retired while a later round is copying from it" {
  with_drills(() => {
    upload_and_finish("abc")
    retire_and_wait(1)
    drill([2, 3, 4], "wipe")
    set_disk_fault(:slow(300ms))
    expect ask("REPAIR") == "OK"
    expect consistently(2s, () => state_of(1) == "retiring")
    settle()
    expect state_of(1) == "retired"
  })
}

test "a scan that needs no retired disk doesn't take one back" {
  with_drills(() => {
    retire_and_wait(1)
    upload_and_finish("abc")
    drill([2, 3].first_items(each(1, 2)), "wipe")
    expect download() == "abc"
    expect ask("HEALTH").starts_with("OK idle 1=retired")
    expect disks_with("abc").size < 3
  })
}

test "a station, a reader and an operator can all be at a scan whose disk is being retired" {
  with_drills(() => {
    upload("abc")
    (_, reply, read_back) = simulate(
      only: [],
      () => tasks.all(() => retire(2), () => put("station", "abc", "d"), () => download()),
    )
    expect reply == ok("abcd") and read_back is "abc" | "abcd"
    settle()
    expect state_of(2) == "retired" and members() == [1, 3, 4]
    drill([2], "wipe")
    expect disks_with("abcd") == [1, 3, 4]
  })
}

// ## Forgotten scans

// Restarts with a catalog that has forgotten "b", which is only on disk 1.
fn forget_b_on_disk_1(text: Str) {
  for name in ["a", "c"] { upload_and_finish("abc", name) }

  journal = read_journal()
  upload_and_finish("defg", "b")
  kill()
  for disk in [2, 3] {
    for file in [scan_file(disk, "b"), label_file(disk, "b")] { remove_file(file) }
  }

  write_file(scan_file(1, "b"), text)
  start_with(journal)
}

test "a forgotten scan that was seen on a disk still holds it up once it has stopped answering" {
  with_drills(() => {
    forget_b_on_disk_1("dXfg")
    repair()
    drill([1], each("fail", "stall"))
    retire(1)
    settle()
    expect state_of(1) == "retiring" and short_scans() == ["OK 1", "b left_alone"]

    drill([1], "wipe")
    drill([1], "heal")
    settle()
    expect state_of(1) == "retired" and short_scans() == ["OK 0"]
  })
}

test "a retired disk that comes back with a forgotten scan is retiring until that has moved" {
  with_drills(() => {
    forget_b_on_disk_1("defg")
    drill([1], "fail")
    retire_and_wait(1)
    wait_until_idle()

    // The round has this to repair before it gets to the forgotten scan.
    write_file(scan_file(2, "a"), "")
    set_disk_fault(:slow(300ms))
    set_condition(1, "working")
    wait(1s)
    expect state_of(1) == "retiring"
    expect becomes_true(1m, () => state_of(1) == "retired")
    expect members("b") == [2, 3, 4]
  })
}

test "a round doesn't overlook a forgotten scan that a station comes upon meanwhile" {
  with_drills(() => {
    forget_b_on_disk_1("defg")
    for disk in [2, 3, 4, 5] { obstruct(new_file(disk, "b")) }

    set_disk_fault(:slow(300ms))
    retire(1)
    expect becomes_true(1m, () => members("c").is_empty())
    expect ask("OPEN b") == "ERR too_few_disks"
    settle()
    expect state_of(1) == "retiring" and short_scans() == ["OK 1", "b left_alone"]
  })
}

test "a disk that answers isn't retired if its files can't be listed" {
  with_drills(() => {
    write_file("data/disks/1/scans", "not a folder")
    retire(1)
    settle()
    expect state_of(1) == "retiring"
  })
}
