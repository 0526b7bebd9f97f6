// Disks that go wrong in the middle of an upload.
import tasks
import server/scenarios { checkpoint, power_loss, set_disk_fault, wait }
import ./helpers/data_folder { disks_with, new_file, obstruct }
import ./helpers/scenes { with_server }
import ./helpers/station { download, drill, ok, placement, put, send, upload }

with scenarios

test "a disk that stalls or fails is replaced, and the station only sees a confirmation" {
  with_server(["--drills"], () => {
    upload("abc")
    drill([2], each("stall", "fail"))
    since = checkpoint()
    expect put("station", "abc", "d") == ok("abcd")
    expect checkpoint().at - since.at < 6000  // The disk is only waited for once.
    expect disks_with("abcd") == [1, 3, 4]
    expect placement() == "generation=2 disks=1,3,4"

    drill([2], "heal")
    expect put("station", "abcd", "e") == ok("abcde")
    expect disks_with("abcde") == [1, 3, 4]
    expect placement() == "generation=2 disks=1,3,4"
  })
}

test "two disks can be replaced at once, and a replacement that fails is passed over" {
  with_server(["--drills", "--disks", "6"], () => {
    upload("abc")
    drill([1, 2], "fail")
    obstruct(new_file(4))
    expect put("station", "abc", "d") == ok("abcd")
    expect placement() == "generation=2 disks=3,5,6"
  })
}

test "a disk that has gone back between two pieces doesn't count until it's up to date" {
  with_server(["--drills"], () => {
    upload("abc")
    drill([3], "snapshot")
    expect put("station", "abc", "d") == ok("abcd")
    drill([3], each("rollback", "wipe"))
    expect put("station", "abcd", "e") == ok("abcde")
    expect disks_with("abcde") == [1, 2, 3]
    expect placement() == "generation=2 disks=1,2,3"
  })
}

test "nothing is confirmed on two disks, and the upload goes on when a third is back" {
  with_server(["--drills"], () => {
    upload("abc")
    drill([3, 4, 5], "fail")
    expect put("station", "abc", "d") == "ERR too_few_disks"
    expect send("other", "OPEN hip") == "ERR too_few_disks"
    expect download() == "abc"

    drill([5], "heal")
    expect put("station", "abc", "d") == ok("abcd")
    expect disks_with("abcd") == [1, 2, 5]
  })
}

test "a piece that was refused may survive, and then no other can take its place" {
  with_server(["--drills"], () => {
    upload("abc")
    drill([3, 4, 5], "fail")
    expect put("station", "abc", "d") == "ERR too_few_disks"
    drill([3], "heal")
    expect put("station", "abc", "X") == "ERR moved"
    expect send("station", "OPEN hip") == ok("abcd")
  })
}

test "with no room anywhere a piece is refused, and it goes through once there's room" {
  with_server(() => {
    upload("abc")
    set_disk_fault(:full)
    expect put("station", "abc", "d") == "ERR catalog_failed"
    expect download() == "abc"

    set_disk_fault(:ok)
    expect put("station", "abc", "d") == ok("abcd")
  })
}

test "a disk can be replaced while the scan is being finished" {
  with_server(["--drills"], () => {
    upload("abc")
    drill([1], "stall")
    expect send("station", "FINISH") == ok("abc")
    expect send("station", "STATUS hip") == "{ok("abc")} finished generation=2 disks=2,3,4"
  })
}

test "a station that reconnects during a replacement waits for it, and resumes after the piece" {
  with_server(["--drills"], () => {
    upload("abc")
    drill([1], "stall")
    (first, second) = tasks.all(
      () => put("station", "abc", "d"),
      () => {
        wait(1s)
        send("again", "OPEN hip")
      },
    )
    expect first == ok("abcd") and second == ok("abcd")
    expect put("again", "abcd", "e") == ok("abcde")
  })
}

// Syncs are slowed down, so that the drill can fall between any two steps of the piece.
test "a disk that goes wrong at any moment of a piece doesn't cost the scan a byte" {
  with_server(["--drills"], () => {
    upload("abc")
    drill([2], "snapshot")
    expect put("station", "abc", "d") == ok("abcd")

    action = each("rollback", "wipe", "fail")
    delay = 2ms * each(0..16)
    set_disk_fault(:slow(2ms))
    (reply, _) = tasks.all(
      () => put("station", "abcd", "e"),
      () => {
        wait(delay)
        drill([2], action)
      },
    )
    expect reply == ok("abcde")

    expect send("station", "FINISH") == ok("abcde")
    power_loss()
    expect disks_with("abcde").size >= 3
  })
}
