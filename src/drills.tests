import tasks
import server/scenarios { checkpoint, kill, start, wait }
import ./helpers/data_folder { disks_with }
import ./helpers/scenes { with_server }
import ./helpers/station { download, drill, ok, placement, put, send, upload }

with scenarios

test "drills are refused unless the server was started with them" {
  with_server(() => {
    upload("abc")
    expect send("vandal", "DISK 1 wipe") == "ERR drills_off"
    expect disks_with("abc") == [1, 2, 3]
  })
}

test "a drill needs a disk that exists, and a rollback needs a snapshot" {
  with_server(["--drills"], () => {
    upload("abc")
    expect send("operator", "DISK 6 stall") == "ERR missing"
    expect send("operator", "DISK 1 rollback") == "ERR drill_failed"
    expect disks_with("abc") == [1, 2, 3]
  })
}

test "a disk stays stalled or failed through a restart, until it's healed" {
  with_server(["--drills"], () => {
    upload("abc")
    drill([1, 2, 3], each("stall", "fail"))
    kill()
    start([])
    expect download() == "ERR no_good_copy"

    drill([3], "heal")
    expect download() == "abc"
  })
}

test "a short stall only delays a piece" {
  with_server(["--drills"], () => {
    upload("abc")
    drill([2], "stall")
    since = checkpoint()
    (confirmed_at, _) = tasks.all(
      () => {
        expect put("station", "abc", "d") == ok("abcd")
        checkpoint().at
      },
      () => {
        wait(3s)
        drill([2], "heal")
      },
    )
    expect confirmed_at - since.at >= 3000
    expect placement() == "generation=1 disks=1,2,3"
  })
}

test "a rollback brings back old contents, and a wipe leaves none" {
  with_server(["--drills"], () => {
    upload("abc")
    drill([1], "snapshot")
    expect put("station", "abc", "d") == ok("abcd")
    drill([1], "rollback")
    drill([2], "wipe")
    expect disks_with("abc") == [1] and disks_with("abcd") == [3]
  })
}
