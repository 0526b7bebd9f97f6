// Disks that hang whenever a scan's copy is written, though it can still be read. A write takes the
// file's lock and a read doesn't, so a scene can do that by holding the lock.
import io
import server/scenarios { main_host }
import ./stalled_disks { with_drills }
import ./station { download, members, ok, put, upload }

with scenarios

fn with_hung_writes(disks: [Int], scene: fn()) {
  main_host().run_function(() => {
    locked = disks.map(disk => hold_lock(disk) catch e { panic("{e}") })
    scene()
    for file in locked {
      file.unlock() catch e { panic("{e}") }
    }
  })
}

fn hold_lock(disk: Int) -> io.File {
  file = io.open_to_write("data/disks/{disk}/scans/hip.scan")
  file.lock()
  file
}

test "a piece is confirmed on the spares if all of its disks hang on writes" {
  (copies, spares): (Int, List<Int>) = each((3, [4, 5, 6]), (1, [2]))
  with_drills(["--disks", "6", "--copies", "{copies}"], () => {
    upload("abc")
    with_hung_writes(members(), () => {
      expect put("station", "abc", "de") == ok("abcde")
      expect members() == spares and download() == "abcde"
    })
  })
}

test "with too few spares for that, it's refused for want of disks, and not of a good copy" {
  with_drills(() => {
    upload("abc")
    with_hung_writes([1, 2, 3], () => {
      expect put("station", "abc", "de") == "ERR too_few_disks"
      expect download() == "abc"
    })
  })
}
