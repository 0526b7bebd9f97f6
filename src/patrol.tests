import tasks
import server/scenarios { checkpoint, wait, write_file }
import ./helpers/data_folder { disks_with, scan_file }
import ./helpers/scenes { with_server }
import ./helpers/station { download, drill, ok, placement, put, send, upload }

with scenarios

test "a finished scan outlives all of its first disks, without being asked for" {
  with_server(["--drills", "--patrol-every", "20s"], () => {
    upload("abc")
    expect send("station", "FINISH") == ok("abc")

    drill([1, 2], "fail")
    wait(30s)
    expect placement() == "generation=2 disks=3,4,5"

    drill([1, 2], "wipe")
    drill([1, 2], "heal")
    drill([3], "fail")
    write_file(scan_file(4), "aXc")
    wait(30s)
    expect placement() == "generation=3 disks=1,4,5"
    expect disks_with("abc") == [1, 3, 4, 5]
  })
}

test "a scan that can't be restored is logged, and doesn't stop the patrol" {
  with_server(["--drills", "--patrol-every", "20s"], () => {
    expect send("other", "OPEN ankle") == ok("")
    expect put("other", "", "xyz") == ok("xyz")
    drill([1, 2, 3], "wipe")
    upload("abc")
    drill([1], "wipe")

    since = checkpoint()
    wait(30s)
    expect since.was_logged("scan ankle: the patrol couldn't restore its copies: no_good_copy")
    expect disks_with("abc") == [1, 2, 3]
  })
}

test "an upload goes on in the generation that the patrol started" {
  with_server(["--drills", "--patrol-every", "20s"], () => {
    upload("abc")
    drill([3], "fail")
    wait(30s)
    expect put("station", "abc", "d") == ok("abcd")
    expect placement() == "generation=2 disks=1,2,4"
  })
}

test "a station, a reader and the patrol can all be at a scan that has lost a disk" {
  with_server(["--drills", "--patrol-every", "20ms"], () => {
    upload("abc")
    (_, reply, read_back) = simulate(
      only: [],
      () => tasks.all(() => drill([2], "fail"), () => put("station", "abc", "d"), () => download()),
    )
    expect reply == ok("abcd") and read_back is "abc" | "abcd"
    expect placement() == "generation=2 disks=1,3,4"
    expect download() == "abcd"
  })
}
