// Scans that are on the disks, but not in the catalog. Nobody opens or reads them until the end.
import server/scenarios { checkpoint, kill, main_host, remove_file, wait, write_file }
import ./main { with_server }
import ./old_catalog { read_journal, start_with }
import ./station { ask, download, drill, ok, put, scan_file, send, upload, upload_and_finish }

with scenarios

fn with_patrol(settings: [Text] = [], scene: fn()) {
  patrol_settings: List<Text> = ["--drills", "--disk-timeout", "1s", "--patrol-every", "1s"]
  with_server(patrol_settings + settings, scene)
}

fn wait_for_rounds(count: Int) { wait(1s * count + 500ms) }

// Every file of the scan, on every disk.
fn files_of(name: Str) -> Map<Text, List<u8>> {
  main_host().edit_disk(disk => {
    Map.of_pairs(disk.files.filter_map((path, bytes) => {
      if path.contains("/scans/{name}.") { (path, bytes) } else { none }
    }))
  })
}

// Finishes "a" and then "b", and stops the server. Returns a catalog that only knows of "a".
fn forget_b() -> List<u8> {
  upload_and_finish("abc", "a")
  journal = read_journal()
  upload_and_finish("defg", "b")
  kill()
  journal
}

test "a scan that the catalog has forgotten outlives all of its first disks" {
  with_patrol(() => {
    start_with(forget_b())
    wait_for_rounds(1)
    expect ask("STATUS b") == "{ok("defg")} finished generation=2 disks=1,2,3"

    for disk in [1, 2, 3] {
      drill([disk], "wipe")
      wait_for_rounds(1)
    }

    expect download("a") == "abc" and download("b") == "defg"
  })
}

test "a forgotten scan whose copies are all damaged is logged, and left as it is" {
  with_patrol(() => {
    journal = forget_b()
    for disk in [1, 2, 3] { write_file(scan_file(disk, "b"), "dXfg") }

    files = files_of("b")
    since = checkpoint()
    start_with(journal)
    wait_for_rounds(2)
    expect ask("STATUS b") == "ERR missing"
    expect since.was_logged("scan b: the patrol couldn't")
    expect files_of("b") == files
  })
}

test "a forgotten scan waits while a whole set of disks is away" {
  with_patrol(["--disks", "6"], () => {
    journal = read_journal()
    upload("abc", "b")
    drill([1], "fail")
    expect put("station", "abc", "def") == ok("abcdef")
    expect send("station", "FINISH") == ok("abcdef")
    drill([2, 3, 4], "fail")
    kill()
    remove_file("data/disks/1/condition")

    files = files_of("b")
    start_with(journal)
    wait_for_rounds(2)
    expect ask("STATUS b") == "ERR missing"
    expect files_of("b") == files

    drill([2, 3, 4], "heal")
    wait_for_rounds(1)
    expect ask("STATUS b").starts_with("{ok("abcdef")} finished")
    expect download("b") == "abcdef"
  })
}
