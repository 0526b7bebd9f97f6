// A disk that answers its probe, but hangs on one scan's file.
import random
import tasks
import server/scenarios { kill, set_disk_fault, wait }
import ./helpers/data_folder { label_file, read_journal, scan_file, start_with }
import ./helpers/scenes { ms_taken, with_drills, with_server }
import ./helpers/station {
  ask, drill, members, names, ok, placement, put, repair, send, short_scans, upload,
  upload_and_finish,
}
import ./helpers/troubles { whole_disk_stalls }

with scenarios

test "a scan is repaired from a disk that hangs on the scan before it" {
  with_drills(() => {
    for name in ["a", "b", "c"] { upload_and_finish("abc", name) }

    set_disk_fault(:stalled(scan_file(2, "a")))
    drill([1, 3], "wipe")
    repair()
    expect short_scans() == ["OK 1", "a no_good_copy"]
    for name in ["b", "c"] { expect placement(name) == "generation=2 disks=1,2,3" }
  })
}

test "a scan with three good copies isn't listed as short for the one before it" {
  with_drills(["--disks", "3"], () => {
    for name in ["a", "b", "c"] { upload_and_finish("abc", name) }

    set_disk_fault(:stalled(scan_file(2, "a")))
    repair()
    expect short_scans() == ["OK 1", "a too_few_disks"]
  })
}

// ## Any hang

type Memory = up_to_date | out_of_date | forgotten

// Finishes each scan as "abcdef", and restarts with a catalog that remembers that much.
fn upload_all(scans: [Text], memory: Memory) {
  var journal = read_journal()
  for name in scans { upload("abc", name) }

  if memory is :out_of_date { journal = read_journal() }
  drill([1, 3], "snapshot")
  for name in scans {
    expect send("station", "OPEN {name}") == ok("abc")
    expect put("station", "abc", "def") == ok("abcdef")
    expect send("station", "FINISH") == ok("abcdef")
  }

  if memory is :up_to_date { journal = read_journal() }
  kill()
  start_with(journal)
}

test "whichever scan's file hangs, and whoever meets it, a round restores every other scan" {
  set_time_limit(120s)
  var rng = random.new(u64(each(0..100)))
  with_drills(["--disks", "{3 + rng.below(3)}"], () => {
    scans = names("hip", 4)
    upload_all(scans, Memory.all[rng.below(3)])
    hung = scans[rng.below(scans.size)]
    set_disk_fault(
      :stalled(if rng.below(2) == 0 { scan_file(2, hung) } else { label_file(2, hung) })
    )

    // The other scans may depend on the disk that hangs.
    if rng.below(3) > 0 {
      drill([1, 3], if rng.below(2) == 0 { "wipe" } else { "rollback" })
    }

    readers = List.filled_by(rng.below(4), at => ("reader-{at}", 100ms * rng.below(20)))
    _ = tasks.all(repair, () => tasks.map(readers, ((reader, delay)) => {
      wait(delay)
      send(reader, "GET {hung}")
    }))

    for _ in 0..2 {
      expect short_scans()[1..].all(line => line.starts_with("{hung} "))
      for name in scans.filter(name => name != hung) {
        expect ask("STATUS {name}").starts_with("{ok("abcdef")} finished")
        expect members(name) == [1, 2, 3]
      }

      repair()
    }
  })
}

test "a disk that stalls altogether costs the round that meets it one wait, however many scans it has" {
  with_server(["--drills", "--disk-timeout", "30s"], () => {
    for name in names("hip", 20) { upload_and_finish("abc", name) }

    wait(3s * each(0..5))
    each(whole_disk_stalls).begin(1)
    expect ms_taken(repair) < 35_000  // The repairs themselves take about 3 s.
    expect short_scans() == ["OK 0"]
  })
}
