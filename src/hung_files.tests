// A disk that answers its probe, but hangs on one scan's file.
import server/scenarios { set_disk_fault }
import ./stalled_disks { with_drills }
import ./station { drill, placement, repair, scan_file, short_scans, upload_and_finish }

with scenarios

test "a scan is repaired from a disk that hangs on the scan before it" {
  with_drills(() => {
    for name in ["a", "b", "c"] { upload_and_finish("abc", name) }

    set_disk_fault(:stalled(scan_file(2, "a")))
    drill([1, 3], "wipe")
    repair()
    expect short_scans() == ["OK 1", "a no_good_copy"]
    for name in ["b", "c"] { expect placement(name) == "generation=2 disks=1,2,3" }
  })
}

test "a scan with three good copies isn't listed as short for the one before it" {
  with_drills(["--disks", "3"], () => {
    for name in ["a", "b", "c"] { upload_and_finish("abc", name) }

    set_disk_fault(:stalled(scan_file(2, "a")))
    repair()
    expect short_scans() == ["OK 1", "a too_few_disks"]
  })
}
