// Rounds of the patrol that are asked for, and what they report.
import server/scenarios { checkpoint, kill, set_disk_fault, start, wait, write_file }
import ./helpers/data_folder { damage, disks_with, read_journal, scan_file, start_with }
import ./helpers/scenes { with_server }
import ./helpers/station { ask, repair, short_scans, upload, upload_and_finish, wait_until_idle }

with scenarios

test "REPAIR starts a round at once, and needs no drills" {
  with_server(() => {
    upload_and_finish("abc")
    write_file(scan_file(2), "aXc")
    expect short_scans() == ["ERR unchecked"]
    repair()
    expect short_scans() == ["OK 0"]
    expect disks_with("abc") == [1, 2, 3]

    kill()
    start([])
    expect short_scans() == ["ERR unchecked"]
  })
}

test "SHORT lists what the last round couldn't restore, forgotten or not, in byte order" {
  with_server(["--drills"], () => {
    for name in ["b", "Z", "good", "a-1"] { upload_and_finish("abc", name) }

    journal = read_journal()
    for name in ["a", "_"] { upload_and_finish("abc", name) }

    kill()
    for name in ["b", "Z", "a-1", "a", "_"] { damage(name) }

    start_with(journal)
    repair()
    expect short_scans() == [
      "OK 5",
      "Z no_good_copy",
      "_ left_alone",
      "a left_alone",
      "a-1 no_good_copy",
      "b no_good_copy",
    ]

    for name in ["Z", "_", "a-1", "b"] { write_file(scan_file(2, name), "abc") }

    expect short_scans()[0] == "OK 5"
    repair()
    expect short_scans() == ["OK 1", "a left_alone"]
  })
}

test "whatever asks during a round gets just one more, and stations carry on meanwhile" {
  with_server(["--drills", "--disk-timeout", "1m"], () => {
    for name in ["ankle", "hip", "knee"] { upload_and_finish("abc", name) }

    damage("ankle")
    write_file(scan_file(1, "knee"), "")
    since = checkpoint()
    set_disk_fault(:slow(1s))
    expect ask("REPAIR") == "OK"
    wait(1s)

    // The round has passed "hip" by now, and is repairing "knee".
    write_file(scan_file(1), "")
    for _ in 0..3 { expect ask("REPAIR") == "OK" }

    expect short_scans() == ["ERR unchecked"]
    expect ask("HEALTH").starts_with("OK repairing")
    set_disk_fault(:ok)
    upload("abc", "toe")
    wait_until_idle()
    expect disks_with("abc") == [1, 2, 3]
    expect since.log_lines().count(line => line.contains("scan ankle: the patrol couldn't")) == 2
  })
}
