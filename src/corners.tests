// Corners of the server's behavior that a reshaping of the code could change unnoticed.
import io
import server/scenarios { kill, main_host, read_file, run_command, start, wait, write_file }
import ./helpers/data_folder { lose_catalog, read_journal, scan_file, start_with }
import ./helpers/scenes { usual_settings, with_drills }
import ./helpers/station {
  ask, download, drill, ok, put, repair, retire, send, settle, short_scans, state_of, upload,
  upload_and_finish,
}

with scenarios

test "scans whose names end like a copy's files are kept apart, through a rebuild and a round" {
  with_drills(() => {
    scans = ["a", "a.scan", "a.label", "a.new", "a.draft"]
    for name in scans { upload_and_finish(name, name) }

    lose_catalog()
    start([])
    repair()
    for name in scans { expect download(name) == name }

    expect short_scans() == ["OK 0"]
  })
}

test "two connections can send the same pieces, until one finishes the scan" {
  with_drills(() => {
    for station in ["first", "second"] { expect send(station, "OPEN a") == ok("") }

    for station in ["first", "second"] { expect put(station, "", "abc") == ok("abc") }

    for station in ["second", "first"] { expect put(station, "abc", "de") == ok("abcde") }

    expect download("a") == "abcde"
    expect put("first", "abcde", "f") == ok("abcdef")
    expect send("first", "FINISH") == ok("abcdef")
    expect put("second", "abcde", "f") == "ERR moved"
  })
}

test "a piece doesn't notice that every copy is damaged, but FINISH and GET do" {
  with_drills(() => {
    upload("abc", "a")
    for disk in [1, 2, 3] { write_file(scan_file(disk, "a"), "aXc") }

    expect put("station", "abc", "de") == ok("abcde")
    expect send("station", "FINISH") == "ERR no_good_copy"
    expect download("a") == "ERR no_good_copy"
  })
}

test "a disk that's moved away without RETIRE starts no round, and is refilled at REPAIR" {
  with_drills(() => {
    upload_and_finish("abc", "a")
    main_host().run_function(() => io.rename("data/disks/2", "old-disk-2") catch e { panic("{e}") })
    wait(3s)
    expect ask("HEALTH") == "OK idle 1=working 2=working 3=working 4=working 5=working"
    expect short_scans() == ["ERR unchecked"]

    repair()
    expect ask("STATUS a") == "{ok("abc")} finished generation=2 disks=1,2,3"
    expect read_file(scan_file(2, "a")) == "abc"
  })
}

test "GET doesn't catch up with a FINISH or an empty scan that the catalog lacks, but a round does" {
  with_drills(() => {
    upload("abc", "u")
    journal = read_journal()
    expect send("station", "FINISH") == ok("abc")
    expect send("station", "OPEN e") == ok("") and send("station", "FINISH") == ok("")
    kill()
    start_with(journal)
    expect download("u") == "abc"
    expect ask("STATUS u").starts_with("{ok("abc")} unfinished")
    expect download("e") == "ERR missing"

    repair()
    expect ask("STATUS u").starts_with("{ok("abc")} finished")
    expect ask("STATUS e").starts_with("{ok("")} finished")
    expect ask("GET e") == ok("")
  })
}

test "a finished scan doesn't beat a newer, unfinished version of the same length" {
  with_drills(() => {
    upload("abc", "a")
    drill([1], "snapshot")
    journal = read_journal()
    expect send("station", "FINISH") == ok("abc")
    drill([1], "rollback")
    drill([2, 3], "stall")
    kill()
    start_with(journal)
    settle()
    drill([2, 3], "heal")
    settle()
    expect ask("STATUS a") == "{ok("abc")} unfinished generation=2 disks=1,4,5"
    expect send("resumed", "OPEN a") == ok("abc")
    expect put("resumed", "abc", "de") == ok("abcde")
  })
}

test "the catalog isn't rebuilt while DATA_THERE is set" {
  with_drills(() => {
    upload_and_finish("abc", "a")
    lose_catalog()
    outcome = run_command("DATA_THERE=1 {usual_settings.join(" ")}")
    expect outcome.exit_code == 2 and outcome.stderr.contains("DATA_THERE")

    start([])
    expect ask("STATUS a") == "{ok("abc")} finished generation=1 disks="
  })
}

test "temporary files that a crash left behind hold up neither a retirement nor an upload" {
  with_drills(() => {
    upload_and_finish("abc", "a")
    upload("abc", "u")
    retire(1)
    settle()
    kill()
    for file in ["u.new", "u.draft"] { write_file("data/disks/2/scans/{file}", "stray") }

    start([])
    settle()
    expect state_of(1) == "retired"
    expect ask("STATUS a") == "{ok("abc")} finished generation=2 disks=2,3,4"
    expect send("resumed", "OPEN u") == ok("abc")
    expect put("resumed", "abc", "de") == ok("abcde")
    expect ask("STATUS u") == "{ok("abcde")} unfinished generation=2 disks=2,3,4"
  })
}
