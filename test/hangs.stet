// Has strace make one kind of system call hang in the built server, which no scene can do. Each
// case has its own data, and a timeout of 3 s, which leaves room for other scripts' syncs.
import codec
import exec
import io
import net
import settings
import sha256
import tasks
import server/listener { Connection }
import ./client { ask, check, start_server, with_connection }

type Server { process: exec.Child, port: net.Port, folder: Text }

fn Server.start(port: net.Port, folder: Str, options: [Text] = []) -> Server {
  usual: List<Text> = ["--data", "{folder}", "--disk-timeout", "3s"]
  Server { process: start_server(port, usual + options), port, folder }
}

// Returns strace once it has attached. The calls hang until it's stopped.
fn Server.hang(self, calls: Str, paths: [Text]) -> exec.Child {
  var arguments: List<Text> = ["-f", "-o", "/dev/null", "-p", "{Exec.pid(@process)}"]
  arguments += ["-e", "trace={calls}", "-e", "inject={calls}:delay_enter=30s"]
  for path in paths {
    arguments += ["-P", "{io.real_path(".")}/{@folder}/disks/{path}"]
  }

  command = exec.any_program("strace", arguments)
  :started(tracer) = exec.start(command, exec.Start { error: :pipe }) else skip("there's no strace")
  said = Exec.stream(tracer, :error)?.next() else []
  if not said.contains("attached") { skip("strace can't attach") }
  _ = tasks.sleep(200ms)
  tracer
}

fn skip(reason: Str) -> never {
  io.save(settings.path("SKIP_FILE") else panic("{reason}"), reason) catch _ { panic("{reason}") }
  tasks.quit(0)
}

fn ok(text: Str) -> Text { "OK {text.size} {codec.hex(sha256.sha256(text))}" }

fn put(edit connection: Connection, before: Str, piece: Str) -> Text {
  checksum = codec.hex(sha256.sha256(before + piece))
  connection.send("PUT {before.size} {piece.size} {checksum}\n{piece}")
  connection.read_line(256).utf8_lossy()
}

fn upload(edit connection: Connection, name: Str, text: Str) {
  check(ask(edit connection, "OPEN {name}"), ok(""))
  check(put(edit connection, "", text), ok(text))
}

fn check_download(edit connection: Connection, name: Str, text: Str) {
  check(ask(edit connection, "GET {name}"), ok(text))
  check(connection.read_exact(text.size).utf8_lossy(), text)
}

fn check_time<E>(limit: Duration, work: fn() fails E) {
  began = Clock.monotonic()
  work()
  taken = Clock.monotonic() - began
  if taken > limit { panic("that took {taken}") }
}

// Other connections are served while a piece waits for disk 2, and no other disk is blamed.
fn serve_others(edit connection: Connection) {
  for _ in 0..35 {
    _ = tasks.sleep(100ms)
    check_time(3s, () => {
      health = ask(edit connection, "HEALTH")
      if health.replace("2=stalled", "").contains("stalled") { panic("{health}") }
      check(ask(edit connection, "STATUS old"), "{ok("xyz")} finished generation=1 disks=1,2,3")
      check_download(edit connection, "old", "xyz")
    })
  }

  check_time(3s, () => check(ask(edit connection, "RETIRE 2"), "OK"))
}

fn hang_in_renames(port: net.Port) {
  server = Server.start(port, "renames")
  with_connection(port, station => {
    upload(edit station, "old", "xyz")
    check(ask(edit station, "FINISH"), ok("xyz"))
    upload(edit station, "a", "abc")
    tracer = server.hang("/^rename", ["2/scans"])
    _ = tasks.all(
      () => check_time(6s, () => check(put(edit station, "abc", "de"), ok("abcde"))),
      () => with_connection(port, other => serve_others(edit other)),
    )
    check(ask(edit station, "STATUS a"), "{ok("abcde")} unfinished generation=2 disks=1,3,4")
    _ = exec.stop(tracer, :term, 10s)
  })
}

// The spare hangs as its new copy is put in place. Neither a drill that has to wait for that
// rename, nor a shutdown, freezes the server.
fn hang_in_a_replacement(port: net.Port) {
  server = Server.start(port, "replacement")
  io.make_folders("replacement/disks/4/scans")
  tracer = server.hang("/^rename", ["4/scans"])
  with_connection(port, station => {
    upload(edit station, "a", "abc")
    check(ask(edit station, "DISK 1 fail"), "OK")
    check_time(6s, () => check(put(edit station, "abc", "de"), ok("abcde")))
    with_connection(port, operator => {
      operator.send("DISK 1 wipe\n")
      operator.flush()
      _ = tasks.sleep(200ms)
      check_time(3s, () => check_download(edit station, "a", "abcde"))
    })
  })

  // Until strace lets go of the thread that hangs, the exit only shows in the main thread's state.
  _ = Exec.signal(server.process, :term, false)
  _ = tasks.sleep(6s)
  if not io.read_text("/proc/{Exec.pid(server.process)}/status").contains("zombie") {
    panic("the server waited for a rename before it stopped")
  }

  _ = exec.stop(tracer, :term, 10s)
  if exec.stop(server.process, :term, 10s) is not :exited(0) { panic("it didn't stop cleanly") }
}

fn hang_in_syncs(port: net.Port, disk_count: Int, reply: Str, text: Str, set: Str) {
  server = Server.start(port, "syncs-{disk_count}", ["--disks", "{disk_count}"])
  with_connection(port, station => {
    upload(edit station, "a", "abc")
    tracer = server.hang("fsync", ["1/scans/a.scan", "2/scans/a.scan", "3/scans/a.scan"])
    check(put(edit station, "abc", "de"), reply)
    check(ask(edit station, "STATUS a").cut_last(' ').1 else "", "disks={set}")
    check_download(edit station, "a", text)
    _ = exec.stop(tracer, :term, 10s)
  })
}

fn main() {
  port = settings.port("PORT") else panic("PORT isn't set")
  hang_in_renames(port)
  hang_in_a_replacement(port)
  hang_in_syncs(port, disk_count: 6, reply: ok("abcde"), text: "abcde", set: "4,5,6")
  hang_in_syncs(port, disk_count: 5, reply: "ERR too_few_disks", text: "abc", set: "1,2,3")
}
