// Tries the built server on real sockets and files, with the largest pieces and many stations.
// It's run in an empty folder, with the program's path in PROGRAM and a free port in PORT.
import codec
import exec
import io
import settings
import sha256 { Sha256 }
import tasks
import unix
import server/listener { Connection }
import ./client { ask, check, start_server, with_connection }

const piece_size = 4 << 20

fn piece(index: Int) -> List<u8> { "{index.zero_pad(7)}\n".repeat(piece_size / 8).into_bytes() }

fn hash_of_pieces(count: Int) -> Sha256 {
  var hash = Sha256.new()
  for index in 0..count { hash.add(piece(index)) }

  hash
}

fn ok(hash: Sha256) -> Text { "OK {hash.size()} {codec.hex(hash.digest())}" }

fn send_piece(edit connection: Connection, edit hash: Sha256) {
  offset = hash.size()
  bytes = piece(offset / piece_size)
  hash.add(bytes)
  connection.send("PUT {offset} {piece_size} {codec.hex(hash.digest())}\n")
  connection.send(bytes)
  connection.flush()
}

fn put_pieces(edit connection: Connection, edit hash: Sha256, until: Int) {
  while hash.size() < until * piece_size {
    send_piece(edit connection, edit hash)
    check(connection.read_line(256).utf8_lossy(), ok(hash))
  }
}

// Has 32 pieces confirmed while one disk stalls and another goes back, and leaves one on its way.
fn begin_upload(edit connection: Connection) {
  var hash = Sha256.new()
  check(ask(edit connection, "OPEN hip"), ok(hash))
  put_pieces(edit connection, edit hash, until: 8)
  check(ask(edit connection, "DISK 1 snapshot"), "OK")
  check(ask(edit connection, "DISK 2 stall"), "OK")
  put_pieces(edit connection, edit hash, until: 24)
  check(ask(edit connection, "DISK 2 heal"), "OK")
  check(ask(edit connection, "DISK 1 rollback"), "OK")
  put_pieces(edit connection, edit hash, until: 32)
  send_piece(edit connection, edit hash)
  _ = tasks.sleep(10ms)
}

fn resume_upload(edit connection: Connection) {
  reply = ask(edit connection, "OPEN hip")
  var hash = hash_of_pieces(if reply == ok(hash_of_pieces(32)) { 32 } else { 33 })
  check(reply, ok(hash))
  put_pieces(edit connection, edit hash, until: 48)
  check(ask(edit connection, "FINISH"), ok(hash))

  check(ask(edit connection, "GET hip"), ok(hash))
  read_pieces(edit connection, 0, 48)

  check(ask(edit connection, "GET hip {piece_size} {2 * piece_size}"), ok(hash))
  read_pieces(edit connection, 1, 3)
  check(ask(edit connection, "GET hip {40 * piece_size}"), ok(hash))
  read_pieces(edit connection, 40, 48)
  check(ask(edit connection, "GET hip {hash.size() + 1}"), "ERR wrong_offset")
}

fn read_pieces(edit connection: Connection, from: Int, until: Int) {
  for index in from..until {
    if connection.read_exact(piece_size) != piece(index) { panic("piece {index} has changed") }
  }
}

fn count_whole_copies() -> Int {
  checksum = hash_of_pieces(48).digest()
  [1, 2, 3, 4, 5].count(disk => {
    path: Path = "data/disks/{disk}/scans/hip.scan"
    io.exists(path) and sha256.sha256(io.read(path)) == checksum
  })
}

fn upload_one_piece(edit connection: Connection, name: Str) {
  var hash = Sha256.new()
  check(ask(edit connection, "OPEN {name}"), ok(hash))
  put_pieces(edit connection, edit hash, until: 1)
  check(ask(edit connection, "FINISH"), ok(hash))
}

fn wait_for_health(edit connection: Connection, expected: Str) {
  for _ in 0..1200 {
    if ask(edit connection, "HEALTH") == expected { return }
    _ = tasks.sleep(100ms)
  }

  check(ask(edit connection, "HEALTH"), expected)
}

// Swaps disk 1 for a blank one, as README.md says to.
fn swap_disk(edit connection: Connection) {
  check(ask(edit connection, "RETIRE 1"), "OK")
  wait_for_health(edit connection, "OK idle 1=retired 2=working 3=working 4=working 5=working")
  check(ask(edit connection, "SHORT"), "OK 0")
  check(ask(edit connection, "DISK 1 wipe"), "OK")
  check(ask(edit connection, "RETURN 1"), "OK")
  if not ask(edit connection, "STATUS part-0").ends_with("disks=2,3,4") {
    panic("a scan didn't move off the disk")
  }
}

fn main() {
  port = settings.port("PORT") else panic("PORT isn't set")
  first = start_server(port)
  with_connection(port, connection => begin_upload(edit connection))
  _ = exec.stop(first, :kill, 10s)

  second = start_server(port)
  with_connection(port, connection => resume_upload(edit connection))
  if count_whole_copies() < 3 { panic("the scan isn't on three disks") }

  tasks.each_index(20, station => {
    with_connection(port, connection => upload_one_piece(edit connection, "part-{station}"))
  })

  with_connection(port, connection => swap_disk(edit connection))

  // On Windows, :term is a kill.
  stopped = exec.stop(second, :term, 10s)
  if stopped is not :exited(0) and Process.system() is not :windows {
    panic("the server didn't stop cleanly")
  }
}
