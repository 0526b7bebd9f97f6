// The requests that stations and operators send in a scene.
import codec
import sha256
import server/scenarios { becomes_true, close, wait, write_bytes, write_bytes_until }

// Sends a request on the named connection, which stays open. Returns the reply's line, which is
// empty if there wasn't one.
pub fn send(connection: Str, line: Str, body: Str = "") -> Text {
  reply =
    write_bytes_until(connection, "{line}\n{body}", 5m, reply => reply.bytes().ends_with("\n"))
  reply.bytes().utf8_lossy().trim_end()
}

// Sends a request on a connection of its own.
pub fn ask(line: Str) -> Text {
  reply = send("operator", line)
  close("operator")
  reply
}

// Sends the piece that follows `before`.
pub fn put(connection: Str, before: Str, piece: Str) -> Text {
  send(connection, "PUT {before.size} {piece.size} {checksum(before + piece)}", piece)
}

// Returns the scan's bytes, or else the error line.
pub fn download(name: Str = "hip", connection: Str = "reader") -> Text {
  whole = exchange(connection, "GET {name}").utf8_lossy()
  close(connection)
  (line, body) = whole.cut('\n')
  if body is some(text) and line == ok(text) { text } else { line }
}

// Sends `requests` on the named connection, which stays open. Returns all that comes back.
pub fn exchange(connection: Str, requests: Str) -> List<u8> {
  first = write_bytes_until(connection, "{requests}\n", 5m, reply => reply.bytes().contains("\n"))
  first.bytes() + write_bytes(connection, "", 1s).bytes()
}

// Opens a new scan on the connection "station", and has `text` confirmed.
pub fn upload(text: Str, name: Str = "hip") {
  expect send("station", "OPEN {name}") == ok("")
  expect put("station", "", text) == ok(text)
}

pub fn upload_and_finish(text: Str, name: Str = "hip") {
  upload(text, name)
  expect send("station", "FINISH") == ok(text)
}

pub fn checksum(text: Str) -> Text { codec.hex(sha256.sha256(text)) }

// The reply which says that `text` is confirmed.
pub fn ok(text: Str) -> Text { "OK {text.size} {checksum(text)}" }

// The end of the scan's status, as in "generation=1 disks=1,2,3".
pub fn placement(name: Str = "hip") -> Text {
  ask("STATUS {name}").words().list().last_items(2).join(" ")
}

// The disks of the scan's set.
pub fn members(name: Str = "hip") -> List<Int> {
  placement(name).cut_text("disks=").1?.split(',').filter_map(disk => disk.to_int()) else []
}

pub fn drill(disks: [Int], action: Str) {
  for disk in disks { expect ask("DISK {disk} {action}") == "OK" }
}

// The lines of the reply to SHORT.
pub fn short_scans() -> List<Text> { ask("SHORT").lines().map(line => "{line}") }

pub fn repair() {
  expect ask("REPAIR") == "OK"
  wait_until_idle()
}

pub fn wait_until_idle() {
  expect becomes_true(1m, () => ask("HEALTH").starts_with("OK idle"))
}

// Leaves time for a change to be noticed, with a timeout of a second, and then for its round.
pub fn settle() {
  wait(3s)
  wait_until_idle()
}

// What HEALTH says of one disk.
pub fn state_of(disk: Int) -> Text {
  ask("HEALTH").words().list()[disk + 1].trim_prefix("{disk}=")
}

pub fn retire(disk: Int) { expect ask("RETIRE {disk}") == "OK" }

pub fn put_back(disk: Int) { expect ask("RETURN {disk}") == "OK" }

// Names for `count` scans.
pub fn names(prefix: Str, count: Size) -> List<Text> {
  List.filled_by(count, at => "{prefix}-{at}")
}

// Leaves "abcXXXX" on disk 1, in generation 1. Disks 2 to 4 go on from "abc" in generation 2, which
// is started by the station's next piece, or by an OPEN if it has none.
pub fn leave_a_longer_copy_behind(next_piece: Str = "") {
  upload("abc")
  drill([2, 3, 4, 5], "fail")
  expect put("station", "abc", "XXXX") == "ERR too_few_disks"
  drill([1], "fail")
  drill([2, 3, 4, 5], "heal")
  reply = if next_piece.is_empty() {
    send("station", "OPEN hip")
  } else {
    put("station", "abc", next_piece)
  }

  expect reply == ok("abc{next_piece}")
  expect placement() == "generation=2 disks=2,3,4"
  drill([1], "heal")
}
