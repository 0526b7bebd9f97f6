import sim
import system { FakeDisk }
import unix { FileControl, FileInfo }
import ./health { DiskHealth, Health }
import ./reader { SourcesLost }
import ./retirement { Retirement, Verdicts }
import ./rounds { RoundState, Rounds }
import ./stalls { StalledDisks, Stalls }

with Fs, Disk, FileInfo, FileControl = FakeDisk.new(),
  Stalls = StalledDisks(),
  Health = DiskHealth(),
  Retirement = Verdicts(),
  Rounds = RoundState()

const scan_file = "data/disks/1/scans/hip.scan"
const label_file = "data/disks/1/scans/hip.label"

fn contents(text: Str) -> Contents {
  Contents { length: text.size, checksum: sha256.sha256(text) }
}

fn label(text: Str) -> Label { Label { generation: 1, contents: contents(text) } }

fn disk_with(text: Str) -> SimulatedDisk {
  Fs.files[scan_file] = copy text.bytes
  Fs.files[label_file] = encode_label(label(text))
  SimulatedDisk("data", 1, 5s)
}

test "a label reads back, unless any byte of it has changed" (saved: Label, flipped: u8) {
  var file = encode_label(saved)
  expect decode_label(file) == saved

  file[Sim.below(file.size)] ^= flipped
  expect flipped == 0 or decode_label(file) is none
}

test "a piece that has a receipt survives a power cut" {
  disk = disk_with("abc")
  receipt = append(disk, "hip", label("abc"), "de", label("abcde"))
  expect receipt.disk == 1 and receipt.label == label("abcde")

  Disk.restart(each(0..9))
  expect inspect(disk, "hip", 3).finding
    == Finding { disk: 1, start: contents("abc"), label: label("abcde") }
}

test "a piece replaces what a torn write left behind" {
  disk = disk_with("abc")
  Fs.files[scan_file] = copy "abc????".bytes
  _ = append(disk, "hip", label("abc"), "de", label("abcde"))
  expect Fs.files[scan_file] == "abcde"
}

test "a copy that has gone back gets no piece" {
  disk = disk_with("a")
  expect append(disk, "hip", label("abc"), "de", label("abcde")) fails Fault {
    cause: :wrong_contents,
    ..,
  }

  // Here only the bytes have gone back.
  Fs.files[label_file] = encode_label(label("abc"))
  expect append(disk, "hip", label("abc"), "de", label("abcde")) fails Fault { .. }
  expect Fs.files[scan_file] == "a"
}

test "a label isn't believed unless the bytes match it" {
  disk = disk_with("abcde")
  Fs.files[scan_file] = copy each("abcd", "abcdX").bytes
  expect inspect(disk, "hip", 3).finding == Finding { disk: 1, start: contents("abc"), label: none }
}

test "a disk without a copy has no bytes" {
  expect inspect(SimulatedDisk("data", 2, 5s), "hip", 3).finding
    == Finding { disk: 2, start: contents(""), label: none }
}

const other_scan_file = "data/disks/2/scans/hip.scan"

fn other_disk() -> SimulatedDisk { SimulatedDisk("data", 2, 5s) }

// Reads the rest of `text` from the other disk, which holds `stored`.
fn source(stored: Str, text: Str, from: Size) -> Reader {
  Fs.files[other_scan_file] = copy stored.bytes
  var hash = Sha256.new()
  hash.add(text[..from])
  Reader([other_disk()], "hip", hash, contents(text))
}

test "catching up replaces a copy's end" {
  disk = disk_with(each("abc", "abcX", "abcXXXX"))
  before = read_label(disk, "hip") else panic("it was just written")
  _ = catch_up(disk, "hip", before, source("abcde", "abcde", from: 3), label("abcde"))
  expect Fs.files[scan_file] == "abcde" and read_label(disk, "hip") == label("abcde")
}

test "a new copy of several chunks survives a power cut" {
  disk = disk_with("old")
  text = "0123456789".repeat(chunk_size / 4)
  _ = replace(disk, "hip", source(text, text, from: 0), label(text))

  Disk.restart(0)
  expect inspect(disk, "hip", text.size).finding.label == label(text)
}

test "a source that has changed doesn't replace what a disk had" {
  disk = disk_with("old")
  expect replace(
    disk,
    "hip",
    source(each("abX", "ab"), "abc", from: 0),
    label("abc"),
  ) fails SourcesLost {}
  expect Fs.files[scan_file] == "old" and read_label(disk, "hip") == label("old")
}

test "a reader moves on to the next copy when one runs out" {
  short = disk_with("ab")
  Fs.files[other_scan_file] = copy "abcde".bytes
  var reader = Reader([short, other_disk()], "hip", Sha256.new(), contents("abcde"))
  expect reader.next_chunk() == "ab" and reader.next_chunk() == "cde" and reader.is_at_end()
}

// For other modules' tests.
pub fn receipt_for(disk: DiskId, label: Label) -> Receipt { Receipt { disk, label } }

pub fn label_in(file: [u8]) -> Label? { decode_label(file) }

pub fn file_for(label: Label) -> List<u8> { encode_label(label) }
