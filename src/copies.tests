import cores
import sim
import system { FakeDisk }
import tasks
import unix { FileControl, FileInfo }
import ./health { DiskHealth, Health }
import ./helpers/data_folder { obstacle_for }
import ./helpers/versions { contents_of, label_of }
import ./reader { SourcesLost }
import ./renames { Rename, RenameTable, Renamers }
import ./rounds { RoundState, Rounds }
import ./verdicts { Retirement, Verdicts }

with Fs, Disk, FileInfo, FileControl = FakeDisk.new(),
  Health = DiskHealth(3),
  Retirement = Verdicts(),
  Rounds = RoundState(),
  Renames = RenameTable(),
  Renamers = cores.Crew<Rename>.new()

const scan_file = "data/disks/1/scans/hip.scan"
const label_file = "data/disks/1/scans/hip.label"

fn disk_with(text: Str) -> SimulatedDisk {
  Fs.files[scan_file] = copy text.bytes
  Fs.files[label_file] = encode_label(label_of(text))
  SimulatedDisk("data", 1, 5s)
}

fn with_renames<E: Copy>(write: concurrent fn() -> Receipt fails E) -> Receipt {
  cores.with_threads(Renamers, write, job => renames.carry_out(SimulatedDisk("data", 1, 5s), job))
}

test "a label reads back, unless any byte of it has changed" (saved: Label, flipped: u8) {
  var file = encode_label(saved)
  expect decode_label(file) == saved

  file[Sim.below(file.size)] ^= flipped
  expect flipped == 0 or decode_label(file) is none
}

test "a piece that has a receipt survives a power cut" {
  disk = disk_with("abc")
  receipt = with_renames(() => append(disk, "hip", label_of("abc"), "de", label_of("abcde")))
  expect receipt.disk == 1 and receipt.label == label_of("abcde")

  Disk.restart(each(0..9))
  expect inspect(disk, "hip", 3).finding
    == Finding { disk: 1, prefix: contents_of("abc"), label: label_of("abcde") }
}

test "a piece replaces what a torn write left behind" {
  disk = disk_with("abc")
  Fs.files[scan_file] = copy "abc????".bytes
  _ = with_renames(() => append(disk, "hip", label_of("abc"), "de", label_of("abcde")))
  expect Fs.files[scan_file] == "abcde"
}

test "a copy that has gone back gets no piece" {
  disk = disk_with("a")
  expect append(disk, "hip", label_of("abc"), "de", label_of("abcde")) fails Fault {
    cause: :wrong_contents,
    ..,
  }

  // Here only the bytes have gone back.
  Fs.files[label_file] = encode_label(label_of("abc"))
  expect append(disk, "hip", label_of("abc"), "de", label_of("abcde")) fails Fault { .. }
  expect Fs.files[scan_file] == "a"
}

test "a label isn't believed unless the bytes match it" {
  disk = disk_with("abcde")
  Fs.files[scan_file] = copy each("abcd", "abcdX").bytes
  expect inspect(disk, "hip", 3).finding
    == Finding { disk: 1, prefix: contents_of("abc"), label: none }
}

test "a disk without a copy has no bytes" {
  expect inspect(SimulatedDisk("data", 2, 5s), "hip", 3).finding
    == Finding { disk: 2, prefix: contents_of(""), label: none }
}

const other_scan_file = "data/disks/2/scans/hip.scan"

fn other_disk() -> SimulatedDisk { SimulatedDisk("data", 2, 5s) }

// Reads the rest of `text` from the other disk, which holds `stored`.
fn source(stored: Str, text: Str, from: Size) -> Reader {
  Fs.files[other_scan_file] = copy stored.bytes
  var hash = Sha256.new()
  hash.add(text[..from])
  Reader([other_disk()], "hip", hash, contents_of(text))
}

test "catching up replaces a copy's end" {
  disk = disk_with(each("abc", "abcX", "abcXXXX"))
  before = read_label(disk, "hip") else panic("it was just written")
  _ = with_renames(
    () => catch_up(disk, "hip", before, source("abcde", "abcde", from: 3), label_of("abcde"))
  )
  expect Fs.files[scan_file] == "abcde" and read_label(disk, "hip") == label_of("abcde")
}

test "a new copy of several chunks survives a power cut" {
  disk = disk_with("old")
  text = "0123456789".repeat(chunk_size / 4)
  _ = with_renames(() => replace(disk, "hip", source(text, text, from: 0), label_of(text)))

  Disk.restart(0)
  expect inspect(disk, "hip", text.size).finding.label == label_of(text)
}

test "a source that has changed doesn't replace what a disk had" {
  disk = disk_with("old")
  expect replace(
    disk,
    "hip",
    source(each("abX", "ab"), "abc", from: 0),
    label_of("abc"),
  ) fails SourcesLost {}
  expect Fs.files[scan_file] == "old" and read_label(disk, "hip") == label_of("old")
}

test "a reader moves on to the next copy when one runs out" {
  short = disk_with("ab")
  Fs.files[other_scan_file] = copy "abcde".bytes
  var reader = Reader([short, other_disk()], "hip", Sha256.new(), contents_of("abcde"))
  expect reader.next_chunk() == "ab" and reader.next_chunk() == "cde" and reader.is_at_end()
}

// ## Renames that hang

// Runs `work` while each rename takes as long as `delay` says.
fn with_slow_renames<E: Copy>(
  delay: concurrent fn(Rename) -> Duration,
  work: concurrent fn() fails E,
) {
  cores.with_threads(Renamers, work, job => {
    _ = tasks.sleep(delay(job))
    renames.carry_out(SimulatedDisk("data", job.of.disk, 5s), job)
  })
}

fn put_empty_copy(id: DiskId, name: Str) -> Receipt? {
  disk = SimulatedDisk("data", id, 5s).insisting()
  scan = Name.of(name) else panic("that's no name")
  replace(disk, scan, Reader([], scan, Sha256.new(), contents_of("")), label_of("")) catch _ {
    return none
  }
}

test "a rename that's made after its timeout doesn't undo what's written next" {
  disk = disk_with("abc").insisting()
  late = source("abX", "abX", from: 0)
  began = Clock.monotonic()
  with_slow_renames(
    _ => if Clock.monotonic() - began < 1s { 7s } else { 0s },
    () => {
      expect replace(disk, "hip", late, label_of("abX")) fails Fault { cause: :stalled, .. }
      _ = replace(disk, "hip", source("abcde", "abcde", from: 0), label_of("abcde"))
    },
  )

  expect Fs.files[scan_file] == "abcde" and read_label(disk, "hip") == label_of("abcde")
}

test "a piece isn't written over a label that's still to be renamed" {
  disk = disk_with("abc").insisting()
  began = Clock.monotonic()
  with_slow_renames(
    _ => if Clock.monotonic() - began < 1s { 7s } else { 0s },
    () => {
      expect append(disk, "hip", label_of("abc"), "de", label_of("abcde")) fails Fault {
        cause: :stalled,
        ..,
      }

      expect append(disk, "hip", label_of("abc"), "X", label_of("abcX")) fails Fault {
        cause: :wrong_contents,
        ..,
      }
    },
  )

  expect inspect(disk, "hip", 3).finding.label == label_of("abcde")
}

test "one scan's hung rename holds up no other scan, however often it's tried" {
  with_slow_renames(
    job => if job.of.name == "hip" { 1h } else { 0s },
    () => {
      for _ in 0..20 { expect put_empty_copy(1, "hip") is none }

      expect put_empty_copy(1, "knee") is not none
    },
  )
}

test "a disk whose renames all hang leaves threads for the others, which may need many at once" {
  with_slow_renames(
    job => if job.of.disk == 1 { 1h } else { 10ms },
    () => {
      expect tasks.map_index(300, at => put_empty_copy(1, "hip-{at}")).all(each => each is none)
      expect tasks.map_index(50, at => put_empty_copy(2, "hip-{at}")).all(each => each is not none)
    },
  )
}

test "a rename that fails gives no receipt" {
  Fs.files[obstacle_for(scan_file)] = []
  with_slow_renames(_ => 0s, () => { expect put_empty_copy(1, "hip") is none })
  expect not Fs.files.has(label_file)
}

// For other modules' tests.
pub fn receipt_for(disk: DiskId, label: Label) -> Receipt { Receipt { disk, label } }

pub fn label_in(file: [u8]) -> Label? { decode_label(file) }

pub fn file_for(label: Label) -> List<u8> { encode_label(label) }
