import sha256 { Sha256 }
import system { FakeDisk }
import unix { FileControl, FileInfo }
import ./disk { SimulatedDisk }
import ./health { DiskHealth, Health }
import ./helpers/data_folder { scan_file }
import ./helpers/versions { contents_of }
import ./reader { SourcesLost }
import ./rounds { RoundState, Rounds }
import ./verdicts { Retirement, Verdicts }

with Fs, Disk, FileInfo, FileControl = FakeDisk.new(),
  Health = DiskHealth(3),
  Retirement = Verdicts(),
  Rounds = RoundState()

const confirmed = "abcdef"

// Each copy runs out after two more bytes than the one before, so the scan comes in three chunks.
// The last one has all of `stored`.
fn reader_of(stored: Str) -> Reader {
  sources = List.filled_by(3, at => SimulatedDisk("data", at + 1, 5s))
  for source in sources {
    size = if source.id == 3 { stored.size } else { 2 * source.id }
    Fs.files[scan_file(source.id)] = copy stored.first_bytes(size).bytes
  }

  Reader(sources, "hip", Sha256.new(), contents_of(confirmed))
}

fn PartReader.read_into(edit self, edit received: List<u8>) {
  while not @is_at_end() { received.append(@next_chunk()) }
}

test "a part has just its own confirmed bytes, wherever the chunks begin and end" {
  offset = each(0..=6)
  size: Size? = each(none, 1, 2, 3, 4, 5, 6, 7, 1 << 56)
  var part = PartReader.of(reader_of(each("abcdef", "abcdefXY")), offset, size)
    else panic("the offset is in the scan")
  var received = List<u8>()
  part.read_into(edit received)
  expect received == confirmed[offset..].first_bytes(size else 6)
}

test "a part can't start past the end" {
  expect PartReader.of(reader_of("abcdefXY"), each(7, 1 << 56), each(none, 1)) is none
}

test "no part is complete if the scan is damaged or cut short anywhere" {
  at = each(0..6)
  stored: Text = each("{confirmed[..at]}#{confirmed[at + 1..]}", "{confirmed[..at]}")
  offset = each(0..6)
  size = 1 + each(0..6 - offset)
  var part = PartReader.of(reader_of(stored), offset, size) else panic("the offset is in the scan")
  var received = List<u8>()
  expect part.read_into(edit received) fails SourcesLost {}
  expect received.size < size
}
