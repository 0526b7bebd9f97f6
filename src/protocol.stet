// Parses a line into a request. README.md describes the protocol.
import codec
import ./drills { Drill }
import ./scan { Checksum, DiskId, Name }

pub const max_line_size = 256

pub const max_piece_size = 4 << 20

pub type PieceSize = Int where 1 <= it <= max_piece_size

pub type PartSize = Size where it >= 1

pub type Request =
  | open(Name)
  // The line is followed by `size` bytes. The checksum is of the scan up to the end of those.
  | put(offset: Size, size: PieceSize, checksum: Checksum)
  | finish
  // With no size, it asks for all of the bytes from the offset on.
  | get(name: Name, offset: Size, size: PartSize?)
  | status(Name)
  | drill(DiskId, Drill)
  | health
  | repair
  | short
  | retire(DiskId)
  | put_back(DiskId)

pub fn parse(line: [u8]) -> Request? {
  match (try line.utf8()).words().list() {
    ["OPEN", name] => :open(try Name.of(name))
    ["PUT", offset, size, checksum] => :put(
      try parse_size(offset),
      try PieceSize.of(try size.parse_digits(10)),
      try parse_checksum(checksum),
    )
    ["FINISH"] => :finish
    ["GET", name] => :get(try Name.of(name), 0, none)
    ["GET", name, offset] => :get(try Name.of(name), try parse_size(offset), none)
    ["GET", name, offset, size] =>
      :get(try Name.of(name), try parse_size(offset), try PartSize.of(try parse_size(size)))
    ["STATUS", name] => :status(try Name.of(name))
    ["DISK", id, drill] => :drill(try parse_disk(id), try Drill.from_name(drill))
    ["HEALTH"] => :health
    ["REPAIR"] => :repair
    ["SHORT"] => :short
    ["RETIRE", id] => :retire(try parse_disk(id))
    ["RETURN", id] => :put_back(try parse_disk(id))
    else => none
  }
}

fn parse_size(text: Str) -> Size? { Size.of(try text.parse_digits(10)) }

fn parse_disk(text: Str) -> DiskId? { DiskId.of(try text.parse_digits(10)) }

fn parse_checksum(text: Str) -> Checksum? {
  digest = try codec.from_hex(text)
  if digest.size != 32 { return none }
  var checksum: Checksum = [0; 32]
  for index, byte in digest { checksum[index] = byte }

  checksum
}
