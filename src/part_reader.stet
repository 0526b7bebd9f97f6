// Reads a part of a scan, which may be all of it. Only the whole scan has a checksum, so this reads
// the rest too, and keeps the part's last byte back until the checksum is known to be right.
import ./reader { Reader }

// The part is the bytes from `start` up to `end`.
pub type PartReader {
  pub readonly whole: Reader,
  pub readonly start: Size,
  pub readonly end: Size,
  last_byte: u8? = none,
}

// The part has `size` bytes, or as many as there are. It's none if `offset` is past the end.
pub fn PartReader.of(take whole: Reader, offset: Size, size: Size?) -> PartReader? {
  require whole.position() == 0

  left = try Size.of(whole.expected.length - offset)
  PartReader { whole, start: offset, end: offset + min(size else left, left) }
}

pub fn PartReader.is_empty(self) -> Bool { @start == @end }

pub fn PartReader.is_at_end(self) -> Bool { @whole.is_at_end() }

// Reads a chunk of the scan, and returns the next bytes of the part, if that has brought any.
pub fn PartReader.next_chunk(edit self) -> List<u8> {
  at = @whole.position()
  var chunk = @whole.next_chunk()
  chunk.truncate(max(@end - at, 0))
  chunk.remove_range(0, (@start - at).clamp(0, chunk.size))

  if @whole.is_at_end() {
    if @last_byte.take() is some(byte) { chunk.push(byte) }
  } else if at < @end <= @whole.position() {
    @last_byte = chunk.pop()
  }

  chunk
}
