// Reads a part of a scan, which may be all of it. Only the whole scan has a checksum, so this reads
// the rest too, and keeps the part's last byte back until the checksum is known to be right.
import ./reader { Reader }

// The part is the bytes from `offset` up to `end`.
pub type PartReader {
  pub readonly whole: Reader,
  pub readonly offset: Size,
  pub readonly end: Size,
  last_byte: u8? = none,
  // Only for proofs: all the chunks that it has given out.
  pub readonly given: ProofOnly<List<u8>> = proof_only([]),
}
  claim @offset <= @end <= @whole.expected.length
  claim @whole.given.size == @whole.position() <= @whole.expected.length

// Whether it has given out what it has read of the part, apart from a last byte that it's keeping
// back. That holds until a read fails.
pub spec fn PartReader.is_in_step(self) -> Bool {
  if @offset < @end <= @whole.position() < @whole.expected.length {
    @given == @whole.given[@offset..@end - 1] and @last_byte == @whole.given[@end - 1]
  } else {
    @given == @whole.given[min(@offset, @whole.given.size)..min(@end, @whole.given.size)]
      and @last_byte is none
  }
}

// The part has `size` bytes, or as many as there are. It's none if `offset` is past the end.
pub fn PartReader.of(take whole: Reader, offset: Size, size: Size?) -> PartReader? {
  proved require whole.position() == 0 and whole.given.is_empty()

  claim (result is none) == (offset > whole.expected.length)
  claim if result is some(part) {
    identical(part.whole, whole) and part.is_part_asked_for(offset, size) and part.is_in_step()
  }

  left = try Size.of(whole.expected.length - offset)
  PartReader { whole, offset: offset, end: offset + min(size else left, left) }
}

pub spec fn PartReader.is_part_asked_for(self, offset: Int, size: Size?) -> Bool {
  length = @whole.expected.length
  @offset == offset and @end == if size is some(most) { min(offset + most, length) } else { length }
}

pub fn PartReader.is_empty(self) -> Bool { @offset == @end }

pub fn PartReader.is_at_end(self) -> Bool { @whole.is_at_end() }

// Reads a chunk of the scan, and returns the next bytes of the part, if that has brought any.
pub fn PartReader.next_chunk(edit self) -> List<u8> {
  proved require @is_in_step()

  claim @offset == old @offset and @end == old @end
  claim @whole.expected == old @whole.expected
    and identical(@whole.initial_hash, old @whole.initial_hash)
  claim if succeeds { @given == old @given + result and @is_in_step() }

  // It never goes past the part's end, or the scan's, and only gets to the former after the check.
  claim @offset + @given.size <= @end <= @whole.expected.length
  claim if succeeds and not @is_empty() { (@offset + @given.size == @end) == @is_at_end() }
  claim if succeeds and @is_at_end() and @whole.initial_hash.has_input([]) {
    @whole.expected.describes(@whole.given) and @given == @whole.given[@offset..@end]
  }

  at = @whole.position()
  var chunk = @whole.next_chunk()
  chunk.truncate(max(@end - at, 0))
  chunk.remove_range(0, (@offset - at).clamp(0, chunk.size))

  if @whole.is_at_end() {
    if @last_byte.take() is some(byte) { chunk.push(byte) }
  } else if at < @end <= @whole.position() {
    @last_byte = chunk.pop()
  }

  @given = proof_only(@given + chunk)
  chunk
}
