// Reads a scan from copies that were found to hold it. They may have changed since, so the bytes
// are checked again, and a copy that fails gives way to the next.
import sha256 { Sha256 }
import ./copies
import ./disk { Fault, SimulatedDisk }
import ./scan { Contents, Name }

// The reader's copies have failed or changed. That says nothing of the other disks.
pub data SourcesLost {}

pub type Reader {
  sources: List<SimulatedDisk>,
  name: Name,
  hash: Sha256,
  pub readonly expected: Contents,
  // Only for proofs: the hash that it started with, and all the chunks that it has given out.
  pub readonly initial_hash: ProofOnly<Sha256>,
  pub readonly given: ProofOnly<List<u8>> = proof_only([]),
}
  claim @hash.size() == @initial_hash.size() + @given.size
  claim every skipped: List<u8> {
    if @initial_hash.has_input(skipped) { @hash.has_input(skipped + @given) }
  }

// Starts after the bytes that `hash` already holds.
pub fn Reader.new(
  sources: [SimulatedDisk],
  name: Name,
  take hash: Sha256,
  expected: Contents,
) -> Reader {
  Reader { sources: copy sources, name, initial_hash: proof_only(hash), hash, expected }
}

pub fn Reader.position(self) -> Size { @hash.size() }

pub fn Reader.is_at_end(self) -> Bool { @position() >= @expected.length }

// Returns the next chunk, which is empty at the end. The last one is only given out if the checksum
// is right, so nobody gets a whole scan that's wrong.
pub fn Reader.next_chunk(edit self) -> List<u8> {
  claim @expected == old @expected and identical(@initial_hash, old @initial_hash)
  claim if succeeds { @given == old @given + result }
  claim @position() <= max((old self).position(), @expected.length)

  // Whatever the disks returned, the chunks end in the right length and checksum.
  claim if succeeds and @is_at_end() {
    every skipped: List<u8> {
      if @initial_hash.has_input(skipped) { @expected.describes(skipped + @given) }
    }
  }

  // It makes progress, so it can't be drained by empty chunks.
  claim if succeeds { result.is_empty() == (old self).is_at_end() }

  chunk: List<u8> = if @is_at_end() { [] } else { @read_from_any_source() }
  @hash.add(chunk)
  @given = proof_only(@given + chunk)
  if @is_at_end() and Contents.of(@hash) != @expected {
    Log.line("scan {@name}: a copy changed while it was being read")
    fail SourcesLost {}
  }

  chunk
}

fn Reader.read_from_any_source(edit self) -> List<u8> {
  claim if succeeds { 0 < result.size <= @expected.length - @position() }

  while not @sources.is_empty() {
    at = @sources.find_where(source => not source.has_stalled()) else 0
    source = @sources[at]
    chunk = copies.read_chunk(source, @name, @position(), @expected.length) catch Fault(fault) {
      Log.line("scan {@name}: {fault}")
      []
    }

    if not chunk.is_empty() { return chunk }
    _ = @sources.remove(at)
  }

  fail SourcesLost {}
}

// Reads to the end, and returns the hash of the whole scan.
pub fn Reader.into_hash(take self) -> Sha256 {
  claim if succeeds {
    if (old self).is_at_end() {
      identical(result, old @hash)
    } else {
      (old @expected).are_in(result)
    }
  }

  while not @is_at_end() { _ = @next_chunk() }

  @hash
}
