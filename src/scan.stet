// The words that the rest of the program uses to describe a scan.
import bytes { Bytes }
import codec
import sha256 { Sha256 }

const name_bytes = ascii_set_where(c => c is 'a'..='z' | 'A'..='Z' | '0'..='9' | '.' | '_' | '-')

// A name becomes part of a file's name on each disk, so it can't hold a slash or begin with a dot.
pub type Name = Text
  where 1 <= it.size <= 128 and it[0] != '.' and it.bytes.all(byte => name_bytes.has(byte))

pub const max_disks = 32
pub type DiskId = Int where 1 <= it <= max_disks
pub type DiskCount = Int where 1 <= it <= max_disks

// A SHA-256 digest.
pub type Checksum = [u8; 32]

// Stands for the first `length` bytes of a scan.
pub data Contents { length: Size, checksum: Checksum }

// The contents that have been added to `hash`.
pub fn Contents.of(hash: Sha256) -> Contents {
  claim result.are_in(hash)

  Contents { length: hash.size(), checksum: hash.digest() }
}

// Whether these are the contents that have been added to `hash`.
pub spec fn Contents.are_in(self, hash: Sha256) -> Bool {
  @length == hash.size() and @checksum == hash.digest_spec()
}

// Whether these are the bytes that it stands for, by the standard's definition of SHA-256.
pub spec fn Contents.describes(self, data: [u8]) -> Bool {
  @length == data.size and @checksum == sha256.sha256_of(data)
}

// Whether `data` begins with the bytes that it stands for.
pub spec fn Contents.is_start_of(self, data: [u8]) -> Bool {
  @length <= data.size and @describes(data[..@length])
}

pub Contents is Bytes

pub Contents is Shown {
  fn text(self) -> Text { "{@length} {codec.hex(@checksum)}" }
}

// One version of a scan. Each disk keeps a label beside its copy, and the catalog keeps the label
// that was last confirmed.
pub data Label { generation: Size, contents: Contents, is_finished: Bool = false }

pub Label is Bytes

// Whether this version may take the place of `earlier`, as far as their labels can tell.
pub fn Label.may_follow(self, earlier: Label) -> Bool {
  // The catalog's rules and the code that they check both rely on this, so it has its own claims.
  claim if result {
    @generation >= earlier.generation and @contents.length >= earlier.contents.length
  }

  claim if result and @contents.length == earlier.contents.length { @contents == earlier.contents }
  claim if result and earlier.is_finished { @is_finished and @contents == earlier.contents }

  if @generation < earlier.generation { return false }
  if earlier.is_finished { return @is_finished and @contents == earlier.contents }
  @contents == earlier.contents or @contents.length > earlier.contents.length
}
