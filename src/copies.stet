// Reads and writes one disk's copy of a scan. A copy is two files: NAME.scan has the bytes, and
// NAME.label says which version they are. A label is saved only after the bytes that it describes
// are synced, so bytes past its length mean nothing.
import bytes
import crc
import io
import sha256 { Sha256 }
import ./disk { Fault, SimulatedDisk }
import ./reader { Reader }
import ./renames { CopyId, Renames }
import ./scan { Contents, DiskId, Label, Name }

pub const chunk_size = 1 << 20

// Says that a disk has synced this version of a scan. Only this module can make one.
pub type Receipt { pub readonly disk: DiskId, pub readonly label: Label }

// What was found by reading a disk's copy.
pub data Finding {
  disk: DiskId,
  // The copy's bytes up to the confirmed length, or all of them if it has fewer.
  prefix: Contents,
  // Its label, if that reaches the confirmed length and matches its bytes.
  label: Label?,
}

pub type Inspection {
  pub readonly finding: Finding,
  pub readonly hash: Sha256,  // Of the finding's prefix.
  // It's false if an error may have hidden more than the finding has. That goes for a disk that has
  // failed, which still has a good copy of an empty scan.
  pub readonly may_overwrite: Bool,
}
  claim @finding.prefix.are_in(@hash)

// The files of a copy. NAME.new takes the place of NAME.scan once it's complete, and NAME.draft
// that of NAME.label.
pub type CopyFile = scan | label | new | draft

pub fn path_of(disk: SimulatedDisk, name: Name, file: CopyFile) -> Path {
  "{disk.scans_folder()}/{name}.{file.name}"
}

// ## Labels

fn encode_label(label: Label) -> List<u8> {
  body = bytes.encode(label)
  concat([crc.crc32c(0, body).be_bytes(), body])
}

fn decode_label(file: [u8]) -> Label? {
  checksum = try file.be32(0)
  if crc.crc32c(0, file[4..]) != checksum { return none }
  bytes.try_decode<Label>(file[4..])
}

// Returns none if the label is missing or damaged.
pub fn read_label(disk: SimulatedDisk, name: Name) -> Label? {
  disk.call(() => {
    file = io.read(path_of(disk, name, :label)) catch io.Error { reason: :missing, .. } {
      return none
    }

    decode_label(file)
  })
}

fn write_draft(disk: SimulatedDisk, name: Name, label: Label) {
  claim if succeeds { io.File.sync returned _ }
  claim before io.File.sync(_) { io.File.add(data: encode_label(label)) returned _ }
  claim before io.File.add(file, _) {
    file.name == path_of(disk, name, :draft).display() and io.File.add never called
  }

  draft = path_of(disk, name, :draft)
  io.remove(draft, durable: false)  // A crash or a fault may have left one.
  file = io.create_new(draft, replacing: path_of(disk, name, :label))
  file.add(encode_label(label))
  file.sync()
}

fn save_label(disk: SimulatedDisk, name: Name, label: Label) -> Receipt {
  // The old label stays until the new one is synced, and then gives way to it for good.
  claim before renames.rename(_, _, _, _) { write_draft(disk, name, label) returned _ }
  claim if succeeds { renames.rename(disk, name, :draft, :label) returned _ }
  claim if succeeds { result.disk == disk.id and result.label == label }

  disk.call(() => {
    write_draft(disk, name, label)
    renames.rename(disk, name, :draft, :label)
  })

  Receipt { disk: disk.id, label }
}

// ## Reading

// Whether all that has been read of this copy agrees with `stored`. A proof can't know that a file
// stays as it is, so claims about a copy's bytes have this as their condition.
pub spec fn holds(disk: SimulatedDisk, name: Name, stored: [u8]) -> Bool {
  io.holds(path_of(disk, name, :scan).display(), stored)
}

// The scans that have a file on this disk.
pub fn list_scans(disk: SimulatedDisk) -> Set<Name> {
  files = disk.call(
    () => io.list_names(disk.scans_folder()) catch io.Error { reason: :missing, .. } { [] }
  )
  Set.of(
    files.filter_map(
      file => Name.of(try (file.strip_suffix(".label") else file.strip_suffix(".scan")))
    )
  )
}

pub fn has_any_file(disk: SimulatedDisk, name: Name) -> Bool {
  disk.call(() => CopyFile.all.any(file => io.exists(path_of(disk, name, file))))
}

pub fn has_bytes(disk: SimulatedDisk, name: Name) -> Bool {
  not read_chunk(disk, name, 0, 1).is_empty()
}

// Returns the next chunk of the bytes from `at` to `end`. It's empty if the copy has no more.
pub fn read_chunk(disk: SimulatedDisk, name: Name, at: Size, end: Size) -> List<u8> {
  require at < end
  claim if succeeds { result.size <= end - at }
  claim every stored: List<u8> {
    if succeeds and not result.is_empty() and holds(disk, name, stored) {
      at + result.size <= stored.size and result == stored[at..at + result.size]
    }
  }

  disk.call(() => {
    file = io.open(path_of(disk, name, :scan)) catch io.Error { reason: :missing, .. } { return [] }
    var chunk = List.filled(min(end - at, chunk_size), u8(0))
    chunk.truncate(file.read_at(at, edit chunk))
    chunk
  })
}

spec fn has_start_of(hash: Sha256, stored: [u8]) -> Bool {
  0 <= hash.size() <= stored.size and hash.has_input(stored[..hash.size()])
}

// Adds the copy's next bytes to `hash`, until that holds `end` bytes or the copy has no more.
fn hash_up_to(disk: SimulatedDisk, name: Name, edit hash: Sha256, end: Size) {
  claim hash.size() <= max((old hash).size(), end)
  claim every stored: List<u8> {
    if succeeds and holds(disk, name, stored) and has_start_of(old hash, stored) {
      has_start_of(hash, stored)
    }
  }

  while hash.size() < end {
    chunk = read_chunk(disk, name, hash.size(), end)
    if chunk.is_empty() { return }
    hash.add(chunk)
  }
}

// Reads a copy through. A disk that doesn't have one counts as having no bytes.
pub fn inspect(disk: SimulatedDisk, name: Name, confirmed_length: Size) -> Inspection {
  claim never uses files except [files.read]
  claim if succeeds { result.finding.disk == disk.id }

  // It only reports bytes that the file has, and a label only if the file has all that it says.
  claim every stored: List<u8> {
    if succeeds and holds(disk, name, stored) {
      result.finding.prefix.is_start_of(stored)
        and if result.finding.label is some(label) { label.contents.is_start_of(stored) }
    }
  }

  var hash = Sha256.new()
  hash_up_to(disk, name, edit hash, confirmed_length)

  // A copy whose confirmed bytes can be read is good, even if the rest of it can't.
  var may_overwrite = true
  label = read_checked_label(disk, name, hash, confirmed_length) catch Fault(fault) {
    if fault.cause is :stalled { fail fault }
    Log.line("scan {name}: {fault}")
    may_overwrite = is_seen_to_end(disk, name, hash.size())
    none
  }

  finding = Finding { disk: disk.id, prefix: Contents.of(hash), label }
  Inspection { finding, hash, may_overwrite }
}

fn is_seen_to_end(disk: SimulatedDisk, name: Name, at: Size) -> Bool {
  next = read_chunk(disk, name, at, at + 1) catch Fault(fault) {
    if fault.cause is :stalled { fail fault }
    return false
  }

  next.is_empty()
}

// Returns the label if it reaches `confirmed_length` and matches the bytes, the first of which are
// already in `prefix_hash`.
fn read_checked_label(
  disk: SimulatedDisk,
  name: Name,
  prefix_hash: Sha256,
  confirmed_length: Size,
) -> Label? {
  label = try read_label(disk, name)
  if label.contents.length < confirmed_length { return none }
  var hash = copy prefix_hash
  hash_up_to(disk, name, edit hash, label.contents.length)
  if Contents.of(hash) == label.contents { label } else { none }
}

// ## Writing

// Makes `data` the end of the file, starting at `at`. It fails if the file has fewer than `at`
// bytes, so it never leaves a hole.
fn write_end(path: Path, at: Size, data: [u8]) {
  claim if succeeds { io.Appender.sync returned _ }
  claim before io.Appender.sync(_) { io.Appender.add(data: data) returned _ }
  claim before io.Appender.add(file, _) {
    file.file.name == path.display() and file.size == at and io.Appender.add never called
  }

  claim before io.Appender.cut_to(_, size) { size == at and io.Appender.add never called }

  var file = io.open_appender(path)
  file.cut_to(at)
  file.add(data)
  file.sync()
}

// A rename that ran out its timeout may be made at any moment, and would undo a later write.
fn wait_for_late_rename(disk: SimulatedDisk, name: Name) {
  id = CopyId { disk: disk.id, name }
  if Renames.is_under_way(id) { disk.call(() => renames.wait_for(id)) }
}

// A disk can return with old contents at any time, so its label is checked before each write.
fn check_label(disk: SimulatedDisk, name: Name, expected: Label) {
  if read_label(disk, name) != expected { fail disk.fault(:wrong_contents) }
}

// Adds a piece to a copy that has the label `before`.
pub fn append(
  disk: SimulatedDisk,
  name: Name,
  before: Label,
  piece: [u8],
  after: Label,
) -> Receipt {
  require after.contents.length == before.contents.length + piece.size

  // There's no receipt, and no new label, until the piece is synced in its place.
  claim before save_label(_, _, _) {
    write_end(path_of(disk, name, :scan), before.contents.length, piece) returned _
  }

  claim if succeeds { save_label(disk, name, after) returned result }
  claim if succeeds { result.disk == disk.id and result.label == after }

  // A copy that has gone back isn't written to.
  claim before write_end(_, _, _) { read_label(disk, name) returned some(before) }

  wait_for_late_rename(disk, name)
  check_label(disk, name, before)
  disk.call(() => write_end(path_of(disk, name, :scan), before.contents.length, piece))
  save_label(disk, name, after)
}

// Makes what's left in `source` the end of the file, starting at the reader's position.
fn write_rest(disk: SimulatedDisk, name: Name, file: CopyFile, take source: Reader) {
  // It reads to the end, and each chunk is then synced in its place.
  claim if succeeds {
    any Reader.next_chunk(reader) returned _ {
      reader.is_at_end() and reader.expected == source.expected
    }
  }

  claim if succeeds {
    after Reader.next_chunk(reader) returned chunk {
      write_end(path_of(disk, name, file), reader.position() - chunk.size, chunk) returned _
    }
  }

  // Nothing else is written.
  claim before write_end(path, at, data) {
    path == path_of(disk, name, file)
      and (last Reader.next_chunk returned chunk and data == chunk)
      and any Reader.next_chunk(reader) returned _ { at + data.size == reader.position() }
  }

  loop {
    at = source.position()
    chunk = source.next_chunk()
    disk.call(() => write_end(path_of(disk, name, file), at, chunk))
    if source.is_at_end() { return }
  }
}

// Brings a copy that has the label `before` up to date, keeping its bytes up to where `rest` is.
pub fn catch_up(
  disk: SimulatedDisk,
  name: Name,
  before: Label,
  take rest: Reader,
  after: Label,
) -> Receipt {
  require rest.expected == after.contents

  // There's no receipt, and no new label, until all of the rest is synced.
  claim before save_label(_, _, _) { write_rest(disk, name, :scan, rest) returned _ }
  claim if succeeds { save_label(disk, name, after) returned result }
  claim if succeeds { result.disk == disk.id and result.label == after }

  // A copy that has gone back isn't written to, and nothing before the reader's position is cut.
  claim before write_end(_, at, _) {
    read_label(disk, name) returned some(before) and at >= rest.position()
  }

  wait_for_late_rename(disk, name)
  check_label(disk, name, before)
  write_rest(disk, name, :scan, rest)
  save_label(disk, name, after)
}

// Gives a disk a new copy. Whatever it had stays until the new one is complete and checked, since
// even a damaged copy is worth something if the sources fail meanwhile.
pub fn replace(disk: SimulatedDisk, name: Name, take whole: Reader, label: Label) -> Receipt {
  require whole.position() == 0 and whole.expected == label.contents

  // The old copy isn't touched until all of the new one is synced.
  claim before write_end(path, _, _) { path == path_of(disk, name, :new) }
  claim before io.remove(path, _) {
    path == path_of(disk, name, :new) or path == path_of(disk, name, :draft)
  }

  claim before renames.rename(_, _, _, _) { write_rest(disk, name, :new, whole) returned _ }

  // There's no receipt, and no new label, until the new copy has taken its place for good.
  claim before save_label(_, _, _) { renames.rename(disk, name, :new, :scan) returned _ }

  claim if succeeds { save_label(disk, name, label) returned result }
  claim if succeeds { result.disk == disk.id and result.label == label }

  wait_for_late_rename(disk, name)
  disk.call(() => io.make_folders(disk.scans_folder()))
  write_rest(disk, name, :new, whole) catch e {
    if e is not Fault(Fault { cause: :stalled, .. }) { discard_new_copy(disk, name) }
    fail e
  }

  disk.call(() => renames.rename(disk, name, :new, :scan))
  save_label(disk, name, label)
}

// Frees the room that an incomplete copy takes. If that fails, the next attempt overwrites it.
fn discard_new_copy(disk: SimulatedDisk, name: Name) {
  disk.call(() => io.remove(path_of(disk, name, :new))) catch Fault(fault) {
    Log.line("scan {name}: can't remove an incomplete copy: {fault}")
  }
}
