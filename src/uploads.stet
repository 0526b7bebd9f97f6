// What a station can do to a scan. Requests that write to the same scan take turns.
import sha256 { Sha256 }
import tasks
import server/slots
import ./catalog
import ./copies { Receipt }
import ./disk { SimulatedDisk }
import ./reader { Reader }
import ./reconcile
import ./record { Record }
import ./recovery
import ./refusal { Refusal }
import ./scan { Checksum, Contents, Label, Name }
import ./storage { Storage }

// A connection's place in a scan. `hash` holds the bytes that were last confirmed to it.
pub type Upload { name: Name, hash: Sha256 }

pub fn Upload.contents(self) -> Contents { Contents.of(@hash) }

fn take_turn<R, E>(name: Name, work: fn() -> R fails E | Refusal) -> R {
  slots.run_when_free("scan {name}", () => 1, forever, work) else fail Refusal.busy
}

// Creates the scan if it's new, and otherwise reconciles its copies.
pub fn open(disks: Storage, name: Name) -> Upload {
  take_turn(name, () => Upload { name, hash: recovery.recover(disks, name) })
}

// Returns once the piece is confirmed. If it fails, the piece may still survive a recovery.
pub fn Upload.add(edit self, disks: Storage, offset: Size, piece: [u8], checksum: Checksum) {
  if offset != @contents().length { fail Refusal.wrong_offset }
  var hash = copy @hash
  hash.add(piece)
  contents = Contents.of(hash)
  if contents.checksum != checksum { fail Refusal.wrong_checksum }

  take_turn(@name, () => {
    record = @current_record()
    if record.confirmed.is_finished { fail Refusal.finished }
    write_to_set(disks, @name, record, piece, Label { ..record.confirmed, contents })
  })

  @hash = hash
}

// Marks the scan as complete. It reads every copy through first, since adding a piece doesn't
// notice damage to the bytes before it.
pub fn Upload.finish(self, disks: Storage) {
  take_turn(@name, () => {
    _ = recovery.recover(disks, @name)
    record = @current_record()
    if record.confirmed.is_finished { return }
    write_to_set(disks, @name, record, [], Label { ..record.confirmed, is_finished: true })
  })
}

fn Upload.current_record(self) -> Record {
  record = catalog.find(@name) else panic("an open scan has a record")
  if record.confirmed.contents != @contents() { fail Refusal.moved }
  record
}

// Writes a piece to all of the generation's disks at once, and confirms it.
fn write_to_set(disks: Storage, name: Name, record: Record, piece: [u8], label: Label) {
  if record.disks.is_empty() { fail Refusal.too_few_disks }
  answers = tasks.map(
    record.disks,
    id => try_to_append(disks.disk(id), name, record.confirmed, piece, label),
  )
  receipts = answers.filter_map(answer => answer)
  next = record.confirm(label, receipts, disks.required_copies) else fail Refusal.too_few_disks
  catalog.replace(name, record, next)
}

fn try_to_append(
  disk: SimulatedDisk,
  name: Name,
  before: Label,
  piece: [u8],
  after: Label,
) -> Receipt? {
  copies.append(disk, name, before, piece, after) catch fault {
    Log.line("scan {name}: {fault}")
    return none
  }
}

// Returns a reader of the confirmed bytes, for which one good copy is enough. It needs no turn,
// because those bytes never change on a good copy.
pub fn download(disks: Storage, name: Name) -> Reader {
  record = catalog.find(name) else fail Refusal.missing
  sources = storage.survey(disks.all_disks(), name, record.confirmed)
    .filter(inspection => reconcile.is_good(inspection.finding, record.confirmed))
    .map(inspection => disks.disk(inspection.finding.disk))
  if sources.is_empty() { fail Refusal.no_good_copy }
  Reader(sources, name, Sha256.new(), record.confirmed.contents)
}
