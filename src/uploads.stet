// What a station can do to a scan. Requests that write to the same scan take turns.
import sha256 { Sha256 }
import tasks
import server/slots
import ./catalog
import ./copies { Finding, Receipt }
import ./disk { Fault }
import ./reader { Reader }
import ./reconcile
import ./record { Record }
import ./recovery
import ./refusal { Refusal }
import ./retirement
import ./scan { Checksum, Contents, Label, Name }
import ./storage { Storage }

// A connection's place in a scan. `hash` holds the bytes that were last confirmed to it.
pub type Upload { pub readonly name: Name, hash: Sha256 }

pub fn Upload.contents(self) -> Contents { Contents.of(@hash) }

pub fn take_turn<R, E>(name: Name, work: fn() -> R fails E | Refusal) -> R {
  slots.run_when_free("scan {name}", () => 1, forever, work) else fail Refusal.busy
}

// Creates the scan if it's new, and otherwise reconciles its copies.
pub fn open(disks: Storage, name: Name) -> Upload {
  hash = take_turn(name, () => disks.with_second_chance(asked => recovery.recover(asked, name)))
  Upload { name, hash }
}

// Returns once the piece is confirmed. If it fails, the piece may still survive a recovery.
pub fn Upload.add(edit self, disks: Storage, offset: Size, piece: [u8], checksum: Checksum) {
  // What's confirmed is the earlier bytes followed by the piece, so those bytes never change.
  claim before Upload.advance(_, _, written, contents, _) {
    written == piece and every earlier: List<u8> {
      if (old @hash).has_input(earlier) { contents.describes(earlier + piece) }
    }
  }

  if offset != @contents().length { fail Refusal.wrong_offset }
  var hash = copy @hash
  hash.add(piece)
  contents = Contents.of(hash)
  prove every earlier: List<u8> {
    if @hash.has_input(earlier) { contents.describes(earlier + piece) }
  } by {
    hash.add_appends_input(@hash, earlier, piece)
    hash.digest_matches_spec(earlier + piece)
  }

  if contents.checksum != checksum { fail Refusal.wrong_checksum }

  take_turn(@name, () => disks.with_second_chance(asked => {
    @advance(asked, piece, contents, is_finished: false)
  }))

  @hash = hash
}

// Marks the scan as complete. It reads every copy through first, since adding a piece doesn't
// notice damage to the bytes before it.
pub fn Upload.finish(self, disks: Storage) {
  take_turn(@name, () => disks.with_second_chance(asked => {
    _ = recovery.recover(asked, @name)
    @advance(asked, [], @contents(), is_finished: true)
  }))
}

// Takes the scan from this upload's contents to `contents`, and replaces the disks that fail on the
// way. A recovery does that, and if any disk got the piece, it confirms the piece too.
fn Upload.advance(self, disks: Storage, piece: [u8], contents: Contents, is_finished: Bool) {
  // The piece is only written at the end of the contents that this upload knows.
  claim before copies.append(_, name, before, written, after) {
    name == @name
      and before.contents == @contents()
      and not before.is_finished
      and written == piece
      and after.contents == contents
  }

  claim before copies.append(disk, _, _, _, _) { catalog.was_in_service(disk.id) }

  claim if succeeds {
    any record: Record {
      catalog.has_saved(@name, record)
        and record.confirmed.contents == contents
        and record.confirmed.is_finished == is_finished
    }
  }

  var faults = List<Fault>()
  loop {
    record = catalog.find(@name) else panic("an open scan has a record")
    label = Label { generation: record.confirmed.generation, contents, is_finished }
    if record.confirmed == label { return }
    if record.confirmed.contents != @contents() { fail Refusal.moved }
    if record.confirmed.is_finished { fail Refusal.finished }

    // If an earlier recovery was cut short, there's no set to write to. One with a disk that's out
    // of service has to be replaced first.
    out = catalog.out_of_service()
    if not record.disks.is_empty() and not record.disks.any(disk => out.has(disk)) {
      (receipts, new_faults) = write_to_set(disks, @name, record, piece, label)
      if record.confirm(label, receipts, disks.required_copies) is some(next) {
        return catalog.replace(@name, record, next)
      }

      // A disk that was already failing is only in the set because there's no other.
      failing = recovery.failing_disks(faults)
      if new_faults.all(fault => failing.has(fault.disk)) { fail Refusal.too_few_disks }

      faults.append(new_faults)
    }

    _ = recovery.recover(disks, @name, faults)
  }
}

type Answer = synced(Receipt) | failed(Fault)

// Writes a piece to all of the generation's disks at once.
fn write_to_set(
  disks: Storage,
  name: Name,
  record: Record,
  piece: [u8],
  label: Label,
) -> (List<Receipt>, List<Fault>) {
  claim if succeeds {
    every receipt in result.0 { copies.append(_, name, _, piece, label) returned receipt }
  }

  answers = tasks.map(record.disks, id => {
    receipt = copies.append(
      disks.disk(id),
      name,
      record.confirmed,
      piece,
      label,
    ) catch Fault(fault) {
      Log.line("scan {name}: {fault}")
      return Answer.failed(fault)
    }

    Answer.synced(receipt)
  })

  var receipts = List<Receipt>(), faults = List<Fault>()
  for answer in take answers {
    match take answer {
      :synced(receipt) => receipts.push(receipt)
      :failed(fault) => faults.push(fault)
    }
  }

  (receipts, faults)
}

// Returns a reader of the confirmed bytes, for which one good copy is enough. Reading needs no
// turn, because those bytes never change on a good copy.
pub fn read_confirmed(disks: Storage, name: Name) -> Reader {
  disks.with_second_chance(asked => find_reader(asked, name))
}

fn find_reader(disks: Storage, name: Name) -> Reader {
  var (known, findings) = look_up(disks, name)

  // If a good copy has more than the record, the catalog may have lost its latest changes.
  before = (known else Record.new()).confirmed
  if reconcile.find_longer(before, findings) is some(longer) {
    take_turn(name, () => update_record(disks, name, longer))
    (known, findings) = look_up(disks, name)
  }

  record = known else fail Refusal.missing

  // A download can't start over, so it waits for a source that has stalled if it has no other.
  sources = findings
    .filter(finding => reconcile.is_good(finding, record.confirmed))
    .map(finding => disks.disk(finding.disk).insisting())
  if sources.is_empty() { fail Refusal.no_good_copy }
  Reader(sources, name, Sha256.new(), record.confirmed.contents)
}

// Returns the scan's record, and how each disk's copy compares with that.
fn look_up(disks: Storage, name: Name) -> (Record?, List<Finding>) {
  record = catalog.find(name)
  known = record else Record.new()
  inspections = storage.inspect_all(disks.all_disks(), name, known.confirmed)
  findings = inspections.map(inspection => inspection.finding)
  retirement.heed_findings(disks, known.confirmed, known.disks, findings)
  (record, findings)
}

// Recovers a scan that has the label `found` on some disk, unless its record has got that far.
fn update_record(disks: Storage, name: Name, found: Label) {
  record = catalog.find(name) else Record.new()
  if record.confirmed.contents.length >= found.contents.length { return }

  // A piece that was never confirmed mustn't keep a reader from the bytes that were.
  _ = recovery.recover(disks, name) catch Refusal(reason) {
    if record.is_outdated_by(found) { fail reason }
  }
}
