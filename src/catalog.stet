// The catalog has a record for each scan. It's kept apart from the disks, so that it can tell when
// they return with old contents.
import server/rules
import server/saved_state
import server/store
import ./record { Record }
import ./refusal { Refusal }
import ./scan { DiskCount, DiskId, Label, Name }

pub type Catalog {
  scans: store.Table<Text, Record> = store.Table(),
  is_complete: Bool = false,  // Whether it has been given the scans that were already on the disks.
  required_copies: DiskCount = 3,  // From --copies, so that the rules can see it.
  out_of_service: List<DiskId> = [],
}

pub Catalog is store.Tables

pub Catalog is saved_state.Stored {
  // These run after every change, and nothing is saved if one is broken.
  fn rules(before: Catalog, after: Catalog, edit tx: saved_state.Tx) {
    only_advances = all_steps(before, after, (was, now) => now.confirmed.may_follow(was.confirmed))
    kept_confirmed = tx.keeps_rule("what's confirmed is never taken back", only_advances)
    proved require kept_confirmed

    has_copies =
      all_steps(before, after, (was, now) => has_enough_disks(was, now, before.required_copies))
    tx.guard_rule("a version is only confirmed on enough different disks", has_copies)

    kept_set = tx.keeps_rule(
      "another set of disks has a newer generation",
      all_steps(before, after, keeps_its_set),
    )
    proved require kept_set

    kept_numbers = tx.keeps_rule(
      "a generation's number is only given out once",
      all_steps(before, after, uses_a_fresh_number),
    )
    proved require kept_numbers

    kept_complete =
      tx.keeps_rule("a catalog is only rebuilt once", after.is_complete or not before.is_complete)
    proved require kept_complete
  }
}

// Whether no record was removed, and `rule` holds of each one that changed. A scan that had no
// record had nothing confirmed, unless it has just been found on the disks, and then it has no set
// yet. Outside a rebuild, that takes a finished label, since only confirmed bytes are ever
// finished.
fn all_steps(before: Catalog, after: Catalog, rule: fn(Record, Record) -> Bool) -> Bool {
  after.scans.all_changes(before.scans, (_, earlier, later) => {
    now = later else return false
    may_be_found = not before.is_complete or now.confirmed.is_finished
    if earlier is none and may_be_found and now.disks.is_empty() { return true }
    rule(earlier else Record.new(), now)
  })
}

// A record without disks is between generations, and confirms nothing new.
fn has_enough_disks(was: Record, now: Record, required: Size) -> Bool {
  if now.disks.is_empty() { return now.confirmed == was.confirmed }
  now.disks.size >= required and Set.of(now.disks).size == now.disks.size
}

fn keeps_its_set(was: Record, now: Record) -> Bool {
  now.disks.is_empty()
    or now.disks == was.disks
    or now.confirmed.generation > was.confirmed.generation
}

// Giving up a set takes a higher number than any before, and a set can only have the latest one.
fn uses_a_fresh_number(was: Record, now: Record) -> Bool {
  if now.disks.is_empty() { return now.last_generation > was.last_generation }
  now.confirmed.generation == was.last_generation and now.last_generation == was.last_generation
}

pub const database = saved_state.Database<Catalog>.new()

// Only sees what has been synced.
pub fn find(name: Name) -> Record? { database.state().scans.get(name) }

// Whether this record of the scan has been read from the catalog, or has been saved in it.
pub spec fn has_saved(name: Name, record: Record) -> Bool {
  find(name) returned some(record) or replace(name, _, record) returned _
}

// Returns the name that comes next in order. The first comes after "".
pub fn name_after(previous: Str) -> Name? {
  names = database.state().scans.all().after(previous).limit(1).keys()
  Name.of(try names.first()) else panic("only valid names are saved")
}

// Saves `after` in place of `before`. If this fails it may still be saved, even once the caller's
// turn at the scan is over, which is why the next change has to say what it replaces.
pub fn replace(name: Name, before: Record, after: Record) {
  proved require after.confirmed.may_follow(before.confirmed)
  proved require keeps_its_set(before, after) and uses_a_fresh_number(before, after)

  // It only returns once the store has synced a change that put the record there.
  claim if succeeds { saved_state.Database<Catalog>.change<Bool> returned true }

  was_replaced = database.change(rules.no_caller(), (catalog, _) => {
    claim if result { catalog.scans.row(name) == after }

    if (catalog.scans.get(name) else Record.new()) != before { return false }
    catalog.scans.put(name, after)
    true
  }) catch e {
    Log.line("scan {name}: can't save its record: {e}")
    fail Refusal.catalog_failed
  }

  if not was_replaced { fail Refusal.catalog_failed }
}

// Gives a finished scan that has been forgotten its record back, unless it has one.
pub fn add_finished(name: Name, label: Label) {
  proved require label.is_finished

  database.change(rules.no_caller(), (catalog, _) => {
    if not catalog.scans.has(name) { catalog.scans.insert(name, Record.from_label(label)) }
  })
}

// It only writes if the number has changed, so that the server can start on a full disk.
pub fn set_required_copies(required: DiskCount) {
  if database.state().required_copies == required { return }
  database.change(rules.no_caller(), (catalog, _) => { catalog.required_copies = required })
}

// ## Disks that are out of service

// Only sees what has been synced.
pub fn out_of_service() -> List<DiskId> { database.state().out_of_service }

// Whether this disk has been looked up, and was in service then.
pub spec fn was_in_service(id: DiskId) -> Bool {
  any out_of_service() returned out { not out.has(id) }
}

// Whether enough of the disks from 1 to `disk_count` would be left in service without this one.
fn Catalog.can_spare(self, id: DiskId, disk_count: DiskCount) -> Bool {
  ids = List.filled_by(disk_count, index => index + 1)
  ids.count(other => other != id and not @out_of_service.has(other)) >= @required_copies
}

pub fn take_out_of_service(id: DiskId, disk_count: DiskCount) {
  claim if succeeds { saved_state.Database<Catalog>.change<Bool> returned true }

  was_spared = database.change(rules.no_caller(), (catalog, _) => {
    claim identical(catalog.scans, old catalog.scans)
    claim if result { catalog.out_of_service.has(id) } else { identical(catalog, old catalog) }

    if not catalog.can_spare(id, disk_count) { return false }
    catalog.out_of_service.push_unique(id)
    true
  }) catch e {
    Log.line("can't save that disk {id} is out of service: {e}")
    fail Refusal.catalog_failed
  }

  if not was_spared { fail Refusal.too_few_disks }
}

pub fn put_in_service(id: DiskId) {
  database.change(rules.no_caller(), (catalog, _) => {
    claim identical(catalog.scans, old catalog.scans) and not catalog.out_of_service.has(id)

    catalog.out_of_service.retain(other => other != id)
  }) catch e {
    Log.line("can't save that disk {id} is in service: {e}")
    fail Refusal.catalog_failed
  }
}

// ## Rebuilding

pub fn is_complete() -> Bool { database.state().is_complete }

pub fn add_missing(labels: [(Name, Label)]) {
  database.change(rules.no_caller(), (catalog, _) => {
    if catalog.is_complete { panic("a catalog is only rebuilt once") }
    for (name, label) in labels {
      if not catalog.scans.has(name) { catalog.scans.insert(name, Record.from_label(label)) }
    }
  })
}

pub fn mark_complete() {
  database.change(rules.no_caller(), (catalog, _) => { catalog.is_complete = true })
}
