// The catalog has a record for each scan. It's kept apart from the disks, so that it can tell when
// they return with old contents.
import server/rules
import server/saved_state
import server/store
import ./record { Record }
import ./refusal { Refusal }
import ./scan { Name }

pub type Catalog {
  scans: store.Table<Text, Record> = store.Table(),
  is_complete: Bool = false,  // Whether it has been given the scans that were already on the disks.
}

pub Catalog is store.Tables

pub Catalog is saved_state.Stored {
  // This runs after every change, and nothing is saved if the rule is broken.
  fn rules(before: Catalog, after: Catalog, edit tx: saved_state.Tx) {
    only_advances = after.scans.all_changes(before.scans, (_, earlier, later) => {
      was = earlier else return true
      later is some(now) and now.confirmed.may_follow(was.confirmed)
    })

    tx.guard_rule("what's confirmed is never taken back", only_advances)
  }
}

pub const database = saved_state.Database<Catalog>.new()

pub fn find(name: Name) -> Record? { database.state().scans.get(name) }

// Returns the name that comes next in order. The first comes after "".
pub fn name_after(previous: Str) -> Name? {
  names = database.state().scans.all().after(previous).limit(1).keys()
  Name.of(try names.first()) else panic("only valid names are saved")
}

// Saves `after` in place of `before`. If this fails it may still be saved, even once the caller's
// turn at the scan is over, which is why the next change has to say what it replaces.
pub fn replace(name: Name, before: Record, after: Record) {
  was_replaced = database.change(rules.no_caller(), (catalog, _) => {
    if (catalog.scans.get(name) else Record.new()) != before { return false }
    catalog.scans.put(name, after)
    true
  }) catch e {
    Log.line("scan {name}: can't save its record: {e}")
    fail Refusal.catalog_failed
  }

  if not was_replaced { fail Refusal.catalog_failed }
}

// ## Rebuilding

pub fn is_complete() -> Bool { database.state().is_complete }

pub fn add_missing(records: [(Name, Record)]) {
  database.change(rules.no_caller(), (catalog, _) => {
    for (name, record) in records {
      if not catalog.scans.has(name) { catalog.scans.insert(name, record) }
    }
  })
}

pub fn mark_complete() {
  database.change(rules.no_caller(), (catalog, _) => { catalog.is_complete = true })
}
