// The catalog has a record for each scan. It's kept apart from the disks, so that it can tell when
// they return with old contents.
import server/saved_state
import server/store
import ./record { Record }
import ./scan { Name }

pub type Catalog { scans: store.Table<Text, Record> = store.Table() }

pub Catalog is store.Tables

pub Catalog is saved_state.Stored {
  fn rules(_before: Catalog, _after: Catalog, edit _tx: saved_state.Tx) {}
}

pub const database = saved_state.Database<Catalog>.new()

pub fn find(name: Name) -> Record? { database.state().scans.get(name) }
