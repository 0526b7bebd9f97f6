// What the server has confirmed about one scan. Other modules can't write a record's fields.
import sha256 { Sha256 }
import server/store
import ./scan { Contents, DiskId, Label }

pub type Record {
  pub readonly confirmed: Label,
  pub readonly disks: List<DiskId>,  // The set of disks that pieces are written to.
}

pub Record is store.Row, Equal

// The record of a scan that nothing has been confirmed for.
pub fn Record.new() -> Record {
  Record { confirmed: Label { generation: 0, contents: Contents.of(Sha256.new()) }, disks: [] }
}
