// What a station can do to a scan. Requests that write to the same scan take turns.
import sha256 { Sha256 }
import server/slots
import ./recovery
import ./refusal { Refusal }
import ./scan { Contents, Name }
import ./storage { Storage }

// A connection's place in a scan. `hash` holds the bytes that were last confirmed to it.
pub type Upload { name: Name, hash: Sha256 }

pub fn Upload.contents(self) -> Contents { Contents.of(@hash) }

fn take_turn<R, E>(name: Name, work: fn() -> R fails E | Refusal) -> R {
  slots.run_when_free("scan {name}", () => 1, forever, work) else fail Refusal.busy
}

// Creates the scan if it's new, and otherwise reconciles its copies.
pub fn open(disks: Storage, name: Name) -> Upload {
  take_turn(name, () => Upload { name, hash: recovery.recover(disks, name) })
}
