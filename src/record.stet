// What the server has confirmed about one scan. Other modules can't write a record's fields, so
// while the server is serving, `confirm` is the only way to confirm anything new.
import sha256 { Sha256 }
import server/store
import ./copies { Receipt }
import ./scan { Contents, DiskId, Label }

pub type Record {
  pub readonly confirmed: Label,
  // The set of disks that pieces are written to. It's empty while a generation is being formed.
  pub readonly disks: List<DiskId> = [],
  // The last number that was given out. An attempt that's cut short may have left it on a disk, so
  // it's never given out again.
  pub readonly last_generation: Size = 0,
}
  claim @confirmed.generation <= @last_generation

pub Record is store.Row, Equal

// The record of a scan that nothing has been confirmed for.
pub fn Record.new() -> Record {
  Record { confirmed: Label { generation: 0, contents: Contents.of(Sha256.new()) } }
}

// For a scan that the catalog has lost. An unfinished label doesn't say whether it was confirmed,
// so a rebuild supposes that it was. There's no set of disks until the scan has been recovered.
pub fn Record.from_label(label: Label) -> Record {
  Record { confirmed: label, last_generation: label.generation }
}

// Whether a longer label shows that this record is out of date. Otherwise the label may just be for
// a piece that wasn't confirmed.
pub fn Record.is_outdated_by(self, longer: Label) -> Bool {
  require longer.contents.length > @confirmed.contents.length

  longer.is_finished  // Only confirmed bytes are ever finished.
    or longer.generation > @last_generation  // A number is saved before any disk sees it.
    or @confirmed.generation == 0            // No piece is written before the first generation.
}

// Ends the current generation, and gives out a number for the next.
pub fn Record.begin_generation(self, newest_seen: Size) -> Record {
  claim result.last_generation > max(@last_generation, newest_seen)
  claim result.confirmed == @confirmed and result.disks.is_empty()

  Record { confirmed: @confirmed, last_generation: max(@last_generation, newest_seen) + 1 }
}

// Returns the record with `label` confirmed, or none if too few disks hold it. Within a generation,
// those have to be the same disks as before.
pub fn Record.confirm(self, label: Label, receipts: [Receipt], required: Size) -> Record? {
  require label.generation == @last_generation and label.may_follow(@confirmed)

  // The required number of different disks hold exactly this version.
  claim if result is some(next) {
    next.confirmed == label and next.disks.size >= required and every i in 0..next.disks.size {
      every j in 0..i { next.disks[j] != next.disks[i] }
    }
  }

  claim if result is some(next) {
    every disk in next.disks {
      receipts.any(receipt => receipt.disk == disk and receipt.label == label)
    }
  }

  // Nothing that was confirmed is taken back.
  claim if result is some(next) {
    next.confirmed.contents.length >= @confirmed.contents.length
      and next.last_generation == @last_generation
  }

  claim if result is some(next) and @confirmed.is_finished {
    next.confirmed.is_finished and next.confirmed.contents == @confirmed.contents
  }

  // Another set of disks means a newer generation.
  claim if result is some(next) and next.disks != @disks {
    next.confirmed.generation > @confirmed.generation
  }

  // Receipts from a full set are never turned down.
  spec senders = receipts.map(receipt => receipt.disk)
  spec is_unanimous = every i in 0..receipts.size {
    receipts[i].label == label and every j in 0..i { receipts[j].disk != receipts[i].disk }
  }

  claim if is_unanimous and receipts.size >= required {
    if label.generation > @confirmed.generation or senders == @disks { result is not none }
  }

  var holders = List<DiskId>()
  for at, receipt in receipts {
    invariant if is_unanimous { holders == senders[..at] }

    if receipt.label == label and not holders.has(receipt.disk) { holders.push(receipt.disk) }
  }

  if holders.size < required { return none }
  if label.generation == @confirmed.generation and holders != @disks { return none }
  Record { confirmed: label, disks: holders, last_generation: @last_generation }
}
