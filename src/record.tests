import ./helpers/versions { label_of }

fn receipts(disks: [DiskId], label: Label) -> List<Receipt> {
  disks.map(disk => copies.receipt_for(disk, label))
}

fn on_three_disks() -> Record {
  Record { confirmed: label_of("abc", generation: 1), disks: [1, 2, 3], last_generation: 1 }
}

test "a piece needs a receipt for that very piece from each disk of the set" {
  record = on_three_disks()
  label = label_of("abcd", generation: 1)
  expect record.confirm(label, receipts([1, 2, 3], label), 3)?.confirmed == label

  expect record.confirm(label, receipts([1, 2], label), 3) is none
  expect record.confirm(label, receipts([1, 2, 4], label), 3) is none

  other_piece = receipts([3], label_of("abcX", generation: 1))
  expect record.confirm(label, receipts([1, 2], label) + other_piece, 3) is none
}

test "a new generation may have other disks, and a disk counts once" {
  forming = on_three_disks().begin_generation(1)
  label = label_of("abc", generation: 2)
  expect forming.confirm(label, receipts([1, 2, 4], label), 3)?.disks == [1, 2, 4]
  expect forming.confirm(label, receipts([1, 2, 2], label), 3) is none
}

test "a generation's number isn't used again, even if it was never confirmed" {
  expect on_three_disks().begin_generation(1).begin_generation(1).last_generation == 3
  expect on_three_disks().begin_generation(7).last_generation == 8
}

// For other modules' tests.
pub fn record_with(confirmed: Label, disks: [DiskId], last_generation: Size) -> Record {
  Record { confirmed, disks: copy disks, last_generation }
}
