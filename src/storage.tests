import system { FakeDisk }
import unix { FileControl, FileInfo }
import ./health { DiskHealth, Health }
import ./record
import ./retirement { Retirement, Verdicts }
import ./rounds { RoundState, Rounds }
import ./stalls { StalledDisks }

with Fs, Disk, FileInfo, FileControl = FakeDisk.new(),
  Stalls = StalledDisks(),
  Health = DiskHealth(),
  Retirement = Verdicts(),
  Rounds = RoundState()

test "a second chance asks a disk that has answered, though others keep giving up on it" {
  answered = Storage("data", 5s, 3, 3).with_second_chance(asked => {
    Stalls.add(1)
    inspections = inspect_all(asked.all_disks(), "hip", record.Record.new().confirmed)
    if inspections.size < 3 { fail Refusal.too_few_disks }
    inspections.map(inspection => inspection.finding.disk)
  })

  expect answered == [1, 2, 3]
}
