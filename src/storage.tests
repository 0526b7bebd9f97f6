import system { FakeDisk }
import unix { FileControl, FileInfo }
import ./health { DiskHealth, Health }
import ./record
import ./rounds { RoundState, Rounds }
import ./verdicts { Retirement, Verdicts }

with Fs, Disk, FileInfo, FileControl = FakeDisk.new(),
  Health = DiskHealth(3),
  Retirement = Verdicts(),
  Rounds = RoundState()

test "a second chance asks a disk that has answered, though others keep giving up on it" {
  answered = Storage("data", 5s, 3, 3).with_second_chance(asked => {
    _ = Health.note_timeout(1, Clock.monotonic(), 5s)
    inspections = inspect_all(asked.all_disks(), "hip", record.Record.new().confirmed)
    if inspections.size < 3 { fail Refusal.too_few_disks }
    inspections.map(inspection => inspection.finding.disk)
  })

  expect answered == [1, 2, 3]
}
