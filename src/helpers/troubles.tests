// The ways in which a scene can make a disk go wrong.
import io
import server/scenarios { main_host, remove_file, set_disk_fault, write_file }
import ./data_folder { condition_file, new_file, obstacle_for, obstruct, scan_file, set_condition }
import ./station { drill }

// Those that are about one file are about the scan "hip".
pub type Trouble =
  | failed            // Its condition is set behind the server's back, which takes no time.
  | stalled           // Likewise.
  | stalled_by_drill  // An operator sends DISK.
  | hung_disk         // All of its files really hang. Only one thing can hang at a time.
  | hung_scans        // Its folder of scans does.
  | hung_file         // One copy does.
  | bad_file          // One copy can't be read or written.
  | takes_no_copy     // It can't be given a new copy.

pub const whole_disk_stalls: List<Trouble> = [:stalled_by_drill, :hung_disk, :hung_scans]

pub fn Trouble.begin(self, disk: Int) {
  // Only what exists can hang.
  if whole_disk_stalls.has(self) { write_file("data/disks/{disk}/scans/README", "") }
  if self is :hung_file { write_file(scan_file(disk), "") }

  match self {
    :failed | :stalled => set_condition(disk, @name)
    :stalled_by_drill => drill([disk], "stall")
    :hung_disk => set_disk_fault(:stalled("data/disks/{disk}"))
    :hung_scans => set_disk_fault(:stalled("data/disks/{disk}/scans"))
    :hung_file => set_disk_fault(:stalled(scan_file(disk)))
    :bad_file => obstruct(scan_file(disk))
    :takes_no_copy => obstruct(new_file(disk))
  }
}

pub fn Trouble.end(self, disk: Int) {
  match self {
    :failed | :stalled => remove_file(condition_file(disk))
    :stalled_by_drill => drill([disk], "heal")
    :hung_disk | :hung_scans | :hung_file => set_disk_fault(:ok)
    :bad_file => remove_file(obstacle_for(scan_file(disk)))
    :takes_no_copy => remove_file(obstacle_for(new_file(disk)))
  }
}

// Runs `scene` while these disks hang whenever "hip" is written. A write takes the file's lock and
// a read doesn't, so this holds the lock.
pub fn with_hung_writes(disks: [Int], scene: fn()) {
  main_host().run_function(() => {
    locked = disks.map(disk => hold_lock(disk) catch e { panic("{e}") })
    scene()
    for file in locked {
      file.unlock() catch e { panic("{e}") }
    }
  })
}

fn hold_lock(disk: Int) -> io.File {
  // A disk that has no copy is written to under another name.
  io.make_folders("data/disks/{disk}/scans")
  suffix = if io.exists("data/disks/{disk}/scans/hip.scan") { "scan" } else { "new" }
  file = io.open_to_write("data/disks/{disk}/scans/hip.{suffix}")
  file.lock()
  file
}
