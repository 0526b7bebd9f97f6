// Makes a simulated disk misbehave. The rest of the server isn't told, and has to find out as it
// would with a real disk.
import cores
import io
import ./disk { SimulatedDisk }
import ./refusal { Refusal }
import ./renames

pub type Drill =
  | stall     // Calls to the disk hang.
  | fail      // Calls to the disk fail at once.
  | heal      // It answers again, with whatever it holds.
  | snapshot  // Remembers what it holds now.
  | rollback  // It goes back to its snapshot, which is used up.
  | wipe      // It comes back blank, like a new disk.

pub fn run(disk: SimulatedDisk, drill: Drill) {
  Log.line("drill on disk {disk.id}: {drill}")
  cores.without_blocking(() => apply(disk, drill)) catch e {
    Log.line("the drill on disk {disk.id} failed: {e}")
    fail Refusal.drill_failed
  }
}

fn apply(disk: SimulatedDisk, drill: Drill) {
  io.make_folders(disk.folder)
  snapshot: Path = "{disk.folder}/snapshot"
  match drill {
    :stall => disk.set_condition(:stalled)
    :fail => disk.set_condition(:failed)
    :heal => disk.set_condition(:working)
    :snapshot => take_snapshot(disk, snapshot)
    :rollback => {
      if not io.exists(snapshot) { fail io.error(snapshot, :missing) }
      wipe(disk)
      io.rename(snapshot, disk.scans_folder())
    }
    :wipe => wipe(disk)
  }
}

fn take_snapshot(disk: SimulatedDisk, snapshot: Path) {
  io.remove_tree(snapshot)
  io.make_folders(snapshot)
  scans = disk.scans_folder()
  if not io.exists(scans) { return }
  for name in io.list_names(scans) {
    // An upload's temporary files come and go meanwhile.
    io.copy_file("{scans}/{name}", "{snapshot}/{name}") catch io.Error { reason: :missing, .. } {}
  }
}

// The folder is moved away first, so that all of its files vanish at once.
fn wipe(disk: SimulatedDisk) {
  discarded: Path = "{disk.folder}/discarded"
  io.remove_tree(discarded)

  // Moving a folder would wait for every rename that's under way, and block this thread meanwhile.
  renames.wait_for_all()
  if io.exists(disk.scans_folder()) { io.rename(disk.scans_folder(), discarded) }
  io.remove_tree(discarded)
}
