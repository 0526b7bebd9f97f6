// Makes each rename on a thread of its own. Under file limits, a rename blocks the thread that
// calls it, even inside `cores.without_blocking`, so a disk that hung in one would stop the server.
import cores
import io
import tasks
import ./copies { CopyFile, path_of }
import ./disk { SimulatedDisk }
import ./scan { DiskId, Name, max_disks }

// One disk's copy of a scan. It has one rename at a time.
pub data CopyId { disk: DiskId, name: Name }

pub data Rename { of: CopyId, from: CopyFile, to: CopyFile }

pub locked port Renamers = cores.Crew<Rename>

pub locked port Renames = RenameTable { begin, end, is_under_way, is_idle, take_outcome }

pub type Outcome = moved | failed(io.Error) | no_thread

pub type RenameTable { under_way: Set<CopyId>, outcomes: Map<CopyId, Outcome> }

// A rename that hangs keeps its thread, so each disk only gets its share of them.
const most_per_disk = cores.most_threads / max_disks
const retry_interval = 1ms

const rename_ended = tasks.Notify.new()

pub fn RenameTable.new() -> RenameTable { RenameTable { under_way: Set(), outcomes: Map() } }

// Returns false if the rename has to wait for another.
pub fn RenameTable.begin(edit self, id: CopyId) -> Bool {
  // A rename that was given up on can't be mistaken for this one.
  claim if result { not (old @under_way).has(id) and not @outcomes.has(id) }

  if @under_way.count(other => other.disk == id.disk) >= most_per_disk { return false }
  _ = @outcomes.swap_remove(id)
  @under_way.add(id)
}

pub fn RenameTable.end(edit self, id: CopyId, take outcome: Outcome) {
  _ = @under_way.swap_remove(id)
  @outcomes[id] = outcome
  rename_ended.wake_all()
}

pub fn RenameTable.is_under_way(self, id: CopyId) -> Bool { @under_way.has(id) }

pub fn RenameTable.is_idle(self) -> Bool { @under_way.is_empty() }

pub fn RenameTable.take_outcome(edit self, id: CopyId) -> Outcome? { @outcomes.swap_remove(id) }

// Renames a file that has been synced, and makes its new name durable. If time runs out first, the
// rename may still be made later.
pub fn rename(disk: SimulatedDisk, name: Name, from: CopyFile, to: CopyFile) {
  // The name is only synced once a thread has been given this rename, and has reported it made.
  spec id = CopyId { disk: disk.id, name }
  claim before io.sync_parent(_) {
    Renamers.start(Rename { of: id, from, to }) returned true
      and last Renames.take_outcome(id) returned some(:moved)
  }

  claim if succeeds { io.sync_parent(path_of(disk, name, to)) returned _ }

  job = Rename { of: CopyId { disk: disk.id, name }, from, to }
  path = path_of(disk, name, to)
  while not try_to_start(job) {
    if tasks.sleep(retry_interval) is not :woke { fail io.error(path, :busy) }
  }

  wait_for(job.of)
  match Renames.take_outcome(job.of) {
    some(:moved) => io.sync_parent(path)
    some(:failed(e)) => fail e
    some(:no_thread) | none => fail io.error(path, :busy)
  }
}

fn try_to_start(job: Rename) -> Bool {
  if not Renames.begin(job.of) { return false }
  if Renamers.start(job) { return true }
  Renames.end(job.of, :no_thread)
  false
}

// This is what the threads of Renamers run.
pub fn carry_out(disk: SimulatedDisk, job: Rename) {
  require disk.id == job.of.disk

  claim before Renames.end(id, outcome) {
    id == job.of
      and if outcome is :moved {
        io.rename(path_of(disk, id.name, job.from), path_of(disk, id.name, job.to), _) returned _
      }
  }

  name = job.of.name
  io.rename(path_of(disk, name, job.from), path_of(disk, name, job.to), durable: false) catch e {
    return Renames.end(job.of, :failed(e))
  }

  Renames.end(job.of, :moved)
}

// Waits until this copy has no rename under way, or the task runs out of time.
pub fn wait_for(id: CopyId) {
  _ = rename_ended.wait_until(forever, () => not Renames.is_under_way(id))
}

pub fn wait_for_all() {
  _ = rename_ended.wait_until(forever, () => Renames.is_idle())
}
