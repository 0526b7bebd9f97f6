// An upload server that confirms each piece of a scan once several disks hold it. README.md has the
// protocol.
import cli
import cores
import net
import system
import tasks
import server/listener
import server/saved_state
import ./catalog { database }
import ./copies
import ./drills
import ./health { DiskHealth, Health }
import ./patrol
import ./rebuild
import ./record { Record }
import ./renames { Rename, RenameTable, Renamers, Renames }
import ./rounds { RoundState, Rounds }
import ./scan { DiskCount }
import ./service
import ./storage { Storage }
import ./talk
import ./verdicts { Retirement, Verdicts }

// Apart from the drills and the catalog's store, only the three functions that give receipts can
// change a file. Other threads make their renames for them, in `carry_out`.
claim never uses files except [
  files.read,
  copies.append,
  copies.catch_up,
  copies.replace,
  drills.run,
  renames.carry_out,
  saved_state.Store,
  saved_state.Database.open_in,
  saved_state.Database.attend,
  system.private_file_modes,
]

// Nothing else can have those threads make a rename.
claim never uses Renamers.start except [copies.append, copies.catch_up, copies.replace]

// Only `serve` confirms anything. The number of copies that it asks for, and that the catalog
// checks for, is the one from --copies.
claim never uses Record.confirm except [serve]
claim before Storage.new(_, _, _, required) { is_copies_option(required) }
claim before catalog.set_required_copies(required) { is_copies_option(required) }

spec fn is_copies_option(count: Int) -> Bool {
  any cli.read<Options>(_, _, _, _, _) returned options { count == options.copies }
}

data Options is cli.Cli {
  listen: net.Address,           // where stations connect
  data: cli.File,                // the folder for the catalog and the simulated disks
  disks: DiskCount = 5,          // how many simulated disks there are
  copies: DiskCount = 3,         // how many of them have to hold a piece before it's confirmed
  disk_timeout: Duration = 5s,   // how long a disk may stall before it counts as failed
  patrol_every: Duration = 24h,  // the pause between checks of all the scans
  drills: Bool,                  // lets any client make a disk stall, fail or lose its contents
}

fn read_options() -> Options {
  options = cli.read<Options>("three-copies")
  if options.copies > options.disks {
    fail cli.invalid("three-copies", "--copies can't be more than --disks")
  }

  if options.disk_timeout <= 0s {
    fail cli.invalid("three-copies", "--disk-timeout can't be 0")
  }

  if options.patrol_every <= 0s {
    fail cli.invalid("three-copies", "--patrol-every can't be 0")
  }

  options
}

fn serve(options: Options, disks: Storage) {
  claim before Record.confirm(_, _, _, required) { required == disks.required_copies }

  // A rename blocks its thread for as long as the disk takes, even inside `without_blocking`. So
  // this thread, which serves every connection, makes none for a request or a round.
  claim never uses Fs.rename except [drills.run, saved_state.Store]

  address = options.listen
  has_listened = listener.serve(
    address.host,
    address.port,
    talk.options(disks),
    port => Console.line("listening on {address.line_with_port(port)}"),
    connection => talk.handle_connection(edit connection, disks, options.drills),
    talk.send_goodbye,
    background: () => tasks.cancel_when(
      () => patrol.run(disks, options.patrol_every),
      () => disks.watch(),
    ),
  )
  if not has_listened { tasks.quit(1) }
}

fn serve_until_stopped(options: Options, disks: Storage) {
  database.upkeep().run(() => serve(options, disks))

  // A return would wait for a rename that hangs, though nothing depends on it.
  if not Renames.is_idle() { tasks.quit(0) }
}

// This is apart from `main` so that a test can run it with another provider of Rounds, as
// helpers/slow_patrol.tests does.
pub fn run() {
  system.private_file_modes()  // so that this machine's other users can't read what it saves
  options = read_options()
  folder = options.data.path()
  disks = Storage(folder, options.disk_timeout, options.disks, options.copies)
  with saved_state.Store = database.open_in("{folder}/catalog"),
      Health = DiskHealth(options.disks),
      Retirement = Verdicts(),
      Renames = RenameTable(),
      Renamers = cores.Crew<Rename>.new() {
    catalog.set_required_copies(options.copies)
    rebuild.rebuild_if_needed(disks)
    service.ask_for_round_if_any_is_out(disks)
    cores.with_threads(
      Renamers,
      () => serve_until_stopped(options, disks),
      job => renames.carry_out(disks.disk(job.of.disk), job),
    )
  }
}

// The exit code is 2 for a bad option, 3 if the data is in use, 4 if the catalog is damaged, and 1
// for any other failure.
pub fn main() {
  with Rounds = RoundState() { run() }
}
