// Random histories of uploads, crashes and bad disks. They're judged by a model that knows only
// what the station was told and what's in the disks' files.
import random
import server/scenarios { power_loss, read_file_bytes, start, write_file }
import ./main { with_server }
import ./station { ask, download, drill, label_file, ok, put, scan_file, send }

with scenarios

const all_disks: List<Int> = [1, 2, 3, 4, 5]

type Model {
  connection: Text = "station",
  confirmed: Text = "",
  // What the station has tried since it was last told where it stands. Any of these may survive.
  unconfirmed: List<Text> = [],
  failed_disks: Set<Int> = Set(),
  generation: Int = 0,
  members: Text = "",
}

fn Model.good_disks(self) -> List<Int> {
  all_disks.filter(disk => {
    not @failed_disks.has(disk)
      and (read_file_bytes(scan_file(disk)) else []).starts_with(@confirmed)
  })
}

// The reply that a write has to get if it can't go through.
fn Model.refusal(self) -> Text? {
  if @good_disks().is_empty() { return "ERR no_good_copy" }
  if all_disks.size - @failed_disks.size < 3 { "ERR too_few_disks" } else { none }
}

fn Model.accept(edit self, reply: Str) {
  allowed = @unconfirmed + [@confirmed]
  @confirmed = allowed.first_where(text => reply == ok(text)) else panic("unexpected: {reply}")
  @unconfirmed.clear()
  expect @good_disks().size >= 3

  [.., generation_word, members] = ask("STATUS hip").words().list() else panic("no status")
  generation = generation_word.trim_prefix("generation=").to_int() else panic("no generation")
  expect generation > @generation or (generation == @generation and members == @members)
  @generation = generation
  @members = members
}

// Returns whether the scan is open.
fn Model.open(edit self) -> Bool {
  refusal = @refusal()
  reply = send(@connection, "OPEN hip")
  if refusal is some(expected) { expect reply == expected } else { @accept(reply) }
  refusal is none
}

fn Model.put(edit self, piece: Str) {
  is_possible = @refusal() is none
  text = @confirmed + piece
  reply = put(@connection, @confirmed, piece)
  if is_possible { expect reply == ok(text) }
  @unconfirmed.push(text)
  if reply.starts_with("OK") { @accept(reply) }
}

fn Model.misbehave(edit self, edit rng: random.Rng) {
  disk = 1 + rng.below(5)
  match rng.below(10) {
    0..=2 => {
      drill([disk], "fail")
      @failed_disks.add(disk)
    }
    3..=5 => {
      for each in @failed_disks.keys().first_items(2) {
        drill([each], "heal")
        @failed_disks.swap_remove(each)
      }
    }
    6 => drill([disk], "snapshot")
    7 => _ = ask("DISK {disk} rollback")  // It may have no snapshot.
    8 => drill([disk], "wipe")
    else => write_file(label_file(disk), "nonsense")
  }
}

fn play_history(seed: u64) {
  var rng = random.new(seed), model = Model {}, is_open = model.open()
  for step in 0..25 {
    for _ in 0..rng.below(4) { model.misbehave(edit rng) }

    match rng.below(6) {
      0 => {
        power_loss()
        start([])
        model.connection = "station-{step}"
        is_open = false
      }
      1 => expect download()
        == if model.good_disks().is_empty() { "ERR no_good_copy" } else { model.confirmed }
      else => if is_open and model.unconfirmed.is_empty() {
        model.put("{step};".repeat(1 + rng.below(3)))
      } else {
        is_open = model.open()
      }
    }
  }
}

test "in any history, a confirmed piece is on three disks and stays while a good copy does" {
  set_time_limit(120s)
  seed = u64(each(0..200))
  with_server(["--drills"], () => play_history(seed))
}
