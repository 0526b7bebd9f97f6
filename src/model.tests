// Judges what the server says about one scan. It knows only what the stations have sent, what
// they were told, and what's in the disks' files.
import server/scenarios { main_host, read_file_bytes }
import ./copies
import ./helpers/data_folder { label_file, scan_file }
import ./helpers/station { ask, ok }
import ./scan { Label }

pub const all_disks: List<Int> = [1, 2, 3, 4, 5]

pub data Disks { failed: Set<Int> = Set(), stalled: Set<Int> = Set(), out: Set<Int> = Set() }

pub fn Disks.working(self) -> List<Int> {
  all_disks.filter(disk => not @failed.has(disk) and not @stalled.has(disk))
}

// The disks that a scan may be written to.
pub fn Disks.usable(self) -> List<Int> { @working().filter(disk => not @out.has(disk)) }

pub data Version { text: Text = "", is_finished: Bool = false }

pub type Model {
  pub readonly name: Text,
  pub readonly confirmed: Version = Version {},
  // What the stations have sent and may yet survive, though it wasn't confirmed.
  unconfirmed: List<Version> = [],
  generation: Int = 0,
  members: List<Int> = [],
  // The disks that had a file of it when a round last listed them. A damaged label may be all.
  listed_on: List<Int> = [],
}

pub fn Model.new(name: Str) -> Model { Model { name } }

fn Model.bytes_on(self, disk: Int) -> List<u8> { read_file_bytes(scan_file(disk, @name)) else [] }

// Those of `disks` that have all of `text`.
pub fn Model.holders(self, disks: [Int], text: Str) -> List<Int> {
  disks.filter(disk => @bytes_on(disk).starts_with(text))
}

// The disks outside the set that have all of the confirmed bytes, but would lose some in a power
// cut. A disk of the set has no such excuse.
pub fn Model.unsynced_holders(self) -> List<Int> {
  text = @confirmed.text
  others = @holders(all_disks, text).filter(disk => not @members.has(disk))
  if text.is_empty() or others.is_empty() { return [] }
  main_host().edit_disk(machine => {
    var after_cut = machine.at_snapshot()
    after_cut.restart(0)
    others.filter(disk => {
      not (after_cut.files.get(scan_file(disk, @name)) is some(file) and file.starts_with(text))
    })
  })
}

// An empty scan has no bytes to read, so even a disk that fails at once has all of them.
pub fn Model.has_good_copy(self, disks: Disks) -> Bool {
  if @confirmed.text.is_empty() { return disks.stalled.size < all_disks.size }
  not @holders(disks.working(), @confirmed.text).is_empty()
}

pub fn Model.exists(self) -> Bool { ask("STATUS {@name}") != "ERR missing" }

// The reply that a recovery has to get if it can't go through.
pub fn Model.refusal(self, disks: Disks) -> Text? {
  if not @has_good_copy(disks) { return "ERR no_good_copy" }
  if disks.usable().size < 3 { "ERR too_few_disks" } else { none }
}

fn Model.label_on(self, disk: Int) -> Label? {
  copies.label_in(try read_file_bytes(label_file(disk, @name)))
}

// The same for a piece. That needs no recovery if the set's labels and lengths are right, so it
// can go through though the earlier bytes are damaged.
pub fn Model.piece_refusal(self, disks: Disks) -> Text? {
  looks_right = not @members.is_empty() and @members.all(disk => {
    disks.usable().has(disk)
      and @bytes_on(disk).size >= @confirmed.text.size
      and @label_on(disk) is some(label)
      and label.generation == @generation
      and "OK {label.contents}" == ok(@confirmed.text)
      and not label.is_finished
  })

  if looks_right { none } else { @refusal(disks) }
}

// Notes that a station which was told `known` is asking for `version`.
pub fn Model.propose(edit self, known: Str, version: Version) {
  if @confirmed == (Version { text: known }) { @unconfirmed.push(version) }
}

// The reply to that request, given what's confirmed once it's over. It's none if the request is
// still waiting for a full set of disks.
pub fn Model.verdict(self, known: Str, version: Version) -> Text? {
  if @confirmed == version { return ok(version.text) }
  if @confirmed.text != known { return "ERR moved" }
  if @confirmed.is_finished { "ERR finished" } else { none }
}

data Status { version: Version, generation: Int, members: List<Int> }

// The scan has to be what was confirmed before, or something that a station has sent since.
fn Model.read_status(self) -> Status {
  reply = ask("STATUS {@name}")
  if reply == "ERR missing" {
    return Status { version: Version {}, generation: 0, members: [] }
  }

  [.., generation, members] = reply.words().list() else panic("no status: {reply}")
  version = (@unconfirmed + [@confirmed]).first_where(each => {
    reply.starts_with("{ok(each.text)} {if each.is_finished { "finished" } else { "unfinished" }}")
  }) else panic("{@name} was {@confirmed}, and is now {reply}")

  Status {
    version,
    generation: generation.trim_prefix("generation=").to_int() else panic("no status: {reply}"),
    members: members.trim_prefix("disks=").split(',').filter_map(disk => disk.to_int()),
  }
}

// Asks the server where the scan stands, and checks how it got there.
pub fn Model.observe(edit self, disks: Disks) {
  Status { version, generation, members } = @read_status()
  if generation > @generation {
    expect_full_set(members, disks)
    expect @holders(members, version.text) == members
    @unconfirmed.clear()  // Those belong to an older generation now.
  } else if version != @confirmed {
    expect members == @members
    expect_full_set(members, disks)
    at = @confirmed.text.size
    expect members.all(
      disk => @bytes_on(disk).slice(at, version.text.size) == version.text.bytes[at..]
    )
  } else {
    expect members == @members or members.is_empty()
  }

  @adopt(version, generation, members)
}

fn Model.adopt(edit self, version: Version, generation: Int, members: [Int]) {
  expect generation >= @generation
  expect version.text.starts_with(@confirmed.text)
  if @confirmed.is_finished { expect version == @confirmed }

  @unconfirmed.retain(each => each.text.starts_with(version.text))
  @confirmed = version
  @generation = generation
  @members = copy members
}

fn expect_full_set(members: [Int], disks: Disks) {
  expect Set.of(members).size == 3 and members.all(disk => disks.usable().has(disk))
}

// After a recovery has gone through, every disk of the set has all of the scan.
pub fn Model.expect_healthy(self, disks: Disks) {
  expect_full_set(@members, disks)
  expect @holders(@members, @confirmed.text) == @members
}

// ## Retiring a disk

// The scan's bytes and label on this disk.
pub fn Model.files_on(self, disk: Int) -> List<List<u8>?> {
  [read_file_bytes(scan_file(disk, @name)), read_file_bytes(label_file(disk, @name))]
}

fn Model.has_file_on(self, disk: Int) -> Bool { @files_on(disk).any(file => file is not none) }

pub fn Model.observe_round(edit self, disks: Disks) {
  @listed_on = all_disks.filter(disk => {
    if disks.working().has(disk) { @has_file_on(disk) } else { @listed_on.has(disk) }
  })
}

pub fn Model.observe_restart(edit self) { @listed_on.clear() }

// What SHORT has to say of the scan after a round, if anything.
pub fn Model.short_line(self, disks: Disks) -> Text? {
  if not @exists() {
    return if @listed_on.is_empty() { none } else { "{@name} left_alone" }
  }

  refusal = try @refusal(disks)
  "{@name} {if @generation == 0 { "left_alone" } else { refusal.trim_prefix("ERR ") }}"
}

// What HEALTH has to say of a disk after a round.
pub fn due_state(disk: Int, scans: [Model], disks: Disks) -> Text {
  if not disks.out.has(disk) {
    if disks.failed.has(disk) { return "failed" }
    return if disks.stalled.has(disk) { "stalled" } else { "working" }
  }

  is_needed = scans.any(scan => {
    scan.short_line(disks) is not none and (not disks.working().has(disk) or scan.has_file_on(disk))
  })

  if is_needed { "retiring" } else { "retired" }
}

// ## Losing the catalog

// Whether some label still reaches what was confirmed. If none does, a rebuild can't know of it.
pub fn Model.is_on_a_label(self) -> Bool {
  @generation == 0 or all_disks.any(disk => {
    @label_on(disk) is some(label)
      and label.generation >= @generation
      and label.contents.length >= @confirmed.text.size
      and (label.is_finished or not @confirmed.is_finished)
  })
}

pub fn Model.unlabeled_disks(self) -> List<Int> {
  all_disks.filter(disk => @label_on(disk) is none and not @bytes_on(disk).is_empty())
}

// A rebuild may take a piece as confirmed that wasn't, but takes nothing back.
pub fn Model.observe_rebuild(edit self) {
  Status { version, generation, members } = @read_status()
  expect members.is_empty()
  @observe_restart()
  @adopt(version, generation, members)
}
