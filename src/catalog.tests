import ./helpers/versions { label_of }
import ./scan { DiskId }

// A record whose generation has been formed on `disks`.
fn formed(
  generation: Size,
  text: Str,
  disks: [DiskId] = [1, 2, 3],
  is_finished: Bool = false,
) -> Record {
  record.record_with(label_of(text, generation, is_finished), disks, generation)
}

// A record that has "abc" from generation 2, and has given out the number `next`.
fn forming(next: Size) -> Record { record.record_with(label_of("abc", generation: 2), [], next) }

fn catalog_with(record: Record?) -> Catalog {
  var catalog = Catalog { is_complete: true }
  if record is some(row) { catalog.scans.put("hip", row) }
  catalog
}

// Returns the name of the first rule that the change breaks, or "".
fn broken_rule(before: Catalog, after: Catalog) -> Text {
  var tx = saved_state.fake_tx("", Moment.epoch())
  saved_state.run_rules(before, after, edit tx)
  tx.broken_rule?.text() else ""
}

fn judge(was: Record?, now: Record?) -> Text { broken_rule(catalog_with(was), catalog_with(now)) }

const taken_back = "what's confirmed is never taken back"
const too_few_disks = "a version is only confirmed on enough different disks"
const other_set = "another set of disks has a newer generation"
const reused_number = "a generation's number is only given out once"

test "the catalog lets a scan grow and finish, and nothing else" {
  unfinished = formed(2, "abc")
  finished = formed(2, "abc", is_finished: true)
  expect judge(unfinished, formed(2, "abcd")) == ""
  expect judge(unfinished, finished) == ""

  expect judge(unfinished, none) == taken_back
  expect judge(unfinished, formed(2, "ab")) == taken_back
  expect judge(unfinished, formed(2, "abX")) == taken_back
  expect judge(unfinished, formed(1, "abcd")) == taken_back
  expect judge(finished, unfinished) == taken_back
  expect judge(finished, formed(2, "abcd", is_finished: true)) == taken_back
}

test "a version needs the required number of different disks" {
  expect judge(forming(3), formed(3, "abcd", [1, 2, 4])) == ""
  expect judge(forming(3), formed(3, "abcd", [1, 2])) == too_few_disks
  expect judge(forming(3), formed(3, "abcd", [1, 2, 1])) == too_few_disks
  expect judge(forming(3), formed(3, "abcd", [])) == too_few_disks

  before = Catalog { ..catalog_with(forming(3)), required_copies: 4 }
  after = Catalog { ..catalog_with(formed(3, "abc")), required_copies: each(3, 4) }
  expect broken_rule(before, after) == too_few_disks
}

test "a generation keeps its set of disks" {
  expect judge(formed(2, "abc"), formed(2, each("abc", "abcd"), [1, 2, 4])) == other_set
  expect judge(forming(2), formed(2, "abc")) == other_set
}

test "a generation's number is saved before it's used, and is never given out again" {
  expect judge(formed(2, "abc"), forming(3)) == ""
  expect judge(forming(3), forming(7)) == ""

  expect judge(formed(2, "abc"), forming(2)) == reused_number
  expect judge(forming(4), forming(3)) == reused_number
  expect judge(formed(2, "abc"), formed(3, "abc", [1, 2, 4])) == reused_number
  expect judge(forming(4), formed(3, "abc")) == reused_number
}

test "a finished scan that was forgotten can be added at any time, but not with a set of disks" {
  found = Record.from_label(label_of("abc", generation: 2, is_finished: true))
  expect judge(none, found) == ""
  expect judge(Record.new(), found) == too_few_disks
  expect judge(none, formed(2, "abc", is_finished: true)) == reused_number
}

test "only a rebuild can add an unfinished scan that already has bytes" {
  found = Record.from_label(label_of("abc", generation: 2))
  expect judge(none, Record.new().begin_generation(0)) == ""
  expect judge(none, found) == too_few_disks
  expect judge(none, formed(1, "abc")) == reused_number

  expect broken_rule(Catalog {}, Catalog { ..catalog_with(found), is_complete: false }) == ""
  expect broken_rule(catalog_with(none), Catalog {}) == "a catalog is only rebuilt once"
}
