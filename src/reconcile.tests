import ./helpers/versions { contents_of, label_of }

// These tests have confirmed "abc" in generation 2.
fn confirmed() -> Label { label_of("abc", generation: 2) }

// An intact copy, as `copies.inspect` would report it.
fn found(disk: DiskId, generation: Size, text: Str) -> Finding {
  label: Label? = if text.size >= 3 { label_of(text, generation) } else { none }
  Finding { disk, prefix: contents_of(text.first_bytes(3)), label }
}

// The order in which the disks answer mustn't matter.
fn survivor_of(findings: [Finding]) -> Label? {
  survivor = choose_survivor(confirmed(), findings)
  expect choose_survivor(confirmed(), findings.reversed()) == survivor
  survivor
}

test "the longest copy of the newest generation survives" {
  expect survivor_of([found(1, 2, "abc"), found(2, 2, "abcde"), found(3, 2, "abcd")])
    == label_of("abcde", generation: 2)
  expect survivor_of([found(1, 2, "abcde"), found(2, 3, "abcd")]) == label_of("abcd", generation: 3)
}

test "older copies lose, however long and however many they are" {
  expect survivor_of([found(1, 1, "abcXXX"), found(2, 1, "abcXXX"), found(3, 2, "abc")])
    == confirmed()
}

test "an older copy on its own supplies the confirmed bytes and no more" {
  older = found(1, 1, "abcXXX")
  expect survivor_of([older]) == confirmed()
  expect is_source(older, confirmed(), confirmed())
  expect bytes_to_keep(older, confirmed(), confirmed()) == 3
}

test "nothing survives from copies that are short or have other bytes" {
  expect survivor_of([]) is none
  expect survivor_of([found(1, 2, "ab"), found(2, 1, "abX"), found(3, 9, "Xbcdef")]) is none
}

test "a copy with a damaged label is a source, but isn't kept in place" {
  unlabeled = Finding { ..found(1, 2, "abc"), label: none }
  expect survivor_of([unlabeled]) == confirmed()
  expect is_source(unlabeled, confirmed(), confirmed())
  expect bytes_to_keep(unlabeled, confirmed(), confirmed()) is none
}

test "a finish that reached one disk survives" {
  finished = Label { ..confirmed(), is_finished: true }
  expect survivor_of([found(1, 2, "abc"), Finding { ..found(2, 2, "abc"), label: finished }])
    == finished
}

test "the disks that need the least copying are tried first, unless they're failing" {
  findings = [
    found(1, 0, ""),
    found(2, 2, "ab"),
    found(3, 1, "abc"),
    found(4, 2, "abc"),
    found(5, 2, "abcd"),
  ]
  ranked = rank_candidates(
    findings,
    confirmed(),
    label_of("abcd", generation: 2),
    members: [2, 4, 5],
    failing: [],
  )
  expect ranked.map(finding => finding.disk) == [5, 4, 3, 2, 1]

  demoted = rank_candidates(
    findings,
    confirmed(),
    label_of("abcd", generation: 2),
    members: [2, 4, 5],
    failing: [5],
  )
  expect demoted.map(finding => finding.disk) == [4, 3, 2, 1, 5]
}
