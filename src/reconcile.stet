// Decides what survives when a scan's copies differ, and what each disk needs to catch up. Nothing
// here touches a disk.
import ./copies { Finding }
import ./scan { DiskId, Label }

// A copy is good if it has all of the confirmed bytes, whatever its label says.
pub fn is_good(finding: Finding, confirmed: Label) -> Bool { finding.prefix == confirmed.contents }

// Newer generations come first, and then longer copies.
pub fn outranks(label: Label, other: Label) -> Bool {
  if label.generation != other.generation { return label.generation > other.generation }
  if label.contents.length != other.contents.length {
    return label.contents.length > other.contents.length
  }

  label.is_finished and not other.is_finished
}

// Returns the version to keep, or none if there's no good copy. That's the confirmed version,
// unless a good copy got further before a crash or a fault. A good copy from an older generation
// can supply the confirmed bytes, but only has a say in what follows through `find_completion`.
pub fn choose_survivor(confirmed: Label, findings: [Finding]) -> Label? {
  // One good copy is enough, and nothing less will do.
  claim (result is not none) == findings.any(finding => finding.prefix == confirmed.contents)

  claim if result is some(survivor) {
    survivor.contents.length >= confirmed.contents.length
      and survivor.generation >= confirmed.generation
  }

  claim if confirmed.is_finished and result is some(survivor) {
    survivor.is_finished and survivor.contents == confirmed.contents
  }

  claim if result is some(survivor) and survivor.contents.length == confirmed.contents.length {
    survivor.contents == confirmed.contents
  }

  // Anything that goes beyond what's confirmed is on a good copy.
  claim if result is some(survivor) and survivor != confirmed {
    findings.any(finding => finding.prefix == confirmed.contents and finding.label == survivor)
  }

  // No good copy of an unfinished scan loses to an older one, or to a shorter one of its own
  // generation.
  claim if result is some(survivor) and not confirmed.is_finished {
    every finding in findings {
      if finding.prefix == confirmed.contents
          and finding.label is some(label)
          and (label.contents == confirmed.contents
            or label.contents.length > confirmed.contents.length) {
        label.generation < survivor.generation
          or (label.generation == survivor.generation
            and label.contents.length <= survivor.contents.length)
      }
    }
  }

  if not findings.any(finding => is_good(finding, confirmed)) { return none }

  var survivor = confirmed
  for finding in findings {
    label = finding.label else continue
    if is_good(finding, confirmed) and label.may_follow(confirmed) and outranks(label, survivor) {
      survivor = label
    }
  }

  survivor
}

// Returns the label of an intact copy of the finished scan, if `version` is only a shorter,
// unfinished beginning of that. It wins whatever its generation, as it takes back none of those
// bytes. The findings have to be from inspecting the copies up to the version's length.
pub fn find_completion(version: Label, findings: [Finding]) -> Label? {
  claim (result is not none) == findings.any(finding => completes(finding, version))
  claim if result is some(whole) {
    findings.any(finding => finding.label == whole and completes(finding, version))
  }

  // It takes nothing back, and doesn't overrule a FINISH.
  claim if result is some(whole) {
    whole.is_finished
      and not version.is_finished
      and whole.contents.length > version.contents.length
      and findings.any(finding => finding.label == whole and finding.prefix == version.contents)
  }

  // No finished copy that goes on from the version is overlooked, or loses to an older one.
  claim if not version.is_finished {
    every finding in findings {
      if finding.prefix == version.contents
          and finding.label is some(label)
          and label.is_finished
          and label.contents.length > version.contents.length {
        result is some(whole) and whole.generation >= label.generation
      }
    }
  }

  var best: Label? = none
  for finding in findings {
    label = finding.label else continue
    if completes(finding, version) and (best is not some(other) or outranks(label, other)) {
      best = label
    }
  }

  best
}

pub fn completes(finding: Finding, version: Label) -> Bool {
  label = finding.label else return false
  is_good(finding, version)
    and label.is_finished
    and not version.is_finished
    and label.contents.length > version.contents.length
}

// Returns a version with more bytes than are confirmed, if a recovery would keep one.
pub fn find_longer(confirmed: Label, findings: [Finding]) -> Label? {
  found = try (find_completion(confirmed, findings) else choose_survivor(confirmed, findings))
  if found.contents == confirmed.contents { none } else { found }
}

// Whether a copy has all of the survivor's bytes, so that others can be brought up to date from it.
pub fn is_source(finding: Finding, confirmed: Label, survivor: Label) -> Bool {
  // A source has the confirmed bytes, and a checked label for any that go beyond them.
  claim if result { finding.prefix == confirmed.contents }
  claim if result and survivor.contents != confirmed.contents {
    finding.label is some(label) and label.contents == survivor.contents
  }

  is_good(finding, confirmed)
    and (survivor.contents == confirmed.contents or finding.label?.contents == survivor.contents)
}

// A survivor can always be copied from somewhere.
pub proof fn survivor_has_a_source(confirmed: Label, findings: [Finding]) {
  claim if choose_survivor(confirmed, findings) is some(survivor) {
    findings.any(finding => is_source(finding, confirmed, survivor))
  }
}

// Returns how many of a copy's bytes can stay when it's brought up to date, or none if it has to be
// copied afresh. Bytes that no label covers may never have been synced, so they can't stay.
pub fn bytes_to_keep(finding: Finding, confirmed: Label, survivor: Label) -> Size? {
  // A copy is never cut to less than what's confirmed.
  claim if result is some(kept) and survivor.contents.length >= confirmed.contents.length {
    confirmed.contents.length <= kept <= survivor.contents.length
  }

  label = try finding.label
  if not is_good(finding, confirmed) { return none }
  if label.contents == survivor.contents {
    survivor.contents.length
  } else {
    confirmed.contents.length
  }
}

// Returns the findings in the order in which their disks should be tried for a new set. Those that
// need the least copying come first, and the current `members` win a tie. Any that are `failing`
// come last.
pub fn rank_candidates(
  findings: [Finding],
  confirmed: Label,
  survivor: Label,
  members: [DiskId],
  failing: [DiskId],
) -> List<Finding> {
  findings.sorted_by(finding => {
    kept = bytes_to_keep(finding, confirmed, survivor) else 0
    to_copy = survivor.contents.length - kept
    (failing.has(finding.disk), to_copy, not members.has(finding.disk), finding.disk)
  })
}
