// Gets a scan onto a full set of identical copies, whatever state its disks are in. A new scan is
// the case where nothing has been confirmed, so every disk that answers has a good copy.
import sha256 { Sha256 }
import ./catalog
import ./copies { Finding, Receipt }
import ./disk { Fault, SimulatedDisk }
import ./reader { Reader, SourcesLost }
import ./reconcile
import ./record { Record }
import ./refusal { Refusal }
import ./retirement
import ./scan { DiskId, Label, Name }
import ./storage { Storage }
import ./survey { Choice, Survey, SurveyOutdated }

// Returns the hash of the scan's contents, which are all confirmed by then. The caller must have
// the scan's turn. `faults` are those that it has just met. A disk that stalled isn't written to,
// and is only read if no other has a good copy. One that's failing is replaced if there's another.
// `found` is a forgotten scan's newest label, which is kept as if the record had confirmed it.
pub fn recover(disks: Storage, name: Name, faults: [Fault] = [], found: Label? = none) -> Sha256 {
  // The scan's saved record has these contents, on a full set of disks.
  claim if succeeds { is_on_a_full_set(disks, name, result) }

  // Each disk may be lost once as a source. Any more would keep the scan's turn for too long.
  for _ in 0..=disks.disk_count {
    return try_to_recover(disks, name, faults, found) catch SourcesLost(_) | SurveyOutdated(_) {
      Log.line("scan {name}: lost the copies that it was being restored from")
      continue
    }
  }

  fail Refusal.unsteady_disks
}

spec fn is_on_a_full_set(disks: Storage, name: Name, hash: Sha256) -> Bool {
  any record: Record {
    catalog.has_saved(name, record)
      and record.confirmed.contents.are_in(hash)
      and record.disks.size >= disks.required_copies
  }
}

fn try_to_recover(disks: Storage, name: Name, faults: [Fault], found: Label?) -> Sha256 {
  claim if succeeds { is_on_a_full_set(disks, name, result) }

  // A new generation starts from the survivor that was chosen for the record that it replaces, or
  // for the label that was found if that goes further. A finished scan that completes it comes
  // first.
  claim before start_generation(_, record, plan, _) {
    plan.name == name
      and (any reconcile.choose_survivor(confirmed, _) returned some(newest) {
        confirmed == plan.confirmed and any reconcile.find_completion(version, _) returned whole {
          version == newest and plan.survivor == (whole else newest)
        }
      })
      and if found is some(label) and label.may_follow(record.confirmed) {
        plan.confirmed == label
      } else {
        plan.confirmed == record.confirmed
      }
  }

  // A disk that has just hung is never a candidate for the new set.
  claim before start_generation(_, _, _, candidates) {
    every finding in candidates {
      every fault in faults { fault.disk != finding.disk or fault.cause is not :stalled }
    }
  }

  record = catalog.find(name) else Record.new()
  survey = Survey(disks, name, take_as_confirmed(record, found), hung_disks(faults))
  retirement.heed_findings(disks, survey.confirmed, record.disks, survey.findings())
  choice = survey.choose(disks)

  failing = failing_disks(faults)
  if choice.survivor == record.confirmed and has_healthy_set(disks, record, survey, failing) {
    prove choice.confirmed.contents == record.confirmed.contents
    return choice.confirmed_hash
  }

  writable = survey.writable()
  if count_in_service(writable) < disks.required_copies { fail Refusal.too_few_disks }

  plan = Plan(disks, survey, choice)
  candidates =
    reconcile.rank_candidates(writable, plan.confirmed, plan.survivor, record.disks, failing)
  start_generation(disks, record, plan, candidates)
  plan.survivor_hash
}

fn take_as_confirmed(record: Record, found: Label?) -> Label {
  if found is some(label) and label.may_follow(record.confirmed) { label } else { record.confirmed }
}

fn hung_disks(faults: [Fault]) -> List<DiskId> {
  claim every fault in faults {
    if fault.cause is :stalled { result.has(fault.disk) }
  }

  faults.filter(fault => fault.cause is :stalled).map(fault => fault.disk)
}

// A disk that only had the wrong contents gets one chance to be brought up to date.
pub fn failing_disks(faults: [Fault]) -> List<DiskId> {
  disks = faults.map(fault => fault.disk)
  faults
    .filter(
      fault => fault.cause is not :wrong_contents or disks.count(disk => disk == fault.disk) > 1
    )
    .map(fault => fault.disk)
}

// Whether the current generation can go on: it has a full set of disks, each of which holds just
// what's confirmed, is in service and isn't failing.
fn has_healthy_set(disks: Storage, record: Record, survey: Survey, failing: [DiskId]) -> Bool {
  findings = survey.findings()
  out = catalog.out_of_service()
  record.disks.size == disks.required_copies and record.disks.all(disk => {
    findings.any(finding => finding.disk == disk and finding.label == record.confirmed)
      and not out.has(disk)
      and not failing.has(disk)
  })
}

fn count_in_service(findings: [Finding]) -> Size {
  out = catalog.out_of_service()
  findings.count(finding => not out.has(finding.disk))
}

// ## Starting a generation

// What a survey decided, and where the other disks can get it from.
type Plan {
  name: Name,
  confirmed: Label,
  survivor: Label,
  newest_generation: Size,  // Of any good copy. A finished survivor may be from an older one.
  sources: List<SimulatedDisk>,
  confirmed_hash: Sha256,
  survivor_hash: Sha256,
}
  claim @survivor.contents == @confirmed.contents
    or @survivor.contents.length > @confirmed.contents.length
  claim @confirmed.contents.are_in(@confirmed_hash)
  claim @survivor.contents.are_in(@survivor_hash)

// Reads any bytes that the survivor has beyond the confirmed ones, to get its hash.
fn Plan.new(disks: Storage, survey: Survey, choice: Choice) -> Plan {
  Choice { confirmed, confirmed_hash, survivor, newest_generation } = choice

  // A source may yet hang when it's written to, which needn't keep it from being read.
  sources = survey.findings()
    .filter(finding => reconcile.is_source(finding, confirmed, survivor))
    .map(finding => disks.disk(finding.disk).probing_first())
  survivor_hash = Reader(sources, survey.name, confirmed_hash, survivor.contents).into_hash()
  Plan {
    name: survey.name,
    confirmed,
    survivor,
    newest_generation,
    sources,
    confirmed_hash,
    survivor_hash,
  }
}

// Puts the survivor on the first candidates in service that will take it, and confirms it there.
fn start_generation(disks: Storage, record: Record, plan: Plan, candidates: [Finding]) {
  proved require plan.confirmed.may_follow(record.confirmed)

  // A new number is saved before any disk sees it, so that no two attempts can share one.
  claim before bring_up_to_date(_, _, _, label) {
    label.generation > record.last_generation and any catalog.replace(name, was, now) returned _ {
      name == plan.name and was == record and now.last_generation == label.generation
    }
  }

  claim before bring_up_to_date(disk, _, _, _) { catalog.was_in_service(disk.id) }

  // Every disk of the new set was brought up to date first.
  claim before Record.confirm(_, label, receipts, _) {
    every receipt in receipts { bring_up_to_date(_, _, _, label) returned receipt }
  }

  claim if succeeds {
    any catalog.replace(name, _, formed) returned _ {
      name == plan.name
        and formed.confirmed.contents == plan.survivor.contents
        and formed.disks.size >= disks.required_copies
    }
  }

  forming = record.begin_generation(newest_seen: plan.newest_generation)
  catalog.replace(plan.name, record, forming)

  label = Label { ..plan.survivor, generation: forming.last_generation }
  var receipts = List<Receipt>()
  for finding in candidates {
    if receipts.size == disks.required_copies { break }

    // This is only asked once the record is saved. So if the disk is taken out any later, the round
    // that follows knows of this scan, and waits for its turn.
    if catalog.out_of_service().has(finding.disk) { continue }
    receipt = bring_up_to_date(disks.disk(finding.disk), finding, plan, label) catch e {
      match e {
        Fault(fault) => {
          Log.line("scan {plan.name}: {fault}")
          continue
        }
        SourcesLost(lost) => {
          withdraw(disks, plan, receipts)
          fail lost
        }
        Refusal(reason) => fail reason
      }
    }

    receipts.push(receipt)
  }

  receipts.sort_by(receipt => receipt.disk)
  formed = forming.confirm(label, receipts, disks.required_copies) else {
    withdraw(disks, plan, receipts)
    fail Refusal.too_few_disks
  }

  catalog.replace(plan.name, forming, formed)
  length = label.contents.length
  Log.line("scan {plan.name}: generation {label.generation} starts at {length} on {formed.disks}")
}

fn bring_up_to_date(disk: SimulatedDisk, finding: Finding, plan: Plan, label: Label) -> Receipt {
  proved require label.contents == plan.survivor.contents

  claim if succeeds {
    copies.catch_up(disk, plan.name, _, _, label) returned result
      or copies.replace(disk, plan.name, _, label) returned result
  }

  // A copy is only kept in place if it has the confirmed bytes, and those are never cut or written.
  claim before copies.catch_up(_, _, _, rest, _) {
    finding.prefix == plan.confirmed.contents and rest.position() >= plan.confirmed.contents.length
  }

  // The copying starts from bytes that this disk was found to have.
  claim before copies.catch_up(_, _, before, rest, _) {
    finding.prefix.are_in(rest.initial_hash) or before.contents.are_in(rest.initial_hash)
  }

  kept = reconcile.bytes_to_keep(finding, plan.confirmed, plan.survivor) else {
    whole = Reader(plan.sources, plan.name, Sha256.new(), label.contents)
    return copies.replace(disk, plan.name, whole, label)
  }

  kept_hash = if kept == label.contents.length { plan.survivor_hash } else { plan.confirmed_hash }
  before = finding.label else panic("only a copy with a label is kept")
  copies.catch_up(
    disk,
    plan.name,
    before,
    Reader(plan.sources, plan.name, kept_hash, label.contents),
    label,
  )
}

// Takes the number of a generation that couldn't be formed off its disks, and gives them the
// survivor's own label. If the catalog has gone back, the number could otherwise overrule the
// up-to-date disks when they return.
fn withdraw(disks: Storage, plan: Plan, receipts: [Receipt]) {
  // No byte of the survivor is cut or written.
  claim before copies.catch_up(_, _, _, rest, label) {
    label == plan.survivor and rest.position() == plan.survivor.contents.length
  }

  for receipt in receipts {
    disk = disks.disk(receipt.disk)
    nothing = Reader([], plan.name, plan.survivor_hash, plan.survivor.contents)
    _ = copies.catch_up(disk, plan.name, receipt.label, nothing, plan.survivor) catch Fault(fault) {
      Log.line("scan {plan.name}: {fault}")
      continue
    }
  }
}
