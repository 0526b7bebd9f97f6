// The first half of a recovery: it reads a scan's copies, and chooses the version that survives.
import sha256 { Sha256 }
import ./copies { Finding, Inspection }
import ./reconcile
import ./refusal { Refusal }
import ./scan { DiskId, Label, Name }
import ./storage { Storage }

pub type Survey {
  pub readonly name: Name,
  pub readonly confirmed: Label,  // What the copies were compared with.
  hung: List<DiskId>,
  inspections: List<Inspection>,
}

// `hung` are the disks that the caller has just seen time out. They may only hang on writes, so
// they're read if no other has a good copy.
pub fn Survey.new(disks: Storage, name: Name, confirmed: Label, take hung: List<DiskId>) -> Survey {
  others = disks.all_disks().filter(disk => not hung.has(disk.id))
  var inspections = storage.inspect_all(others, name, confirmed)
  if not inspections.any(each => reconcile.is_good(each.finding, confirmed)) {
    last_resort =
      disks.all_disks().filter(disk => hung.has(disk.id)).map(disk => disk.probing_first())
    inspections.append(storage.inspect_all(last_resort, name, confirmed))
  }

  Survey { name, confirmed, hung, inspections }
}

pub fn Survey.findings(self) -> List<Finding> { @inspections.map(each => each.finding) }

// The findings of the copies that a recovery may write over.
pub fn Survey.writable(self) -> List<Finding> {
  claim every finding in result { not @hung.has(finding.disk) }

  @inspections
    .filter(each => each.may_overwrite and not @hung.has(each.finding.disk))
    .map(each => each.finding)
}

// A copy that the choice depends on has changed since the survey, or can no longer be read.
pub data SurveyOutdated {}

pub type Choice {
  pub readonly confirmed: Label,
  pub readonly confirmed_hash: Sha256,
  pub readonly survivor: Label,
  // Of any good copy. A finished survivor may be from an older one.
  pub readonly newest_generation: Size,
}
  claim @confirmed.contents.are_in(@confirmed_hash)
  claim @survivor.contents == @confirmed.contents
    or @survivor.contents.length > @confirmed.contents.length

// The newest good copy survives, unless a finished one completes it.
pub fn Survey.choose(self, disks: Storage) -> Choice {
  newest = reconcile.choose_survivor(@confirmed, @findings()) else fail Refusal.no_good_copy
  completion = reconcile.find_completion(newest, @inspect_possible_completions(disks, newest))
  good = @inspections.first_where(each => reconcile.is_good(each.finding, @confirmed))
    else panic("a version only survives on a good copy")

  Choice {
    confirmed: @confirmed,
    confirmed_hash: good.hash,
    survivor: completion else newest,
    newest_generation: newest.generation,
  }
}

// Finds out which longer, finished copies begin with all of `version`. The survey only compared
// them with the confirmed bytes, and `version` may have more, so they're inspected again.
fn Survey.inspect_possible_completions(self, disks: Storage, version: Label) -> List<Finding> {
  if version.is_finished { return [] }

  finished = @findings().filter(finding => reconcile.completes(finding, @confirmed))
  finished.filter_map(finding => {
    label = try finding.label
    if label.contents.length <= version.contents.length { return none }
    again = storage.inspect_all([disks.disk(finding.disk)], @name, version).first()?.finding

    // It mustn't be taken for a loser, since it could then be overwritten.
    if again?.label != label { fail SurveyOutdated {} }
    again
  })
}
