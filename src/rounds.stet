// Keeps track of the patrol's rounds: whether one is due or running, and what the last one found.
import tasks
import ./refusal { Refusal }
import ./scan { Name }

pub locked port Rounds = RoundState { ask, is_due, is_repairing, begin, finish, short_scans }

// A scan that a round couldn't put on a full set of disks.
pub data ShortScan { name: Name, refusal: Refusal, is_forgotten: Bool }

// The word that SHORT gives for why.
pub fn ShortScan.reason(self) -> Text {
  if @is_forgotten { "left_alone" } else { @refusal.name }
}

pub type RoundState {
  has_been_asked: Bool,
  is_running: Bool = false,
  short: Frozen<List<ShortScan>>? = none,
}

const round_asked_for = tasks.Notify.new()

pub fn RoundState.new() -> RoundState { RoundState { has_been_asked: false } }

// Makes a round due. One that's running may already have passed the scans in question, so it
// doesn't count.
pub fn RoundState.ask(edit self) {
  @has_been_asked = true
  round_asked_for.wake_all()
}

pub fn RoundState.is_due(self) -> Bool { @has_been_asked }

pub fn RoundState.is_repairing(self) -> Bool { @has_been_asked or @is_running }

pub fn RoundState.begin(edit self) {
  @has_been_asked = false
  @is_running = true
}

pub fn RoundState.finish(edit self, take short: List<ShortScan>) {
  @is_running = false
  @short = Frozen.of(short)
}

// What the last complete round left short, if there has been one.
pub fn RoundState.short_scans(self) -> Frozen<List<ShortScan>>? { @short }

// Waits until a round is asked for, or `pause` is over. Returns false if the task is canceled.
pub fn wait_until_due(pause: Duration) -> Bool {
  _ = round_asked_for.wait_until(pause, () => Rounds.is_due())
  not tasks.is_canceled()
}
