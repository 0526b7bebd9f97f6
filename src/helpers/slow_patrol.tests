// The server with a patrol that hasn't got round to the scans yet, as when it has very many. Its
// rounds only come on schedule, so it's the requests that meet each fault.
import server/scenarios
import ../main { run }
import ../rounds { RoundState, Rounds, ShortScan }
import ./scenes { usual_settings }

with scenarios

locked type ScheduledRounds { state: RoundState }

ScheduledRounds is Rounds {
  fn is_due(self) -> Bool { false }

  fn ask(edit self) { @state.ask() }

  fn is_repairing(self) -> Bool { @state.is_repairing() }

  fn begin(edit self) { @state.begin() }

  fn finish(edit self, take short: List<ShortScan>) { @state.finish(short) }

  fn short_scans(self) -> Frozen<List<ShortScan>>? { @state.short_scans() }
}

fn main() {
  with Rounds = ScheduledRounds { state: RoundState() } { run() }
}

pub fn with_slow_patrol(settings: [Text], scene: fn()) {
  all_settings = usual_settings + settings
  scenarios.run(main, settings: all_settings.map(setting => setting[..]), scene)
}
