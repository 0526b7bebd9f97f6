// Starts scenes, which run the real main on a simulated network, file system and clock.
import server/scenarios { checkpoint }
import ../main

with scenarios

pub const usual_settings: List<Text> = ["--listen", "127.0.0.1:8090", "--data", "data"]

pub fn with_server(settings: [Text] = [], scene: fn()) {
  all_settings = usual_settings + settings
  scenarios.run(main.main, settings: all_settings.map(setting => setting[..]), scene)
}

pub const timeout_ms = 1000

// The server allows drills, and has a short timeout.
pub fn with_drills(settings: [Text] = [], scene: fn()) {
  drill_settings: List<Text> = ["--drills", "--disk-timeout", "{timeout_ms}ms"]
  with_server(drill_settings + settings, scene)
}

pub fn ms_taken(work: fn()) -> Int {
  since = checkpoint()
  work()
  checkpoint().at - since.at
}
