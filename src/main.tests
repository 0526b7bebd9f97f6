// These tests run the real main on a simulated network, file system and clock.
import server/scenarios { checkpoint, send_sigterm, write_bytes, write_bytes_until }

with scenarios

fn with_server(scene: fn()) {
  scenarios.run(main, settings: ["--listen", "127.0.0.1:8090", "--data", "data"], scene)
}

// Sends a line on the named connection, which stays open. Returns the reply, which is empty if
// there wasn't one.
fn send(connection: Str, line: Str) -> Text {
  reply = write_bytes_until(connection, "{line}\n", 1m, reply => reply.bytes().ends_with("\n"))
  reply.bytes().utf8_lossy().trim_end()
}

test "a scan that was never opened is missing" {
  with_server(() => { expect send("station", "STATUS hip") == "ERR missing" })
}

test "a line that isn't a request closes the connection" {
  with_server(() => {
    reply = write_bytes("stranger", "{each("HELLO", "x".repeat(300))}\nSTATUS hip\n", 1s)
    expect reply.bytes() == "ERR bad_request\n"
    expect reply.is_closed()
  })
}

test "a shutdown doesn't wait for an idle station" {
  with_server(() => {
    expect send("station", "STATUS hip") == "ERR missing"
    since = checkpoint()
    send_sigterm()
    expect since.exit_codes() == [0]
    expect checkpoint().at - since.at < 1000
  })
}
