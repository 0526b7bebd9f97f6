// Helpers for the scripts, which start the built server and talk to it.
import exec
import net
import server/listener { Connection }

pub fn start_server(port: net.Port, options: [Text] = ["--data", "data"]) -> exec.Child {
  program = Env.get("PROGRAM") else panic("PROGRAM isn't set")
  arguments: List<Text> = ["--listen", "127.0.0.1:{port}", "--drills"]
  command = exec.any_program(program, arguments + options)
  :started(server) = exec.start(command, exec.Start { output: :pipe, error: :inherit })
    else panic("the server didn't start")
  if Exec.stream(server, :output)?.next() is none { panic("the server didn't start") }
  server
}

pub fn with_connection<E>(port: net.Port, talk: fn(edit Connection) fails E) {
  socket = net.connect("127.0.0.1", port)
  var connection = listener.wrap_outgoing(socket.id(), 2m)
  talk(edit connection)
}

pub fn ask(edit connection: Connection, line: Str) -> Text {
  connection.send("{line}\n")
  connection.read_line(256).utf8_lossy()
}

pub fn check(reply: Str, expected: Str) {
  if reply != expected { panic("expected {expected}, but got {reply}") }
}
