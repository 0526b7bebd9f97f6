// Handles one connection: it reads each request, carries it out and sends the reply.
import net
import server/listener
import ./catalog
import ./protocol { Request }
import ./refusal { Refusal }
import ./scan { Name }
import ./storage { Storage }
import ./uploads

pub const options: listener.Options = listener.Options { shutdown_timeout: 4s }

pub fn handle_connection(edit connection: listener.Connection, disks: Storage) {
  loop {
    connection.mark_idle()  // A shutdown doesn't wait for a connection that is between requests.
    line = connection.read_line(protocol.max_line_size)

    // A bad line closes the connection, since there's no telling where the next request begins.
    request = protocol.parse(line) else return refuse(edit connection, :bad_request)
    answer(edit connection, disks, request) catch Refusal(reason) {
      refuse(edit connection, reason)
    }
  }
}

fn answer(edit connection: listener.Connection, disks: Storage, request: Request) {
  match request {
    :open(name) => reply(edit connection, "OK {uploads.open(disks, name).contents()}")
    :status(name) => reply(edit connection, "OK {status(name)}")
  }
}

// The next request may wait a long time for a disk, so a reply isn't held back for it.
fn reply(edit connection: listener.Connection, line: Str) {
  connection.send("{line}\n")
  connection.flush()
}

fn refuse(edit connection: listener.Connection, reason: Refusal) {
  reply(edit connection, "ERR {reason.name}")
}

fn status(name: Name) -> Text {
  record = catalog.find(name) else fail Refusal.missing
  label = record.confirmed
  state = if label.is_finished { "finished" } else { "unfinished" }
  disks = record.disks.map(disk => "{disk}").join(",")
  "{label.contents} {state} generation={label.generation} disks={disks}"
}

// The listener calls this whenever a connection ends, unless handle_connection returned normally.
pub fn send_goodbye(socket: net.Conn, reason: listener.EndReason) {
  match reason {
    :full => _ = Net.write(socket, "ERR busy\n")
    :too_long => _ = Net.write(socket, "ERR bad_request\n")
    :draining | :idle | :stopped(_) | :closed | :aborted => {}
  }
}
