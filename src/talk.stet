// Handles one connection: it reads each request, carries it out and sends the reply.
import net
import server/listener
import ./catalog
import ./copies
import ./drills
import ./health { Health }
import ./part_reader { PartReader }
import ./protocol { PartSize, Request }
import ./record { Record }
import ./refusal { Refusal }
import ./rounds { Rounds }
import ./scan { Contents, DiskId, Name }
import ./service
import ./storage { Storage }
import ./uploads { Upload }
import ./verdicts { Retirement }

// A connection may be using every disk at once, with a file and a chunk for each.
pub fn options(disks: Storage) -> listener.Options {
  listener.Options {
    shutdown_timeout: 4s,
    files_per_connection: 2 * disks.disk_count,
    memory_per_connection: 2 * protocol.max_piece_size + disks.disk_count * copies.chunk_size,
  }
}

pub fn handle_connection(
  edit connection: listener.Connection,
  disks: Storage,
  allows_drills: Bool,
) {
  var upload: Upload? = none
  loop {
    connection.mark_idle()  // A shutdown doesn't wait for a connection that is between requests.
    line = connection.read_line(protocol.max_line_size)

    // A bad line closes the connection, since there's no telling where the next request begins.
    request = protocol.parse(line) else return refuse(edit connection, :bad_request)
    answer(edit connection, disks, allows_drills, edit upload, request) catch Refusal(reason) {
      refuse(edit connection, reason)
    }
  }
}

fn answer(
  edit connection: listener.Connection,
  disks: Storage,
  allows_drills: Bool,
  edit upload: Upload?,
  request: Request,
) {
  // A refusal is a failure here, so these replies are all `OK`. Each waits for the scan's record
  // to be saved, and says what that has confirmed.
  claim before reply(_, line) {
    if request is :open(name) {
      any record: Record {
        reports(line, name, record) and record.disks.size >= disks.required_copies
      }
    }
  }

  claim before reply(_, line) {
    if request is :put(offset, size, checksum) {
      old upload is some(opened) and any record: Record {
        reports(line, opened.name, record)
          and record.confirmed.contents.length == offset + size
          and record.confirmed.contents.checksum == checksum
      }
    }
  }

  claim before reply(_, line) {
    if request is :finish {
      old upload is some(opened) and any record: Record {
        reports(line, opened.name, record) and record.confirmed.is_finished
      }
    }
  }

  claim before reply(_, _) {
    if request is :retire(id) { catalog.take_out_of_service(id, _) returned _ }
  }

  claim before reply(_, _) {
    if request is :put_back(id) { catalog.put_in_service(id) returned _ }
  }

  claim never uses listener.Connection.send except [reply, send_scan]

  match request {
    :open(name) => {
      // If this is refused, later pieces mustn't go to the scan that was open before.
      upload = none
      opened = uploads.open(disks, name)
      reply(edit connection, ok(opened.contents()))
      upload = opened
    }
    :put(offset, size, checksum) => {
      piece = connection.read_exact(size)  // Even a piece that's refused has to be read past.
      edit opened = upload else fail Refusal.not_open
      opened.add(disks, offset, piece, checksum)
      reply(edit connection, ok(opened.contents()))
    }
    :finish => {
      opened = upload else fail Refusal.not_open
      opened.finish(disks)
      reply(edit connection, ok(opened.contents()))
    }
    :get(name, offset, size) => send_scan(edit connection, disks, name, offset, size)
    :status(name) => reply(edit connection, "OK {status(name)}")
    :drill(id, drill) => {
      if not allows_drills { fail Refusal.drills_off }
      if id > disks.disk_count { fail Refusal.missing }
      drills.run(disks.disk(id), drill)
      reply(edit connection, "OK")
    }
    :health => reply(edit connection, "OK {describe_health(disks)}")
    :repair => {
      Rounds.ask()
      reply(edit connection, "OK")
    }
    :short => send_short_scans(edit connection)
    :retire(id) => {
      if id > disks.disk_count { fail Refusal.missing }
      service.take_disk_out(disks, id)
      reply(edit connection, "OK")
    }
    :put_back(id) => {
      if id > disks.disk_count { fail Refusal.missing }
      service.put_disk_back(id)
      reply(edit connection, "OK")
    }
  }
}

spec fn reports(line: Str, name: Name, record: Record) -> Bool {
  catalog.has_saved(name, record) and line == ok(record.confirmed.contents)
}

fn send_scan(
  edit connection: listener.Connection,
  disks: Storage,
  name: Name,
  offset: Size,
  size: PartSize?,
) {
  // The bytes are checked against the reply, which is what the catalog has confirmed for this scan.
  claim before send_chunks(_, part) {
    any catalog.find(asked) returned some(record) {
      asked == name
        and part.whole.expected == record.confirmed.contents
        and reply(_, ok(part.whole.expected)) returned _
    }
  }

  // It sends the part that was asked for, unless that starts at the end.
  claim before send_chunks(_, part) { part.is_part_asked_for(offset, size) }
  claim if succeeds {
    send_chunks returned _ or any catalog.find(asked) returned some(record) {
      asked == name and offset == record.confirmed.contents.length
    }
  }

  whole = uploads.read_confirmed(disks, name)
  var part = PartReader.of(whole, offset, size) else fail Refusal.wrong_offset
  reply(edit connection, ok(part.whole.expected))
  if not part.is_empty() { send_chunks(edit connection, edit part) }
}

fn send_chunks(edit connection: listener.Connection, edit part: PartReader)
    fails listener.EndReason {
  proved require part.whole.initial_hash.has_input([])
    and part.given.is_empty()
    and part.is_in_step()

  // It sends each of the reader's chunks once, in order, and nothing else.
  claim before listener.Connection.send(_, bytes) {
    (last PartReader.next_chunk returned chunk and bytes == chunk)
      and listener.Connection.send.calls.size + 1 == PartReader.next_chunk.calls.size
  }

  claim if succeeds {
    listener.Connection.send.calls.size == PartReader.next_chunk.calls.size
  }

  // Unless the connection is cut, those add up to that part of the whole scan.
  claim if succeeds {
    (old part).whole.expected.describes(part.whole.given)
      and part.given == part.whole.given[(old part).offset..(old part).end]
  }

  loop {
    // It's too late for an error line, which the client would take for part of the scan.
    chunk = part.next_chunk() catch _ { fail listener.EndReason.aborted }
    connection.send(chunk)
    if part.is_at_end() { return connection.flush() }
  }
}

fn ok(contents: Contents) -> Text { "OK {contents}" }

// The next request may wait a long time for a disk, so a reply isn't held back for it.
fn reply(edit connection: listener.Connection, line: Str) {
  connection.send("{line}\n")
  connection.flush()
}

fn refuse(edit connection: listener.Connection, reason: Refusal) {
  reply(edit connection, "ERR {reason.name}")
}

fn status(name: Name) -> Text {
  record = catalog.find(name) else fail Refusal.missing
  label = record.confirmed
  state = if label.is_finished { "finished" } else { "unfinished" }
  disks = record.disks.map(disk => "{disk}").join(",")
  "{label.contents} {state} generation={label.generation} disks={disks}"
}

fn describe_health(disks: Storage) -> Text {
  activity = if Rounds.is_repairing() { "repairing" } else { "idle" }
  states = disks.all_disks().map(disk => "{disk.id}={disk_state(disk.id)}")
  "{activity} {states.join(" ")}"
}

fn disk_state(id: DiskId) -> Text {
  if not catalog.out_of_service().has(id) { return Health.condition(id).name }
  if Retirement.is_retired(id) { "retired" } else { "retiring" }
}

// Every scan may be short, so the list isn't built all at once.
const lines_per_send = 1000

fn send_short_scans(edit connection: listener.Connection) {
  short = Rounds.short_scans() else fail Refusal.unchecked
  reply(edit connection, "OK {short.size}")
  for batch in short.chunks(lines_per_send) {
    reply(edit connection, batch.map(scan => "{scan.name} {scan.reason()}").join("\n"))
  }
}

// The listener calls this whenever a connection ends, unless handle_connection returned normally.
pub fn send_goodbye(socket: net.Conn, reason: listener.EndReason) {
  match reason {
    :full => _ = Net.write(socket, "ERR busy\n")
    :too_long => _ = Net.write(socket, "ERR bad_request\n")
    :draining | :idle | :stopped(_) | :closed | :aborted => {}
  }
}
