// Downloading a part of a scan.
import codec
import sha256
import tasks
import server/scenarios { close, kill, wait, write_bytes, write_bytes_until, write_file }
import ./helpers/data_folder { read_journal, scan_file, start_with }
import ./helpers/scenes { with_server }
import ./helpers/station { drill, exchange, ok, put, send, upload, upload_and_finish }

with scenarios

const ten = "abcdefghij"

// The scan "a" is finished, with ten bytes.
fn with_ten_bytes(scene: fn()) {
  with_server(["--drills"], () => {
    upload_and_finish(ten, "a")
    scene()
  })
}

fn get(requests: Str) -> Text { exchange("reader", requests).utf8_lossy() }

// The reply for all of `scan`, and then the part's bytes.
fn part_of(scan: Str, part: Str) -> Text { "{ok(scan)}\n{part}" }

test "a part runs from its offset to the end, after the reply for the whole scan" {
  with_ten_bytes(() => {
    expect get("GET a 4") == part_of(ten, "efghij")
    expect get("GET a 9") == part_of(ten, "j")
    expect get("GET a 0") == part_of(ten, ten)
    expect get("GET a") == part_of(ten, ten)
  })
}

test "parts can be asked for without waiting for their replies" {
  with_ten_bytes(() => {
    health = "OK idle 1=working 2=working 3=working 4=working 5=working\n"
    expect get("GET a 0 3\nGET a 3 4\nGET a 7 100\nHEALTH")
      == part_of(ten, "abc") + part_of(ten, "defg") + part_of(ten, "hij") + health
  })
}

test "an offset at the end gets no bytes, and one past it is refused" {
  with_ten_bytes(() => {
    expect get("GET a 10\nGET a 10 5\nGET a 11\nGET nope 11")
      == part_of(ten, "") + part_of(ten, "") + "ERR wrong_offset\nERR missing\n"

    expect send("reader", "OPEN e") == ok("") and send("reader", "FINISH") == ok("")
    expect get("GET e 0\nGET e 1\nGET e")
      == part_of("", "") + "ERR wrong_offset\n" + part_of("", "")
  })
}

test "a part with bad numbers closes the connection" {
  with_ten_bytes(() => {
    reply = write_bytes("reader", "GET a {each("-1", "x", "0 0", "1 2 3")}\nHEALTH\n", 1s)
    expect reply.bytes() == "ERR bad_request\n" and reply.is_closed()
  })
}

test "a part's size may be far more than there is" {
  with_ten_bytes(() => {
    expect get("GET a 8 1000000000000") == part_of(ten, "ij")
    expect get("GET a 8 {1 << 56}") == part_of(ten, "ij")
    expect get("GET a {1 << 56} {1 << 56}") == "ERR wrong_offset\n"
  })
}

test "a station can read parts of its scan, and carry on adding to it" {
  with_ten_bytes(() => {
    upload("abc", "u")
    expect exchange("station", "GET u 1") == part_of("abc", "bc")
    expect exchange("station", "GET u 4") == "ERR wrong_offset\n"
    expect put("station", "abc", "de") == ok("abcde")
    expect exchange("station", "GET u 4") == part_of("abcde", "e")
  })
}

// Finishes `scan` as "big", in the largest pieces.
fn upload_big(scan: [u8]) {
  expect send("station", "OPEN big") == ok("")
  for offset in 0..scan.size by 4 << 20 {
    piece = scan[offset..].first_items(4 << 20)
    checksum = codec.hex(sha256.sha256(scan[..offset + piece.size]))
    request = concat(["PUT {offset} {piece.size} {checksum}\n", piece])
    reply = write_bytes_until("station", request, 1m, reply => reply.bytes().ends_with("\n"))
    expect reply.bytes() == "OK {offset + piece.size} {checksum}\n"
  }

  expect send("station", "FINISH").starts_with("OK {scan.size} ")
}

test "a large scan can be read in parts, and a download that broke off can be resumed" {
  set_time_limit(120s)
  with_ten_bytes(() => {
    scan = List.filled_by(10_485_760, at => u8(at % 251))
    upload_big(scan)
    line = "OK 10485760 {codec.hex(sha256.sha256(scan))}\n"
    expect exchange("reader", "GET big 1048575 2") == concat([line, [148, 149]])
    expect exchange("reader", "GET big 1 5242880") == concat([line, scan[1..5_242_881]])

    kept = line.size + 3_000_000
    broken = write_bytes_until("reader", "GET big\n", 1m, reply => reply.bytes().size >= kept)
    close("reader")
    rest = exchange("later", "GET big 3000000")
    expect rest.starts_with(line) and rest.size == line.size + 7_485_760
    expect concat([broken.bytes()[..kept], rest[line.size..]]) == concat([line, scan])
  })
}

test "one good copy is enough for a part, and having none comes before a wrong offset" {
  with_ten_bytes(() => {
    drill([1, 2, 4, 5], "fail")
    expect get("GET a 2 3") == part_of(ten, "cde")

    drill([3], "fail")
    expect get("GET a {each("2 3", "10", "11")}") == "ERR no_good_copy\n"
  })
}

test "a catalog that has gone back catches up before an offset is judged" {
  with_ten_bytes(() => {
    upload("abc", "u")
    journal = read_journal()
    expect put("station", "abc", "de") == ok("abcde")
    upload_and_finish("defg", "b")
    kill()
    start_with(journal)

    expect get("GET u 4") == part_of("abcde", "e")
    expect get("GET b 1 2") == part_of("defg", "ef")
  })
}

// ## While the scan or its copies change

test "a part ends at the length in its reply, whenever a station adds to the scan" {
  with_server(() => {
    upload("abc")
    request = each("GET hip 1", "GET hip 1 100")
    (reply, part, late_part) = simulate(
      only: [],
      () => tasks.all(
        () => put("station", "abc", "de"),
        () => get(request),
        () => exchange("other", "GET hip 4 100").utf8_lossy(),
      ),
    )
    expect reply == ok("abcde")
    expect part == part_of("abc", "bc") or part == part_of("abcde", "bcde")
    expect late_part == "ERR wrong_offset\n" or late_part == part_of("abcde", "e")
  })
}

fn three_chunks() -> Text {
  "a".repeat(1 << 20) + "b".repeat(1 << 20) + "c".repeat(1_000_000)
}

// The server stops early in the part, since the reader isn't reading yet.
fn begin_download(requests: Str) {
  expect write_bytes("reader", "{requests}\n", 0s).bytes() == ""
  wait(1s)
}

test "a part that's under way doesn't grow with its scan" {
  with_server(() => {
    text = three_chunks()
    upload(text)
    begin_download("GET hip 5{each("", " 9000000")}\nSTATUS knee")
    expect put("station", text, "more") == ok(text + "more")

    rest = write_bytes_until("reader", "", 1m, reply => reply.bytes().ends_with("\n"))
    expect rest.bytes() == part_of(text, text[5..]) + "ERR missing\n"
  })
}

test "a part is cut short if its copies are damaged after it began" {
  with_server(() => {
    text = three_chunks()
    upload(text)
    size = each(1_500_000, (2 << 20) - 5, text.size - 6, text.size - 5)
    begin_download("GET hip 5 {size}\nHEALTH")
    for disk in [1, 2, 3] { write_file(scan_file(disk), text.replace("b", "#")) }

    rest = write_bytes_until("reader", "", 1m, _ => false)
    line = "{ok(text)}\n"
    expect rest.bytes().starts_with(line)
    expect rest.is_closed() and rest.bytes().size < line.size + size
  })
}

test "a part goes on from another copy if a disk is lost after it began" {
  with_server(["--drills", "--disk-timeout", "1s"], () => {
    text = three_chunks()
    upload(text)
    begin_download("GET hip 5 1500000")
    drill([1, 2], each("fail", "stall", "wipe"))

    due = part_of(text, text[5..1_500_005])
    rest = write_bytes_until("reader", "", 1m, reply => reply.bytes().size >= due.size)
    expect rest.bytes() == due
  })
}
