// A catalog that opens without complaint, but has forgotten its latest changes.
import server/scenarios { kill, read_file_bytes, start, write_file }
import ./main { with_server }
import ./station { download, ok, put, send, upload }

with scenarios

const journal_file = "data/catalog/state.1"

// The store keeps zeros after its changes, as room for more.
fn read_journal() -> List<u8> {
  file = read_file_bytes(journal_file) else panic("the catalog has no journal")
  copy file[..(file.find_last_where(byte => byte != 0) else panic("it's blank")) + 1]
}

// After a crash, the store can't tell a journal that has lost its end from one that ended there.
fn restart_with(journal: [u8]) {
  kill()
  write_file(journal_file, journal)
  start([])
}

test "a finished scan isn't read back short from a catalog that has lost its end" {
  with_server(() => {
    upload("abc")
    journal = read_journal()
    expect put("station", "abc", "de") == ok("abcde")
    expect send("station", "FINISH") == ok("abcde")

    restart_with(journal)
    expect download() == "abcde"
  })
}
