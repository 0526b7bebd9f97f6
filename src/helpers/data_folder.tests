// Looks at a scene's files, and changes them behind the server's back.
import server/scenarios { kill, main_host, read_file_bytes, remove_file, start, write_file }
import ../copies
import ./versions { label_of }

// Most scenes have one scan, which is called "hip".
pub fn scan_file(disk: Int, name: Str = "hip") -> Text { "data/disks/{disk}/scans/{name}.scan" }

pub fn label_file(disk: Int, name: Str = "hip") -> Text { "data/disks/{disk}/scans/{name}.label" }

pub fn new_file(disk: Int, name: Str = "hip") -> Text { "data/disks/{disk}/scans/{name}.new" }

pub fn condition_file(disk: Int) -> Text { "data/disks/{disk}/condition" }

// Unlike a drill, this takes no time, and works while the server is stopped.
pub fn set_condition(disk: Int, condition: Str) { write_file(condition_file(disk), condition) }

// A file here makes `path` a folder, so that it can't be read, written or replaced as a file.
pub fn obstacle_for(path: Str) -> Text { "{path}/in-the-way" }

pub fn obstruct(path: Str) { write_file(obstacle_for(path), "") }

// The disks whose file is exactly `text`.
pub fn disks_with(text: Str) -> List<Int> {
  [1, 2, 3, 4, 5].filter(disk => read_file_bytes(scan_file(disk)) is some(file) and file == text)
}

// Every file of the scan, on every disk.
pub fn files_of(name: Str) -> Map<Text, List<u8>> {
  main_host().edit_disk(disk => {
    Map.of_pairs(disk.files.filter_map((path, bytes) => {
      if path.contains("/scans/{name}.") { (path, bytes) } else { none }
    }))
  })
}

// Damages every copy of a scan that is on disks 1, 2 and 3.
pub fn damage(name: Str) {
  for disk in [1, 2, 3] { write_file(scan_file(disk, name), "###") }
}

// A version of "hip", for a test to put straight on a disk.
pub data StoredCopy { generation: Size, text: Text, is_finished: Bool = false }

pub fn StoredCopy.write(self, disk: Int) {
  write_file(scan_file(disk), @text)
  @write_label(disk)
}

pub fn StoredCopy.write_label(self, disk: Int) {
  write_file(label_file(disk), copies.file_for(label_of(@text, @generation, @is_finished)))
}

// ## The catalog

// Also stops the server.
pub fn lose_catalog() {
  kill()
  for path in main_host().edit_disk(disk => disk.files.keys()) {
    if path.starts_with("data/catalog/") { remove_file(path) }
  }
}

const journal_file = "data/catalog/state.1"

// The store keeps zeros after its changes, as room for more.
pub fn read_journal() -> List<u8> {
  file = read_file_bytes(journal_file) else panic("the catalog has no journal")
  copy file[..(file.find_last_where(byte => byte != 0) else panic("it's blank")) + 1]
}

// After a crash, the store can't tell a journal that has lost its end from one that ended there.
pub fn start_with(journal: [u8], settings: [Text] = []) {
  write_file(journal_file, journal)
  start(settings)
}
