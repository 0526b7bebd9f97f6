// Parses a line into a request. README.md describes the protocol.
import ./scan { Name }

pub const max_line_size = 256

pub type Request = open(Name) | status(Name)

pub fn parse(line: [u8]) -> Request? {
  match (try line.utf8()).words().list() {
    ["OPEN", name] => :open(try Name.of(name))
    ["STATUS", name] => :status(try Name.of(name))
    else => none
  }
}
