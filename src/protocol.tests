test "a name can't lead out of a disk's folder, or be a hidden file" {
  name = each("../x", "a/b", ".", "..", ".hidden", "a\\b", "é")
  expect parse("STATUS {name}") is none
}

test "a name has up to 128 bytes" {
  expect parse("STATUS {"x".repeat(128)}") is some(:status(_))
  expect parse("STATUS {"x".repeat(129)}") is none
}

test "no line makes the parser panic" (line: List<u8>) { _ = parse(line) }

test "a piece has from 1 byte to 4 MiB, and a whole checksum" {
  checksum = "0f".repeat(32)
  expect parse("PUT 7 4194304 {checksum}") == :put(7, 4 << 20, [15; 32])

  numbers = each("0 0", "0 4194305", "-1 1", "0 +1", "99999999999999999999 1")
  expect parse("PUT {numbers} {checksum}") is none
  expect parse("PUT 0 1 {each("0f", "{checksum}0f", "xy".repeat(32))}") is none
}

test "a part's numbers are written and limited like a piece's offset, but its size isn't 0" {
  number =
    each("0", "1", "007", "-1", "+1", "x", "1.0", "{1 << 56}", "{(1 << 56) + 1}", "9".repeat(20))
  if parse("PUT {number} 1 {"0f".repeat(32)}") is some(:put(value, _, _)) {
    expect parse("GET a {number}") == :get("a", value, none)
    expect parse("GET a {number} 5") == :get("a", value, 5)
    expect (parse("GET a 5 {number}") is some(:get("a", 5, some(size))) and size == value)
      == (value > 0)
  } else {
    expect parse("GET a {each("{number}", "{number} 5", "5 {number}")}") is none
  }
}
