test "a name can't lead out of a disk's folder, or be a hidden file" {
  name = each("../x", "a/b", ".", "..", ".hidden", "a\\b", "é")
  expect parse("STATUS {name}") is none
}

test "a name has up to 128 bytes" {
  expect parse("STATUS {"x".repeat(128)}") is some(:status(_))
  expect parse("STATUS {"x".repeat(129)}") is none
}

test "no line makes the parser panic" (line: List<u8>) { _ = parse(line) }

test "a piece has from 1 byte to 4 MiB, and a whole checksum" {
  checksum = "0f".repeat(32)
  expect parse("PUT 7 4194304 {checksum}") == :put(7, 4 << 20, [15; 32])

  numbers = each("0 0", "0 4194305", "-1 1", "0 +1", "99999999999999999999 1")
  expect parse("PUT {numbers} {checksum}") is none
  expect parse("PUT 0 1 {each("0f", "{checksum}0f", "xy".repeat(32))}") is none
}
