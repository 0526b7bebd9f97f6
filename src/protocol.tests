test "a name can't lead out of a disk's folder, or be a hidden file" {
  name = each("../x", "a/b", ".", "..", ".hidden", "a\\b", "é")
  expect parse("STATUS {name}") is none
}

test "a name has up to 128 bytes" {
  expect parse("STATUS {"x".repeat(128)}") is some(:status(_))
  expect parse("STATUS {"x".repeat(129)}") is none
}

test "no line makes the parser panic" (line: List<u8>) { _ = parse(line) }
