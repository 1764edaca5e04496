test "bytes may be separated or not, in either case" {
  expect parse(each("68 1f E5", "681FE5", "\t68:1F-e5 ", "68 1F E5 # flat 3")) == [0x68, 0x1f, 0xe5]
}

test "a blank line or a comment has no bytes" { expect parse(each("", "  ", "# 68 1F")).is_empty() }

test "a dropped or wrong digit is refused, with its column" {
  expect parse("68 1 F5") fails :half_byte(4)
  expect parse("681") fails :half_byte(3)
  expect parse("68 G1") fails :not_hex(4)
  expect parse("0x68") fails :not_hex(2)
}

test "nothing may follow a carriage return, even in a comment" {
  expect parse(each("68 1F\r68", "68 # \r68", "# 1F \r# 68")) fails :lone_return(6)
  expect parse("68 # flat 3\r") == [0x68]
}

test "reading undoes writing" (bytes: List<u8>) {
  expect parse(spaced(bytes)) == bytes
  expect parse(highest_first(bytes)) == bytes.reversed()
}
