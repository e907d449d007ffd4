// This is CRC-32's published check value.
expect seal("123456789".bytes) == "123456789".bytes + [0x26, 0x39, 0xf4, 0xcb]

test "sealed bytes come back" (contents: List<u8>) {
  file = seal(contents)
  expect unseal(file) == contents[..]
}

test "a file that's too short to have a checksum is refused" {
  file = List.filled(each(0..size), u8(0))
  expect unseal(file) is none
}
