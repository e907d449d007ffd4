test "an archive reads back" (ends_with_newline: Bool, model: List<u8>, records: List<List<u8>>) {
  archive = Archive { ends_with_newline, model, records: records.map(record => record[..]) }
  bytes = archive.bytes()
  expect parse(bytes) == archive
}

fn sample() -> List<u8> {
  Archive { ends_with_newline: true, model: "model", records: ["one", "", "three"] }.bytes()
}

test "a flipped bit anywhere is refused" {
  for at in 0..sample().size {
    for bit in 0..8 {
      var bytes = sample()
      bytes[at] ^= u8(1) << bit
      if at < 4 {
        expect parse(bytes) fails NotAnArchive {}
      } else {
        expect parse(bytes) fails Damaged {}
      }
    }
  }
}

test "a file that's cut short or added to is refused" {
  bytes = sample()
  for size in 0..4 { expect parse(bytes[..size]) fails NotAnArchive {} }
  for size in 4..bytes.size { expect parse(bytes[..size]) fails Damaged {} }
  longer = bytes + [0]
  expect parse(longer) fails Damaged {}
}

test "records that don't fill the file exactly are refused, even with a right checksum" {
  bytes = sample()
  for size in [bytes.size - 5, bytes.size - 3] {
    var forged = copy bytes[..size]
    forged.put_le32(crc.crc32(0, forged))
    expect parse(forged) fails Damaged {}
  }
}
