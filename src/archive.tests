test "an archive reads back" (
  format: Format,
  ends_with_newline: Bool,
  model: List<u8>,
  records: List<List<u8>>,
) {
  archive = Archive { format, ends_with_newline, model, records: records.map(record => record[..]) }
  bytes = archive.bytes()
  expect parse(bytes) == archive
}

fn sample(format: Format) -> List<u8> {
  Archive { format, ends_with_newline: true, model: "model", records: ["one", "", "three"] }.bytes()
}

test "a flipped bit anywhere is refused" {
  good = sample(each(Format.all))
  for at in 0..good.size {
    for bit in 0..8 {
      var bytes = copy good
      bytes[at] ^= u8(1) << bit
      if at < 4 {
        expect parse(bytes) fails NotAnArchive {}
      } else {
        expect parse(bytes) fails Damaged {}
      }
    }
  }
}

test "a file that's cut short or added to is refused" {
  bytes = sample(each(Format.all))
  for size in 0..4 { expect parse(bytes[..size]) fails NotAnArchive {} }
  for size in 4..bytes.size { expect parse(bytes[..size]) fails Damaged {} }
  longer = bytes + [0]
  expect parse(longer) fails Damaged {}
}

test "a format that doesn't exist yet is refused, even with a right checksum" {
  var bytes = sample(each(Format.all))
  bytes.truncate(bytes.size - 4)
  bytes[3] = '1' + u8(Format.all.size)
  bytes.put_le32(crc.crc32(0, bytes))
  expect parse(bytes) fails NotAnArchive {}
}

test "records that don't fill the file exactly are refused, even with a right checksum" {
  bytes = sample(each(Format.all))
  for size in [bytes.size - 5, bytes.size - 3] {
    var forged = copy bytes[..size]
    forged.put_le32(crc.crc32(0, forged))
    expect parse(forged) fails Damaged {}
  }
}
