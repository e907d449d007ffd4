import ./samples

test "an archive reads back" (
  format: Format,
  ends_with_newline: Bool,
  model: List<u8>,
  records: List<List<u8>>,
) {
  archive = Archive { format, ends_with_newline, model, records: records.map(record => record[..]) }
  bytes = archive.bytes()
  expect parse(bytes) == archive
}

fn sample(format: Format) -> List<u8> {
  Archive { format, ends_with_newline: true, model: "model", records: ["one", "", "three"] }.bytes()
}

test "a flipped bit anywhere is refused" {
  good = sample(each(Format.all))
  for at in 0..good.size {
    for bit in 0..8 {
      var bytes = copy good
      bytes[at] ^= u8(1) << bit
      if at < 4 {
        expect parse(bytes) fails NotAnArchive {}
      } else {
        expect parse(bytes) fails Damaged {}
      }
    }
  }
}

test "a file that's cut short or added to is refused" {
  bytes = sample(each(Format.all))
  for size in 0..4 { expect parse(bytes[..size]) fails NotAnArchive {} }
  for size in 4..bytes.size { expect parse(bytes[..size]) fails Damaged {} }
  longer = bytes + [0]
  expect parse(longer) fails Damaged {}
}

test "a format that doesn't exist yet is refused, even with a right checksum" {
  forged = samples.forged(sample(each(Format.all)), (edit bytes) => {
    bytes[3] = '1' + u8(Format.all.size)
  })

  expect parse(forged) fails NotAnArchive {}
}

test "records that don't fill the file exactly are refused, even with a right checksum" {
  good = sample(each(Format.all))
  shorter = samples.forged(good, (edit bytes) => bytes.truncate(bytes.size - 1))
  longer = samples.forged(good, (edit bytes) => bytes.push(0))
  for forged in [shorter, longer] { expect parse(forged) fails Damaged {} }
}
