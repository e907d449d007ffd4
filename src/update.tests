import ./archive { Archive }
import ./samples

test "an update reads back" (start: u64, end: u64, kind: Kind, body: List<u8>) {
  update = Update { start, end, kind, body }
  bytes = update.bytes()
  expect parse(bytes) == update
}

fn packed(record: [u8]) -> List<u8> {
  Archive { format: :ppk2, ends_with_newline: true, model: "model", records: [record] }.bytes()
}

fn sample() -> List<u8> {
  Update { start: 1, end: 2, kind: :whole, body: packed("one") }.bytes()
}

test "a flipped bit anywhere is refused" {
  good = sample()
  for at in 0..good.size {
    for bit in 0..8 {
      var bytes = copy good
      bytes[at] ^= u8(1) << bit
      if at < 4 {
        expect parse(bytes) fails Flaw.wrong_kind
      } else {
        expect parse(bytes) fails Flaw.damaged
      }
    }
  }
}

test "an update that's cut short or added to is refused" {
  bytes = sample()
  for size in 0..4 { expect parse(bytes[..size]) fails Flaw.wrong_kind }
  for size in 4..bytes.size { expect parse(bytes[..size]) fails Flaw.damaged }
  longer = bytes + [0]
  expect parse(longer) fails Flaw.damaged
}

test "a kind that doesn't exist is refused, even with a right checksum" {
  forged = samples.forged(sample(), (edit bytes) => { bytes[20] = u8(Kind.all.size) })
  expect parse(forged) fails Flaw.damaged
}

test "files of one size and one model have different fingerprints" {
  expect Set.of(List.filled_by(256, byte => fingerprint(packed([u8(byte)])))).size == 256
}
