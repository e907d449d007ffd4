import ./samples

table Piece   | bytes: List<u8> {
  tea         | "tea".bytes
  space       | " ".bytes
  comma       | ", ".bytes
  shay        | "شاي".bytes
  vowel       | "\u{64e}".bytes
  right_mark  | "\u{200f}".bytes
  isolate     | "\u{2066}".bytes
  five        | "5".bytes
  arabic_five | "٥".bytes
  carriage    | "\r".bytes
  broken      | [0xd8]
  zero_byte   | [0]
}

fn text_of(pieces: [Piece]) -> List<u8> { pieces.flat_map(piece => piece.bytes) }

test "both texts come back byte for byte" (lines: List<(List<Piece>, List<Piece>)>) {
  pairs =
    lines.map(((english, arabic)) => Pair { english: text_of(english), arabic: text_of(arabic) })
  input = samples.file_of(pairs)
  expect unpack(pack(input)) == input
}

test "a pair decodes when every other pair's bytes are gone" {
  pairs = samples.pairs(40)
  packed = pack(samples.file_of(pairs))
  whole = archive.parse(packed)
  for at, pair in pairs {
    alone = Archive { ..whole, records: [whole.records[at]] }.bytes()
    expect get(alone, [1]) == [pair]
    expect get(packed, [at + 1]) == [pair]
  }
}

test "files with next to nothing in them come back" {
  input = each("", "\t", "\t\n", "\t\n\t\n\t", "a\t", "\tب")
  expect unpack(pack(input)) == input.bytes
}
