fn cut(text: Str) -> List<Text> { split(text).map(token => token.utf8_lossy()) }

test "only a single space between two words is left out" {
  expect cut("Tea, or  coffee on A380 ") == ["Tea", ", ", "or", "  ", "coffee", "on", "A380", " "]
  expect cut(" a") == [" ", "a"]
  expect cut("") == []
}

test "vowel marks stay in their word, and direction marks and Arabic commas are gaps" {
  expect cut("قَهْوَةٌ، شاي\u{200f} ٢٥") == ["قَهْوَةٌ", "، ", "شاي", "\u{200f} ", "٢٥"]
}

test "words in two scripts that touch are kept apart by an empty token" {
  expect cut("وWiFi و25") == ["و", "", "WiFi", "و", "", "25"]
}

table Piece | bytes: List<u8> {
  latin     | ['a']
  space     | [' ']
  comma     | [',']
  alef      | [0xd8, 0xa7]
  fatha     | [0xd9, 0x8e]
  five      | [0xd9, 0xa5]
  mark      | [0xe2, 0x80, 0x8f]
  lone_lead | [0xd8]
  lone_tail | [0xa7]
}

test "joining undoes splitting, for whole and broken characters" (pieces: List<Piece>) {
  text = pieces.flat_map(piece => piece.bytes)
  expect join(split(text)) == text
}
