fn cut(text: Str) -> List<Text> { split(text, formats.newest).map(token => token.utf8_lossy()) }

test "only a single space between two words is left out" {
  expect cut("Tea, or  coffee on A380 ")
    == ["Tea", ", ", "or", "  ", "coffee", "on", "A", "", "380", " "]
  expect cut(" a") == [" ", "a"]
  expect cut("") == []
}

test "vowel marks stay in their word, and direction marks and Arabic commas are gaps" {
  expect cut("قَهْوَةٌ، شاي\u{200f} ٢٥") == ["قَهْوَةٌ", "، ", "شاي", "\u{200f} ", "٢٥"]
}

test "words in two scripts that touch are kept apart by an empty token" {
  expect cut("وWiFi و25") == ["و", "", "WiFi", "و", "", "25"]
}

test "digits are cut from letters, and into the groups that commas would make" {
  expect cut("1250ml") == ["1", "", "250", "", "ml"]
  expect cut("1,250 ml") == ["1", ",", "250", "ml"]
  expect cut("QAR١٢٥٠٠٠") == ["QAR", "", "١٢٥", "", "٠٠٠"]
  expect cut("50x0037é") == ["50", "", "x", "", "0", "", "037", "", "é"]
  expect cut("1٢5٠000") == ["1", "", "٢5٠", "", "000"]
}

table Piece | bytes: List<u8> {
  latin     | ['a']
  one       | ['1']
  space     | [' ']
  comma     | [',']
  alef      | [0xd8, 0xa7]
  fatha     | [0xd9, 0x8e]
  five      | [0xd9, 0xa5]
  mark      | [0xe2, 0x80, 0x8f]
  lone_lead | [0xd8]
  lone_tail | [0xa7]
}

test "joining undoes splitting, for whole and broken characters" (pieces: List<Piece>) {
  text = pieces.flat_map(piece => piece.bytes)
  expect join(split(text, formats.newest)) == text
}

// Each kind lasts until the next one's code. Files on aircraft are read by these kinds, so never
// change this list to suit the code.
const kinds_in_files: List<(Int, Kind)> = [
  (0, :gap),
  (0x30, :other_word),
  (0x3a, :gap),
  (0x41, :other_word),
  (0x5b, :gap),
  (0x61, :other_word),
  (0x7b, :gap),
  (0xc0, :other_word),
  (0xd7, :gap),
  (0xd8, :other_word),
  (0xf7, :gap),
  (0xf8, :other_word),
  (0x600, :gap),
  (0x610, :arabic),
  (0x61b, :gap),
  (0x620, :arabic),
  (0x660, :other_word),
  (0x66a, :gap),
  (0x66e, :arabic),
  (0x6d4, :gap),
  (0x6d5, :arabic),
  (0x700, :other_word),
  (0x2000, :gap),
  (0x2c00, :other_word),
  (0xfb50, :arabic),
  (0xfefd, :other_word),
  (0xfeff, :gap),
  (0xff00, :other_word),
]

// Goes through all of Unicode, and returns each code at which the answer changes, with the new one.
fn changes_in<T: Equal + Copy>(answer_for: fn(Char) -> T) -> List<(Int, T)> {
  var changes = List<(Int, T)>()
  for code in 0..=0x10ffff {
    char = Char.of(u32(code)) else continue
    answer = answer_for(char)
    if changes.last() is some((_, previous)) and previous == answer { continue }
    changes.push((code, answer))
  }

  changes
}

test "every character has the kind that packed files count on" {
  expect changes_in(char => kind_of("{char}")) == kinds_in_files
}

// Each code at which characters start or stop being cut from a word's letters, as digits are.
fn digits_in_files(format: Format) -> List<(Int, Bool)> {
  match format {
    :ppk1 => [(0, false)]
    :ppk2 => [(0, false), (0x30, true), (0x3a, false), (0x660, true), (0x66a, false)]
  }
}

test "every character is a digit or not, as each format's files count on" {
  format = each(Format.all)
  expect changes_in(char => of_run("a{char}", format).size > 1) == digits_in_files(format)
}

test "each byte of a broken character is a gap" {
  // These are cut short, too long for their value, a surrogate, and past the end of Unicode.
  broken: List<List<u8>> = [
    [0xef, 0xad],
    [0xf0, 0x9f, 0x8d],
    [0xc1, 0x81],
    [0xe0, 0x98, 0xa7],
    [0xed, 0xa0, 0x80],
    [0xf4, 0x90, 0x80, 0x80],
  ]
  for bytes in broken {
    for at in 0..bytes.size { expect char_at(bytes, at) == (:gap, 1) }
  }

  for byte in 0x80..=0xff { expect char_at([u8(byte), 'a'], 0) == (:gap, 1) }
}
