test "a line is cut at its first tab, and keeps everything else" {
  corpus = parse("\u{feff}Tea\tشاي\r\n\t\na\tb\tc")
  expect corpus.pairs.map(pair => (pair.english.utf8_lossy(), pair.arabic.utf8_lossy()))
    == [("\u{feff}Tea", "شاي\r"), ("", ""), ("a", "b\tc")]
  expect not corpus.ends_with_newline
}

expect parse("").pairs == []
expect Corpus { pairs: [], ends_with_newline: true }.bytes() == []
expect parse("a\tb\n\nc\td\n") fails Refusal.missing_tab(2)
expect parse("a\tb\nc") fails Refusal.missing_tab(2)

table Piece | text: Str {
  word      | "a"
  tab       | "\t"
  newline   | "\n"
  carriage  | "\r"
  whole     | "a\tb\n"
}

test "a file comes back whole, unless a line has no tab" (pieces: List<Piece>) {
  input = pieces.map(piece => piece.text).join("")
  lines = input.bytes.split_inclusive('\n')
  if lines.find_where(line => not line.has('\t')) is some(at) {
    expect parse(input) fails Refusal.missing_tab(number) and number == at + 1
  } else {
    expect parse(input).bytes() == input.bytes
  }
}

test "a new text can begin with any two bytes but UTF-16's, and have those later" {
  for start in 0..=0xffff {
    bytes = u16(start).be_bytes().list()
    if bytes.has('\n') { continue }
    input = if start is 0xfeff | 0xfffe {
      concat(["\t", bytes, "\n", bytes, "\t"])
    } else {
      bytes + ['\t']
    }

    expect parse_for_packing(input).bytes() == input
  }
}

expect parse_for_packing("\u{feff}Tea\tشاي").bytes() == "\u{feff}Tea\tشاي".bytes
expect parse_for_packing([0xff]) fails Refusal.missing_tab(1)
