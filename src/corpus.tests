test "a line is cut at its first tab, and keeps everything else" {
  corpus = parse("\u{feff}Tea\tشاي\r\n\t\na\tb\tc")
  expect corpus.pairs.map(pair => (pair.english.utf8_lossy(), pair.arabic.utf8_lossy()))
    == [("\u{feff}Tea", "شاي\r"), ("", ""), ("a", "b\tc")]
  expect not corpus.ends_with_newline
}

expect parse("").pairs == []
expect Corpus { pairs: [], ends_with_newline: true }.bytes() == []
expect parse("a\tb\n\nc\td\n") fails MissingTab { line_number: 2 }
expect parse("a\tb\nc") fails MissingTab { line_number: 2 }

table Piece | text: Str {
  word      | "a"
  tab       | "\t"
  newline   | "\n"
  carriage  | "\r"
  whole     | "a\tb\n"
}

test "a file comes back whole, unless a line has no tab" (pieces: List<Piece>) {
  input = pieces.map(piece => piece.text).join("")
  lines = input.bytes.split_inclusive('\n')
  if lines.find_where(line => not line.has('\t')) is some(at) {
    expect parse(input) fails MissingTab(e) and e.line_number == at + 1
  } else {
    expect parse(input).bytes() == input.bytes
  }
}
