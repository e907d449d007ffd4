// The plain file of pairs. Each line has an English text, a tab and an Arabic text.
//
// Only line feeds and each line's first tab have a meaning. A carriage return, a byte-order mark or
// a later tab is part of a text, and so comes back like any other byte.

pub data Pair { english: List<u8>, arabic: List<u8> }

pub data Corpus { pairs: List<Pair>, ends_with_newline: Bool }

pub data MissingTab { line_number: Int }

pub fn parse(input: [u8]) -> Corpus {
  var pairs = List<Pair>(), rest = input
  while not rest.is_empty() {
    (line, after) = rest.cut('\n')
    (english, some(arabic)) = line.cut('\t') else fail MissingTab { line_number: pairs.size + 1 }
    pairs.push(Pair { english, arabic })
    rest = after else break
  }

  Corpus { pairs, ends_with_newline: input.ends_with("\n") }
}

pub fn Corpus.bytes(self) -> List<u8> {
  var output = List<u8>()
  for at, pair in @pairs {
    output.extend(pair.english)
    output.push('\t')
    output.extend(pair.arabic)
    if at + 1 < @pairs.size or @ends_with_newline { output.push('\n') }
  }

  output
}
