// The plain file of pairs. Each line has an English text, a tab and an Arabic text.
//
// Only line feeds and each line's first tab have a meaning. A carriage return, UTF-8's byte-order
// mark or a later tab is part of a text, and so comes back like any other byte.

pub data Pair { english: List<u8>, arabic: List<u8> }

pub data Corpus { pairs: List<Pair>, ends_with_newline: Bool }

pub type Refusal = empty | utf16 | missing_tab(line_number: Int)

Refusal is Shown {
  fn text(self) -> LogLine {
    match self {
      :empty => "the text is empty"
      :utf16 => "the text is in UTF-16, so save it as UTF-8"
      :missing_tab(number) => "line {number} has no tab between its English and its Arabic"
    }
  }
}

// Reads a text that's about to be packed. A file that was packed earlier can hold any text that
// `parse` takes, so the claims about reading files go by that one.
pub fn parse_for_packing(input: [u8]) -> Corpus {
  claim if succeeds { parse(input) returns plain and result == plain }

  // A command that has failed leaves an empty text in a pipe.
  if input.is_empty() { fail Refusal.empty }
  if input is [0xff, 0xfe, ..] | [0xfe, 0xff, ..] { fail Refusal.utf16 }
  parse(input)
}

pub fn parse(input: [u8]) -> Corpus {
  // The pairs are the input's lines, in order, each cut at its first tab.
  claim if succeeds { result.pairs.map(line_of) == lines_of(input) }
  claim if succeeds {
    every pair in result.pairs { not pair.english.has('\t') }
  }

  claim if succeeds { result.file() == input }

  // Nothing is refused but a line with no tab.
  claim fails == any line in lines_of(input) { not line.has('\t') }

  var pairs = List<Pair>(), rest = input
  while not rest.is_empty() {
    invariant pairs.map(line_of) + lines_of(rest) == lines_of(input)
    invariant every pair in pairs { not pair.english.has('\t') }
    invariant pairs.flat_map(ended_line_of) + rest == input
    invariant pairs.is_empty() or input[input.size - rest.size - 1] == '\n'

    (line, after) = rest.cut('\n')
    (english, some(arabic)) = line.cut('\t') else fail Refusal.missing_tab(pairs.size + 1)
    pairs.push(Pair { english, arabic })
    rest = after else break
  }

  Corpus { pairs, ends_with_newline: input.ends_with("\n") }
}

pub fn Corpus.bytes(self) -> List<u8> {
  claim result == @file()

  var output = List<u8>()
  for at, pair in @pairs {
    invariant if at < @pairs.size {
      output == @pairs[..at].flat_map(ended_line_of)
    } else {
      output == @file()
    }

    output.extend(pair.english)
    output.push('\t')
    output.extend(pair.arabic)
    if at + 1 < @pairs.size or @ends_with_newline { output.push('\n') }
  }

  output
}

// Writing the pairs out gives back the file that they were read from.
pub proof fn reads_back(input: [u8]) {
  claim if parse(input) returns corpus { corpus.bytes() == input }
}

pub spec fn Corpus.file(self) -> [u8] {
  last = @pairs.last() else return []
  @pairs[..@pairs.size - 1].flat_map(ended_line_of)
    + if @ends_with_newline { ended_line_of(last) } else { line_of(last) }
}

spec fn line_of(pair: Pair) -> List<u8> { pair.english + ['\t'] + pair.arabic }

spec fn ended_line_of(pair: Pair) -> List<u8> { line_of(pair) + ['\n'] }

// A last line needs no line feed, and nothing after the last line feed isn't a line.
pub spec fn lines_of(input: [u8]) -> List<List<u8>> {
  decreases input.size

  if input.is_empty() { return [] }
  end = input.find('\n') else return [input]
  [input[..end]] + lines_of(input[end + 1..])
}

// The lines with these numbers, which count from 1, each with a line feed.
pub spec fn lines_numbered(input: [u8], numbers: [Int]) -> List<u8> {
  numbers.flat_map(number => (lines_of(input).get(number - 1) else []) + ['\n'])
}

// Writing out some of a file's pairs gives those lines.
pub proof fn some_lines(input: [u8], all: Corpus, numbers: [Int], chosen: Corpus) {
  require all.pairs.map(line_of) == lines_of(input)
  require chosen.ends_with_newline, chosen.pairs.size == numbers.size
  require every at, number in numbers { all.pairs.get(number - 1) == chosen.pairs[at] }
  claim chosen.file() == lines_numbered(input, numbers)

  prove every count in 0..=numbers.size {
    chosen.pairs[..count].flat_map(ended_line_of) == lines_numbered(input, numbers[..count])
  }
}
