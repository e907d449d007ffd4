// Cuts a text into tokens, and joins them again. Any bytes will do, even ones that aren't UTF-8.
//
// A token is an Arabic word with its vowel marks, a word or number in any other script, or the gap
// between two words. The commonest gap, a single space, is left out. So where two words touch, as
// in "وWiFi", an empty token stands between them.

pub type Kind = arabic | other_word | gap

pub fn split(text: [u8]) -> List<[u8]> {
  claim joined(result) == text

  var tokens = List<[u8]>(), start = 0, follows_word = false
  while start < text.size {
    // A space that was left out is put back only once the next word comes.
    spec owes_space = ends_with_word(tokens) and not follows_word

    invariant joined(tokens) + (if owes_space { [' '] } else { [] }) == text[..start]
    invariant if follows_word { ends_with_word(tokens) }
    invariant if owes_space { start < text.size and char_at(text, start).0 != :gap }

    (kind, end) = run_at(text, start)
    token = text[start..end]
    if follows_word and kind != :gap { tokens.push(token[..0]) }
    is_implied = follows_word and token == " ".bytes and end < text.size
    if not is_implied { tokens.push(token) }
    follows_word = kind != :gap
    start = end
  }

  tokens
}

// The tokens in a row, with a space between each two words.
pub spec fn joined(tokens: [[u8]]) -> [u8] {
  last = tokens.last() else return []
  before = tokens[..tokens.size - 1]
  joined(before) + (if ends_with_word(before) and is_word(last) { [' '] } else { [] }) + last
}

spec fn ends_with_word(tokens: [[u8]]) -> Bool { tokens.last() is some(last) and is_word(last) }

spec fn is_word(token: [u8]) -> Bool { token.size <= Size.max_items() and kind_of(token) != :gap }

// Joining undoes splitting, for any bytes.
pub proof fn reads_back(text: [u8]) { claim join(split(text)) == text }

pub type Joiner {
  text: List<u8>,
  follows_word: Bool,
  pub readonly tokens: ProofOnly<List<List<u8>>>,
}
  claim @text == joined(@tokens) and @follows_word == ends_with_word(@tokens)

pub fn Joiner.new() -> Joiner {
  claim result.tokens == []

  Joiner { text: [], follows_word: false, tokens: proof_only([]) }
}

pub fn Joiner.add(edit self, token: [u8]) {
  claim @tokens == old @tokens + [token]

  @tokens = proof_only(@tokens + [token])
  adds_word = kind_of(token) != :gap
  if @follows_word and adds_word { @text.push(' ') }
  @text.extend(token)
  @follows_word = adds_word
}

pub fn Joiner.finish(take self) -> List<u8> {
  claim result == joined(old @tokens)

  @text
}

fn join(tokens: [[u8]]) -> List<u8> {
  claim result == joined(tokens)

  var joiner = Joiner()
  for at, token in tokens {
    invariant joiner.tokens == tokens[..at]

    joiner.add(token)
  }

  joiner.finish()
}

pub fn kind_of(token: [u8]) -> Kind {
  if token.is_empty() { :gap } else { char_at(token, 0).0 }
}

// Returns the kind of the character at `start`, and where the run of that kind ends.
fn run_at(text: [u8], start: Int) -> (Kind, Int) {
  require 0 <= start < text.size
  claim start < result.1 <= text.size
  claim result.0 == char_at(text, start).0 and result.0 == kind_of(text[start..result.1])
  claim result.1 == text.size or char_at(text, result.1).0 != result.0

  (kind, first_size) = char_at(text, start)
  var end = start + first_size
  while end < text.size {
    (next_kind, size) = char_at(text, end)
    if next_kind != kind { break }
    end += size
  }

  (kind, end)
}

fn char_at(text: [u8], at: Int) -> (Kind, Int) {
  (char, size) = text.decode_char(at) else return (:gap, 1)
  (kind_of_code(Int(char)), size)
}

// A reader puts spaces back by these kinds, so changing one changes the text of files already
// packed.
table kind_of_code(code: Int) -> Kind {
  0x30..=0x39 or 0x41..=0x5a or 0x61..=0x7a => :other_word  // ASCII digits and letters
  0..=0xbf or 0xd7 or 0xf7                  => :gap         // the rest of ASCII, and Latin signs
  0x660..=0x669                             => :other_word  // Arabic-Indic digits
  0x600..=0x60f or 0x61b..=0x61f            => :gap         // Arabic commas, and the letter mark
  0x66a..=0x66d or 0x6d4                    => :gap         // Arabic percent and decimal signs
  0x610..=0x6ff or 0xfb50..=0xfefc          => :arabic
  0x2000..=0x2bff or 0xfeff                 => :gap  // direction marks, dashes and signs
  else                                      => :other_word
}
