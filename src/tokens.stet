// Cuts a text into tokens, and joins them again. Any bytes will do, even ones that aren't UTF-8.
//
// A run is an Arabic word with its vowel marks, a word or number in any other script, or the gap
// between two words. The commonest gap, a single space, is left out. So where two words touch, as
// in "وWiFi", an empty gap stands between them.
//
// Each run is a token, unless it has digits. Those are cut from the letters beside them, and into
// the groups that commas would make. So "1250ml" and "1,250 ml" differ only in their gaps, and the
// number in either can be copied from the other.
import ./formats { Format }

const group_size = 3

pub type Kind = arabic | other_word | gap

// Cuts a text as this format does. A reader joins tokens the same way in every format.
pub fn split(text: [u8], format: Format) -> List<[u8]> {
  claim joined(result) == text

  all = runs(text)
  var tokens = List<[u8]>()
  for at, run in all {
    invariant joins_like(tokens, all[..at])

    tokens.append(of_run(run, format))
  }

  tokens
}

pub fn runs(text: [u8]) -> List<[u8]> {
  claim joined(result) == text
  claim every run in result {
    if is_word(run) { has_no_gap(run) }
  }

  var tokens = List<[u8]>(), start = 0, follows_word = false
  while start < text.size {
    // A space that was left out is put back only once the next word comes.
    spec owes_space = ends_with_word(tokens) and not follows_word

    invariant joined(tokens) + (if owes_space { [' '] } else { [] }) == text[..start]
    invariant if follows_word { ends_with_word(tokens) }
    invariant if owes_space { start < text.size and char_at(text, start).0 != :gap }

    (kind, end) = run_at(text, start)
    token = text[start..end]
    if follows_word and kind != :gap { tokens.push(token[..0]) }
    is_implied = follows_word and token == " ".bytes and end < text.size
    if not is_implied { tokens.push(token) }
    follows_word = kind != :gap
    start = end
  }

  tokens
}

// A run's tokens: its letters and its groups of digits, with an empty gap between each two.
pub fn of_run(run: [u8], format: Format) -> List<[u8]> {
  claim every before: List<[u8]> {
    if has_no_gap(run) or not is_word(run) { joins_like(before + result, before + [run]) }
  }

  if format == :ppk1 or kind_of(run) != :other_word { return [run] }

  var tokens = List<[u8]>(), start = 0, at = 0, digits_left = 0, follows_digit = false
  while at < run.size {
    invariant if has_no_gap(run) { has_no_gap(run[at..]) and is_word(run[start..]) }
    invariant if start == 0 and at > 0 { is_word(run[..at]) }
    invariant if start == 0 { tokens == [] } else { tokens.last() == run[..0] }
    invariant every before: List<[u8]> {
      if start > 0 {
        joined(before + tokens) + run[start..] == joined(before + [run])
      }
    }

    if digits_left == 0 { digits_left = count_digits(run[at..]) }
    is_digit = digits_left > 0
    if at > 0 and (is_digit != follows_digit or (is_digit and digits_left % group_size == 0)) {
      tokens.push(run[start..at])
      tokens.push(run[..0])
      start = at
    }

    if is_digit { digits_left -= 1 }
    follows_digit = is_digit
    at += char_at(run, at).1
  }

  tokens.push(run[start..])
  tokens
}

// How many ASCII or Arabic-Indic digits a text starts with.
fn count_digits(text: [u8]) -> Int {
  var count = 0, at = 0
  while text.decode_char(at) is some((char, size)) and Int(char) is 0x30..=0x39 | 0x660..=0x669 {
    count += 1
    at += size
  }

  count
}

// The tokens in a row, with a space between each two words.
pub spec fn joined(tokens: [[u8]]) -> [u8] {
  last = tokens.last() else return []
  before = tokens[..tokens.size - 1]
  joined(before) + (if ends_with_word(before) and is_word(last) { [' '] } else { [] }) + last
}

// Whether two rows of tokens give the same text, whatever is added to them.
spec fn joins_like(tokens: [[u8]], others: [[u8]]) -> Bool {
  joined(tokens) == joined(others) and ends_with_word(tokens) == ends_with_word(others)
}

spec fn has_no_gap(text: [u8]) -> Bool {
  decreases text.size

  text.is_empty() or (is_word(text) and has_no_gap(text[char_at(text, 0).1..]))
}

spec fn ends_with_word(tokens: [[u8]]) -> Bool { tokens.last() is some(last) and is_word(last) }

spec fn is_word(token: [u8]) -> Bool { token.size <= Size.max_items() and kind_of(token) != :gap }

// Joining undoes splitting, for any bytes.
pub proof fn reads_back(text: [u8], format: Format) { claim join(split(text, format)) == text }

pub type Joiner {
  text: List<u8>,
  follows_word: Bool,
  pub readonly tokens: ProofOnly<List<List<u8>>>,
}
  claim @text == joined(@tokens) and @follows_word == ends_with_word(@tokens)

pub fn Joiner.new() -> Joiner {
  claim result.tokens == []

  Joiner { text: [], follows_word: false, tokens: proof_only([]) }
}

pub fn Joiner.add(edit self, token: [u8]) {
  claim @tokens == old @tokens + [token]

  @tokens = proof_only(@tokens + [token])
  adds_word = kind_of(token) != :gap
  if @follows_word and adds_word { @text.push(' ') }
  @text.extend(token)
  @follows_word = adds_word
}

pub fn Joiner.finish(take self) -> List<u8> {
  claim result == joined(old @tokens)

  @text
}

fn join(tokens: [[u8]]) -> List<u8> {
  claim result == joined(tokens)

  var joiner = Joiner()
  for at, token in tokens {
    invariant joiner.tokens == tokens[..at]

    joiner.add(token)
  }

  joiner.finish()
}

pub fn kind_of(token: [u8]) -> Kind {
  if token.is_empty() { :gap } else { char_at(token, 0).0 }
}

// Returns the kind of the character at `start`, and where the run of that kind ends.
fn run_at(text: [u8], start: Int) -> (Kind, Int) {
  require 0 <= start < text.size
  claim start < result.1 <= text.size
  claim result.0 == char_at(text, start).0 and result.0 == kind_of(text[start..result.1])
  claim result.1 == text.size or char_at(text, result.1).0 != result.0
  claim result.0 == :gap or has_no_gap(text[start..result.1])

  (kind, first_size) = char_at(text, start)
  var end = start + first_size
  while end < text.size {
    invariant every stop in end..=text.size {
      if kind != :gap and has_no_gap(text[end..stop]) { has_no_gap(text[start..stop]) }
    }

    (next_kind, size) = char_at(text, end)
    if next_kind != kind { break }
    end += size
  }

  (kind, end)
}

fn char_at(text: [u8], at: Int) -> (Kind, Int) {
  (char, size) = text.decode_char(at) else return (:gap, 1)
  (kind_of_code(Int(char)), size)
}

// A reader puts spaces back by these kinds, so changing one changes the text of files already
// packed.
table kind_of_code(code: Int) -> Kind {
  0x30..=0x39 or 0x41..=0x5a or 0x61..=0x7a => :other_word  // ASCII digits and letters
  0..=0xbf or 0xd7 or 0xf7                  => :gap         // the rest of ASCII, and Latin signs
  0x660..=0x669                             => :other_word  // Arabic-Indic digits
  0x600..=0x60f or 0x61b..=0x61f            => :gap         // Arabic commas, and the letter mark
  0x66a..=0x66d or 0x6d4                    => :gap         // Arabic percent and decimal signs
  0x610..=0x6ff or 0xfb50..=0xfefc          => :arabic
  0x2000..=0x2bff or 0xfeff                 => :gap  // direction marks, dashes and signs
  else                                      => :other_word
}
