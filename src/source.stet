// The text that was coded first, as the other language's model sees it.
import ./formats { Format }
import ./tokens
import ./vocabulary { Vocabulary, unknown }

// What a token's run looks like, which says a lot about whether a translation will keep it.
pub type Shape = number | code | capitalized | plain | arabic | gap

pub data SourceWord {
  symbol: Int,  // in the source's vocabulary
  shape: Shape,
  copied: Int,      // the target symbol for the same bytes
  converted: Int?,  // and for those with the other script's digits, if it has digits
}

// A copy that isn't in the target's vocabulary gets a symbol for this pair only, from `first_copy`
// up.
pub type Source { pub readonly words: List<SourceWord>, copies: Set<List<u8>>, first_copy: Int }
  claim @first_copy > unknown

// What the first language is coded from.
pub fn Source.empty(target: Vocabulary) -> Source {
  claim result.is_for(target)

  Source { words: [], copies: Set(), first_copy: target.symbol_count() }
}

pub fn Source.of(text: [u8], own: Vocabulary, target: Vocabulary, format: Format) -> Source {
  claim result.is_for(target)

  var source = Source.empty(target)
  for run in tokens.runs(text) {
    // The 7 in "QR7" tends to keep its script and a 7 by itself doesn't, so the shape is the run's.
    shape = shape_of(run)
    for token in tokens.of_run(run, format) {
      copied = source.add_copy(token, target)
      swapped = if shape is :number | :code { with_digits_swapped(token) } else { none }
      converted = swapped.map(bytes => source.add_copy(bytes, target))
      source.words.push(SourceWord { symbol: own.symbol_of(token), shape, copied, converted })
    }
  }

  source
}

pub spec fn Source.is_for(self, target: Vocabulary) -> Bool { @first_copy == target.symbol_count() }

// How many target symbols there are in this pair.
pub fn Source.symbol_count(self) -> Int { @first_copy + @copies.size }

pub fn Source.is_copy(self, symbol: Int) -> Bool { symbol >= @first_copy }

pub fn Source.copy_of(self, symbol: Int) -> [u8] { @copies.key_at(symbol - @first_copy) }

// A target token's symbol: its own, or else a copy's, or else `unknown`.
pub fn Source.symbol_of(self, token: [u8], target: Vocabulary) -> Int {
  symbol = target.symbol_of(token)
  if symbol == unknown and @copies.position(token) is some(at) { @first_copy + at } else { symbol }
}

fn Source.add_copy(edit self, token: [u8], target: Vocabulary) -> Int {
  symbol = target.symbol_of(token)
  if symbol != unknown { return symbol }
  _ = @copies.add(token)
  @symbol_of(token, target)
}

fn shape_of(token: [u8]) -> Shape {
  match tokens.kind_of(token) {
    :gap => :gap
    :arabic => :arabic
    :other_word if token[0].is_digit() or token[0] == arabic_lead => :number
    :other_word if token[1..].any(byte => byte is 'A'..='Z' | '0'..='9' | source.arabic_lead) =>
      :code
    :other_word if token[0] is 'A'..='Z' => :capitalized
    :other_word => :plain
  }
}

// The Arabic-Indic digits are the bytes D9 A0 to D9 A9.
const arabic_lead: u8 = 0xd9
const arabic_zero: u8 = 0xa0

// Turns 25 into ٢٥, and ٢٥ into 25. Returns none if there are no digits.
fn with_digits_swapped(token: [u8]) -> List<u8>? {
  var swapped = List<u8>(), at = 0
  while at < token.size {
    if token[at].is_digit() {
      swapped.extend([arabic_lead, arabic_zero + (token[at] - '0')])
    } else if token[at] == arabic_lead
        and token.get(at + 1) is some(tail)
        and arabic_zero <= tail <= arabic_zero + 9 {
      swapped.push('0' + (tail - arabic_zero))
      at += 1
    } else {
      swapped.push(token[at])
    }

    at += 1
  }

  if swapped == token { none } else { swapped }
}
