// The tokens of one language that a model knows by number. Any other has to be spelled out.
import ./numbers { Series }
import ./range { Damaged, Decoder, Encoder }
import ./speller { Letter, Speller, bytes_of, letters_of }

// A symbol is one of these two, or a word's place in the vocabulary plus `first_word`.
pub const end_of_text = 0
pub const unknown = 1
pub const first_word = 2

// The speller learns from the words themselves, so it takes no room in the file.
pub type Vocabulary { symbols: Map<List<u8>, Int>, pub readonly speller: Speller }
  claim every at, entry in @symbols.entry_list() { entry.value == first_word + at }

pub fn Vocabulary.of(take words: List<List<u8>>) -> Vocabulary {
  words.sort()
  var symbols = Map<List<u8>, Int>()
  for word in words { _ = symbols.get_or_insert(word, first_word + symbols.size) }
  Vocabulary { symbols, speller: Speller.of(words) }
}

pub fn Vocabulary.symbol_count(self) -> Int { first_word + @symbols.size }

pub fn Vocabulary.symbol_of(self, token: [u8]) -> Int { @symbols.get(token) else unknown }

pub fn Vocabulary.word(self, symbol: Int) -> [u8] { @symbols.key_at(symbol - first_word) }

// Each word is written as how many letters it shares with the one before, and then the rest.
pub fn Vocabulary.put(self, edit encoder: Encoder) {
  var text_size = 0
  for word, _ in @symbols { text_size += word.size }
  var sizes = Series(), shared_sizes = Series(), speller = Speller(text_size)
  sizes.put(edit encoder, @symbols.size)
  sizes.put(edit encoder, text_size)

  var previous = List<Letter>()
  for word, _ in @symbols {
    letters = letters_of(word)
    shared = letters.common_prefix(previous).size
    shared_sizes.put(edit encoder, shared)
    speller.put(edit encoder, letters, shared)
    speller.learn(letters, shared)
    previous = letters
  }
}

pub fn Vocabulary.get(edit decoder: Decoder) -> Vocabulary {
  var sizes = Series(), shared_sizes = Series()
  count = sizes.get(edit decoder)
  var speller = Speller(sizes.get(edit decoder))

  var words = List<List<u8>>(), letters = List<Letter>()
  for _ in 0..count {
    shared = shared_sizes.get(edit decoder)
    if shared > letters.size { fail Damaged {} }
    letters.truncate(shared)
    speller.get(edit decoder, edit letters)
    speller.learn(letters, shared)
    word = bytes_of(letters)
    if words.last() is some(previous) and not previous.less(word) { fail Damaged {} }
    words.push(word)
  }

  Vocabulary.of(words)
}
