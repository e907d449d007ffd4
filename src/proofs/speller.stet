// What a Speller writes, as the steps of a range-coded stream.
part of speller

// The steps for the letters at `from` and after, and for the word's end.
pub spec fn Speller.steps_from(self, word: [Letter], from: Int) -> List<Step> {
  require 0 <= from <= word.size
  decreases word.size - from

  contexts = known_contexts(word[..from]) else [0; orders]
  if from == word.size { return [@step(contexts, 0, false)] }
  [@step(contexts, 0, true)] + @letter_steps(contexts, word[from]) + @steps_from(word, from + 1)
}

// Whether these steps start with the rest of a word, of which some letters are known.
pub spec fn Speller.reads(self, ahead: [Step], known: [Letter], word: [Letter]) -> Bool {
  known.is_prefix_of(word) and @steps_from(word, known.size).is_prefix_of(ahead)
}

spec fn Speller.letter_steps(self, contexts: Contexts, letter: Letter) -> List<Step> {
  opaque

  claim result.size == letter_bits
  claim every at, step in result { step == @bit_step(contexts, letter, letter_bits - 1 - at) }

  range_list(0, letter_bits).map(at => @bit_step(contexts, letter, letter_bits - 1 - at))
}

spec fn Speller.bit_step(self, contexts: Contexts, letter: Letter, place: Int) -> Step {
  if not 0 <= place < letter_bits { return :bit(0, false) }
  @step(contexts, node_of(letter, place), bit_of(letter, place))
}

spec fn Speller.step(self, contexts: Contexts, node: Int, bit: Bool) -> Step {
  require 0 <= node < 1 << letter_bits

  :bit(@known_chance(contexts, node) else 0, bit)
}

// To a proof, these two are none if the call panics.
fn Speller.known_chance(self, contexts: Contexts, node: Int) -> Int? { @chance(contexts, node) }

fn known_contexts(letters: [Letter]) -> Contexts? { contexts_after(letters) }
