// The model of one language: all that's needed to code its texts, one at a time.
import ./frequencies { Frequencies }
import ./range { Decoder, Encoder }
import ./speller { Letter, bytes_of, letters_of }
import ./tokens
import ./vocabulary { Vocabulary, end_of_text, unknown }

pub data Model { vocabulary: Vocabulary, frequencies: Frequencies }

pub fn Model.put(self, edit encoder: Encoder) {
  @vocabulary.put(edit encoder)
  @frequencies.put(edit encoder)
}

pub fn Model.get(edit decoder: Decoder) -> Model {
  vocabulary = Vocabulary.get(edit decoder)
  frequencies = Frequencies.get(edit decoder, vocabulary.symbol_count())
  Model { vocabulary, frequencies }
}

pub fn Model.put_text(self, edit encoder: Encoder, text: [u8]) {
  for token in tokens.split(text) {
    symbol = @vocabulary.symbol_of(token)
    @frequencies.put_symbol(edit encoder, symbol)
    if symbol == unknown { @vocabulary.speller.put(edit encoder, letters_of(token), 0) }
  }

  @frequencies.put_symbol(edit encoder, end_of_text)
}

pub fn Model.get_text(self, edit decoder: Decoder) -> List<u8> {
  var text = tokens.Joiner()
  loop {
    symbol = @frequencies.get_symbol(edit decoder)
    if symbol == end_of_text { return text.finish() }
    if symbol == unknown {
      var letters = List<Letter>()
      @vocabulary.speller.get(edit decoder, edit letters)
      text.add(bytes_of(letters))
    } else {
      text.add(@vocabulary.word(symbol))
    }
  }
}
