// The model of one language: all that's needed to code its texts, one at a time.
import ./frequencies { Frequencies }
import ./predictor { Predictor, fallback }
import ./range { Decoder, Encoder }
import ./speller { Letter, bytes_of, letters_of }
import ./tokens
import ./vocabulary { Vocabulary, end_of_text, unknown }
import ./weights { Weights }

pub data Model { vocabulary: Vocabulary, frequencies: Frequencies, weights: Weights }

pub fn Model.put(self, edit encoder: Encoder) {
  @vocabulary.put(edit encoder)
  @frequencies.put(edit encoder)
  @weights.put(edit encoder)
}

pub fn Model.get(edit decoder: Decoder) -> Model {
  vocabulary = Vocabulary.get(edit decoder)
  frequencies = Frequencies.get(edit decoder, vocabulary.symbol_count())
  weights = Weights.get(edit decoder, vocabulary.symbol_count())
  Model { vocabulary, frequencies, weights }
}

// The predictor is only scratch space, which is lent so that many texts can share it.
pub fn Model.put_text(self, edit encoder: Encoder, edit predictor: Predictor, text: [u8]) {
  predictor.start()
  for token in tokens.split(text) {
    symbol = @vocabulary.symbol_of(token)
    @put_symbol(edit encoder, edit predictor, symbol)
    if symbol == unknown { @vocabulary.speller.put(edit encoder, letters_of(token), 0) }
  }

  @put_symbol(edit encoder, edit predictor, end_of_text)
}

pub fn Model.get_text(self, edit decoder: Decoder, edit predictor: Predictor) -> List<u8> {
  var text = tokens.Joiner()
  predictor.start()
  loop {
    symbol = @get_symbol(edit decoder, edit predictor)
    if symbol == end_of_text { return text.finish() }
    if symbol == unknown {
      var letters = List<Letter>()
      @vocabulary.speller.get(edit decoder, edit letters)
      text.add(bytes_of(letters))
    } else {
      text.add(@vocabulary.word(symbol))
    }
  }
}

fn Model.put_symbol(self, edit encoder: Encoder, edit predictor: Predictor, symbol: Int) {
  predictor.predict(@weights)
  guess = predictor.guess_for(symbol)
  encoder.put_choice(predictor.ends, guess)
  if guess == fallback { @frequencies.put_symbol(edit encoder, symbol) }
  predictor.advance(symbol)
}

fn Model.get_symbol(self, edit decoder: Decoder, edit predictor: Predictor) -> Int {
  predictor.predict(@weights)
  guess = decoder.choice(predictor.ends)
  symbol = if guess == fallback {
    @frequencies.get_symbol(edit decoder)
  } else {
    predictor.guesses[guess].symbol
  }

  predictor.advance(symbol)
  symbol
}
