// The model of one language: all that's needed to code its texts, one at a time.
import ./frequencies { Frequencies }
import ./predictor { Predictor, fallback, spelling }
import ./range { Damaged, Decoder, Encoder }
import ./source { Source }
import ./speller { Letter, bytes_of, letters_of }
import ./tokens
import ./vocabulary { Vocabulary, end_of_text, unknown }
import ./weights { Weights }

pub data Model { vocabulary: Vocabulary, frequencies: Frequencies, weights: Weights }

pub fn Model.put(self, edit encoder: Encoder) {
  @vocabulary.put(edit encoder)
  @frequencies.put(edit encoder)
  @weights.put(edit encoder)
}

// `source_symbol_count` is 0 for a language that's coded by itself.
pub fn Model.get(edit decoder: Decoder, source_symbol_count: Int) -> Model {
  vocabulary = Vocabulary.get(edit decoder)
  frequencies = Frequencies.get(edit decoder, vocabulary.symbol_count())
  weights = Weights.get(edit decoder, source_symbol_count, vocabulary.symbol_count())
  Model { vocabulary, frequencies, weights }
}

// The predictor is only scratch space, which is lent so that many texts can share it.
pub fn Model.put_text(
  self,
  edit encoder: Encoder,
  edit predictor: Predictor,
  source: Source,
  text: [u8],
) {
  predictor.start(source)
  for token in tokens.split(text) {
    guess = @put_symbol(edit encoder, edit predictor, source, source.symbol_of(token, @vocabulary))
    if guess == spelling { @vocabulary.speller.put(edit encoder, letters_of(token), 0) }
  }

  _ = @put_symbol(edit encoder, edit predictor, source, end_of_text)
}

pub fn Model.get_text(
  self,
  edit decoder: Decoder,
  source: Source,
  edit predictor: Predictor,
) -> List<u8> {
  // It makes no difference what the predictor was used for before.
  claim if succeeds {
    identical(@text_afresh(old decoder, source), some((result, decoder)))
  }

  claim if fails { @text_afresh(old decoder, source) is none }

  predictor.start(source)
  @get_tokens(edit decoder, edit predictor, source)
}

// What `get_text` does, with a predictor that has seen no other text.
pub fn Model.text_afresh(self, take decoder: Decoder, source: Source) -> (List<u8>, Decoder)? {
  var predictor = Predictor()
  predictor.start(source)
  text = @get_tokens(edit decoder, edit predictor, source) catch Damaged(_) { return none }
  (text, decoder)
}

fn Model.get_tokens(
  self,
  edit decoder: Decoder,
  edit predictor: Predictor,
  source: Source,
) -> List<u8> {
  var text = tokens.Joiner()
  loop {
    symbol = @get_symbol(edit decoder, edit predictor, source)
    if symbol == end_of_text { return text.finish() }
    if symbol == unknown {
      var letters = List<Letter>()
      @vocabulary.speller.get(edit decoder, edit letters)
      text.add(bytes_of(letters))
    } else if source.is_copy(symbol) {
      text.add(source.copy_of(symbol))
    } else {
      text.add(@vocabulary.word(symbol))
    }
  }
}

// Returns the guess that coded it.
fn Model.put_symbol(
  self,
  edit encoder: Encoder,
  edit predictor: Predictor,
  source: Source,
  symbol: Int,
) -> Int {
  predictor.predict(@weights, source)
  guess = predictor.guess_for(source, symbol)
  encoder.put_choice(predictor.ends, guess)
  if guess == fallback { @frequencies.put_symbol(edit encoder, symbol) }
  predictor.advance(source, guess, symbol)
  guess
}

fn Model.get_symbol(self, edit decoder: Decoder, edit predictor: Predictor, source: Source) -> Int {
  predictor.predict(@weights, source)
  guess = decoder.choice(predictor.ends)
  symbol = if guess == fallback {
    @frequencies.get_symbol(edit decoder)
  } else {
    predictor.guesses[guess].symbol
  }

  predictor.advance(source, guess, symbol)
  symbol
}
