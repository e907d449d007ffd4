// The model of one language: all that's needed to code its texts, one at a time.
part proofs/model

import ./formats { Format }
import ./frequencies { Frequencies }
import ./predictor { Predictor, fallback, spelling }
import ./range { Damaged, Decoder, Encoder, Script, Step, choice_step }
import ./source { Source }
import ./speller { Letter, bytes_of, letters_of }
import ./tokens
import ./vocabulary { Vocabulary, end_of_text, unknown }
import ./weights { Weights }

pub data Model { vocabulary: Vocabulary, frequencies: Frequencies, weights: Weights }
  where frequencies.symbol_count() == vocabulary.symbol_count()

pub fn Model.put(self, edit encoder: Encoder) {
  @vocabulary.put(edit encoder)
  @frequencies.put(edit encoder)
  @weights.put(edit encoder)
}

// `source_symbol_count` is 0 for a language that's coded by itself.
pub fn Model.get(edit decoder: Decoder, source_symbol_count: Int) -> Model {
  vocabulary = Vocabulary.get(edit decoder)
  frequencies = Frequencies.get(edit decoder, vocabulary.symbol_count())
  weights = Weights.get(edit decoder, source_symbol_count, vocabulary.symbol_count())
  Model { vocabulary, frequencies, weights }
}

// The predictor is only scratch space, which is lent so that many texts can share it.
pub fn Model.put_text(
  self,
  edit encoder: Encoder,
  edit predictor: Predictor,
  source: Source,
  text: [u8],
  format: Format,
) {
  proved require source.is_for(@vocabulary)
  claim encoder.steps == old encoder.steps + @text_steps(source, text, format)
  claim @can_code(source, text, format)

  predictor.start(source)
  @put_tokens(edit encoder, edit predictor, source, tokens.split(text, format))
}

pub fn Model.get_text(
  self,
  edit decoder: Decoder,
  source: Source,
  edit predictor: Predictor,
) -> List<u8> {
  // It makes no difference what the predictor was used for before.
  claim if succeeds {
    identical(@text_afresh(old decoder, source), some((result, decoder)))
  }

  claim if fails { @text_afresh(old decoder, source) is none }

  // It reads whatever `put_text` wrote.
  claim every script: Script {
    every text: List<u8> {
      every format: Format {
        if @reads((old decoder).ahead(script), source, text, format) {
          succeeds
            and result == text
            and (old decoder).ahead(script)
              == @text_steps(source, text, format) + decoder.ahead(script)
        }
      }
    }
  }

  predictor.start(source)
  @get_tokens(edit decoder, edit predictor, source)
}

// What `get_text` does, with a predictor that has seen no other text.
pub fn Model.text_afresh(self, take decoder: Decoder, source: Source) -> (List<u8>, Decoder)? {
  var predictor = Predictor()
  predictor.start(source)
  text = @get_tokens(edit decoder, edit predictor, source) catch Damaged(_) { return none }
  (text, decoder)
}

fn Model.put_tokens(
  self,
  edit encoder: Encoder,
  edit predictor: Predictor,
  source: Source,
  all: [[u8]],
) {
  claim encoder.steps == old encoder.steps + @steps_from(old predictor, source, all)
  claim @can_code_from(old predictor, source, all)

  for at, token in all {
    // What has been written and what's left to write always make up the whole text.
    invariant encoder.steps + @steps_from(predictor, source, all[at..])
      == old encoder.steps + @steps_from(old predictor, source, all)

    @put_token(edit encoder, edit predictor, source, token)
  }

  @put_token(edit encoder, edit predictor, source, none)
}

fn Model.get_tokens(
  self,
  edit decoder: Decoder,
  edit predictor: Predictor,
  source: Source,
) -> List<u8> {
  claim every script: Script {
    every all: List<[u8]> {
      if @reads_from((old decoder).ahead(script), old predictor, source, all) {
        succeeds
          and result == tokens.joined(all)
          and (old decoder).ahead(script)
            == @steps_from(old predictor, source, all) + decoder.ahead(script)
      }
    }
  }

  var text = tokens.Joiner()
  loop {
    spec done = text.tokens.size

    invariant every script: Script {
      every all: List<[u8]> {
        if @reads_from((old decoder).ahead(script), old predictor, source, all) {
          done <= all.size
            and text.tokens == all[..done]
            and @reads_from(decoder.ahead(script), predictor, source, all[done..])
            and decoder.ahead(script)[@steps_from(predictor, source, all[done..]).size..]
              == (old decoder).ahead(script)[@steps_from(old predictor, source, all).size..]
        }
      }
    }

    if not @get_token(edit decoder, edit predictor, source, edit text) { return text.finish() }
  }
}

// Writes a token, or the end of the text for none.
fn Model.put_token(
  self,
  edit encoder: Encoder,
  edit predictor: Predictor,
  source: Source,
  token: [u8]?,
) {
  claim @coding(old predictor, source, token) is some(coding)
    and encoder.steps == old encoder.steps + @steps_for(coding)
    and identical(predictor, coding.next)

  symbol = @symbol_of(source, token)
  predictor.predict(@weights, source)
  guess = predictor.guess_for(source, symbol)
  encoder.put_choice(predictor.ends, guess)
  if guess == fallback { @frequencies.put_symbol(edit encoder, symbol) }
  if guess == spelling and token is some(bytes) {
    @vocabulary.speller.put(edit encoder, letters_of(bytes), 0)
  }

  predictor.advance(source, guess, if guess == spelling { unknown } else { symbol })
}

// Adds the next token to the text, or returns false at its end.
fn Model.get_token(
  self,
  edit decoder: Decoder,
  edit predictor: Predictor,
  source: Source,
  edit text: tokens.Joiner,
) -> Bool {
  claim every script: Script {
    every token: [u8]? {
      if source.is_for(@vocabulary)
          and @coding(old predictor, source, token) is some(coding)
          and @steps_for(coding).is_prefix_of((old decoder).ahead(script)) {
        succeeds
          and result == (token is not none)
          and text.tokens == old text.tokens + (if token is some(bytes) { [bytes] } else { [] })
          and identical(predictor, coding.next)
          and (old decoder).ahead(script) == @steps_for(coding) + decoder.ahead(script)
      }
    }
  }

  predictor.predict(@weights, source)
  guess = decoder.choice(predictor.ends)
  symbol = if guess == fallback {
    @frequencies.get_symbol(edit decoder)
  } else {
    predictor.guesses[guess].symbol
  }

  predictor.advance(source, guess, symbol)
  if symbol == end_of_text { return false }
  if symbol == unknown {
    var letters = List<Letter>()
    @vocabulary.speller.get(edit decoder, edit letters)
    text.add(bytes_of(letters))
  } else {
    text.add(@token_of(source, symbol))
  }

  true
}

fn Model.symbol_of(self, source: Source, token: [u8]?) -> Int {
  claim result >= 0 and (result == end_of_text) == (token is none)
  claim if source.is_for(@vocabulary) and result > unknown { token == @token_of(source, result) }

  if token is some(bytes) { source.symbol_of(bytes, @vocabulary) } else { end_of_text }
}

fn Model.token_of(self, source: Source, symbol: Int) -> [u8] {
  if source.is_copy(symbol) { source.copy_of(symbol) } else { @vocabulary.word(symbol) }
}
