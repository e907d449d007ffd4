// What a Model writes for a text, as the steps of a range-coded stream. To a proof, a function here
// whose result is optional gives none if its calls panic, which `can_code` rules out.
part of model

pub spec fn Model.text_steps(self, source: Source, text: [u8], format: Format) -> List<Step> {
  (some(predictor), some(all)) = (started(source), known_tokens(text, format)) else return []
  @steps_from(predictor, source, all)
}

pub spec fn Model.can_code(self, source: Source, text: [u8], format: Format) -> Bool {
  source.is_for(@vocabulary)
    and started(source) is some(predictor)
    and known_tokens(text, format) is some(all)
    and @can_code_from(predictor, source, all)
}

// Whether these steps start with a text.
pub spec fn Model.reads(self, ahead: [Step], source: Source, text: [u8], format: Format) -> Bool {
  @can_code(source, text, format) and @text_steps(source, text, format).is_prefix_of(ahead)
}

fn started(source: Source) -> Predictor? {
  var predictor = Predictor()
  predictor.start(source)
  predictor
}

fn known_tokens(text: [u8], format: Format) -> List<[u8]>? { tokens.split(text, format) }

// ## The rest of a text's tokens, and its end

spec fn Model.steps_from(self, predictor: Predictor, source: Source, rest: [[u8]]) -> List<Step> {
  decreases rest.size

  coding = @coding(predictor, source, rest.first()) else return []
  @steps_for(coding)
    + if rest.is_empty() { [] } else { @steps_from(coding.next, source, rest[1..]) }
}

spec fn Model.can_code_from(self, predictor: Predictor, source: Source, rest: [[u8]]) -> Bool {
  decreases rest.size

  coding = @coding(predictor, source, rest.first()) else return false
  rest.is_empty() or @can_code_from(coding.next, source, rest[1..])
}

spec fn Model.reads_from(
  self,
  ahead: [Step],
  predictor: Predictor,
  source: Source,
  rest: [[u8]],
) -> Bool {
  source.is_for(@vocabulary)
    and @can_code_from(predictor, source, rest)
    and @steps_from(predictor, source, rest).is_prefix_of(ahead)
}

// ## One token, or the end

// The choices that code a token, and the predictor that they leave.
data Coding { guess: Int, symbol: Int, letters: List<Letter>, next: Predictor }

fn Model.coding(self, take predictor: Predictor, source: Source, token: [u8]?) -> Coding? {
  symbol = @symbol_of(source, token)
  predictor.predict(@weights, source)
  guess = predictor.guess_for(source, symbol)
  letters: List<Letter> = if guess == spelling and token is some(bytes) {
    letters_of(bytes)
  } else {
    []
  }

  predictor.advance(source, guess, if guess == spelling { unknown } else { symbol })
  Coding { guess, symbol, letters, next: predictor }
}

spec fn Model.steps_for(self, coding: Coding) -> List<Step> {
  [choice_step(coding.next.ends, coding.guess)]
    + if coding.guess == fallback {
      [@frequencies.step_for(coding.symbol)]
    } else if coding.guess == spelling {
      @vocabulary.speller.steps_from(coding.letters, 0)
    } else {
      []
    }
}
