import ./hints { Hint, Hints }
import ./vocabulary { Vocabulary }
import ./weights { slot_count }

const milk = 2
const tea = 3

fn drinks() -> Vocabulary { Vocabulary.of([copy "milk".bytes, copy "tea".bytes]) }

fn weights_with(take follows: List<Hint>) -> Weights {
  Weights {
    features: List.filled(slot_count, 0),
    follows: Hints.of(follows, 4),
    links: Hints.of([], 4),
  }
}

test "the token before adds its guesses, and each bit of weight doubles the odds" {
  weights = weights_with([
    Hint { cue: tea, symbol: milk, weight: 2 * one_bit },
    Hint { cue: tea, symbol: end_of_text, weight: one_bit },
  ])
  source = Source.empty(drinks())
  var predictor = Predictor()
  predictor.start(source)
  predictor.predict(weights, source)
  expect predictor.guess_for(source, milk) == fallback

  predictor.advance(source, fallback, tea)
  predictor.predict(weights, source)
  expect [end_of_text, unknown, tea, milk].map(symbol => predictor.guess_for(source, symbol))
    == [ending, spelling, fallback, 3]
  expect predictor.ends == [32769, 49154, 65539, 131076]
}

test "odds follow the power of two, and never reach zero" (shortfall: u32) {
  exact = 65536.0 * (0.5).pow(F64(shortfall) / F64(one_bit))
  expect odds_at(shortfall) >= 1
  expect exact - 1.0 <= F64(odds_at(shortfall)) <= 1.045 * exact + 1.0
}

test "a word that's accounted for gives way to one that isn't" {
  var weights = weights_with([]), predictor = Predictor()
  for value in 0..Feature.revisit.values {
    weights.features[Feature.revisit.slot(value)] = -one_bit
  }

  source = Source.of("tea milk tea", drinks(), drinks())
  predictor.start(source)
  for position in [0, 2] {
    predictor.predict(weights, source)
    guess = predictor.guess_for(source, tea)
    expect predictor.guesses[guess].position == position
    predictor.advance(source, guess, tea)
  }
}
