import ./hints { Hint, Hints }
import ./weights { slot_count }

const tea = 2
const milk = 3

fn weights_with(take follows: List<Hint>) -> Weights {
  Weights { features: List.filled(slot_count, 0), follows: Hints.of(follows, 4) }
}

test "the token before adds its guesses, and each bit of weight doubles the odds" {
  weights = weights_with([
    Hint { cue: tea, symbol: milk, weight: 2 * one_bit },
    Hint { cue: tea, symbol: end_of_text, weight: one_bit },
  ])
  var predictor = Predictor()
  predictor.predict(weights)
  expect predictor.guess_for(milk) == fallback

  predictor.advance(tea)
  predictor.predict(weights)
  expect [end_of_text, unknown, tea, milk].map(symbol => predictor.guess_for(symbol))
    == [ending, spelling, fallback, 3]
  expect predictor.ends == [32769, 49154, 65539, 131076]
}

test "odds follow the power of two, and never reach zero" (shortfall: u32) {
  exact = 65536.0 * (0.5).pow(F64(shortfall) / F64(one_bit))
  expect odds_at(shortfall) >= 1
  expect exact - 1.0 <= F64(odds_at(shortfall)) <= 1.045 * exact + 1.0
}
