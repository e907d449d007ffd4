// Guesses a text's next token. The writer, the reader and the trainer all step through a text with
// this one piece of code, which uses only integers, so they always agree on the odds.
//
// A guess's score is the sum of the weights that speak for it, and its chance is in proportion to
// two to the power of that score.
import ./hints { one_bit }
import ./vocabulary { end_of_text, unknown }
import ./weights { Feature, Weights }

// The first three guesses are always there. The first two are numbered like their symbols, and the
// third says that the token is a known word that no other guess names.
pub const ending = 0
pub const spelling = 1
pub const fallback = 2

pub data Guess {
  symbol: Int,
  score: Int,
  follow: u32? = none,  // the hint from the token before
  features: [u16; 3] = [0; 3],
}

pub type Predictor {
  pub readonly guesses: List<Guess>,
  pub readonly ends: List<Int>,  // the running totals of the guesses' odds
  previous: Int,
  length: Int,
}

pub fn Predictor.new() -> Predictor {
  Predictor { guesses: [], ends: [], previous: end_of_text, length: 0 }
}

pub fn Predictor.start(edit self) {
  @previous = end_of_text
  @length = 0
}

// Fills `guesses` and `ends` for the next token.
pub fn Predictor.predict(edit self, weights: Weights) {
  @guesses.clear()
  @add_standing(weights, end_of_text, [Feature.ending.slot(@length), 0, 0])
  @add_standing(weights, unknown, [Feature.spelling.slot(0), 0, 0])
  @add_standing(weights, unknown, [0, 0, 0])
  @add_follows(weights)
  @total_odds()
}

// Returns the guess that codes a symbol.
pub fn Predictor.guess_for(self, symbol: Int) -> Int {
  @guesses.find_where(guess => guess.symbol == symbol) else fallback
}

// Moves past a token.
pub fn Predictor.advance(edit self, symbol: Int) {
  @previous = symbol
  @length += 1
}

fn Predictor.add_standing(edit self, weights: Weights, symbol: Int, features: [u16; 3]) {
  @guesses.push(Guess { symbol, score: score_of(weights, features), features })
}

fn Predictor.add_follows(edit self, weights: Weights) {
  (start, end) = weights.follows.row(@previous)
  for at in start..end {
    hint = weights.follows.all[at]
    if hint.symbol <= unknown {
      @guesses[hint.symbol].score += hint.weight
      @guesses[hint.symbol].follow = u32(at)
    } else {
      @guesses.push(Guess { symbol: hint.symbol, score: hint.weight, follow: u32(at) })
    }
  }
}

fn Predictor.total_odds(edit self) {
  var best = @guesses[0].score, total = 0
  for guess in @guesses { best = max(best, guess.score) }
  @ends.clear()
  for guess in @guesses {
    total += odds_at(best - guess.score)
    @ends.push(total)
  }
}

fn score_of(weights: Weights, features: [u16; 3]) -> Int {
  features.sum(slot => Int(weights.features[slot]))
}

// The best guess has odds of about 2^16, and one that trails it has less, but never 0.
fn odds_at(shortfall: Int) -> Int {
  require shortfall >= 0

  bits = shortfall / one_bit
  if bits > 16 { return 1 }
  (falling_odds[shortfall % one_bit / (one_bit / 16)] >> bits) + 1
}

// 2^(16 - i/16)
const falling_odds: [Int; 16] = [
  65536, 62757, 60097, 57549, 55109, 52773, 50535, 48393,
  46341, 44376, 42495, 40693, 38968, 37316, 35734, 34219,
]
