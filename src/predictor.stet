// Guesses a text's next token. The writer, the reader and the trainer all step through a text with
// this one piece of code, which uses only integers, so they always agree on the odds.
//
// A guess's score is the sum of the weights that speak for it, and its chance is in proportion to
// two to the power of that score.
import ./coverage { Coverage }
import ./hints { Hint, one_bit }
import ./range { is_rising }
import ./source { Source }
import ./vocabulary { end_of_text, unknown }
import ./weights { Feature, Weights }

// The first three guesses are always there. The first two are numbered like their symbols, and the
// third says that the token is a known word that no other guess names.
pub const ending = 0
pub const spelling = 1
pub const fallback = 2

// Slots of `Weights.features`, with 0 for none. A guess from the source has them in this order:
// agreement, place, skipping, and the kind of copy.
type Features = [u16; 4]

pub data Guess {
  symbol: Int,
  score: Int,
  features: Features,
  follow: u32? = none,    // the hint from the token before
  link: u32? = none,      // the hint from the source word
  position: Int? = none,  // the source word that it would account for
}

pub type Predictor {
  pub readonly guesses: List<Guess>,
  pub readonly ends: List<Int>,   // the running totals of the guesses' odds
  places: List<Int>,              // where each word's guess is, or 0 if it has none
  pub readonly lone_follow: u16,  // the slot of that feature, at this token
  previous: Int,
  coverage: Coverage,
}
  // Every guess has some odds.
  claim is_rising(@ends)
  // The first three guesses keep their symbols.
  claim every at, guess in @guesses { at > fallback or guess.symbol == min(at, unknown) }
  // No place is left over from an earlier token.
  claim every symbol, place in @places {
    place == 0 or (fallback < place < @guesses.size and @guesses[place].symbol == symbol)
  }
  claim every at, guess in @guesses { at <= fallback or unknown < guess.symbol < @places.size }

pub fn Predictor.new() -> Predictor {
  Predictor {
    guesses: [],
    ends: [],
    places: [],
    lone_follow: 0,
    previous: end_of_text,
    coverage: Coverage(),
  }
}

// It takes time for each symbol that the last text had more or fewer of, so keep a predictor for
// each language.
pub fn Predictor.start(edit self, source: Source) {
  // Nothing is left of the text before, so it can't affect this one.
  claim @is_new_for(source)

  @forget_guesses()
  @places.truncate(source.symbol_count())
  @places.grow_to(source.symbol_count(), 0)
  @lone_follow = 0
  @previous = end_of_text
  @coverage.start(source.words.size)
}

pub spec fn Predictor.is_new_for(self, source: Source) -> Bool {
  @guesses == []
    and @ends == []
    and @places.size == source.symbol_count()
    and (every place in @places { place == 0 })
    and @lone_follow == 0
    and @previous == end_of_text
    and @coverage.is_new_for(source.words.size)
}

// Fills `guesses` and `ends` for the next token.
pub fn Predictor.predict(edit self, weights: Weights, source: Source) {
  claim @ends.size == @guesses.size > fallback

  pending = @count_pending(weights, source)
  outlook = 4 * @upcoming(weights, source) + min(pending, 3)
  ending_features: Features = [
    Feature.ending.slot(@coverage.balance),
    Feature.ending_at.slot(source.words.size - @coverage.cursor),
    Feature.ending_pending.slot(pending),
    0,
  ]

  @forget_guesses()
  @add_standing(weights, end_of_text, ending_features)
  @add_standing(weights, unknown, [Feature.spelling.slot(outlook), 0, 0, 0])
  @add_standing(weights, unknown, [Feature.fallback.slot(outlook), 0, 0, 0])
  @lone_follow = Feature.lone_follow.slot(outlook)
  @add_follows(weights, @lone_follow)
  @add_from_source(weights, source)
  @total_odds()
}

// Returns the guess that codes a symbol. A copy that's out of reach has to be spelled.
pub fn Predictor.guess_for(self, source: Source, symbol: Int) -> Int {
  claim if @guesses.size > fallback and symbol >= 0 { @is_guess_for(source, result, symbol) }

  @place_of(symbol) else (if source.is_copy(symbol) { spelling } else { fallback })
}

// Whether a reader who is told this guess can go on to find the symbol.
pub spec fn Predictor.is_guess_for(self, source: Source, guess: Int, symbol: Int) -> Bool {
  0 <= guess < @guesses.size
    and if guess == fallback {
      symbol > unknown and not source.is_copy(symbol)
    } else if guess == spelling {
      @guesses[guess].symbol == unknown and (symbol == unknown or source.is_copy(symbol))
    } else {
      @guesses[guess].symbol == symbol and symbol != unknown
    }
}

// Moves past a token, given the guess that coded it.
pub fn Predictor.advance(edit self, source: Source, guess: Int, symbol: Int) {
  @previous = if source.is_copy(symbol) { unknown } else { symbol }
  if @guesses[guess].position is some(position) {
    @coverage.cover(position)
  } else {
    @coverage.stray()
  }
}

// Says whether the next uncovered source word is missing (0), has no links (1) or has some (2).
fn Predictor.upcoming(self, weights: Weights, source: Source) -> Int {
  position = @coverage.next_uncovered() else return 0
  if @is_pending(weights, source, position) { 2 } else { 1 }
}

// Whether a source word has a known translation, which hasn't come yet.
fn Predictor.is_pending(self, weights: Weights, source: Source, position: Int) -> Bool {
  not @coverage.is_covered[position] and weights.links.row_size(source.words[position].symbol) > 0
}

fn Predictor.count_pending(self, weights: Weights, source: Source) -> Int {
  (start, end) = @coverage.window()
  var count = 0
  for position in start..end { count += Int(@is_pending(weights, source, position)) }
  count
}

fn Predictor.place_of(self, symbol: Int) -> Int? {
  if symbol <= unknown { return symbol }
  place = @places[symbol]
  if place > 0 { place } else { none }
}

fn Predictor.forget_guesses(edit self) {
  claim never panics
  claim @guesses == [] and @ends == []

  for at, guess in @guesses {
    if at > fallback { @places[guess.symbol] = 0 }
  }

  @guesses.clear()
  @ends.clear()
}

fn Predictor.add(edit self, guess: Guess) {
  proved require @guesses.size > fallback and guess.symbol > unknown

  @places[guess.symbol] = @guesses.size
  @guesses.push(guess)
}

fn Predictor.add_standing(edit self, weights: Weights, symbol: Int, features: Features) {
  proved require @guesses.size <= fallback and symbol == min(@guesses.size, unknown)

  @guesses.push(Guess { symbol, score: score_of(weights, features), features })
}

fn Predictor.add_follows(edit self, weights: Weights, lone_follow: u16) {
  proved require @guesses.size > fallback
  claim @guesses.size > fallback

  (start, end) = weights.follows.row(@previous)
  for at in start..end {
    hint = weights.follows.all[at]
    if hint.symbol <= unknown {
      @guesses[hint.symbol].score += hint.weight
      @guesses[hint.symbol].follow = u32(at)
    } else {
      score = hint.weight + weights.features[lone_follow]
      @add(Guess { symbol: hint.symbol, score, features: [lone_follow, 0, 0, 0], follow: u32(at) })
    }
  }
}

// Each source word within reach suggests its translations and its copies.
fn Predictor.add_from_source(edit self, weights: Weights, source: Source) {
  proved require @guesses.size > fallback
  claim @guesses.size > fallback

  (start, end) = @coverage.window()
  var skipped = 0
  for position in start..end {
    word = source.words[position]
    features: Features = [0, @place_feature(position), Feature.skipping.slot(skipped), 0]
    placed = Guess { symbol: unknown, score: score_of(weights, features), features, position }

    (first_link, links_end) = weights.links.row(word.symbol)
    for at in first_link..links_end {
      Hint { symbol, weight, .. } = weights.links.all[at]
      @offer(weights, source, Guess {
        ..placed,
        symbol,
        score: placed.score + weight,
        link: u32(at),
      })
    }

    copying = Feature.copying.slot(Int(word.shape))
    @offer(weights, source, placed.as_copy(weights, word.copied, copying))
    if word.converted is some(symbol) {
      converting = Feature.converting.slot(Int(word.shape))
      @offer(weights, source, placed.as_copy(weights, symbol, converting))
    }

    skipped += Int(@is_pending(weights, source, position))
  }
}

fn Guess.as_copy(self, weights: Weights, symbol: Int, feature: u16) -> Guess {
  var guess = Guess { ..self, symbol, score: @score + weights.features[feature] }
  guess.features[3] = feature
  guess
}

// Where a source word lies from the one that was translated last, and whether it's still wanted.
fn Predictor.place_feature(self, position: Int) -> u16 {
  distance = position - @coverage.cursor
  if @coverage.is_covered[position] {
    Feature.revisit.slot(distance)
  } else if @coverage.strays == 0 {
    Feature.jump.slot(distance)
  } else {
    Feature.late_jump.slot(distance - @coverage.strays)
  }
}

// Adds the guess that a source word suggests. If several suggest one symbol, the best is kept.
fn Predictor.offer(edit self, weights: Weights, source: Source, take guess: Guess) {
  proved require @guesses.size > fallback
  claim @guesses.size > fallback

  place = @place_of(guess.symbol)

  // A copy is a word outside the vocabulary, so a hint at one of those is a hint at it.
  hinted = if source.is_copy(guess.symbol) { spelling } else { place }
  if hinted is some(at) and @guesses[at].follow is some(follow) {
    agreement = Feature.agreement.slot(0)
    guess.follow = follow
    guess.features[0] = agreement
    guess.score += weights.follows.all[follow].weight + weights.features[agreement]
  }

  at = place else return @add(guess)
  if @guesses[at].position is none or guess.score > @guesses[at].score { @guesses[at] = guess }
}

fn Predictor.total_odds(edit self) {
  claim @ends.size == @guesses.size

  var best = @guesses[0].score, total = 0
  for guess in @guesses { best = max(best, guess.score) }
  @ends.clear()
  for at, guess in @guesses {
    invariant @ends.size == at and is_rising(@ends) and total == (@ends.last() else 0)

    total += odds_at(best - guess.score)
    @ends.push(total)
  }
}

fn score_of(weights: Weights, features: Features) -> Int {
  features.sum(slot => Int(weights.features[slot]))
}

// The best guess has odds of about 2^16, and one that trails it has less, but never 0.
fn odds_at(shortfall: Int) -> Int {
  require shortfall >= 0
  claim result >= 1  // So however wrong the model is, the right guess can still be coded.

  bits = shortfall / one_bit
  if bits > 16 { return 1 }
  (falling_odds[shortfall % one_bit / (one_bit / 16)] >> bits) + 1
}

// 2^(16 - i/16)
const falling_odds: [Int; 16] = [
  65536, 62757, 60097, 57549, 55109, 52773, 50535, 48393,
  46341, 44376, 42495, 40693, 38968, 37316, 35734, 34219,
]
