import random
import ./hints { Hints, Weight }
import ./vocabulary { Vocabulary }
import ./weights { slot_count }

const milk = 2
const tea = 3

fn drinks() -> Vocabulary { Vocabulary.of([copy "milk".bytes, copy "tea".bytes]) }

fn weights_with(take follows: List<Hint>) -> Weights {
  Weights {
    features: List.filled(slot_count, 0),
    follows: Hints.of(follows, 4),
    links: Hints.of([], 4),
  }
}

test "the token before adds its guesses, and each bit of weight doubles the odds" {
  weights = weights_with([
    Hint { cue: tea, symbol: milk, weight: 2 * one_bit },
    Hint { cue: tea, symbol: end_of_text, weight: one_bit },
  ])
  source = Source.empty(drinks())
  var predictor = Predictor()
  predictor.start(source)
  predictor.predict(weights, source)
  expect predictor.guess_for(source, milk) == fallback

  predictor.advance(source, fallback, tea)
  predictor.predict(weights, source)
  expect [end_of_text, unknown, tea, milk].map(symbol => predictor.guess_for(source, symbol))
    == [ending, spelling, fallback, 3]
  expect predictor.ends == [32769, 49154, 65539, 131076]
}

test "odds follow the power of two, and never reach zero" (shortfall: u32) {
  exact = 65536.0 * (0.5).pow(F64(shortfall) / F64(one_bit))
  expect odds_at(shortfall) >= 1
  expect exact - 1.0 <= F64(odds_at(shortfall)) <= 1.045 * exact + 1.0
}

test "a word that's accounted for gives way to one that isn't" {
  var weights = weights_with([]), predictor = Predictor()
  for value in -3..=1 { weights.features[Feature.revisit.slot(value)] = -one_bit }

  source = Source.of("tea milk tea", drinks(), drinks(), :ppk2)
  predictor.start(source)
  for position in [0, 2] {
    predictor.predict(weights, source)
    guess = predictor.guess_for(source, tea)
    expect predictor.guesses[guess].position == position
    predictor.advance(source, guess, tea)
  }
}

// The plain version. It works each guess out afresh from the tokens so far, with no running state.
// `origins` has the source position that each of them accounted for.
fn plain_scores(weights: Weights, source: Source, previous: Int, origins: [Int?]) -> Map<Int, Int> {
  words = source.words[..]
  last = origins.find_last_where(origin => origin is not none)
  cursor = if last is some(at) and origins[at] is some(position) { position + 1 } else { 0 }
  strays = origins.size - 1 - (last else -1)
  middle = min(cursor + strays, words.size)
  near = List.filled_by(words.size, at => at).filter(at => middle - 24 <= at < middle + 24)
  uncovered = near.filter(at => not origins.any(origin => origin == at))
  pending = uncovered.filter(at => weights.links.all.any(link => link.cue == words[at].symbol))
  next = uncovered.filter(at => at >= cursor).first_items(1).list()
  outlook = 4 * (next.size + next.count(at => pending.has(at))) + min(pending.size, 3)
  follows = Map.of(
    weights.follows.all.filter(hint => hint.cue == previous),
    hint => (hint.symbol, Int(hint.weight)),
  )

  var suggested = Map<Int, Int>()
  for at in near {
    placed = weights.of(:skipping, pending.count(other => other < at))
      + if not uncovered.has(at) {
        weights.of(:revisit, at - cursor)
      } else if strays == 0 {
        weights.of(:jump, at - cursor)
      } else {
        weights.of(:late_jump, at - cursor - strays)
      }

    word = words[at]
    var offers = weights.links.all
      .filter(link => link.cue == word.symbol)
      .map(link => (link.symbol, Int(link.weight)))
    offers.push((word.copied, weights.of(:copying, Int(word.shape))))
    if word.converted is some(symbol) {
      offers.push((symbol, weights.of(:converting, Int(word.shape))))
    }

    for (symbol, weight) in offers {
      follow = follows.get(if source.is_copy(symbol) { unknown } else { symbol })
      score = placed + weight + (follow.map(own => own + weights.of(:agreement, 0)) else 0)
      suggested[symbol] = max(score, suggested.get(symbol) else score)
    }
  }

  var scores = Map.of_pairs(
    follows.map((symbol, weight) => (symbol, weight + weights.of(:lone_follow, outlook)))
  )
  for symbol, score in suggested { scores[symbol] = score }
  accounted =
    Set.of(origins.filter_map(origin => origin)).size + origins.count(origin => origin is none)
  scores[unknown] = weights.of(:spelling, outlook) + (follows.get(unknown) else 0)
  scores[end_of_text] = weights.of(:ending, words.size - accounted)
    + weights.of(:ending_at, words.size - cursor)
    + weights.of(:ending_pending, pending.size)
    + (follows.get(end_of_text) else 0)
  scores
}

fn Weights.of(self, feature: Feature, value: Int) -> Int { @features[feature.slot(value)] }

fn random_hints(edit rng: random.Rng, first_symbol: Int) -> Hints {
  var all = List<Hint>()
  for cue in 0..4 {
    for symbol in first_symbol..4 {
      if rng.chance(0.4) {
        all.push(Hint { cue, symbol, weight: rng.between(-9, 9) * one_bit })
      }
    }
  }

  Hints.of(all, 4)
}

type SourceSize = Int where 0 <= it <= 60

test "the guesses and their scores match the plain version's" (seed: u32, source_size: SourceSize) {
  var rng = random.new(seed), predictor = Predictor()
  features = List.filled_by(
    slot_count,
    slot => Weight(if slot == 0 { 0 } else { rng.between(-one_bit, one_bit) }),
  )
  weights = Weights {
    features,
    follows: random_hints(edit rng, 0),
    links: random_hints(edit rng, milk),
  }

  // The second text reuses the predictor, and must see nothing of the first.
  for _ in 0..2 {
    words = List.filled_by(source_size, _ => ["tea", "milk", "7", "Doha", "A380"][rng.below(5)])
    source = Source.of(words.join(" "), drinks(), drinks(), :ppk2)
    var previous = end_of_text, origins = List<Int?>()
    predictor.start(source)
    for _ in 0..12 {
      predictor.predict(weights, source)
      named = predictor.guesses[..fallback].list() + predictor.guesses[fallback + 1..].list()
      expected = plain_scores(weights, source, previous, origins)
      expect named.size == expected.size
      expect Map.of(named, guess => (guess.symbol, guess.score)) == expected

      symbol = unknown + rng.below(source.symbol_count() - unknown)
      guess = predictor.guess_for(source, symbol)
      origins.push(predictor.guesses[guess].position)
      predictor.advance(source, guess, symbol)
      previous = if source.is_copy(symbol) { unknown } else { symbol }
    }
  }
}
