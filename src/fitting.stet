// Fits a model's weights to its texts, and drops the hints that cost more room than they save.
//
// It's gradient descent on the coded size, with AdaGrad's step sizes. Only the packer runs it, so
// it can use floats: the file holds whatever it arrives at.
import random
import ./hints { Hints, Weight, max_weight, one_bit }
import ./predictor { Guess, Predictor, fallback }
import ./source { Source }
import ./vocabulary { unknown }
import ./weights { Weights }

// A text's symbols, including `end_of_text`, and what it translates.
pub data Sample { symbols: List<Int>, source: Source }

// The most that one use can move a weight, in bits.
const hint_rate = 1.0
const feature_rate = 0.3

// Most guesses are wrong and unlikely. They have little to teach, and would take most of the time.
const negligible_chance = 0.002

// What's pruned after each pass. Never both tables at once: where a link and a follow say the same
// thing, each looks useless beside the other.
type Pruning = nothing | follows | links
const schedule: List<Pruning> = [:nothing, :follows, :links, :follows, :links, :nothing]

// What's known of one weight: its squared gradients, and the bits it has saved in this pass.
data Progress { squares: F64 = 0.5, saving: F64 = 0.0 }

type Fitter {
  weights: Weights,
  features: List<Progress>,
  follows: List<Progress>,
  links: List<Progress>,
  fallback_chances: List<F64>,  // each symbol's chance if no guess names it, by the last pass
}

// Returns the weights, rounded for the file, and how often each symbol is coded by the fallback.
pub fn fit(take weights: Weights, samples: [Sample]) -> (Weights, List<Int>) {
  var order = List.filled_by(samples.size, at => at), rng = random.new(0)
  var fitter = Fitter(weights)
  symbol_count = fitter.fallback_chances.size
  for pruning in schedule {
    rng.shuffle(edit order)  // Neighbors tend to be alike, and would pull the weights their way.
    fitter.run_pass(samples, order)
    match pruning {
      :follows => prune(edit fitter.weights.follows, edit fitter.follows, symbol_count)
      :links => prune(edit fitter.weights.links, edit fitter.links, symbol_count)
      :nothing => {}
    }
  }

  fitter.weights.round()
  counts = count_fallbacks(fitter.weights, samples)
  (take fitter.weights, counts)
}

fn Fitter.new(take weights: Weights) -> Fitter {
  features = List.filled(weights.features.size, Progress {})
  follows = List.filled(weights.follows.all.size, Progress {})
  links = List.filled(weights.links.all.size, Progress {})
  fallback_chances = chances_from(List.filled(weights.follows.cue_count(), 0))
  Fitter { weights, features, follows, links, fallback_chances }
}

fn Fitter.run_pass(edit self, samples: [Sample], order: [Int]) {
  for edit progress in @follows { progress.saving = 0.0 }
  for edit progress in @links { progress.saving = 0.0 }
  var predictor = Predictor(), counts = List.filled(@fallback_chances.size, 0)
  for at in order {
    Sample { symbols, source } = samples[at]
    predictor.start(source)
    for symbol in symbols {
      predictor.predict(@weights, source)
      right = predictor.guess_for(source, symbol)
      if right == fallback { counts[symbol] += 1 }
      @learn(predictor, right)
      predictor.advance(source, right, symbol)
    }
  }

  @fallback_chances = chances_from(counts)
}

// Moves every guess's weights toward the right one, and credits each hint with what it saved.
fn Fitter.learn(edit self, predictor: Predictor, right: Int) {
  ends = predictor.ends[..]
  per_odds = 1.0 / F64(ends[ends.size - 1])
  fallback_chance = F64(ends[fallback] - ends[fallback - 1]) * per_odds
  var start = 0
  for at, guess in predictor.guesses {
    chance = F64(ends[at] - start) * per_odds
    start = ends[at]
    if at != right and chance < negligible_chance { continue }
    gradient = F64(Int(at == right)) - chance
    if guess.follow is some(hint) {
      without = @chance_without_follow(guess, chance)
      @follows[hint].saving += @saving(guess, at == right, chance, without, fallback_chance)
      step(edit @weights.follows.all[hint].weight, edit @follows[hint], gradient, hint_rate)
    }

    if guess.link is some(hint) {
      without = @chance_without_link(guess, chance, predictor.lone_follow)
      @links[hint].saving += @saving(guess, at == right, chance, without, fallback_chance)
      step(edit @weights.links.all[hint].weight, edit @links[hint], gradient, hint_rate)
    }

    for slot in guess.features {
      if slot != 0 {
        step(edit @weights.features[slot], edit @features[slot], gradient, feature_rate)
      }
    }
  }
}

// What would be left of a guess's chance if its hint were gone, or none if the guess would go too.
fn Fitter.chance_without_follow(self, guess: Guess, chance: F64) -> F64? {
  hint = @weights.follows.all[try guess.follow]
  if guess.symbol > unknown and guess.position is none { return none }
  agreement = if guess.position is none { 0 } else { @weights.features[guess.features[0]] }
  chance * odds_of(-hint.weight - agreement)
}

fn Fitter.chance_without_link(self, guess: Guess, chance: F64, lone_follow: u16) -> F64? {
  hint = @weights.follows.all[try guess.follow]
  chance * odds_of(hint.weight + @weights.features[lone_follow] - guess.score)
}

// The bits that a hint saved on one token, by raising a guess's chance from `without`. It's below 0
// if that only took odds away from the right guess.
fn Fitter.saving(
  self,
  guess: Guess,
  is_right: Bool,
  chance: F64,
  without: F64?,
  fallback_chance: F64,
) -> F64 {
  total_without = 1.0 - chance + (without else 0.0)
  if not is_right { return quick_log2(total_without) }
  right_without = without else (fallback_chance * @fallback_chances[guess.symbol])
  (chance * total_without / right_without).log2()
}

fn step(edit weight: Weight, edit progress: Progress, gradient: F64, rate: F64) {
  progress.squares += gradient * gradient
  moved = F64(weight) + rate * F64(one_bit) * gradient / progress.squares.sqrt()
  weight = moved.to_int_clamped(-max_weight, max_weight)
}

// Keeps the hints that saved more than it takes to write one.
fn prune(edit hints: Hints, edit progress: List<Progress>, symbol_count: Int) {
  pays = List.filled_by(progress.size, at => {
    progress[at].saving > hint_cost(symbol_count, hints.row_size(hints.all[at].cue))
  })

  kept = List.filled_by(pays.size, at => at).filter(at => pays[at])
  hints = Hints.of(kept.map(at => hints.all[at]), hints.cue_count())
  progress = kept.map(at => progress[at])
}

// About how many bits a hint takes in the file: its symbol, its weight and its share of the row's
// size.
pub fn hint_cost(symbol_count: Int, row_size: Int) -> F64 {
  (F64(symbol_count) / F64(row_size)).log2() + 5.0
}

fn count_fallbacks(weights: Weights, samples: [Sample]) -> List<Int> {
  var predictor = Predictor(), counts = List.filled(weights.follows.cue_count(), 0)
  for sample in samples {
    Sample { symbols, source } = sample
    predictor.start(source)
    for symbol in symbols {
      predictor.predict(weights, source)
      right = predictor.guess_for(source, symbol)
      if right == fallback { counts[symbol] += 1 }
      predictor.advance(source, right, symbol)
    }
  }

  counts
}

// A hint covers at least two uses, which would go to the fallback if it were dropped.
fn chances_from(counts: [Int]) -> List<F64> {
  total = F64(counts.sum() + 2)
  counts.map(count => F64(count + 2) / total)
}

// Near 1, where nearly all of its arguments are, this is within 1% and much quicker.
fn quick_log2(x: F64) -> F64 {
  if 0.75 < x < 1.33 { 2.885 * (x - 1.0) / (x + 1.0) } else { x.log2() }
}

fn odds_of(score: Int) -> F64 { (F64(score) / F64(one_bit)).exp2() }

// The weight that gives these odds.
pub fn weight_for(odds: F64) -> Weight {
  (odds.log2() * F64(one_bit)).to_int_clamped(-max_weight, max_weight)
}
