// Learns a language's model from its texts.
import ./fitting { Sample, hint_cost, weight_for }
import ./frequencies { Frequencies }
import ./hints { Hint, Hints }
import ./model { Model }
import ./tokens
import ./vocabulary { Vocabulary, end_of_text }
import ./weights { Weights, slot_count }

// Every hint after a token is scored each time that it comes, so this bounds the time per token.
const max_follows = 64

pub fn train(texts: [[u8]]) -> Model {
  vocabulary = choose_vocabulary(texts)
  samples = texts.map(text => {
    Sample { symbols: tokens.split(text).map(token => vocabulary.symbol_of(token)) + [end_of_text] }
  })

  follows = propose_follows(samples, vocabulary.symbol_count())
  (weights, counts) =
    fitting.fit(Weights { features: List.filled(slot_count, 0), follows }, samples)
  Model { vocabulary, frequencies: Frequencies.of(counts), weights }
}

// A word that's used once is as cheap to spell where it stands.
fn choose_vocabulary(texts: [[u8]]) -> Vocabulary {
  var counts = Map<List<u8>, Int>()
  for text in texts {
    for token in tokens.split(text) { counts.increment(token) }
  }

  counts.retain((_, count) => count >= 2)
  Vocabulary.of(counts.keys())
}

// Proposes a hint wherever a symbol comes after another much more often than it does elsewhere.
fn propose_follows(samples: [Sample], symbol_count: Int) -> Hints {
  var counts = List.filled(symbol_count, 0), pair_counts = Map<(Int, Int), Int>()
  for sample in samples {
    var previous = end_of_text
    for symbol in sample.symbols {
      counts[symbol] += 1
      pair_counts.increment((previous, symbol))
      previous = symbol
    }
  }

  total = F64(counts.sum())
  var rows = List.filled(symbol_count, List<(F64, Hint)>())
  for (cue, symbol), count in pair_counts {
    if count < 2 { continue }
    share = F64(count) / F64(counts[cue] + 1)
    saving = F64(count) * (share * total / F64(counts[symbol])).log2()
    if saving > hint_cost(symbol_count, max_follows) {
      rows[cue].push((saving, Hint { cue, symbol, weight: weight_for(share / (1.0 - share)) }))
    }
  }

  var proposed = List<Hint>()
  for edit row in rows {
    row.sort_by(((saving, _)) => -saving)
    for (_, hint) in row.first_items(max_follows) { proposed.push(hint) }
  }

  Hints.of(proposed, symbol_count)
}
