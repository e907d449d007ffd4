// Learns each language's models from the pairs.
import parallel
import ./alignment
import ./codec { Codec }
import ./corpus { Pair }
import ./fitting { Sample, hint_cost, weight_for }
import ./formats { Format }
import ./frequencies { Frequencies }
import ./hints { Hint, Hints }
import ./model { Model }
import ./source { Source }
import ./tokens
import ./vocabulary { Vocabulary, end_of_text, unknown }
import ./weights { Weights, slot_count }

// All of a cue's hints are scored each time that it comes, so these bound the time per token.
const max_follows = 64
const max_links = 16

// A word that can be copied needs no place in the vocabulary, but one this common earns it by the
// hints that it can then have.
const common_count = 20

pub data Codecs { separate: Codec, english_first: Codec, arabic_first: Codec }

// Learns a codec for each plan. A model fits only the tokens of the format that it was learned in,
// so it leaves this module only inside a Codec with that format.
pub fn train(pairs: [Pair], format: Format) -> Codecs {
  claim (result.separate.plan, result.english_first.plan, result.arabic_first.plan)
    == (:separate, :english_first, :arabic_first)

  english = pairs.map(pair => pair.english[..])
  arabic = pairs.map(pair => pair.arabic[..])
  ((english_alone, arabic_from_english), (arabic_alone, english_from_arabic)) =
    parallel.both_complete(
      () => train_in_order(english, arabic, format),
      () => train_in_order(arabic, english, format),
    )

  Codecs {
    separate: Codec { format, plan: :separate, first: english_alone, second: arabic_alone },
    english_first: Codec {
      format,
      plan: :english_first,
      first: english_alone,
      second: arabic_from_english,
    },
    arabic_first: Codec {
      format,
      plan: :arabic_first,
      first: arabic_alone,
      second: english_from_arabic,
    },
  }
}

// Learns to code the first texts by themselves, and each second text when its first is known.
fn train_in_order(first: [[u8]], second: [[u8]], format: Format) -> (Model, Model) {
  require first.size == second.size

  vocabulary = choose_vocabulary(first, List.filled(first.size, "".bytes), format)
  parallel.both_complete(
    () => train_alone(first, vocabulary, format),
    () => train_from(first, vocabulary, second, format),
  )
}

fn train_alone(texts: [[u8]], vocabulary: Vocabulary, format: Format) -> Model {
  samples = texts.map(text => sample_of(text, Source.empty(vocabulary), vocabulary, format))
  fit(vocabulary, samples, Hints.of([], 0))
}

fn train_from(
  sources: [[u8]],
  source_vocabulary: Vocabulary,
  texts: [[u8]],
  format: Format,
) -> Model {
  vocabulary = choose_vocabulary(texts, sources, format)
  samples = List.filled_by(texts.size, at => {
    source = Source.of(sources[at], source_vocabulary, vocabulary, format)
    sample_of(texts[at], source, vocabulary, format)
  })

  fit(vocabulary, samples, propose_links(samples, source_vocabulary.symbol_count()))
}

fn fit(take vocabulary: Vocabulary, samples: [Sample], take links: Hints) -> Model {
  follows = propose_follows(samples, vocabulary.symbol_count())
  (weights, counts) =
    fitting.fit(Weights { features: List.filled(slot_count, 0), follows, links }, samples)
  Model { vocabulary, frequencies: Frequencies.of(counts), weights }
}

fn sample_of(text: [u8], take source: Source, vocabulary: Vocabulary, format: Format) -> Sample {
  var symbols = tokens.split(text, format).map(token => source.symbol_of(token, vocabulary))
  symbols.push(end_of_text)
  Sample { symbols, source }
}

data Uses { all: Int = 0, spelled: Int = 0 }

// A word that would be spelled only once is as cheap to spell where it stands.
fn choose_vocabulary(texts: [[u8]], sources: [[u8]], format: Format) -> Vocabulary {
  no_words = Vocabulary.of([])
  var uses = Map<List<u8>, Uses>()
  for at, text in texts {
    source = Source.of(sources[at], no_words, no_words, format)
    for token in tokens.split(text, format) {
      edit use = uses.get_or_insert(token, Uses {})
      use.all += 1
      if source.symbol_of(token, no_words) == unknown { use.spelled += 1 }
    }
  }

  uses.retain((_, use) => use.spelled >= 2 or use.all >= common_count)
  Vocabulary.of(uses.keys())
}

// Proposes a hint wherever a symbol comes after another much more often than it does elsewhere.
fn propose_follows(samples: [Sample], symbol_count: Int) -> Hints {
  var counts = List.filled(symbol_count, 0), pair_counts = Map<(Int, Int), Int>()
  for sample in samples {
    var previous = end_of_text
    for own_symbol in sample.symbols {
      symbol = if sample.source.is_copy(own_symbol) { unknown } else { own_symbol }
      counts[symbol] += 1
      pair_counts.increment((previous, symbol))
      previous = symbol
    }
  }

  total = F64(counts.sum())
  var rows = List.filled(symbol_count, List<(F64, Hint)>())
  for (cue, symbol), count in pair_counts {
    if count < 2 { continue }
    share = F64(count) / F64(counts[cue] + 1)
    saving = F64(count) * (share * total / F64(counts[symbol])).log2()
    if saving > hint_cost(symbol_count, max_follows) {
      rows[cue].push((saving, Hint { cue, symbol, weight: weight_for(share / (1.0 - share)) }))
    }
  }

  best_of(rows, max_follows)
}

// Proposes a hint for each two words that were aligned more than once.
fn propose_links(samples: [Sample], cue_count: Int) -> Hints {
  var counts = List.filled(cue_count, 0)
  for sample in samples {
    for word in sample.source.words { counts[word.symbol] += 1 }
  }

  var rows = List.filled(cue_count, List<(F64, Hint)>())
  for link, count in alignment.count_links(samples, cue_count) {
    if count < 2 { continue }
    weight = weight_for(4.0 * F64(count) / F64(counts[link.cue] + 1))
    rows[link.cue].push((F64(count), Hint { cue: link.cue, symbol: link.symbol, weight }))
  }

  best_of(rows, max_links)
}

// Takes each cue's hints with their merits, and keeps the best few.
fn best_of(take rows: List<List<(F64, Hint)>>, limit: Int) -> Hints {
  var best = List<Hint>()
  for edit row in rows {
    row.sort_by(((merit, _)) => -merit)
    for (_, hint) in row.first_items(limit) { best.push(hint) }
  }

  Hints.of(best, rows.size)
}
