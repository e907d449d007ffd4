// The proofs take a model as given. These tests cover what they leave out: that a model reads back
// from its bytes, and that coding doesn't panic, even with weights that training would never give.
import random
import ./frequencies { Frequencies }
import ./hints { Hint, Hints, Weight, max_weight }
import ./vocabulary { Vocabulary, first_word }
import ./weights { Weights, slot_count }

table Word | bytes: List<u8> {
  tea      | "tea".bytes
  teapot   | "teapot".bytes
  shay     | "شاي".bytes
  vowelled | "شَايٌ".bytes
  gate     | "B12".bytes
  five     | "5".bytes
  khamsa   | "٥".bytes
  mark     | "\u{200f}".bytes
  broken   | [0xd8]
  empty    | []
}

fn any_weight(edit rng: random.Rng) -> Weight {
  [-max_weight, max_weight, 0, rng.between(-max_weight, max_weight)][rng.below(4)]
}

fn any_hints(edit rng: random.Rng, cue_count: Int, first_symbol: Int, symbol_count: Int) -> Hints {
  var all = List<Hint>()
  for cue in 0..cue_count {
    for symbol in first_symbol..symbol_count {
      if rng.chance(0.4) { all.push(Hint { cue, symbol, weight: any_weight(edit rng) }) }
    }
  }

  Hints.of(all, cue_count)
}

fn any_model(edit rng: random.Rng, source_symbol_count: Int) -> Model {
  vocabulary = Vocabulary.of(Word.all.filter(_ => rng.chance(0.6)).map(word => word.bytes))
  count = vocabulary.symbol_count()
  frequencies = Frequencies.of(List.filled_by(count, _ => rng.below(1 << rng.below(30))))
  var weights = Weights {
    features: List.filled_by(slot_count, _ => any_weight(edit rng)),
    follows: any_hints(edit rng, count, 0, count),
    links: any_hints(edit rng, source_symbol_count, first_word, count),
  }

  weights.round()
  Model { vocabulary, frequencies, weights }
}

fn any_codec(format: Format, plan: Plan, seed: u32) -> Codec {
  var rng = random.new(seed)
  first = any_model(edit rng, 0)
  second = any_model(edit rng, if plan == :separate { 0 } else { first.vocabulary.symbol_count() })
  Codec { format, plan, first, second }
}

fn text_of(words: [Word]) -> List<u8> { words.map(word => word.bytes).join([' ']) }

test "any model reads back from its bytes" (format: Format, plan: Plan, seed: u32) {
  codec = any_codec(format, plan, seed)
  expect parse(codec.bytes(), format) == codec
}

test "any model codes any pairs" (
  format: Format,
  plan: Plan,
  seed: u32,
  lines: List<(List<Word>, List<Word>)>,
) {
  pairs =
    lines.map(((english, arabic)) => Pair { english: text_of(english), arabic: text_of(arabic) })
  expect any_codec(format, plan, seed).reads_back(pairs)
}

test "a plan that doesn't exist is refused" {
  var encoder = Encoder(), plans = Series()
  plans.put(edit encoder, Plan.all.size)
  expect parse(encoder.finish(), each(Format.all)) fails Damaged {}
}
