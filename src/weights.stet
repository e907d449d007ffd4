// All the learned numbers that score the guesses at a text's next token.
import ./hints { Hints, Weight, get_weight, one_bit, rounded }
import ./numbers { Series }
import ./range { Decoder, Encoder }

// A feature is something about a guess that has a few possible values, with a weight for each.
pub table Feature | lowest: Int | values: Int {
  absent          | 0           | 1  // fills a guess's unused places, and always weighs nothing
  ending          | -8          | 17  // the end of the text, by how many source words are left over
  ending_at       | 0           | 5  // the same, by how far the cursor is from the source's end
  ending_pending  | 0           | 4  // the same, by how many linked source words are still uncovered
  spelling        | 0           | 12  // a spelled token, by that and by the next uncovered source word
  fallback        | 0           | 12  // a word that no guess names, by the same
  lone_follow     | 0           | 12  // a word that only the token before suggests, by the same
  agreement       | 0           | 1  // a word that both the token before and the source suggest
  skipping        | 0           | 4  // a source word, by how many uncovered linked words are before it
  copying         | 0           | 6  // a copy, by its shape
  converting      | 0           | 6  // a copy with the other script's digits, by its shape
  jump            | -6          | 13  // an uncovered source word, by where it is from the cursor
  late_jump       | -7          | 13  // the same, when stray tokens have come since the cursor moved
  revisit         | -3          | 5  // a source word that's covered already, by where it is from the cursor
}

const first_slots: List<Int> =
  List.filled_by(Feature.all.size + 1, at => Feature.all[..at].sum(feature => feature.values))

pub const slot_count = first_slots[Feature.all.size]

// Where a value's weight is in `Weights.features`. Values beyond either end share the last weight
// on that side.
pub fn Feature.slot(self, value: Int) -> u16 {
  u16(first_slots[Int(self)] + (value - @lowest).clamp(0, @values - 1))
}

// Features are used far more often than hints, so they're kept more finely.
const feature_step = one_bit / 4

pub data Weights {
  features: List<Weight>,
  follows: Hints,  // The cue is the token before, or `end_of_text` at the start.
  links: Hints,    // The cue is a word of the source.
}

pub fn Weights.round(edit self) {
  for edit weight in @features { weight = rounded(weight, feature_step) }
  @follows.round_weights()
  @links.round_weights()
}

pub fn Weights.put(self, edit encoder: Encoder) {
  require @features.all(weight => weight % feature_step == 0)

  var series = Series()
  for weight in @features { series.put_signed(edit encoder, weight / feature_step) }
  @follows.put(edit encoder)
  @links.put(edit encoder)
}

pub fn Weights.get(edit decoder: Decoder, source_symbol_count: Int, symbol_count: Int) -> Weights {
  var series = Series(), features = List<Weight>()
  for _ in 0..slot_count {
    features.push(get_weight(edit decoder, edit series, feature_step))
  }

  follows = Hints.get(edit decoder, symbol_count, symbol_count)
  links = Hints.get(edit decoder, source_symbol_count, symbol_count)
  Weights { features, follows, links }
}
