// All the learned numbers that score the guesses at a text's next token.
import ./hints { Hints, Weight, get_weight, one_bit, rounded }
import ./numbers { Series }
import ./range { Decoder, Encoder }

// A feature is something about a guess that has a few possible values, with a weight for each.
pub table Feature | values: Int {
  absent          | 1   // fills a guess's unused places, and always weighs nothing
  spelling        | 1   // of a token that has to be spelled
  ending          | 12  // of the end of the text: how many tokens there have been
}

const first_slots: List<Int> =
  List.filled_by(Feature.all.size + 1, at => Feature.all[..at].sum(feature => feature.values))

pub const slot_count = first_slots[Feature.all.size]

// Where a value's weight is in `Weights.features`. Values beyond either end share the last weight
// on that side.
pub fn Feature.slot(self, value: Int) -> u16 {
  u16(first_slots[Int(self)] + value.clamp(0, @values - 1))
}

// Features are used far more often than hints, so they're kept more finely.
const feature_step = one_bit / 4

pub data Weights {
  features: List<Weight>,
  follows: Hints,  // The cue is the token before, or `end_of_text` at the start.
}

pub fn Weights.round(edit self) {
  for edit weight in @features { weight = rounded(weight, feature_step) }
  @follows.round_weights()
}

pub fn Weights.put(self, edit encoder: Encoder) {
  require @features.all(weight => weight % feature_step == 0)

  var series = Series()
  for weight in @features { series.put_signed(edit encoder, weight / feature_step) }
  @follows.put(edit encoder)
}

pub fn Weights.get(edit decoder: Decoder, symbol_count: Int) -> Weights {
  var series = Series(), features = List<Weight>()
  for _ in 0..slot_count {
    features.push(get_weight(edit decoder, edit series, feature_step))
  }

  Weights { features, follows: Hints.get(edit decoder, symbol_count, symbol_count) }
}
