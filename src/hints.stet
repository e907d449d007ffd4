// A sparse table of which symbols to expect after a cue, such as the word before, and how strongly.
import ./numbers { Series }
import ./range { Damaged, Decoder, Encoder }

// A weight is a base-2 logarithm of odds, in fixed point: adding `one_bit` doubles them.
pub const one_bit = 1 << 16
pub const max_weight = 64 * one_bit
pub type Weight = Int where -max_weight <= it <= max_weight

pub data Hint { cue: Int, symbol: Int, weight: Weight }

// The hints are in order of cue and then symbol. `starts` says where each cue's row begins.
pub type Hints { starts: List<Int>, pub all: List<Hint> }

// No two hints may have the same cue and symbol.
pub fn Hints.of(take all: List<Hint>, cue_count: Int) -> Hints {
  all.sort_by(hint => (hint.cue, hint.symbol))
  var starts = List.filled(cue_count + 1, 0)
  for hint in all { starts[hint.cue + 1] += 1 }
  for cue in 0..cue_count { starts[cue + 1] += starts[cue] }
  Hints { starts, all }
}

pub fn Hints.cue_count(self) -> Int { @starts.size - 1 }

// Where a cue's row begins and ends in `all`.
pub fn Hints.row(self, cue: Int) -> (Int, Int) { (@starts[cue], @starts[cue + 1]) }

pub fn Hints.row_size(self, cue: Int) -> Int { @starts[cue + 1] - @starts[cue] }

// The file holds whole bits. Finer weights would cost more there than they save in the pairs.
pub fn Hints.round_weights(edit self) {
  for edit hint in @all { hint.weight = rounded(hint.weight, one_bit) }
}

pub fn rounded(weight: Weight, step: Int) -> Weight { (weight + step / 2).floor_div(step) * step }

// A row is its size, and then each hint's distance from the one before and its weight. Longer rows
// have shorter distances and lower weights, so rows are sorted into a few classes by size.
const row_classes = 6

fn class_of(row_size: Int) -> Int { min(u64(row_size - 1).bit_width(), row_classes - 1) }

pub fn Hints.put(self, edit encoder: Encoder) {
  require @all.all(hint => hint.weight % one_bit == 0)

  var sizes = Series(), distances = List.filled(row_classes, Series()), weights = Series()
  for cue in 0..@cue_count() {
    (start, end) = @row(cue)
    sizes.put(edit encoder, end - start)
    var next = 0
    for hint in @all[start..end] {
      distances[class_of(end - start)].put(edit encoder, hint.symbol - next)
      weights.put_signed(edit encoder, hint.weight / one_bit)
      next = hint.symbol + 1
    }
  }
}

pub fn Hints.get(edit decoder: Decoder, cue_count: Int, symbol_count: Int) -> Hints {
  var sizes = Series(), distances = List.filled(row_classes, Series()), weights = Series()
  var all = List<Hint>()
  for cue in 0..cue_count {
    size = sizes.get(edit decoder)
    var next = 0
    for _ in 0..size {
      symbol = next + distances[class_of(size)].get(edit decoder)
      if symbol >= symbol_count { fail Damaged {} }
      all.push(Hint { cue, symbol, weight: get_weight(edit decoder, edit weights, one_bit) })
      next = symbol + 1
    }
  }

  Hints.of(all, cue_count)
}

// Reads a weight that was written as a number of steps.
pub fn get_weight(edit decoder: Decoder, edit series: Series, step: Int) -> Weight {
  weight = series.get_signed(edit decoder).checked_mul(step) else fail Damaged {}
  Weight.of(weight) else fail Damaged {}
}
