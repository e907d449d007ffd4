// Codes a symbol by how common it is, whatever comes before it.
import ./numbers { Series }
import ./range { Damaged, Decoder, Encoder, Script, Step, choice_step, is_rising, max_total }

// A count is kept only to the nearest power of two, which is its level. Level 0 is for a count of
// 0, and still has some weight, so every symbol can be coded.
const max_level = 36

pub type Frequencies { levels: List<Int>, ends: List<Int> }
  claim is_rising(@ends)

pub fn Frequencies.of(counts: [Int]) -> Frequencies {
  from_levels(counts.map(count => u64(count + count * 2 / 5).bit_width()))
}

fn from_levels(take levels: List<Int>) -> Frequencies {
  var ends = List<Int>(), total = 0
  for level in levels {
    total += weight_of(level)
    ends.push(total)
  }

  Frequencies { levels, ends }
}

fn weight_of(level: Int) -> Int {
  if level == 0 { 1 } else { 8 << level }
}

pub fn Frequencies.put_symbol(self, edit encoder: Encoder, symbol: Int) {
  claim encoder.steps == old encoder.steps + [@step_for(symbol)]

  encoder.put_choice(@ends, symbol)
}

pub fn Frequencies.get_symbol(self, edit decoder: Decoder) -> Int {
  claim every script: Script {
    every symbol in 0..@symbol_count() {
      if (old decoder).ahead(script).first() == @step_for(symbol) {
        succeeds and result == symbol and decoder.ahead(script) == (old decoder).ahead(script)[1..]
      }
    }
  }

  decoder.choice(@ends)
}

pub fn Frequencies.symbol_count(self) -> Int { @ends.size }

pub spec fn Frequencies.step_for(self, symbol: Int) -> Step { choice_step(@ends, symbol) }

pub fn Frequencies.put(self, edit encoder: Encoder) {
  var series = Series()
  for level in @levels { series.put(edit encoder, level) }
}

pub fn Frequencies.get(edit decoder: Decoder, symbol_count: Int) -> Frequencies {
  var series = Series(), levels = List<Int>(), total = 0
  for _ in 0..symbol_count {
    level = series.get(edit decoder)
    if level > max_level { fail Damaged {} }
    total += weight_of(level)
    if total > max_total { fail Damaged {} }
    levels.push(level)
  }

  from_levels(levels)
}
