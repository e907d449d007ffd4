// Codes a series of numbers, and learns which are common as it goes.
//
// A number n is written as the count of bits in n + 1, in unary, and then those bits. The count and
// the first few bits have learned odds, and the rest are taken to be even.
import ./range { Chance, Damaged, Decoder, Encoder, certain }

const max_width = 48
const learned_bits = 4

// How often a bit has been clear and set.
data Tally { clear: Int = 0, set: Int = 0 }

fn Tally.chance(self) -> Chance {
  1 + (certain - 2) * (2 * @set + 1) / (2 * (@clear + @set) + 2)
}

fn Tally.count(edit self, bit: Bool) {
  if bit { @set += 1 } else { @clear += 1 }
}

fn Tally.put(edit self, edit encoder: Encoder, bit: Bool) {
  encoder.put_bit(@chance(), bit)
  @count(bit)
}

fn Tally.get(edit self, edit decoder: Decoder) -> Bool {
  bit = decoder.bit(@chance())
  @count(bit)
  bit
}

// The writer and the reader each start a new Series, and have to make the same calls on it.
// For each width, slot 0 says whether the number is wider, and the others go by its leading bits.
pub type Series { tallies: List<[Tally; 1 << learned_bits]> }

pub fn Series.new() -> Series {
  Series { tallies: List.filled(max_width + 1, [Tally {}; 1 << learned_bits]) }
}

pub fn Series.put(edit self, edit encoder: Encoder, number: Int) {
  require 0 <= number < 1 << max_width

  code = number + 1
  width = u64(code).bit_width() - 1
  for narrower in 0..=width { @tallies[narrower][0].put(edit encoder, narrower < width) }
  for place in reverse 0..width {
    leading = code >> (place + 1)
    bit = (code >> place) & 1 == 1
    if leading < 1 << learned_bits {
      @tallies[width][leading].put(edit encoder, bit)
    } else {
      encoder.put_bit(certain / 2, bit)
    }
  }
}

pub fn Series.get(edit self, edit decoder: Decoder) -> Int {
  var width = 0
  while @tallies[width][0].get(edit decoder) {
    if width == max_width { fail Damaged {} }
    width += 1
  }

  var code = 1
  for _ in 0..width {
    bit = if code < 1 << learned_bits {
      @tallies[width][code].get(edit decoder)
    } else {
      decoder.bit(certain / 2)
    }

    code = 2 * code + Int(bit)
  }

  code - 1
}

// The numbers 0, -1, 1, -2… are written as 0, 1, 2, 3…
pub fn Series.put_signed(edit self, edit encoder: Encoder, number: Int) {
  @put(edit encoder, if number < 0 { -2 * number - 1 } else { 2 * number })
}

pub fn Series.get_signed(edit self, edit decoder: Decoder) -> Int {
  code = @get(edit decoder)
  if code % 2 == 1 { -(code + 1) / 2 } else { code / 2 }
}
