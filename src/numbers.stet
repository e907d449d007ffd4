// Codes a series of numbers, and learns which are common as it goes.
//
// A number n is written as the count of bits in n + 1, in unary, and then those bits. The count and
// the first few bits have learned odds, and the rest are taken to be even.
part proofs/numbers

import ./range { Chance, Damaged, Decoder, Encoder, Script, Step, certain }

const max_width = 48
const learned_slots = 1 << 4

// How often a bit has been clear and set.
data Tally { clear: Int = 0, set: Int = 0 }

fn Tally.chance(self) -> Chance {
  1 + (certain - 2) * (2 * @set + 1) / (2 * (@clear + @set) + 2)
}

fn Tally.count(edit self, bit: Bool) {
  if bit { @set += 1 } else { @clear += 1 }
}

// The writer and the reader each start a new Series, and have to make the same calls on it.
// For each width, slot 0 says whether the number is wider, and the others go by its leading bits.
pub type Series {
  tallies: List<[Tally; learned_slots]>,
  pub readonly marks: ProofOnly<List<Mark>>,  // all the bits so far
}
  claim every width, row in @tallies {
    every slot, tally in row {
      tally.clear == @marks.count_of(Mark { width, slot, bit: false })
        and tally.set == @marks.count_of(Mark { width, slot, bit: true })
    }
  }

pub fn Series.new() -> Series {
  claim result.marks == []

  Series { tallies: List.filled(max_width + 1, [Tally {}; learned_slots]), marks: proof_only([]) }
}

pub fn Series.put(edit self, edit encoder: Encoder, number: Int) {
  require 0 <= number < 1 << max_width
  claim @marks == old @marks + marks_of(number)
  claim encoder.steps == old encoder.steps + steps_of(old @marks, marks_of(number))

  spec marks = marks_of(number)
  spec steps = steps_of(@marks, marks)
  code = number + 1
  width = u64(code).bit_width() - 1
  prove width == width_of(number)
  for narrower in 0..width + 1 {
    invariant @marks == old @marks + marks[..narrower]
    invariant encoder.steps == old encoder.steps + steps[..narrower]

    @put_bit(edit encoder, narrower, 0, narrower < width)
  }

  for place in reverse 0..width {
    invariant @marks == old @marks + marks[..marks.size - place]
    invariant encoder.steps == old encoder.steps + steps[..marks.size - place]

    @put_bit(edit encoder, width, code >> (place + 1), (code >> place) & 1 == 1)
  }
}

pub fn Series.get(edit self, edit decoder: Decoder) -> Int {
  claim every script: Script {
    every number: Int {
      if (old self).reads((old decoder).ahead(script), number) {
        succeeds
          and result == number
          and @marks == old @marks + marks_of(number)
          and decoder.ahead(script) == (old decoder).ahead(script)[marks_of(number).size..]
      }
    }
  }

  var width = 0
  loop {
    invariant every script: Script {
      every number: Int {
        if (old self).reads((old decoder).ahead(script), number) {
          width <= width_of(number)
            and @marks == old @marks + marks_of(number)[..width]
            and decoder.ahead(script) == (old decoder).ahead(script)[width..]
        }
      }
    }

    if not @get_bit(edit decoder, width, 0) { break }
    if width == max_width { fail Damaged {} }
    width += 1
  }

  var code = 1
  for done in 0..width {
    invariant every script: Script {
      every number: Int {
        if (old self).reads((old decoder).ahead(script), number) {
          width == width_of(number)
            and code == (number + 1) >> (width - done)
            and @marks == old @marks + marks_of(number)[..width + 1 + done]
            and decoder.ahead(script) == (old decoder).ahead(script)[width + 1 + done..]
        }
      }
    }

    prove every number: Int { gains_a_bit(number + 1, width - done - 1) } by {
      next_bit(number + 1, width - done - 1)
    }

    code = 2 * code + Int(@get_bit(edit decoder, width, code))
  }

  code - 1
}

// Whether these steps start with a number, as this series would write it next.
pub spec fn Series.reads(self, ahead: [Step], number: Int) -> Bool {
  is_codable(number) and steps_of(@marks, marks_of(number)).is_prefix_of(ahead)
}

fn Series.put_bit(edit self, edit encoder: Encoder, width: Int, slot: Int, bit: Bool) {
  claim @marks == old @marks + [Mark { width, slot, bit }]
  claim encoder.steps == old encoder.steps + [step_of(old @marks, Mark { width, slot, bit })]

  encoder.put_bit(@chance(width, slot), bit)
  @count(width, slot, bit)
}

fn Series.get_bit(edit self, edit decoder: Decoder, width: Int, slot: Int) -> Bool {
  claim if succeeds { @marks == old @marks + [Mark { width, slot, bit: result }] }
  claim every script: Script {
    if (old decoder).ahead(script).first() is some(:bit(chance, bit))
        and chance == chance_after(old @marks, width, slot) {
      succeeds and result == bit and decoder.ahead(script) == (old decoder).ahead(script)[1..]
    }
  }

  bit = decoder.bit(@chance(width, slot))
  @count(width, slot, bit)
  bit
}

fn Series.chance(self, width: Int, slot: Int) -> Chance {
  claim result == chance_after(@marks, width, slot)

  if slot < learned_slots { @tallies[width][slot].chance() } else { certain / 2 }
}

fn Series.count(edit self, width: Int, slot: Int, bit: Bool) {
  claim @marks == old @marks + [Mark { width, slot, bit }]

  if slot < learned_slots { @tallies[width][slot].count(bit) }
  @marks = proof_only(@marks + [Mark { width, slot, bit }])
}

// The numbers 0, -1, 1, -2… are written as 0, 1, 2, 3…
pub fn Series.put_signed(edit self, edit encoder: Encoder, number: Int) {
  @put(edit encoder, if number < 0 { -2 * number - 1 } else { 2 * number })
}

pub fn Series.get_signed(edit self, edit decoder: Decoder) -> Int {
  code = @get(edit decoder)
  if code % 2 == 1 { -(code + 1) / 2 } else { code / 2 }
}
