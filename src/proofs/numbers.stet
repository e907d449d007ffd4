// What a Series writes, as the steps of a range-coded stream.
part of numbers

// One bit of a number, and the tally that gives its odds.
pub spec data Mark { width: Int, slot: Int, bit: Bool }

pub spec fn is_codable(number: Int) -> Bool { 0 <= number < 1 << max_width }

pub spec fn marks_of(number: Int) -> List<Mark> {
  opaque

  claim is_codable(number) == (result.size > 0)
  claim if is_codable(number) { result.size == 2 * width_of(number) + 1 }
  claim every at, mark in result { mark == mark_at(number, at) }

  if not is_codable(number) { return [] }
  range_list(0, 2 * width_of(number) + 1).map(at => mark_at(number, at))
}

// The width comes first, in unary, and then the bits below the highest.
spec fn mark_at(number: Int, at: Int) -> Mark {
  width = width_of(number)
  if at <= width { return Mark { width: at, slot: 0, bit: at < width } }
  place = max(2 * width - at, 0)
  Mark { width, slot: (number + 1) >> (place + 1), bit: ((number + 1) >> place) % 2 == 1 }
}

spec fn width_of(number: Int) -> Int {
  opaque

  claim 0 <= result <= max_width
  claim if is_codable(number) { (number + 1) >> result == 1 }

  if is_codable(number) { u64(number + 1).bit_width() - 1 } else { 0 }
}

// The steps for some marks, in a series that has had the `earlier` ones.
pub spec fn steps_of(earlier: [Mark], marks: [Mark]) -> List<Step> {
  opaque

  claim result.size == marks.size
  claim every at, step in result { step == step_of(earlier + marks[..at], marks[at]) }

  range_list(0, marks.size).map(at => step_of(earlier + marks[..at], marks[at]))
}

pub proof fn steps_of_more(earlier: [Mark], marks: [Mark], more: [Mark]) {
  claim steps_of(earlier, marks + more)
    == steps_of(earlier, marks) + steps_of(earlier + marks, more)
}

spec fn step_of(earlier: [Mark], mark: Mark) -> Step {
  :bit(chance_after(earlier, mark.width, mark.slot), mark.bit)
}

spec fn chance_after(earlier: [Mark], width: Int, slot: Int) -> Int {
  opaque

  if slot >= learned_slots { return certain / 2 }
  clear = earlier.count_of(Mark { width, slot, bit: false })
  set = earlier.count_of(Mark { width, slot, bit: true })
  1 + (certain - 2) * (2 * set + 1) / (2 * (clear + set) + 2)
}

spec fn gains_a_bit(code: Int, place: Int) -> Bool {
  if code >= 0 and place >= 0 {
    code >> place == 2 * (code >> (place + 1)) + (code >> place) % 2
  }
}

proof fn next_bit(code: Int, place: Int) { claim gains_a_bit(code, place) }
