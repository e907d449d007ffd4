// A range coder: it turns choices with known odds into close to the fewest possible bytes.
//
// Both ends narrow an interval, of which they hold a window of seven bytes. The decoder reads zeros
// past the end of its input, so a stream ends with at most one extra byte, and often none. That
// matters here, as each pair is a stream of its own.
//
// For proofs, a stream is a list of `Step`s. An Encoder notes the steps that it has written, and
// `finish` claims that its bytes `spell` them. A Decoder of such bytes has those steps `ahead`, and
// each of its calls claims to read the next one. proofs/range.stet has the arithmetic.
part proofs/range

const window_bytes = 7
const window = 1 << 56
const min_width = 1 << 48

// The weights of one choice's options may add up to this much.
pub const max_total = 1 << 40

// The chance that a bit is set, out of `certain`.
pub const certain = 1 << 16
pub type Chance = Int where 0 < it < certain

// The input isn't something that the encoder wrote. Where that's an update, `updater` turns this
// into the update's own refusal.
pub data Damaged {}

Damaged is Shown {
  fn text(self) -> LogLine { "the packed file is damaged" }
}

// A bit with its chance of being set, or an option whose weight lies at `start..end` of a total.
pub spec type Step = bit(chance: Int, is_set: Bool) | option(start: Int, end: Int, total: Int)

// All the steps of one stream.
pub spec data Script { steps: List<Step> }

pub spec fn choice_step(ends: [Int], index: Int) -> Step {
  if not 0 <= index < ends.size { return :option(0, 0, 0) }
  :option(if index == 0 { 0 } else { ends[index - 1] }, ends[index], ends[ends.size - 1])
}

// Whether these are the running totals of weights that are each at least 1.
pub spec fn is_rising(ends: [Int]) -> Bool {
  every j in 0..ends.size {
    ends[j] > 0 and every i in 0..j { ends[i] < ends[j] }
  }
}

pub type Encoder {
  bytes: List<u8>,
  low: Int,
  width: Int,
  pub readonly steps: ProofOnly<List<Step>>,
}
  claim 0 <= @low < window
  claim interval_of(@steps)
    == Interval { shifts: @bytes.size, low: big_endian(@bytes) * window + @low, width: @width }

pub fn Encoder.new() -> Encoder {
  claim result.steps == []

  Encoder { bytes: [], low: 0, width: window, steps: proof_only([]) }
}

pub fn Encoder.put_bit(edit self, chance: Chance, bit: Bool) {
  claim never panics
  claim @steps == old @steps + [:bit(chance, bit)]

  split = @width / certain * chance
  step: ProofOnly<Step> = proof_only(:bit(chance, bit))
  if bit { @narrow(0, split, step) } else { @narrow(split, @width - split, step) }
}

// `ends` has the running totals of the options' weights, each of which is at least 1.
pub fn Encoder.put_choice(edit self, ends: [Int], index: Int) {
  require 0 <= index < ends.size, 0 < ends[ends.size - 1] <= max_total
  proved require is_rising(ends)
  claim never panics
  claim @steps == old @steps + [choice_step(ends, index)]

  unit = @width / ends[ends.size - 1]
  start = start_of(ends, index)
  @narrow(unit * start, unit * (ends[index] - start), proof_only(choice_step(ends, index)))
}

// Ends the stream with the number in the interval that takes the fewest bytes.
pub fn Encoder.finish(take self) -> List<u8> {
  claim never panics
  claim spells(result, old @steps)

  var bytes = take @bytes
  if @low + @width > window {
    carry(edit bytes)
  } else if @low > 0 {
    bytes.push(u8(@low.ceil_div(min_width)))
  }

  proof number_in_ends(bytes)
  bytes
}

fn Encoder.narrow(edit self, offset: Int, width: Int, step: ProofOnly<Step>) {
  require width > 0
  proved require share_of(step, @width) == (offset, width)
  claim @steps == old @steps + [step]

  @steps = proof_only(@steps + [step])
  @low += offset
  @width = width
  if @low >= window {
    @low -= window
    carry(edit @bytes)
  }

  while @width < min_width {
    invariant 0 <= @low < window and @width > 0
    invariant interval_of(@steps) == widened(Interval {
      shifts: @bytes.size,
      low: big_endian(@bytes) * window + @low,
      width: @width,
    })

    spec whole_low = big_endian(@bytes) * window + @low
    @bytes.push(u8(@low / min_width))
    @low = @low % min_width * 256
    @width *= 256
    prove big_endian(@bytes) * window + @low == whole_low * 256
  }
}

// Adds 1 to the number that the bytes spell.
fn carry(edit bytes: List<u8>) {
  proved require big_endian(bytes) + 1 < pow256(bytes.size)
  claim bytes.size == old bytes.size and big_endian(bytes) == big_endian(old bytes) + 1

  for at in reverse 0..bytes.size {
    // The carry has got this far because every later byte was full.
    invariant every i in at..bytes.size { (old bytes)[i] == 255 and bytes[i] == 0 }

    bytes[at] = bytes[at] +% 1
    if bytes[at] != 0 {
      proof carry_adds_one(old bytes, bytes, at)
      return
    }
  }

  proof full_bytes(old bytes)
}

// `offset` is how far the stream's number lies above the interval's low end.
pub type Decoder {
  input: [u8],
  bytes_read: Size,
  offset: Int,
  width: Int,
  steps: ProofOnly<List<Step>>,
}

// The steps of a script that are still to be read, or none at all if this isn't its decoder.
pub spec fn Decoder.ahead(self, script: Script) -> List<Step> {
  opaque

  if @steps.is_prefix_of(script.steps) and spells(@input, script.steps) and @is_in_step() {
    script.steps[@steps.size..]
  } else {
    []
  }
}

pub fn Decoder.new(input: [u8]) -> Decoder {
  claim every script: Script {
    if spells(input, script.steps) { result.ahead(script) == script.steps }
  }

  var offset = 0
  for at in 0..window_bytes {
    invariant offset == number_in(input, at)

    offset = offset * 256 + Int(input.get(at) else 0)
  }

  Decoder { input, bytes_read: window_bytes, offset, width: window, steps: proof_only([]) }
}

pub fn Decoder.bit(edit self, chance: Chance) -> Bool {
  claim every script: Script {
    if (old self).ahead(script).first() is some(:bit(given, is_set)) and given == chance {
      succeeds and result == is_set and @ahead(script) == (old self).ahead(script)[1..]
    }
  }

  prove every script: Script { @can_read(script) } by { next_step_fits(self, script) }
  split = @width / certain * chance
  bit = @offset < split
  step: ProofOnly<Step> = proof_only(:bit(chance, bit))
  if bit { @narrow(0, split, step) } else { @narrow(split, @width - split, step) }
  bit
}

pub fn Decoder.choice(edit self, ends: [Int]) -> Int {
  require ends.size > 0, 0 < ends[ends.size - 1] <= max_total
  proved require is_rising(ends)
  claim if succeeds { 0 <= result < ends.size }
  claim every script: Script {
    every index in 0..ends.size {
      if (old self).ahead(script).first() == choice_step(ends, index) {
        succeeds and result == index and @ahead(script) == (old self).ahead(script)[1..]
      }
    }
  }

  prove every script: Script { @can_read(script) } by { next_step_fits(self, script) }
  unit = @width / ends[ends.size - 1]
  point = @offset / unit
  index = ends.partition_point(end => end <= point)
  if index == ends.size { fail Damaged {} }
  start = start_of(ends, index)
  @narrow(unit * start, unit * (ends[index] - start), proof_only(choice_step(ends, index)))
  index
}

fn Decoder.narrow(edit self, offset: Int, width: Int, step: ProofOnly<Step>) {
  require width > 0
  claim every script: Script {
    if (old self).ahead(script).first() == step and share_of(step, old @width) == (offset, width) {
      succeeds and @ahead(script) == (old self).ahead(script)[1..]
    }
  }

  spec is_right = @is_in_step() and share_of(step, @width) == (offset, width)
  prove every script: Script { @can_read(script) } by { next_step_fits(self, script) }
  @steps = proof_only(@steps + [step])
  @offset -= offset
  @width = width
  while @width < min_width {
    invariant if is_right {
      interval_of(@steps) == widened(@interval()) and @bytes_read >= window_bytes
    }

    // No real stream needs more zeros than fill the window. This is what stops a damaged one from
    // being decoded forever.
    if @bytes_read - @input.size >= window_bytes { fail Damaged {} }
    @offset = @offset * 256 + Int(@input.get(@bytes_read) else 0)
    @bytes_read += 1
    @width *= 256
  }
}

fn start_of(ends: [Int], index: Int) -> Int {
  if index == 0 { 0 } else { ends[index - 1] }
}
