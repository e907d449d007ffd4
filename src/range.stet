// A range coder: it turns choices with known odds into close to the fewest possible bytes.
//
// Both ends narrow an interval, of which they hold a window of seven bytes. The decoder reads zeros
// past the end of its input, so a stream ends with at most one extra byte, and often none. That
// matters here, as each pair is a stream of its own.

const window_bytes = 7
const window = 1 << 56
const min_width = 1 << 48

// The weights of one choice's options may add up to this much.
pub const max_total = 1 << 40

// The chance that a bit is set, out of `certain`.
pub const certain = 1 << 16
pub type Chance = Int where 0 < it < certain

// The input isn't something that the encoder wrote.
pub data Damaged {}

pub type Encoder { bytes: List<u8>, low: Int, width: Int }

pub fn Encoder.new() -> Encoder { Encoder { bytes: [], low: 0, width: window } }

pub fn Encoder.put_bit(edit self, chance: Chance, bit: Bool) {
  split = @width / certain * chance
  if bit { @narrow(0, split) } else { @narrow(split, @width - split) }
}

// `ends` has the running totals of the options' weights, each of which is at least 1.
pub fn Encoder.put_choice(edit self, ends: [Int], index: Int) {
  require 0 <= index < ends.size, 0 < ends[ends.size - 1] <= max_total

  step = @width / ends[ends.size - 1]
  start = start_of(ends, index)
  @narrow(step * start, step * (ends[index] - start))
}

// Ends the stream with the number in the interval that takes the fewest bytes.
pub fn Encoder.finish(take self) -> List<u8> {
  if @low + @width > window {
    @carry()
  } else if @low > 0 {
    @bytes.push(u8(@low.ceil_div(min_width)))
  }

  @bytes
}

fn Encoder.narrow(edit self, offset: Int, width: Int) {
  require width > 0

  @low += offset
  @width = width
  if @low >= window {
    @low -= window
    @carry()
  }

  while @width < min_width {
    @bytes.push(u8(@low / min_width))
    @low = @low % min_width * 256
    @width *= 256
  }
}

// Adds 1 to the number that the bytes spell.
fn Encoder.carry(edit self) {
  for at in reverse 0..@bytes.size {
    @bytes[at] = @bytes[at] +% 1
    if @bytes[at] != 0 { return }
  }
}

// `offset` is how far the stream's number lies above the interval's low end.
pub type Decoder { input: [u8], bytes_read: Size, offset: Int, width: Int }

pub fn Decoder.new(input: [u8]) -> Decoder {
  var offset = 0
  for at in 0..window_bytes { offset = offset * 256 + Int(input.get(at) else 0) }
  Decoder { input, bytes_read: window_bytes, offset, width: window }
}

pub fn Decoder.bit(edit self, chance: Chance) -> Bool {
  split = @width / certain * chance
  bit = @offset < split
  if bit { @narrow(0, split) } else { @narrow(split, @width - split) }
  bit
}

pub fn Decoder.choice(edit self, ends: [Int]) -> Int {
  require ends.size > 0, 0 < ends[ends.size - 1] <= max_total

  step = @width / ends[ends.size - 1]
  point = @offset / step
  index = ends.partition_point(end => end <= point)
  if index == ends.size { fail Damaged {} }
  start = start_of(ends, index)
  @narrow(step * start, step * (ends[index] - start))
  index
}

fn Decoder.narrow(edit self, offset: Int, width: Int) {
  require width > 0

  @offset -= offset
  @width = width
  while @width < min_width {
    // No real stream needs more zeros than fill the window. This is what stops a damaged one from
    // being decoded forever.
    if @bytes_read - @input.size >= window_bytes { fail Damaged {} }
    @offset = @offset * 256 + Int(@input.get(@bytes_read) else 0)
    @bytes_read += 1
    @width *= 256
  }
}

fn start_of(ends: [Int], index: Int) -> Int {
  if index == 0 { 0 } else { ends[index - 1] }
}
