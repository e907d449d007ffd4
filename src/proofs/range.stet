// Why a Decoder reads what an Encoder wrote. Each step picks a part of the last one's interval, so
// a number that's in the final interval is in all the earlier ones, and tells which part was
// picked.
part of range

// An interval in whole, with no window, after this many bytes have been shifted out of it.
spec data Interval { shifts: Int, low: Int, width: Int }

// Whether the bytes are a stream of these steps.
pub spec fn spells(bytes: [u8], steps: [Step]) -> Bool { interval_of(steps).holds(bytes) }

spec fn Interval.holds(self, bytes: [u8]) -> Bool {
  @shifts <= bytes.size and @low <= number_in(bytes, @shifts + window_bytes) < @low + @width
}

// The number in the first `count` bytes, with zeros past the end.
spec fn number_in(bytes: [u8], count: Int) -> Int {
  if count <= 0 {
    0
  } else {
    number_in(bytes, count - 1) * 256 + (bytes.get(count - 1) else 0)
  }
}

spec fn interval_of(steps: [Step]) -> Interval {
  claim result.shifts >= 0 and min_width <= result.width <= window
  claim result.low + result.width <= pow256(result.shifts) * window

  step = steps.last() else return Interval { shifts: 0, low: 0, width: window }
  widened(narrowed(interval_of(steps[..steps.size - 1]), step))
}

spec fn narrowed(interval: Interval, step: Step) -> Interval {
  (offset, width) = share_of(step, interval.width)
  Interval { ..interval, low: interval.low + offset, width }
}

// Where a step's part of an interval starts, and its width. A step that makes no sense takes it
// all.
spec fn share_of(step: Step, width: Int) -> (Int, Int) {
  claim if width >= min_width {
    result.0 >= 0 and result.1 > 0 and result.0 + result.1 <= width
  }

  match step {
    :bit(chance, is_set) if 0 < chance < certain => {
      split = width / certain * chance
      if is_set { (0, split) } else { (split, width - split) }
    }
    :option(start, end, total) if 0 <= start < end <= total <= max_total =>
      (width / total * start, width / total * (end - start))
    else => (0, width)
  }
}

spec fn widened(interval: Interval) -> Interval {
  decreases max(min_width - interval.width, 0)
  claim result.shifts >= interval.shifts
  claim if 0 < interval.width <= window { min_width <= result.width <= window }
  claim if interval.shifts >= 0
      and interval.low + interval.width <= pow256(interval.shifts) * window {
    result.low + result.width <= pow256(result.shifts) * window
  }

  if not 0 < interval.width < min_width { return interval }
  widened(Interval {
    shifts: interval.shifts + 1,
    low: interval.low * 256,
    width: interval.width * 256,
  })
}

proof fn widening_adds_nothing(interval: Interval, bytes: [u8]) {
  require interval.shifts >= 0, widened(interval).holds(bytes)
  decreases max(min_width - interval.width, 0)
  claim interval.holds(bytes)

  if 0 < interval.width < min_width {
    widening_adds_nothing(
      Interval {
        shifts: interval.shifts + 1,
        low: interval.low * 256,
        width: interval.width * 256,
      },
      bytes,
    )
  }
}

proof fn spells_its_start(bytes: [u8], steps: [Step], count: Int) {
  require spells(bytes, steps), 0 <= count <= steps.size
  decreases steps.size
  claim spells(bytes, steps[..count])

  if count < steps.size {
    earlier = steps[..steps.size - 1]
    widening_adds_nothing(narrowed(interval_of(earlier), steps[steps.size - 1]), bytes)
    spells_its_start(bytes, earlier, count)
  }
}

// ## The encoder

proof fn carry_adds_one(before: [u8], after: [u8], at: Int) {
  require before.size == after.size, 0 <= at < before.size
  require before[..at] == after[..at], after[at] == before[at] + 1
  require every i in at + 1..before.size { before[i] == 255 and after[i] == 0 }
  decreases before.size
  claim big_endian(after) == big_endian(before) + 1

  if at + 1 < before.size {
    carry_adds_one(before[..before.size - 1], after[..after.size - 1], at)
  }
}

proof fn full_bytes(bytes: [u8]) {
  require every byte in bytes { byte == 255 }
  claim big_endian(bytes) + 1 == pow256(bytes.size)
}

proof fn number_in_start(bytes: [u8], count: Int) {
  require 0 <= count <= bytes.size
  claim number_in(bytes, count) == big_endian(bytes[..count])
}

proof fn number_in_ends(bytes: [u8]) {
  claim number_in(bytes, bytes.size + window_bytes - 1) == big_endian(bytes) * min_width
  claim number_in(bytes, bytes.size + window_bytes) == big_endian(bytes) * window

  number_in_start(bytes, bytes.size)
}

// ## The decoder

spec fn Decoder.interval(self) -> Interval {
  Interval {
    shifts: @bytes_read - window_bytes,
    low: number_in(@input, @bytes_read) - @offset,
    width: @width,
  }
}

spec fn Decoder.is_in_step(self) -> Bool { @interval() == interval_of(@steps) }

// If the script has a step ahead, the stream's number lies in that step's part of the interval.
spec fn Decoder.can_read(self, script: Script) -> Bool {
  step = @ahead(script).first() else return true
  (offset, width) = share_of(step, @width)
  @width >= min_width and offset <= @offset < offset + width and spells(@input, @steps + [step])
}

proof fn next_step_fits(decoder: Decoder, script: Script) {
  claim decoder.can_read(script)

  if decoder.ahead(script).first() is some(step) {
    spells_its_start(decoder.input, script.steps, decoder.steps.size + 1)
    widening_adds_nothing(narrowed(interval_of(decoder.steps), step), decoder.input)
  }
}
