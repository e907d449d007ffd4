fn read_levels(levels: [Int]) -> Frequencies {
  var encoder = Encoder(), series = Series()
  for level in levels { series.put(edit encoder, level) }
  bytes = encoder.finish()
  var decoder = Decoder(bytes)
  Frequencies.get(edit decoder, levels.size)
}

test "levels that are too much for the range coder are refused" {
  expect read_levels([max_level, max_level]).ends.last() == max_total
  expect read_levels([max_level, max_level, 0]) fails Damaged {}
  expect read_levels([max_level + 1]) fails Damaged {}
}
