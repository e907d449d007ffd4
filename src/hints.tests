fn written(hints: Hints) -> List<u8> {
  var encoder = Encoder()
  hints.put(edit encoder)
  encoder.finish()
}

test "a table reads back once its weights are rounded" (cells: Map<(u8, u8), Weight>) {
  all = cells.map(((cue, symbol), weight) => Hint { cue, symbol, weight })
  var hints = Hints.of(all, 256)
  hints.round_weights()
  bytes = written(hints)
  var decoder = Decoder(bytes)
  expect Hints.get(edit decoder, 256, 256) == hints

  for cue in 0..256 {
    (start, end) = hints.row(cue)
    expect hints.all[start..end] == hints.all.filter(hint => hint.cue == cue)
  }
}

test "a hint at a symbol that doesn't exist is refused" {
  bytes = written(Hints.of([Hint { cue: 0, symbol: 5, weight: 0 }], 1))
  var decoder = Decoder(bytes)
  expect Hints.get(edit decoder, 1, 5) fails Damaged {}
}

expect [-7, -6, -2, 1, 2].map(weight => rounded(weight, 4)) == [-8, -4, 0, 0, 4]
