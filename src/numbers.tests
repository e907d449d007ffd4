type Number = Int where -(1 << 47) <= it < 1 << 47

fn written(numbers: [Int]) -> List<u8> {
  var encoder = Encoder(), series = Series()
  for number in numbers { series.put_signed(edit encoder, number) }
  encoder.finish()
}

test "numbers read back" (numbers: List<Number>) {
  bytes = written(numbers.map(number => Int(number)))
  var decoder = Decoder(bytes), series = Series()
  for number in numbers { expect series.get_signed(edit decoder) == number }
}

test "a number that keeps coming costs almost nothing" {
  expect written(List.filled(1000, 11)).size < 10
}

test "a number that never ends is refused" {
  zeros = [u8(0); 20]
  var decoder = Decoder(zeros), series = Series()
  expect series.get(edit decoder) fails Damaged {}
}
