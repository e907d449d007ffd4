type Weight = Int where 1 <= it <= 1 << 32
type Call = bit(Chance, Bool) | choice(before: Weight, own: Weight, after: Weight, index: u8)

test "any run of bits and choices reads back" (calls: List<Call>) {
  var encoder = Encoder(), ideal_bits = 0.0
  for call in calls {
    match call {
      :bit(chance, bit) => {
        encoder.put_bit(chance, bit)
        ideal_bits -= (F64(if bit { chance } else { certain - chance }) / 65536.0).log2()
      }
      :choice(a, b, c, index) => {
        encoder.put_choice([a, a + b, a + b + c], index % 3)
        ideal_bits -= (F64([a, b, c][index % 3]) / F64(a + b + c)).log2()
      }
    }
  }

  bytes = encoder.finish()
  expect F64(bytes.size) <= ideal_bits / 8.0 + 1.01

  var decoder = Decoder(bytes)
  for call in calls {
    match call {
      :bit(chance, bit) => expect decoder.bit(chance) == bit
      :choice(a, b, c, index) => expect decoder.choice([a, a + b, a + b + c]) == index % 3
    }
  }
}

test "a carry runs through a row of full bytes" {
  // The middle third always straddles one half, so the bytes are 7F FF FF… until the last choice.
  var encoder = Encoder()
  for _ in 0..18 { encoder.put_choice([1, 2, 3], 1) }
  expect encoder.bytes == [0x7f, 0xff, 0xff]
  encoder.put_choice([1, 2, 3], 2)
  bytes = encoder.finish()
  expect bytes[..3] == [0x80, 0, 0]

  var decoder = Decoder(bytes)
  for _ in 0..18 { expect decoder.choice([1, 2, 3]) == 1 }
  expect decoder.choice([1, 2, 3]) == 2
}

test "reading far past the end fails" {
  var decoder = Decoder([])
  for _ in 0..8 { _ = decoder.bit(certain / 2) }
  expect decoder.bit(certain / 2) fails Damaged {}
}

expect Encoder().finish() == []

test "a number that's beyond every option is refused" {
  full = [u8(0xff); 7]
  var decoder = Decoder(full)
  expect decoder.choice([1, 2, 3]) fails Damaged {}
}
