fn spelled(speller: Speller, token: [u8]) -> List<u8> {
  var encoder = Encoder()
  speller.put(edit encoder, letters_of(token), 0)
  encoder.finish()
}

fn read_back(speller: Speller, bytes: [u8]) -> List<u8> {
  var decoder = Decoder(bytes), letters = List<Letter>()
  speller.get(edit decoder, edit letters)
  bytes_of(letters)
}

test "any bytes can be spelled, whatever was learned" (known: List<List<u8>>, token: List<u8>) {
  speller = Speller.of(known)
  expect read_back(speller, spelled(speller, token)) == token
}

test "every two bytes near the Arabic block survive as letters" {
  for lead in 0xd7..=0xdc {
    for tail in 0..256 {
      token = [u8(lead), u8(tail)]
      expect bytes_of(letters_of(token)) == token
    }
  }

  expect letters_of("قَهْوَة").size == 7
}

test "a new word is short if it's like the learned ones" {
  speller =
    Speller.of(["المقعد", "المقاعد", "الرحلة", "الرحلات", "الوجبة"].map(word => copy word.bytes))
  bytes = spelled(speller, "الوجبات")
  expect bytes.size <= 4
  expect read_back(speller, bytes) == "الوجبات".bytes
}

test "a count that's full is halved" {
  var speller = Speller(0)
  contexts = contexts_after([])
  for _ in 0..70_000 { speller.count(contexts, 0, true) }
  expect speller.chance(contexts, 0) > certain - 10
}
