test "a vocabulary reads back with the same numbers" (words: Set<List<u8>>) {
  vocabulary = Vocabulary.of(words.keys())
  var encoder = Encoder()
  vocabulary.put(edit encoder)
  bytes = encoder.finish()

  var decoder = Decoder(bytes)
  restored = Vocabulary.get(edit decoder)
  expect restored.symbol_count() == first_word + words.size
  for word in words { expect restored.word(vocabulary.symbol_of(word)) == word }
}

test "a word is known only in its exact bytes" {
  vocabulary = Vocabulary.of(["شاي", "", "tea"].map(word => copy word.bytes))
  expect ["", "tea", "شاي"].map(word => vocabulary.symbol_of(word)) == [2, 3, 4]
  expect ["Tea", "شَاي"].all(word => vocabulary.symbol_of(word) == unknown)
}
