fn vocabulary_of(words: [Str]) -> Vocabulary { Vocabulary.of(words.map(word => copy word.bytes)) }

test "in PPK1, each word has one target symbol, and one with digits has one in each script" {
  target = vocabulary_of(["."])
  source = Source.of("QR7 to QR7.", vocabulary_of(["to"]), target, :ppk1)
  expect source.words == [
    SourceWord { symbol: unknown, shape: :code, copied: 3, converted: 4 },
    SourceWord { symbol: 2, shape: :plain, copied: 5, converted: none },
    SourceWord { symbol: unknown, shape: :code, copied: 3, converted: 4 },
    SourceWord { symbol: unknown, shape: :gap, copied: 2, converted: none },
  ]
  expect source.copy_of(4) == "QR٧".bytes
  expect [".", "QR7", "QR٧", "QR8"].map(token => source.symbol_of(token, target))
    == [2, 3, 4, unknown]
}

test "a word's letters and digits are offered apart, with the whole word's shape" {
  no_words = vocabulary_of([])
  source = Source.of("QR7 7", no_words, no_words, formats.newest)
  expect source.words == [
    SourceWord { symbol: unknown, shape: :code, copied: 2, converted: none },
    SourceWord { symbol: unknown, shape: :code, copied: 3, converted: none },
    SourceWord { symbol: unknown, shape: :code, copied: 4, converted: 5 },
    SourceWord { symbol: unknown, shape: :number, copied: 4, converted: 5 },
  ]
  expect ["QR", "", "7", "٧"].map(token => source.symbol_of(token, no_words)) == [2, 3, 4, 5]
}

expect ["25", "٢٥", "12A", "WiFi", "Doha", "tea", "شاي", ", ", ""].map(token => shape_of(token))
  == [:number, :number, :number, :code, :capitalized, :plain, :arabic, :gap, :gap]

expect with_digits_swapped("0123456789") == "٠١٢٣٤٥٦٧٨٩".bytes.list()
expect with_digits_swapped("٠١٢٣٤٥٦٧٨٩A") == "0123456789A".bytes.list()
expect with_digits_swapped("WiFi") is none
