import ./source { Source }
import ./vocabulary { Vocabulary, end_of_text }

fn vocabulary_of(texts: [Str]) -> Vocabulary {
  Vocabulary.of(Set.of(texts.flat_map(text => text.words().map(word => copy word.bytes))).keys())
}

test "words are matched by the company they keep, though their order differs" {
  pairs = [
    ("hot tea", "شاي ساخن"),
    ("hot milk", "حليب ساخن"),
    ("cold milk", "حليب بارد"),
    ("cold juice", "عصير بارد"),
    ("fresh juice", "عصير طازج"),
    ("tea", "شاي"),
    ("juice", "عصير"),
    ("milk", "حليب"),
    ("", ""),
  ]
  english = vocabulary_of(pairs.map(pair => pair.0))
  arabic = vocabulary_of(pairs.map(pair => pair.1))
  samples = pairs.map(pair => Sample {
    symbols: pair.1.words().map(word => arabic.symbol_of(word)) + [end_of_text],
    source: Source.of(pair.0, english, arabic, :ppk2),
  })

  found = count_links(samples, english.symbol_count()).map((link, count) => {
    "{english.word(link.cue).utf8_lossy()} {arabic.word(link.symbol).utf8_lossy()} {count}"
  })

  expect found.sorted()
    == ["cold بارد 2", "fresh طازج 1", "hot ساخن 2", "juice عصير 3", "milk حليب 3", "tea شاي 2"]
}
