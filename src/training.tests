import random
import ./predictor { Predictor }
import ./range { Decoder, Encoder }
import ./samples { NumberStyle }

// Codes a text with the model, and decodes it with a copy that has been written and read. Returns
// the coded size in bits, which is how many bytes it takes eight times over.
fn check_round_trip(model: Model, text: [u8]) -> Int {
  check_translation(model, Source.empty(model.vocabulary), text)
}

fn check_translation(model: Model, source: Source, text: [u8]) -> Int {
  var model_encoder = Encoder(), encoder = Encoder(), predictor = Predictor()
  model.put(edit model_encoder)
  for _ in 0..8 {
    model.put_text(edit encoder, edit predictor, source, text, formats.newest)
  }

  model_bytes = model_encoder.finish()
  bytes = encoder.finish()

  var model_decoder = Decoder(model_bytes), decoder = Decoder(bytes)
  restored = Model.get(edit model_decoder, model.weights.links.cue_count())
  for _ in 0..8 {
    expect restored.get_text(edit decoder, source, edit predictor) == text
  }

  bytes.size
}

fn model_of(texts: [[u8]]) -> Model {
  train_in_order(texts, List.filled(texts.size, "".bytes), formats.newest).0
}

fn english_first(pairs: [Pair]) -> (Model, Model) {
  (english, arabic) = (pairs.map(pair => pair.english[..]), pairs.map(pair => pair.arabic[..]))
  train_in_order(english, arabic, formats.newest)
}

test "each codec has the format that its words were learned in" {
  format = each(Format.all)
  codecs = train(List.filled(common_count, samples.pair("QR7", "QR7")), format)
  for coder in [codecs.separate, codecs.english_first, codecs.arabic_first] {
    expect coder.format == format
    for model in [coder.first, coder.second] {
      expect tokens.split("QR7", format).all(token => model.vocabulary.symbol_of(token) != unknown)
    }
  }
}

const menu: [Str; 3] = ["Hot tea with milk", "Hot coffee with milk", "Iced tea, or iced coffee"]

test "a model codes texts that it has never seen" (text: List<u8>) {
  _ = check_round_trip(model_of(menu.map(line => line.bytes)), text)
  _ = check_round_trip(model_of([]), text)
}

test "known words take less room than spelled ones" {
  model = model_of(menu.map(line => line.bytes))
  expect check_round_trip(model, "Hot tea with milk") <= 16
  expect check_round_trip(model, "Hot tea with honey") > 40
}

test "words in their usual order cost almost nothing, and in another they still code" {
  notice = "Please keep your seat belt fastened while you are seated"
  model = model_of(List.filled(30, notice.bytes))
  expect check_round_trip(model, notice) <= 2
  expect check_round_trip(model, "seated are you while fastened belt seat your keep Please") > 40
}

test "a hint that doesn't pay for its room is dropped" {
  model = model_of(["a b", "a b", "a c", "c a", "b a", "c b"].map(line => line.bytes))
  expect model.weights.follows.all == []
}

test "a link that doesn't pay for its room is dropped, and one that does is kept" {
  // "enjoy" is aligned with its translation too, but every text ends with that anyway.
  dishes = [("fish", "سمك"), ("rice", "أرز"), ("eggs", "بيض")]
  pairs = List.filled_by(120, at => {
    (english, arabic) = dishes[at % 3]
    samples.pair(if at < 60 { "{english} enjoy" } else { "{english}" }, "{arabic} بالعافية")
  })

  (first, model) = english_first(pairs)
  cues = model.weights.links.all.map(link => first.vocabulary.word(link.cue).utf8_lossy())
  expect cues == ["eggs", "fish", "rice"]
}

test "a word is learned if it would be spelled twice, however many texts there are" {
  padding = List.filled(each(0, 1000), "")
  texts = ["once twice", "twice"] + List.filled(19, "Doha") + List.filled(20, "Dubai") + padding
  sources = ["", ""] + List.filled(39, "Doha Dubai") + padding
  vocabulary = choose_vocabulary(
    texts.map(text => text.bytes),
    sources.map(text => text.bytes),
    formats.newest,
  )
  expect ["once", "twice", "Doha", "Dubai"].filter(word => vocabulary.symbol_of(word) != unknown)
    == ["twice", "Dubai"]
}

// Learns Arabic from English on the samples, and returns the size of each given Arabic text.
fn translated_sizes(cases: [(Str, Str)]) -> List<Int> {
  pairs = samples.pairs(300)
  (first, model) = english_first(pairs)
  known = first.vocabulary
  cases.map(
    ((source, text)) => check_translation(
      model,
      Source.of(source, known, model.vocabulary, formats.newest),
      text,
    )
  )
}

test "new numbers and names are copied, and still code when they differ from the source's" {
  arabic = "اكسب ٣١٤١٥٩٢٦ ميل مع QuartzJumbo"
  sizes = translated_sizes([
    ("Earn 31415926 miles with QuartzJumbo", arabic),
    ("Earn 27 miles with Skyab", arabic),
  ])
  expect sizes[0] <= 2 and sizes[1] > 120
}

test "a number is copied, however each text writes it" (first: NumberStyle, second: NumberStyle) {
  var rng = random.new(0)
  numbers = List.filled_by(200, at => "{rng.below((10).pow(1 + at % 10))}")
  pairs = numbers.map(number => samples.pair(first.write(number), second.write(number)))
  (alone, model) = english_first(pairs)

  // Without a copy, each digit would take over three bits. The letters and their order take some
  // too.
  for number in ["330", "1250", "40007", "999999", "1250000", "27182818", "3141592653"] {
    source = Source.of(first.write(number), alone.vocabulary, model.vocabulary, formats.newest)
    expect check_translation(model, source, second.write(number)) <= 2 * number.size
  }
}

test "a code is copied, with its letters" {
  var rng = random.new(0)
  codes = List.filled_by(200, at => {
    (first, second) = (Char(u8('A' + rng.below(26))), Char(u8('A' + rng.below(26))))
    if at % 2 == 0 { "{first}{second}{rng.below(1000)}" } else { "{rng.below(60)}{first}" }
  })

  pairs = codes.map(code => samples.pair("Go to {code}", "توجه إلى {code}"))
  (alone, model) = english_first(pairs)
  for code in ["QR7", "12A", "GF1024"] {
    source = Source.of("Go to {code}", alone.vocabulary, model.vocabulary, formats.newest)
    expect check_translation(model, source, "توجه إلى {code}") <= 2
  }
}

test "a name that's too far away to copy is spelled" {
  source = "with ".repeat(40) + "QuartzJumbo"
  expect translated_sizes([(source, "QuartzJumbo")])[0] > 64
}

test "a translation costs almost nothing, and a wrong one still codes" {
  arabic = "عدس مدخّن مع روبيان"
  sizes =
    translated_sizes([("Smoked lentils with shrimp", arabic), ("Cold rice with fish", arabic)])
  expect sizes[0] <= 2 and sizes[1] >= 32
}

test "it learns that an Arabic adjective comes after its noun" {
  source = "Fried fish with rice"
  sizes = translated_sizes([
    (source, "سمك مقلي مع أرز"),
    (source, "مقلي سمك مع أرز"),
    (source, "أرز مقلي مع سمك"),
  ])
  expect sizes[0] <= 2 and sizes[1] >= sizes[0] + 4 and sizes[2] >= sizes[0] + 4
}
