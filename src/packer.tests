import crc
import ./formats { Format }
import ./range
import ./samples { NumberStyle }
import ./saved
import ./source { Source }

table Piece   | bytes: List<u8> {
  tea         | "tea".bytes
  space       | " ".bytes
  comma       | ", ".bytes
  shay        | "شاي".bytes
  vowel       | "\u{64e}".bytes
  right_mark  | "\u{200f}".bytes
  isolate     | "\u{2066}".bytes
  five        | "5".bytes
  arabic_five | "٥".bytes
  carriage    | "\r".bytes
  broken      | [0xd8]
  zero_byte   | [0]
}

fn text_of(pieces: [Piece]) -> List<u8> { pieces.flat_map(piece => piece.bytes) }

fn Packings.by_plan(self, plan: Plan) -> read Packing {
  match plan {
    :separate => @separate
    :english_first => @english_first
    :arabic_first => @arabic_first
  }
}

fn check_every_plan(input: [u8]) {
  packings = pack(input)
  for plan in Plan.all { expect unpack(packings.by_plan(plan).bytes) == input }
}

type LinesOfPieces = List<(List<Piece>, List<Piece>)> where it.size > 0

test "both texts come back byte for byte" (lines: LinesOfPieces) {
  pairs =
    lines.map(((english, arabic)) => Pair { english: text_of(english), arabic: text_of(arabic) })
  check_every_plan(samples.file_of(pairs))
}

// There are few numbers, so that the two texts often have the same one, or nearly.
table Number | digits: Str {
  zero       | "0"
  zeros      | "0000"
  short      | "250"
  padded     | "0250"
  thousands  | "1250"
  millions   | "1250250"
}

type Written = List<(Number, NumberStyle)> where it.size <= 3

fn line_of(numbers: Written) -> Text {
  numbers.map(((number, style)) => style.write(number.digits)).join("")
}

type LinesOfNumbers = List<(Written, Written)> where it.size > 0

test "numbers come back as written, even where the texts disagree" (lines: LinesOfNumbers) {
  pairs = lines.map(((english, arabic)) => samples.pair(line_of(english), line_of(arabic)))
  check_every_plan(samples.file_of(pairs))
}

test "a pair decodes when every other pair's bytes are gone" {
  pairs = samples.pairs(40)
  packed = pack(samples.file_of(pairs)).by_plan(each(Plan.all)).bytes
  whole = archive.parse(packed)
  for at, pair in pairs {
    alone = Archive { ..whole, records: [whole.records[at]] }.bytes()
    expect get(alone, [1]) == samples.file_of([pair])
    expect get(packed, [at + 1]) == samples.file_of([pair])
  }
}

test "files with next to nothing in them come back" {
  input = each("\t", "\t\n", "\t\n\t\n\t", "a\t", "\tب")
  check_every_plan(input)
}

test "an empty text is refused" { expect pack("") fails corpus.Refusal.empty }

test "the choice counts the model, and not just the pairs" {
  packings = Packings {
    pair_count: 1,
    separate: Packing { plan: :separate, bytes: List.filled(30, 0), model_size: 5 },
    english_first: Packing { plan: :english_first, bytes: List.filled(21, 0), model_size: 20 },
    arabic_first: Packing { plan: :arabic_first, bytes: List.filled(20, 0), model_size: 10 },
  }

  expect packings.best().plan == :arabic_first
}

test "swapping the columns swaps the language that comes first" {
  pairs = samples.pairs(300)
  swapped = pairs.map(pair => Pair { english: pair.arabic, arabic: pair.english })
  (packings, mirrored) = (pack(samples.file_of(pairs)), pack(samples.file_of(swapped)))
  expect Set.of([packings.best().plan, mirrored.best().plan])
    == Set.of([Plan.english_first, Plan.arabic_first])
  expect packings.english_first.model_size == mirrored.arabic_first.model_size
}

test "each plan's file says which it is, and its records start with that language" {
  pairs = samples.pairs(20)
  plan = each(Plan.all)
  sections = archive.parse(pack(samples.file_of(pairs)).by_plan(plan).bytes)
  coder = codec.parse(sections.model, sections.format)
  expect coder.plan == plan
  for at, record in sections.records {
    first = coder.first.text_afresh(range.Decoder(record), Source.empty(coder.first.vocabulary))
    expect first?.0 == if plan == :arabic_first { pairs[at].arabic } else { pairs[at].english }
  }
}

test "texts that have nothing to do with each other are coded separately" {
  pairs = samples.pairs(60)
  shuffled =
    List.filled_by(30, at => Pair { english: pairs[at].english, arabic: pairs[30 + at].arabic })
  expect pack(samples.file_of(shuffled)).best().plan == :separate
}

// Any change to the tokens, the speller or the predictor changes the format. If one of these fails,
// files that were packed earlier would be misread, so add a Format, and make the change only in it.
test "a file that was packed earlier still unpacks" {
  expect unpack(saved.packed("cabin", each(Format.all))) == saved.text("cabin")
}

// This one has Arabic first, a large vocabulary, a pair that's longer than the predictor's reach,
// and the characters at each edge of `tokens.kind_of_code`.
test "so does one that uses more of the format" {
  format = each(Format.all)
  packed = saved.packed("varied", format)
  expect codec.parse(archive.parse(packed).model, format).plan == :arabic_first
  plain = unpack(packed)
  expect (plain.size, crc.crc32(0, plain)) == (51_355, 0xe189_0985)
}

test "so does one with an Arabic decimal sign inside a number" {
  expect unpack(saved.packed("tea", each(Format.all))).utf8() == "Tea 3.5\tشاي ٣٫٥\n"
}

test "so does one with numbers and codes of many forms, whole or a pair at a time" {
  packed = saved.packed("numbers", each(Format.all))
  expect unpack(packed) == saved.text("numbers")
  for at, pair in corpus.parse(saved.text("numbers")).pairs {
    expect get(packed, [at + 1]) == samples.file_of([pair])
  }
}

// Each byte, and each Latin-1 and Arabic character, by itself, in a word and in a number. The two
// texts are the same, so reading the second depends on how the first is cut, shaped and copied.
fn character_lines() -> List<u8> {
  var characters = List<List<u8>>()
  for byte in 0..256 {
    if u8(byte) is not '\t' | '\n' { characters.push([u8(byte)]) }
  }

  for code in 0x80..0x700 {
    if code is not 0x100..=0x5ff and Char.of(u32(code)) is some(char) {
      characters.push("{char}".bytes)
    }
  }

  samples.file_of(characters.map(character => {
    text = concat([character, " a", character, " 1", character, "250"])
    Pair { english: text, arabic: text }
  }))
}

test "so does one with every byte, and every Latin-1 and Arabic character" {
  expect unpack(saved.packed("characters", each(Format.all))) == character_lines()
}

// The first version of the program takes any file that starts with "PPK1" for one that it can read.
test "a new file has a magic number that older programs refuse" {
  expect pack(saved.text("numbers")).by_plan(each(Plan.all)).bytes.starts_with("PPK2")
}

test "a forged file is refused or decoded, with no crash" (edits: List<(u16, u8)>) {
  packed = saved.packed("cabin", each(Format.all))
  forged = samples.forged(packed, (edit bytes) => {
    for (at, byte) in edits.first_items(3) { bytes[4 + Int(at) * 31 % (bytes.size - 4)] = byte }
  })

  _ = unpack(forged) catch range.Damaged(_) { return }
}

test "any bytes at all are refused or decoded as a record, with no crash" (record: List<u8>) {
  format = each(Format.all)
  coder = codec.parse(archive.parse(saved.packed("cabin", format)).model, format)
  _ = coder.decode([record[..]]) catch range.Damaged(_) { return }
}

test "the check before writing refuses a wrong or damaged file" {
  (packed, text) = (saved.packed("cabin", each(Format.all)), saved.text("cabin"))
  expect unpacks_to(packed, text)
  expect not unpacks_to(packed, text[..text.size - 1])
  expect not unpacks_to(packed[..packed.size - 1], text)
}

test "a pair is the same after any other, and on either side of a batch's end" {
  pairs = samples.pairs(300)
  packed = pack(samples.file_of(pairs)).by_plan(each(Plan.all)).bytes
  numbers = List.filled_by(600, at => 1 + at * at % 293) + [300, 300, 1]
  expect get(packed, numbers) == samples.file_of(numbers.map(number => pairs[number - 1]))
}

test "the check refuses a file that has the right bytes in the wrong pairs" {
  merged = pack_every_way(Corpus { pairs: [samples.pair("a", "b\nc\td")], ends_with_newline: true })
  expect unpack(merged.best().bytes) == "a\tb\nc\td\n".bytes
  expect not unpacks_to(merged.best().bytes, "a\tb\nc\td\n")
}

// An update adds records to a file of any format, whose model knows only that format's tokens.
test "a pair is coded with an earlier file's model just as it was then" {
  format = each(Format.all)
  sections = archive.parse(saved.packed(each("cabin", "numbers", "characters"), format))
  coder = codec.parse(sections.model, format)
  expect coder.encode(coder.decode(sections.records))
    == sections.records.map(record => record.list())
}
