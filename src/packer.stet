// What `pack`, `unpack` and `get` do, from bytes to bytes.
import ./archive { Archive }
import ./codec { Codec, Plan }
import ./corpus { Corpus, Pair, lines_numbered, lines_of }
import ./formats
import ./training

pub data NoSuchPair { number: Int, pair_count: Int }

NoSuchPair is Shown {
  fn text(self) -> LogLine { "there's no pair {@number}: the file has {@pair_count}" }
}

// The packed file didn't unpack to the input. Only a bug in this program can cause that.
pub data FailedCheck {}

FailedCheck is Shown {
  fn text(self) -> LogLine {
    "the result didn't unpack to the input, which is a bug. Nothing was written"
  }
}

// A whole packed file, and how much of it is the model.
pub data Packing { plan: Plan, bytes: List<u8>, model_size: Size }

// Whether a reader of the file finds a model of this plan and size, and these pairs' records as
// that model writes them.
spec fn Packing.is_of(self, plain: Corpus) -> Bool {
  any coder: Codec {
    any sections: Archive { @is_made_from(coder, sections, plain) }
  }
}

spec fn Packing.is_made_from(self, coder: Codec, sections: Archive, plain: Corpus) -> Bool {
  archive.is_file_of(@bytes, sections)
    and coder.plan == @plan
    and sections.format == coder.format
    and sections.model == coder.bytes()
    and sections.model.size == @model_size
    and coder.are_records(sections.records, plain.pairs)
    and sections.ends_with_newline == plain.ends_with_newline
}

// The same pairs, packed by every plan.
pub data Packings {
  pair_count: Size,
  separate: Packing,
  english_first: Packing,
  arabic_first: Packing,
}

pub spec fn Packings.is_truthful(self, input: [u8]) -> Bool {
  corpus.parse(input) returns plain and @are_of(plain)
}

spec fn Packings.are_of(self, plain: Corpus) -> Bool {
  (@separate.plan, @english_first.plan, @arabic_first.plan)
      == (:separate, :english_first, :arabic_first)
    and @pair_count == plain.pairs.size
    and @separate.is_of(plain)
    and @english_first.is_of(plain)
    and @arabic_first.is_of(plain)
}

// The one to write. On a tie it's the earliest of the three.
pub fn Packings.best(self) -> read Packing {
  claim result == @separate or result == @english_first or result == @arabic_first
  claim result.bytes.size <= @separate.bytes.size
  claim result.bytes.size <= @english_first.bytes.size
  claim result.bytes.size <= @arabic_first.bytes.size

  (english_size, arabic_size) = (@english_first.bytes.size, @arabic_first.bytes.size)
  if @separate.bytes.size <= min(english_size, arabic_size) { return @separate }
  if english_size <= arabic_size { @english_first } else { @arabic_first }
}

pub fn pack(input: [u8]) -> Packings {
  claim if succeeds { holds(result.best().bytes, input) }
  claim if succeeds {
    result.is_truthful(input) and result.pair_count == lines_of(input).size
  }

  packings = pack_every_way(corpus.parse_for_packing(input))
  if not unpacks_to(packings.best().bytes, input) { fail FailedCheck {} }
  packings
}

// The check that's run before a file is written, which claims know as `holds`. It compares pairs
// and not just the file's bytes, since `get` needs each in its own record.
pub fn unpacks_to(packed: [u8], input: [u8]) -> Bool {
  claim result == holds(packed, input)

  (contents_of(packed) == corpus.parse(input)) catch _ { false }
}

// Whether a packed file has a record for each of the input's pairs, which gives that pair by
// itself. `unpack` and `get` claim what they return for such a file.
pub spec fn holds(packed: [u8], input: [u8]) -> Bool {
  corpus.parse(input) returns plain and holds_pairs(packed, plain)
}

spec fn holds_pairs(packed: [u8], plain: Corpus) -> Bool {
  archive.parse(packed) returns sections
    and codec.parse(sections.model, sections.format) returns coder
    and coder.gives_alone(sections.records, plain.pairs)
    and sections.ends_with_newline == plain.ends_with_newline
}

fn pack_every_way(plain: Corpus) -> Packings {
  claim result.are_of(plain)

  codecs = training.train(plain.pairs, formats.newest)
  Packings {
    pair_count: plain.pairs.size,
    separate: pack_with(codecs.separate, plain),
    english_first: pack_with(codecs.english_first, plain),
    arabic_first: pack_with(codecs.arabic_first, plain),
  }
}

fn pack_with(coder: Codec, plain: Corpus) -> Packing {
  claim result.plan == coder.plan and result.is_of(plain)

  model = coder.bytes()
  records = coder.encode(plain.pairs)
  packed = Archive {
    format: coder.format,
    ends_with_newline: plain.ends_with_newline,
    model,
    records: records.map(record => record[..]),
  }

  Packing { plan: coder.plan, bytes: packed.bytes(), model_size: model.size }
}

pub fn unpack(packed: [u8]) -> List<u8> {
  // Nothing comes from a file that `archive.parse` refuses as damaged.
  claim if archive.parse(packed) fails _ { fails }

  claim every input: List<u8> {
    if holds(packed, input) { succeeds and result == input }
  }

  contents_of(packed).bytes()
}

fn contents_of(packed: [u8]) -> Corpus {
  claim if succeeds { holds_pairs(packed, result) }
  claim every plain: Corpus {
    if holds_pairs(packed, plain) { succeeds and result == plain }
  }

  Archive { format, ends_with_newline, model, records } = archive.parse(packed)
  Corpus { pairs: codec.parse(model, format).decode(records), ends_with_newline }
}

// Decodes just the pairs with these numbers, which count from 1, and returns a line for each.
pub fn get(packed: [u8], numbers: [Int]) -> List<u8> {
  // Nothing comes from a file that `archive.parse` refuses as damaged.
  claim if archive.parse(packed) fails _ { fails }

  // It gives the input's lines with those numbers, in any order and however few are asked for. It
  // refuses only a number that has no line.
  claim every input: List<u8> {
    if holds(packed, input) {
      if every number in numbers { 1 <= number <= lines_of(input).size } {
        succeeds and result == lines_numbered(input, numbers)
      } else {
        fails NoSuchPair
      }
    }
  }

  chosen = Corpus { pairs: pairs_numbered(packed, numbers), ends_with_newline: true }
  prove every input: List<u8> {
    if holds(packed, input) { chosen.file() == lines_numbered(input, numbers) }
  } by {
    if corpus.parse(input) returns plain { corpus.some_lines(input, plain, numbers, chosen) }
  }

  chosen.bytes()
}

fn pairs_numbered(packed: [u8], numbers: [Int]) -> List<Pair> {
  claim if archive.parse(packed) fails _ { fails }
  claim every plain: Corpus {
    if holds_pairs(packed, plain) {
      if every number in numbers { 1 <= number <= plain.pairs.size } {
        succeeds
          and result.size == numbers.size
          and every at, number in numbers { result[at] == plain.pairs[number - 1] }
      } else {
        fails NoSuchPair
      }
    }
  }

  Archive { format, model, records, .. } = archive.parse(packed)
  if numbers.first_where(number => not 1 <= number <= records.size) is some(number) {
    fail NoSuchPair { number, pair_count: records.size }
  }

  codec.parse(model, format).decode(numbers.map(number => records[number - 1]))
}
