// What the three commands do, from bytes to bytes.
import parallel
import ./archive { Archive }
import ./codec { Codec, Plan }
import ./corpus { Corpus, Pair }
import ./training

pub data NoSuchPair { number: Int, pair_count: Int }

// The packed file didn't unpack to the input. Only a bug in this program can cause that.
pub data FailedCheck {}

// A whole packed file, and how much of it is the model.
pub data Packing { plan: Plan, bytes: List<u8>, model_size: Size }

// The same pairs, packed by every plan.
pub data Packings {
  pair_count: Size,
  separate: Packing,
  english_first: Packing,
  arabic_first: Packing,
}

// The one to write. On a tie it's the earliest of the three.
pub fn Packings.best(self) -> read Packing {
  claim result == @separate or result == @english_first or result == @arabic_first
  claim result.bytes.size <= @separate.bytes.size
  claim result.bytes.size <= @english_first.bytes.size
  claim result.bytes.size <= @arabic_first.bytes.size

  (english_size, arabic_size) = (@english_first.bytes.size, @arabic_first.bytes.size)
  if @separate.bytes.size <= min(english_size, arabic_size) { return @separate }
  if english_size <= arabic_size { @english_first } else { @arabic_first }
}

pub fn pack(input: [u8]) -> Packings {
  claim if succeeds { unpacks_to(result.best().bytes, input) }

  packings = pack_every_way(corpus.parse(input))
  if not unpacks_to(packings.best().bytes, input) { fail FailedCheck {} }
  packings
}

pub fn unpacks_to(packed: [u8], input: [u8]) -> Bool {
  output = unpack(packed) catch _ { return false }
  output == input
}

fn pack_every_way(plain: Corpus) -> Packings {
  english = plain.pairs.map(pair => pair.english[..])
  arabic = plain.pairs.map(pair => pair.arabic[..])
  ((english_alone, arabic_from_english), (arabic_alone, english_from_arabic)) =
    parallel.both_complete(
      () => training.train(english, arabic),
      () => training.train(arabic, english),
    )

  Packings {
    pair_count: plain.pairs.size,
    separate: pack_with(
      Codec { plan: :separate, first: english_alone, second: arabic_alone },
      plain,
    ),
    english_first: pack_with(
      Codec { plan: :english_first, first: english_alone, second: arabic_from_english },
      plain,
    ),
    arabic_first: pack_with(
      Codec { plan: :arabic_first, first: arabic_alone, second: english_from_arabic },
      plain,
    ),
  }
}

fn pack_with(coder: Codec, plain: Corpus) -> Packing {
  model = coder.bytes()
  records = coder.encode(plain.pairs)
  packed = Archive {
    ends_with_newline: plain.ends_with_newline,
    model,
    records: records.map(record => record[..]),
  }

  Packing { plan: coder.plan, bytes: packed.bytes(), model_size: model.size }
}

pub fn unpack(packed: [u8]) -> List<u8> {
  Archive { ends_with_newline, model, records } = archive.parse(packed)
  Corpus { pairs: codec.parse(model).decode(records), ends_with_newline }.bytes()
}

// Decodes just the pairs with these numbers, which count from 1 as the input's lines do.
pub fn get(packed: [u8], numbers: [Int]) -> List<Pair> {
  Archive { model, records, .. } = archive.parse(packed)
  var chosen = List<[u8]>()
  for number in numbers {
    if not 1 <= number <= records.size { fail NoSuchPair { number, pair_count: records.size } }
    chosen.push(records[number - 1])
  }

  codec.parse(model).decode(chosen)
}
