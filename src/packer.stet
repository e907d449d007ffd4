// What the three commands do, from bytes to bytes.
import ./archive { Archive }
import ./codec { Codec }
import ./corpus { Corpus, Pair }
import ./training

pub data NoSuchPair { number: Int, pair_count: Int }

pub fn pack(input: [u8]) -> List<u8> {
  Corpus { pairs, ends_with_newline } = corpus.parse(input)
  english = pairs.map(pair => pair.english[..])
  first = training.train_alone(english)
  second = training.train_from(english, first.vocabulary, pairs.map(pair => pair.arabic[..]))
  coder = Codec { first, second }
  model = coder.bytes()
  records = coder.encode(pairs)
  Archive { ends_with_newline, model, records: records.map(record => record[..]) }.bytes()
}

pub fn unpack(packed: [u8]) -> List<u8> {
  Archive { ends_with_newline, model, records } = archive.parse(packed)
  Corpus { pairs: codec.parse(model).decode(records), ends_with_newline }.bytes()
}

// Decodes just the pairs with these numbers, which count from 1 as the input's lines do.
pub fn get(packed: [u8], numbers: [Int]) -> List<Pair> {
  Archive { model, records, .. } = archive.parse(packed)
  var chosen = List<[u8]>()
  for number in numbers {
    if not 1 <= number <= records.size { fail NoSuchPair { number, pair_count: records.size } }
    chosen.push(records[number - 1])
  }

  codec.parse(model).decode(chosen)
}
