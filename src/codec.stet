// The two languages' models together, which turn each pair into a record of its own and back.
part proofs/codec

import parallel
import ./corpus { Pair }
import ./formats { Format }
import ./model { Model }
import ./numbers { Series }
import ./predictor { Predictor }
import ./range { Damaged, Decoder, Encoder, Script, spells }
import ./source { Source }

// Pairs are shared out among the cores in batches of this size.
pub const batch_size = 256

// Which language is coded first, and whether the other is predicted from it. The file holds a
// plan's position in this table.
pub table Plan  | title: Str {
  separate      | "separate"
  english_first | "English first"
  arabic_first  | "Arabic first"
}

pub data Codec { format: Format, plan: Plan, first: Model, second: Model }

pub fn Codec.bytes(self) -> List<u8> {
  var encoder = Encoder(), plans = Series()
  plans.put(edit encoder, Int(@plan))
  @first.put(edit encoder)
  @second.put(edit encoder)
  encoder.finish()
}

pub fn parse(bytes: [u8], format: Format) -> Codec {
  var decoder = Decoder(bytes), plans = Series()
  plan = Plan.all.get(plans.get(edit decoder)) else fail Damaged {}
  first = Model.get(edit decoder, 0)
  second =
    Model.get(edit decoder, if plan == :separate { 0 } else { first.vocabulary.symbol_count() })
  Codec { format, plan, first, second }
}

// Scratch space for each language, which the pairs of a batch share.
data Predictors { first: Predictor = Predictor(), second: Predictor = Predictor() }

// Any pairs come back from their records, with any model. So no word is lost for being unknown.
pub fn Codec.reads_back(self, pairs: [Pair]) -> Bool {
  claim succeeds and result

  records = @encode(pairs)
  @decode(records.map(record => record[..])) == pairs
}

pub fn Codec.encode(self, pairs: [Pair]) -> List<List<u8>> {
  claim @are_records(result, pairs)

  batches = pairs.chunks(batch_size).list()
  encoded = parallel.map(batches, batch => @encode_batch(batch))
  proof encoded_batches_join(self, encoded, batches)
  encoded.flatten()
}

pub fn Codec.decode(self, records: [[u8]]) -> List<Pair> {
  // Each pair is what its record gives by itself, whatever is decoded with it.
  claim if succeeds { @gives_alone(records, result) }
  claim if fails { records.any(record => @is_unreadable(record)) }

  batches = records.chunks(batch_size).list()
  decoded = parallel.map(batches, batch => @decode_batch(batch))
  proof decoded_batches_join(self, batches, decoded)
  decoded.flatten()
}

fn Codec.encode_batch(self, pairs: [Pair]) -> List<List<u8>> {
  claim @are_records(result, pairs)

  var predictors = Predictors {}
  pairs.map(pair => @encode_one(pair, edit predictors))
}

fn Codec.decode_batch(self, records: [[u8]]) -> List<Pair> {
  claim if succeeds { @gives_alone(records, result) }
  claim if fails { records.any(record => @is_unreadable(record)) }

  var predictors = Predictors {}
  records.map(record => @decode_one(record, edit predictors))
}

fn Codec.encode_one(self, pair: Pair, edit predictors: Predictors) -> List<u8> {
  claim @is_record(result, pair)

  (first, second) = @in_order(pair)
  var encoder = Encoder()
  @first.put_text(
    edit encoder,
    edit predictors.first,
    Source.empty(@first.vocabulary),
    first,
    @format,
  )
  @second.put_text(edit encoder, edit predictors.second, @source_of(first), second, @format)
  encoder.finish()
}

fn Codec.decode_one(self, record: [u8], edit predictors: Predictors) -> Pair {
  claim if succeeds { @gives(record, result) } else { @is_unreadable(record) }

  var decoder = Decoder(record)
  prove every pair: Pair {
    if @is_record(record, pair) { decoder.ahead(@script_of(pair)) == @script_of(pair).steps }
  }

  first = @first.get_text(edit decoder, Source.empty(@first.vocabulary), edit predictors.first)
  second = @second.get_text(edit decoder, @source_of(first), edit predictors.second)
  @pair_of(first, second)
}

// The pair in a record, from nothing but the model and those bytes.
pub fn Codec.decode_alone(self, record: [u8]) -> Pair? {
  (first, decoder) = try @first.text_afresh(Decoder(record), Source.empty(@first.vocabulary))
  (second, _) = try @second.text_afresh(decoder, @source_of(first))
  @pair_of(first, second)
}

fn Codec.in_order(self, pair: Pair) -> ([u8], [u8]) {
  if @plan == :arabic_first {
    (pair.arabic[..], pair.english[..])
  } else {
    (pair.english[..], pair.arabic[..])
  }
}

fn Codec.pair_of(self, take first: List<u8>, take second: List<u8>) -> Pair {
  if @plan == :arabic_first {
    Pair { english: second, arabic: first }
  } else {
    Pair { english: first, arabic: second }
  }
}

fn Codec.source_of(self, first_text: [u8]) -> Source {
  if @plan == :separate { return Source.empty(@second.vocabulary) }
  Source.of(first_text, @first.vocabulary, @second.vocabulary, @format)
}
