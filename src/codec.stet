// The two languages' models together, which turn each pair into a record of its own and back.
import parallel
import ./corpus { Pair }
import ./model { Model }
import ./numbers { Series }
import ./predictor { Predictor }
import ./range { Damaged, Decoder, Encoder }
import ./source { Source }

// Pairs are shared out among the cores in batches of this size.
const batch_size = 256

// Which language is coded first, and whether the other is predicted from it. The file holds a
// plan's position in this table.
pub table Plan  | title: Str {
  separate      | "separate"
  english_first | "English first"
  arabic_first  | "Arabic first"
}

pub data Codec { plan: Plan, first: Model, second: Model }

pub fn Codec.bytes(self) -> List<u8> {
  var encoder = Encoder(), plans = Series()
  plans.put(edit encoder, Int(@plan))
  @first.put(edit encoder)
  @second.put(edit encoder)
  encoder.finish()
}

pub fn parse(bytes: [u8]) -> Codec {
  var decoder = Decoder(bytes), plans = Series()
  plan = Plan.all.get(plans.get(edit decoder)) else fail Damaged {}
  first = Model.get(edit decoder, 0)
  second =
    Model.get(edit decoder, if plan == :separate { 0 } else { first.vocabulary.symbol_count() })
  Codec { plan, first, second }
}

pub fn Codec.encode(self, pairs: [Pair]) -> List<List<u8>> {
  parallel
    .map(pairs.chunks(batch_size).list(), batch => {
      var predictor = Predictor()
      batch.map(pair => @encode_one(edit predictor, pair))
    })
    .flatten()
}

pub fn Codec.decode(self, records: [[u8]]) -> List<Pair> {
  parallel
    .map(records.chunks(batch_size).list(), batch => {
      var predictor = Predictor()
      batch.map(record => @decode_one(edit predictor, record))
    })
    .flatten()
}

fn Codec.encode_one(self, edit predictor: Predictor, pair: Pair) -> List<u8> {
  first = if @plan == :arabic_first { pair.arabic[..] } else { pair.english[..] }
  second = if @plan == :arabic_first { pair.english[..] } else { pair.arabic[..] }
  var encoder = Encoder()
  @first.put_text(edit encoder, edit predictor, Source.empty(@first.vocabulary), first)
  @second.put_text(edit encoder, edit predictor, @source_of(first), second)
  encoder.finish()
}

fn Codec.decode_one(self, edit predictor: Predictor, record: [u8]) -> Pair {
  var decoder = Decoder(record)
  first = @first.get_text(edit decoder, edit predictor, Source.empty(@first.vocabulary))
  second = @second.get_text(edit decoder, edit predictor, @source_of(first))
  if @plan == :arabic_first {
    Pair { english: second, arabic: first }
  } else {
    Pair { english: first, arabic: second }
  }
}

fn Codec.source_of(self, first_text: [u8]) -> Source {
  if @plan == :separate { return Source.empty(@second.vocabulary) }
  Source.of(first_text, @first.vocabulary, @second.vocabulary)
}
