// The two languages' models together, which turn each pair into a record of its own and back.
import parallel
import ./corpus { Pair }
import ./model { Model }
import ./predictor { Predictor }
import ./range { Decoder, Encoder }
import ./source { Source }

// Pairs are shared out among the cores in batches of this size.
const batch_size = 256

pub data Codec { first: Model, second: Model }

pub fn Codec.bytes(self) -> List<u8> {
  var encoder = Encoder()
  @first.put(edit encoder)
  @second.put(edit encoder)
  encoder.finish()
}

pub fn parse(bytes: [u8]) -> Codec {
  var decoder = Decoder(bytes)
  first = Model.get(edit decoder, 0)
  second = Model.get(edit decoder, first.vocabulary.symbol_count())
  Codec { first, second }
}

pub fn Codec.encode(self, pairs: [Pair]) -> List<List<u8>> {
  parallel
    .map(pairs.chunks(batch_size).list(), batch => {
      var predictor = Predictor()
      batch.map(pair => @encode_one(edit predictor, pair))
    })
    .flatten()
}

pub fn Codec.decode(self, records: [[u8]]) -> List<Pair> {
  parallel
    .map(records.chunks(batch_size).list(), batch => {
      var predictor = Predictor()
      batch.map(record => @decode_one(edit predictor, record))
    })
    .flatten()
}

fn Codec.encode_one(self, edit predictor: Predictor, pair: Pair) -> List<u8> {
  var encoder = Encoder()
  @first.put_text(edit encoder, edit predictor, Source.empty(@first.vocabulary), pair.english)
  @second.put_text(edit encoder, edit predictor, @source_of(pair.english), pair.arabic)
  encoder.finish()
}

fn Codec.decode_one(self, edit predictor: Predictor, record: [u8]) -> Pair {
  var decoder = Decoder(record)
  english = @first.get_text(edit decoder, edit predictor, Source.empty(@first.vocabulary))
  arabic = @second.get_text(edit decoder, edit predictor, @source_of(english))
  Pair { english, arabic }
}

fn Codec.source_of(self, first_text: [u8]) -> Source {
  Source.of(first_text, @first.vocabulary, @second.vocabulary)
}
