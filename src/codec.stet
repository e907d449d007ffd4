// The two languages' models together, which turn each pair into a record of its own and back.
import parallel
import ./corpus { Pair }
import ./model { Model }
import ./range { Decoder, Encoder }

pub data Codec { first: Model, second: Model }

pub fn Codec.bytes(self) -> List<u8> {
  var encoder = Encoder()
  @first.put(edit encoder)
  @second.put(edit encoder)
  encoder.finish()
}

pub fn parse(bytes: [u8]) -> Codec {
  var decoder = Decoder(bytes)
  first = Model.get(edit decoder)
  second = Model.get(edit decoder)
  Codec { first, second }
}

pub fn Codec.encode(self, pairs: [Pair]) -> List<List<u8>> {
  parallel.map(pairs, pair => {
    var encoder = Encoder()
    @first.put_text(edit encoder, pair.english)
    @second.put_text(edit encoder, pair.arabic)
    encoder.finish()
  })
}

pub fn Codec.decode(self, records: [[u8]]) -> List<Pair> {
  parallel.map(records, record => {
    var decoder = Decoder(record)
    english = @first.get_text(edit decoder)
    arabic = @second.get_text(edit decoder)
    Pair { english, arabic }
  })
}
