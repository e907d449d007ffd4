// What a record holds, for claims.
part of codec

pub spec fn Codec.are_records(self, records: [List<u8>], pairs: [Pair]) -> Bool {
  records.size == pairs.size and every at, record in records { @is_record(record, pairs[at]) }
}

pub spec fn Codec.gives_alone(self, records: [[u8]], pairs: [Pair]) -> Bool {
  records.size == pairs.size and every at, record in records { @gives(record, pairs[at]) }
}

// Whether a record decodes to this pair by itself, and wasn't written for any other.
spec fn Codec.gives(self, record: [u8], pair: Pair) -> Bool {
  @decode_alone(record) == pair and every written: Pair {
    if @is_record(record, written) { pair == written }
  }
}

// Whether a record doesn't decode by itself, and wasn't written for any pair.
spec fn Codec.is_unreadable(self, record: [u8]) -> Bool {
  @decode_alone(record) is none and every pair: Pair { not @is_record(record, pair) }
}

// Whether the bytes are a stream of the pair's first text, and then its second.
spec fn Codec.is_record(self, record: [u8], pair: Pair) -> Bool {
  opaque

  (first, second) = @in_order(pair)
  @first.can_code(Source.empty(@first.vocabulary), first, @format)
    and @known_source(first) is some(source)
    and @second.can_code(source, second, @format)
    and spells(record, @script_of(pair).steps)
}

spec fn Codec.script_of(self, pair: Pair) -> Script {
  (first, second) = @in_order(pair)
  source = @known_source(first) else return Script { steps: [] }
  Script {
    steps: @first.text_steps(Source.empty(@first.vocabulary), first, @format)
      + @second.text_steps(source, second, @format),
  }
}

// To a proof, this is none if the call panics.
fn Codec.known_source(self, first_text: [u8]) -> Source? { @source_of(first_text) }

proof fn encoded_batches_join(codec: Codec, encoded: [List<List<u8>>], batches: [[Pair]]) {
  require batches.size == encoded.size
  require every at, batch in batches { codec.are_records(encoded[at], batch) }
  claim codec.are_records(encoded.flat_map(records => records), batches.flat_map(batch => batch))

  if batches.size > 0 {
    encoded_batches_join(codec, encoded[1..], batches[1..])
    prove batches.flat_map(batch => batch) == batches[0] + batches[1..].flat_map(batch => batch)
    prove encoded.flat_map(records => records)
      == encoded[0] + encoded[1..].flat_map(records => records)
  }
}

proof fn decoded_batches_join(codec: Codec, batches: [[[u8]]], decoded: [List<Pair>]) {
  require batches.size == decoded.size
  require every at, batch in batches { codec.gives_alone(batch, decoded[at]) }
  claim codec.gives_alone(batches.flat_map(batch => batch), decoded.flat_map(pairs => pairs))

  if batches.size > 0 {
    decoded_batches_join(codec, batches[1..], decoded[1..])
    prove batches.flat_map(batch => batch) == batches[0] + batches[1..].flat_map(batch => batch)
    prove decoded.flat_map(pairs => pairs) == decoded[0] + decoded[1..].flat_map(pairs => pairs)
  }
}
