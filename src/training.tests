import ./range { Decoder, Encoder }

// Codes a text with the model, and decodes it with a copy that has been written and read. Returns
// the coded size.
fn check_round_trip(model: Model, text: [u8]) -> Int {
  var model_encoder = Encoder(), encoder = Encoder()
  model.put(edit model_encoder)
  model.put_text(edit encoder, text)
  model_bytes = model_encoder.finish()
  bytes = encoder.finish()

  var model_decoder = Decoder(model_bytes), decoder = Decoder(bytes)
  expect Model.get(edit model_decoder).get_text(edit decoder) == text
  bytes.size
}

const menu: [Str; 3] = ["Hot tea with milk", "Hot coffee with milk", "Iced tea, or iced coffee"]

test "a model codes texts that it has never seen" (text: List<u8>) {
  _ = check_round_trip(train(menu.map(line => line.bytes)), text)
  _ = check_round_trip(train([]), text)
}

test "known words take less room than spelled ones" {
  model = train(menu.map(line => line.bytes))
  expect check_round_trip(model, "Hot tea with milk") <= 2
  expect check_round_trip(model, "Hot tea with honey") > 5
}
