import ./predictor { Predictor }
import ./range { Decoder, Encoder }

// Codes a text with the model, and decodes it with a copy that has been written and read. Returns
// the coded size.
fn check_round_trip(model: Model, text: [u8]) -> Int {
  var model_encoder = Encoder(), encoder = Encoder(), predictor = Predictor()
  model.put(edit model_encoder)
  model.put_text(edit encoder, edit predictor, text)
  model_bytes = model_encoder.finish()
  bytes = encoder.finish()

  var model_decoder = Decoder(model_bytes), decoder = Decoder(bytes)
  expect Model.get(edit model_decoder).get_text(edit decoder, edit predictor) == text
  bytes.size
}

const menu: [Str; 3] = ["Hot tea with milk", "Hot coffee with milk", "Iced tea, or iced coffee"]

test "a model codes texts that it has never seen" (text: List<u8>) {
  _ = check_round_trip(train(menu.map(line => line.bytes)), text)
  _ = check_round_trip(train([]), text)
}

test "known words take less room than spelled ones" {
  model = train(menu.map(line => line.bytes))
  expect check_round_trip(model, "Hot tea with milk") <= 2
  expect check_round_trip(model, "Hot tea with honey") > 5
}

test "words in their usual order cost almost nothing, and in another they still code" {
  notice = "Please keep your seat belt fastened while you are seated"
  model = train(List.filled(30, notice.bytes))
  expect check_round_trip(model, notice) <= 1
  expect check_round_trip(model, "seated are you while fastened belt seat your keep Please") > 5
}

test "a hint that doesn't pay for its room is dropped" {
  model = train(["a b", "a b", "a c", "c a", "b a", "c b"].map(line => line.bytes))
  expect model.weights.follows.all == []
}
