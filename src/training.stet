// Learns a language's model from its texts.
import ./frequencies { Frequencies }
import ./model { Model }
import ./tokens
import ./vocabulary { Vocabulary, end_of_text }

pub fn train(texts: [[u8]]) -> Model {
  vocabulary = choose_vocabulary(texts)
  var counts = List.filled(vocabulary.symbol_count(), 0)
  counts[end_of_text] = texts.size
  for text in texts {
    for token in tokens.split(text) { counts[vocabulary.symbol_of(token)] += 1 }
  }

  Model { vocabulary, frequencies: Frequencies.of(counts) }
}

// A word that's used once is as cheap to spell where it stands.
fn choose_vocabulary(texts: [[u8]]) -> Vocabulary {
  var counts = Map<List<u8>, Int>()
  for text in texts {
    for token in tokens.split(text) { counts.increment(token) }
  }

  counts.retain((_, count) => count >= 2)
  Vocabulary.of(counts.keys())
}
