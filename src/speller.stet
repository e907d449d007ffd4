// Spells any token out, a letter at a time, with odds that come from the words it has learned.
//
// A letter is a byte, or one of the 256 two-byte characters of the Arabic block. It's coded as a
// flag that says that the word goes on, and then nine bits. Each bit's chance is estimated with no
// context, and then refined by the last one, two, three and four letters.
part proofs/speller

import ./range { Chance, Decoder, Encoder, Script, Step, certain }

pub type Letter = Int where 0 <= it < 1 << letter_bits
type Place = Int where 0 <= it < letter_bits

const letter_bits = 9
const orders = 5

// How many sightings a shorter context's estimate is worth, in quarters, at each order.
const trust: [Int; orders] = [2, 12, 12, 12, 12]

// How often a bit was clear and set in one context. `check` tells apart those that share a slot.
data Slot { check: u16 = 0, clear: u16 = 0, set: u16 = 0 }

// A hash of the last 0, 1, 2… letters.
type Contexts = [u64; orders]

pub type Speller { slots: List<Slot> }

// `text_size` is about how many bytes it will learn. Both ends have to give the same number.
pub fn Speller.new(text_size: Int) -> Speller {
  slot_bits = (u64(text_size).bit_width() + 6).clamp(12, 22)
  Speller { slots: List.filled(1 << slot_bits, Slot {}) }
}

pub fn Speller.of(words: [List<u8>]) -> Speller {
  var speller = Speller(words.sum(word => word.size))
  for word in words { speller.learn(letters_of(word), 0) }
  speller
}

// Learns from the letters at `from` and after, and from where the word ends.
pub fn Speller.learn(edit self, word: [Letter], from: Int) {
  for at in from..word.size {
    contexts = contexts_after(word[..at])
    @count(contexts, 0, true)
    for place in reverse 0..letter_bits {
      @count(contexts, node_of(word[at], place), bit_of(word[at], place))
    }
  }

  @count(contexts_after(word), 0, false)
}

// Writes the letters at `from` and after. The reader has to know the earlier ones.
pub fn Speller.put(self, edit encoder: Encoder, word: [Letter], from: Int) {
  require 0 <= from <= word.size
  claim encoder.steps == old encoder.steps + @steps_from(word, from)

  for at in from..word.size {
    invariant encoder.steps + @steps_from(word, at) == old encoder.steps + @steps_from(word, from)

    contexts = contexts_after(word[..at])
    encoder.put_bit(@chance(contexts, 0), true)
    @put_letter(edit encoder, contexts, word[at])
  }

  encoder.put_bit(@chance(contexts_after(word), 0), false)
}

// Reads the rest of a word, whose first letters may be there already.
pub fn Speller.get(self, edit decoder: Decoder, edit word: List<Letter>) {
  claim every script: Script {
    every whole: List<Letter> {
      if @reads((old decoder).ahead(script), old word, whole) {
        succeeds
          and word == whole
          and (old decoder).ahead(script)
            == @steps_from(whole, old word.size) + decoder.ahead(script)
      }
    }
  }

  loop {
    invariant every script: Script {
      every whole: List<Letter> {
        if @reads((old decoder).ahead(script), old word, whole) {
          @reads(decoder.ahead(script), word, whole)
            and decoder.ahead(script)[@steps_from(whole, word.size).size..]
              == (old decoder).ahead(script)[@steps_from(whole, old word.size).size..]
        }
      }
    }

    contexts = contexts_after(word)
    if not decoder.bit(@chance(contexts, 0)) { return }
    word.push(@get_letter(edit decoder, contexts))
  }
}

fn Speller.put_letter(self, edit encoder: Encoder, contexts: Contexts, letter: Letter) {
  claim encoder.steps == old encoder.steps + @letter_steps(contexts, letter)

  for place in reverse 0..letter_bits {
    invariant encoder.steps
      == old encoder.steps + @letter_steps(contexts, letter)[..letter_bits - place]

    encoder.put_bit(@chance(contexts, node_of(letter, place)), bit_of(letter, place))
  }
}

fn Speller.get_letter(self, edit decoder: Decoder, contexts: Contexts) -> Letter {
  claim every script: Script {
    every letter: Letter {
      if @letter_steps(contexts, letter).is_prefix_of((old decoder).ahead(script)) {
        succeeds
          and result == letter
          and decoder.ahead(script) == (old decoder).ahead(script)[letter_bits..]
      }
    }
  }

  var node = 1
  for done in 0..letter_bits {
    invariant every script: Script {
      every letter: Letter {
        if @letter_steps(contexts, letter).is_prefix_of((old decoder).ahead(script)) {
          node == ((1 << letter_bits) + letter) >> (letter_bits - done)
            and decoder.ahead(script) == (old decoder).ahead(script)[done..]
        }
      }
    }

    node = 2 * node + Int(decoder.bit(@chance(contexts, node)))
  }

  node - (1 << letter_bits)
}

// Node 0 is the flag. Any other node is a 1 followed by the letter's bits above this place.
fn node_of(letter: Letter, place: Place) -> Int { ((1 << letter_bits) + letter) >> (place + 1) }

fn bit_of(letter: Letter, place: Place) -> Bool { (Int(letter) >> place) & 1 == 1 }

fn Speller.chance(self, contexts: Contexts, node: Int) -> Chance {
  var chance = (certain - 2) / 2
  for order in 0..orders {
    (index, check) = @locate(contexts[order], node)
    slot = @slots[index]
    if slot.check != check { continue }
    weight = 4 * (Int(slot.clear) + slot.set) + trust[order]
    chance = (4 * (certain - 2) * Int(slot.set) + trust[order] * chance) / weight
  }

  chance + 1
}

// Counts from the longest context down, and stops at one that has seen this bit before. That leaves
// the short contexts to say what's likely where the long ones know nothing.
fn Speller.count(edit self, contexts: Contexts, node: Int, bit: Bool) {
  for order in reverse 0..orders {
    (index, check) = @locate(contexts[order], node)
    edit slot = @slots[index]
    if slot.check != check { slot = Slot { check } }
    seen = if bit { slot.set } else { slot.clear }
    if seen == u16.max_value() {
      slot = Slot { check, clear: slot.clear / 2, set: slot.set / 2 }
    }

    if bit { slot.set += 1 } else { slot.clear += 1 }
    if seen > 1 { return }
  }
}

fn Speller.locate(self, context: u64, node: Int) -> (Int, u16) {
  hash = mix(context, node)
  (Int(hash >> 40) & (@slots.size - 1), u16.wrap(hash >> 24))
}

fn contexts_after(letters: [Letter]) -> Contexts {
  var contexts = [u64(1); orders]
  for order in 1..orders {
    before_start = order > letters.size
    letter: Int = if before_start { 1 << letter_bits } else { letters[letters.size - order] }
    contexts[order] = mix(contexts[order - 1], (letter + 1) << 10)
  }

  contexts
}

fn mix(hash: u64, value: Int) -> u64 {
  (hash.rotate_left(23) +% u64(value)) *% 0x9e37_79b9_7f4a_7c15
}

pub fn letters_of(token: [u8]) -> List<Letter> {
  claim result.flat_map(letter_bytes) == token

  var letters = List<Letter>(), at = 0
  while at < token.size {
    if token[at] is 0xd8..=0xdb and token.get(at + 1) is some(tail) and tail is 0x80..=0xbf {
      letters.push(256 + 64 * (Int(token[at]) - 0xd8) + (Int(tail) - 0x80))
      at += 2
    } else {
      letters.push(token[at])
      at += 1
    }
  }

  letters
}

pub fn bytes_of(letters: [Letter]) -> List<u8> {
  claim result == letters.flat_map(letter_bytes)

  var bytes = List<u8>()
  for letter in letters {
    if letter < 256 {
      bytes.push(u8(letter))
    } else {
      bytes.extend([u8(0xd8 + (letter - 256) / 64), u8(0x80 + letter % 64)])
    }
  }

  bytes
}

// Any bytes can be written as letters.
pub proof fn letters_read_back(token: [u8]) { claim bytes_of(letters_of(token)) == token }

pub spec fn letter_bytes(letter: Letter) -> List<u8> {
  if letter < 256 { [u8(letter)] } else { [u8(0xd4 + letter / 64), u8(0x80 + letter % 64)] }
}
