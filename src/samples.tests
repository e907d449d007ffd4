// Made-up seat-screen texts for the tests. Adjectives change sides between the languages, and
// numbers and names are the same in both, as they are in real ones.
import random
import ./checksum
import ./corpus { Corpus, Pair }

type Words = (Str, Str)

const dishes: [Words; 12] = [
  ("chicken", "دجاج"),
  ("lamb", "لحم ضأن"),
  ("fish", "سمك"),
  ("rice", "أرز"),
  ("bread", "خبز"),
  ("cheese", "جبن"),
  ("eggplant", "باذنجان"),
  ("shrimp", "روبيان"),
  ("lentils", "عدس"),
  ("eggs", "بيض"),
  ("corn", "ذُرَة"),
  ("hummus", "حُمُّص"),
]

const styles: [Words; 6] = [
  ("Grilled", "مشوي"),
  ("Fried", "مقلي"),
  ("Fresh", "طازج"),
  ("Smoked", "مدخّن"),
  ("Spicy", "حار"),
  ("Cold", "بارد"),
]

const cities: [Words; 8] = [
  ("Doha", "الدوحة"),
  ("Dubai", "دبي"),
  ("Muscat", "مسقط"),
  ("Riyadh", "الرياض"),
  ("Cairo", "القاهرة"),
  ("London", "لندن"),
  ("Paris", "باريس"),
  ("Abu Dhabi", "أبو ظبي"),
]

pub fn pair(english: Str, arabic: Str) -> Pair {
  Pair { english: english.bytes, arabic: arabic.bytes }
}

pub fn pairs(count: Int) -> List<Pair> {
  var rng = random.new(7)
  List.filled_by(count, _ => random_pair(edit rng))
}

pub fn file_of(take pairs: List<Pair>) -> List<u8> {
  Corpus { pairs, ends_with_newline: true }.bytes()
}

// A spreadsheet's "Unicode text", which begins with a byte-order mark.
pub fn utf16(text: Str, is_big_endian: Bool = false) -> List<u8> {
  "\u{feff}{text}".to_utf16()
    .flat_map(unit => if is_big_endian { unit.be_bytes().list() } else { unit.le_bytes().list() })
}

// Changes a packed file or an update, and makes its checksum right again, to reach the code behind
// that.
pub fn forged(file: [u8], change: fn(edit List<u8>)) -> List<u8> {
  var contents = copy file[..file.size - checksum.size]
  change(edit contents)
  checksum.seal(contents)
}

fn random_pair(edit rng: random.Rng) -> Pair {
  number = rng.between(10, 9999)
  match rng.below(3) {
    0 => {
      style = styles[rng.below(styles.size)]
      (dish, side) = (dishes[rng.below(dishes.size)], dishes[rng.below(dishes.size)])
      pair("{style.0} {dish.0} with {side.0}", "{dish.1} {style.1} مع {side.1}")
    }
    1 => {
      (from, to) = (cities[rng.below(cities.size)], cities[rng.below(cities.size)])
      pair(
        "Flight QR{number} from {from.0} to {to.0}.",
        "الرحلة \u{200e}QR{number} من {from.1} إلى {to.1}.",
      )
    }
    else => {
      name = "Sky{Char(u8('a' + rng.below(26)))}{Char(u8('a' + rng.below(26)))}"
      pair("Earn {number} miles with {name}", "اكسب {arabic_digits("{number}")} ميل مع {name}")
    }
  }
}

fn arabic_digits(digits: Str) -> Text {
  digits.bytes.flat_map(digit => [0xd9, 0xa0 + (digit - '0')]).utf8_lossy()
}

pub table Neighbor | letters: Str {
  space            | " "
  capitals         | "QAR"
  lower_case       | "ml"
  accented         | "é"
  arabic           | "مل"
}

pub table Grouping | separator: Str {
  ungrouped        | ""
  comma            | ","
  arabic           | "٬"
}

// One way to write numbers: what touches them, which digits they have, and how they're grouped.
pub data NumberStyle {
  before: Neighbor,
  after: Neighbor,
  has_arabic_digits: Bool,
  grouping: Grouping,
}

pub fn NumberStyle.write(self, digits: Str) -> Text {
  var text = "{@before.letters}"
  for at in 0..digits.size {
    if at > 0 and (digits.size - at) % 3 == 0 { text.add(@grouping.separator) }
    digit = digits[at..at + 1]
    if @has_arabic_digits { text.add(arabic_digits(digit)) } else { text.add(digit) }
  }

  text + @after.letters
}
