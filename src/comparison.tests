import ./samples

// Each letter stands for a pair.
fn text(letters: Str) -> List<Pair> {
  letters.char_list().map(letter => samples.pair("{letter}", ""))
}

type Letter = a | b | c | d | e

fn text_of(letters: [Letter]) -> List<Pair> { letters.map(letter => samples.pair(letter.name, "")) }

test "moved pairs are kept, and repeats count each time" {
  expect count(text("aabccc"), text("bbaxxy")) == Counts { kept: 3, new: 3, dropped: 3 }
  expect count(text("aaa"), text("a")) == Counts { kept: 1, new: 0, dropped: 0 }
  expect count(text(""), text("aa")) == Counts { kept: 0, new: 2, dropped: 0 }
}

test "a pair is new if any byte of either text differs" {
  changed =
    each(samples.pair("Tea", "شَاي"), samples.pair("Tea", "شاي\r"), samples.pair("Tea ", "شاي"))
  expect count([samples.pair("Tea", "شاي")], [changed]) == Counts { kept: 0, new: 1, dropped: 1 }
}

test "the runs make the new text, and each new pair is added once" (
  old_letters: List<Letter>,
  new_letters: List<Letter>,
) {
  (before, after) = (text_of(old_letters), text_of(new_letters))
  Recipe { runs, added } = recipe(before, after)
  var made = List<Pair>()
  for run in runs {
    origin = if run.origin == :kept { before } else { added }
    made.extend(origin[run.start..run.start + run.size])
  }

  expect made == after
  expect Set.of(added).size == added.size
  expect added.all(pair => after.has(pair) and not before.has(pair))
}

test "the same text is one run, however its pairs repeat" (letters: List<Letter>) {
  same = text_of(letters + [:a])
  expect recipe(same, same).runs == [Run { origin: :kept, start: 0, size: same.size }]
}

test "a run starts at whichever repeat goes on furthest" {
  expect recipe(text("abacabad"), text("abadxyxy")).runs == [
    Run { origin: :kept, start: 4, size: 4 },
    Run { origin: :added, start: 0, size: 2 },
    Run { origin: :added, start: 0, size: 2 },
  ]
}
