import random
import ./archive { NotAnArchive }
import ./history { Refusal }
import ./packer
import ./range { Damaged }
import ./samples
import ./saved
import ./update { Kind }
import ./updater { Mismatch }

const menu = "Tea\tشاي\nCoffee\tقهوة\n"
const dates = "Dates\tتمر\n"
const juice = "Juice\tعصير\n"

// Each week's packed file, as applying the updates one at a time makes it.
data Season { files: List<List<u8>>, updates: List<Sent> = [] }

fn Season.new(text: Str) -> Season { Season { files: [packer.pack(text).best().bytes] } }

fn Season.latest(self) -> List<u8> { @files[@files.size - 1] }

fn Season.add(edit self, text: Str, kind: Kind = :changes) {
  made = updater.diff(@latest(), text)
  bytes = if kind == :changes { made.changes.bytes } else { made.whole.bytes }
  @files.push(updater.apply(@latest(), bytes))
  @updates.push(Sent { bytes, name: "week{@files.size}" })
}

fn three_weeks(kind: Kind = :changes) -> Season {
  var season = Season(menu)
  season.add(menu + dates, kind)
  season.add(menu + dates + juice, kind)
  season
}

data Week { kind: Kind, changes_nothing: Bool, has_copy: Bool }

type Weeks = List<Week> where it.size <= 4

test "any week's file catches up to the bytes that one update at a time gives" (
  weeks: Weeks,
  seed: u64,
) {
  var season = Season(menu), text = "{menu}", copies = List<Sent>()
  for at, week in weeks {
    if not week.changes_nothing { text.add("Flight QR{at}\tالرحلة QR{at}\n") }
    season.add(text, week.kind)
    if week.has_copy { copies.push(Sent { ..season.updates[at], name: "copy{at}" }) }
  }

  season.add(dates)
  var stick = season.updates + copies, rng = random.new(seed)
  for on_board in season.files[..season.files.size - 1] {
    rng.shuffle(edit stick)
    expect catch_up(on_board, stick) == season.latest()
  }
}

test "a special that comes and goes is a circle, even if its update is named twice" {
  var season = three_weeks()
  season.add(menu + dates)
  expect season.latest() == season.files[1]
  for on_board in season.files {
    expect catch_up(on_board, season.updates) fails Refusal.circular
    expect catch_up(on_board, season.updates + [season.updates[1]]) fails Refusal.circular
  }
}

test "a special that comes back isn't taken off again" {
  var season = three_weeks()
  season.add(menu + dates)
  season.add(menu + dates + juice)
  expect season.updates[3].bytes == season.updates[1].bytes
  expect catch_up(season.latest(), season.updates) fails Refusal.circular

  season.add(juice)
  expect catch_up(season.files[2], season.updates) == season.latest()
}

test "a two-week update that gives an old menu another model doesn't bring it back" {
  feast = samples.file_of(samples.pairs(100)).utf8_lossy()
  var season = Season(menu)
  season.add(feast, :whole)
  season.add(feast + dates)
  season.add(menu, :whole)
  both = Sent { bytes: updater.diff(season.files[0], feast + dates).best().bytes, name: "both" }
  repacked = catch_up(season.files[0], [both])
  expect season.latest() == season.files[0] and repacked != season.files[2]
  for on_board in season.files + [repacked] {
    expect catch_up(on_board, season.updates + [both]) fails Refusal.circular
  }
}

table Menu | text: Str {
  tea      | "Tea\tشاي\nTea\tشاي\nTea\tشاي\n"
  coffee   | "Coffee\tقهوة\nCoffee\tقهوة\nTea\tشاي\n"
  unended  | "Coffee\tقهوة\nCoffee\tقهوة\nTea\tشاي"
}

// The text that the aircraft is left with as the latest, or none if the updates are refused.
fn settled_text(on_board: [u8], stick: [Sent]) -> List<u8>? {
  packer.unpack(catch_up(on_board, stick)) catch Refusal(refusal) {
    return if refusal == :up_to_date { packer.unpack(on_board) } else { none }
  }
}

test "whatever the updates' kinds, no text but the last week's passes for the latest" {
  var season = Season(Menu.tea.text), menus: List<Menu> = [:tea]
  for week in 0..3 {
    next = each(Menu.all.filter(other => other != menus[week]))
    season.add(next.text, each(Kind.all))
    menus.push(next)
  }

  for (from, to) in [(0, 2), (0, 3), (1, 3)] {
    made = updater.diff(season.files[from], menus[to].text)
    for offer in [made.changes, made.whole] {
      stick = season.updates + [Sent { bytes: offer.bytes, name: "longer" }]
      for on_board in season.files {
        if settled_text(on_board, stick) is some(text) { expect text == menus[3].text.bytes }
      }
    }
  }
}

test "a circle is left by a whole update to a new menu, and then an old one can come back" {
  var season = three_weeks()
  season.add(menu + dates)
  for text in [each(menu + juice, menu + dates.trim_end()), menu + dates] {
    season.add(text, :whole)
    for on_board in season.files {
      expect settled_text(on_board, season.updates) == text.bytes.list()
    }
  }
}

test "one update is taken and refused alike with a copy and without" {
  Season { files, updates } = three_weeks(each(Kind.all))
  (once, twice) = (updates[..1], [updates[0], Sent { ..updates[0], name: "copy" }])
  expect catch_up(files[0], once) == files[1] and catch_up(files[0], twice) == files[1]
  expect catch_up(files[1], once) fails Mismatch.already_applied
  expect catch_up(files[1], twice) fails Refusal.up_to_date
  expect catch_up(files[2], once) fails Mismatch.different_file
  expect catch_up(files[2], twice) fails Refusal.stray
}

test "a bad update is named ahead of any other refusal, but after a bad packed file" {
  Season { files, updates } = three_weeks()
  (bytes, flaw) = each((updates[0].bytes[..30], Flaw.damaged), (files[0][..], Flaw.wrong_kind))
  bad = Sent { bytes, name: "bad" }
  for stick in [
    [bad].list(),
    updates + [bad],
    [bad, updates[1], Sent { bytes: [], name: "next" }],
  ] {
    for on_board in files + [Season(juice).latest()] {
      expect catch_up(on_board, stick) fails BadUpdate { name: "bad", flaw }
    }

    expect catch_up(files[0][..20], stick) fails Damaged {}
    expect catch_up(updates[0].bytes, stick) fails NotAnArchive {}
  }
}

test "a bad body under a right checksum is named too, even beside a good copy or a stray update" {
  Season { files, updates } = three_weeks(each(Kind.all))
  bytes = samples.forged(updates[1].bytes, (edit contents) => contents.truncate(contents.size - 1))

  var other_fleet = Season(juice)
  other_fleet.add(dates)
  for extra in [updates[0], updates[1], other_fleet.updates[0]] {
    expect catch_up(files[0], [extra, updates[0], Sent { bytes, name: "forged" }]) fails BadUpdate {
      name: "forged",
      flaw: :damaged,
    }
  }
}

test "an update that was sent earlier joins up with a new one" {
  (packed, sent) = (saved.packed("cabin", :ppk1), saved.update("changes"))
  var season = Season { files: [updater.apply(packed, sent)] }
  season.add(menu)
  stick = season.updates + [Sent { bytes: sent, name: "saved" }]
  expect catch_up(packed, stick) == season.latest()
}

test "two models' files have the same text unless any one pair differs" {
  var pairs = samples.pairs(batch_size + 2)
  packings = packer.pack(samples.file_of(pairs))
  expect have_same_text(packings.separate.bytes, packings.arabic_first.bytes)

  pairs[each(0, batch_size - 1, batch_size + 1)].arabic.push('!')
  expect not have_same_text(
    packings.separate.bytes,
    packer.pack(samples.file_of(pairs)).arabic_first.bytes,
  )
}
