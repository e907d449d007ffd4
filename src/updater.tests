import ./archive { NotAnArchive }
import ./checksum
import ./formats { Format }
import ./samples
import ./saved

fn pack(input: [u8]) -> List<u8> { packer.pack(input).best().bytes }

fn Diff.of_kind(self, kind: Kind) -> read Offer {
  match kind {
    :changes => @changes
    :whole => @whole
  }
}

// There are few lines, so that weeks share them and they repeat.
table Line | bytes: List<u8> {
  tea      | "Tea\tشاي".bytes
  vowelled | "Tea\tشَايٌ".bytes
  carriage | "Tea\tشاي\r".bytes
  flight   | "Flight QR7\tالرحلة \u{200e}QR7".bytes
  juice    | "Juice 1,250ml\tعصير ١٢٥٠ مل".bytes
  blank    | "\t".bytes
  not_utf8 | [0xff, 0, '\t', '\t', 0xd8]
}

data Week { lines: List<Line>, ends_with_newline: Bool }

fn Week.text(self) -> List<u8> {
  var text = @lines.flat_map(line => line.bytes + ['\n'])
  if not @ends_with_newline { _ = text.pop() }
  text
}

type WeekWithPairs = Week where it.lines.size > 0

type Updates = List<(WeekWithPairs, Kind)> where it.size <= 4

// Sends each week in turn, starting from a packed file with these lines.
fn check_updates(take packed: List<u8>, take lines: List<Line>, updates: Updates) {
  for (week, kind) in updates {
    made = diff(packed, week.text())
    kept = week.lines.count(line => lines.has(line))
    dropped = lines.count(line => not week.lines.has(line))
    expect made.counts == Counts { kept, new: week.lines.size - kept, dropped }

    packed = apply(packed, made.of_kind(kind).bytes)
    lines = week.lines
    expect packed.size == made.of_kind(kind).result_size
    expect packer.unpack(packed) == week.text()
    sections = archive.parse(packed)
    for at, line in lines {
      alone = Archive { ..sections, records: [sections.records[at]] }.bytes()
      expect packer.get(alone, [1]) == line.bytes + ['\n']
    }
  }
}

test "after any updates of either kind, the latest text comes back, whole or a pair at a time" (
  first: WeekWithPairs,
  updates: Updates,
) {
  check_updates(pack(first.text()), first.lines, updates)
}

test "so it does from an empty file that an earlier program packed" (updates: Updates) {
  check_updates(saved.empty_or_utf16("empty.ppk"), [], updates)
}

test "no file is updated to an empty text, even an empty one" (week: WeekWithPairs) {
  for packed in [pack(week.text()), saved.empty_or_utf16("empty.ppk")] {
    expect diff(packed, "") fails corpus.Refusal.empty
  }
}

test "an update that changes nothing is small, and gives the old file" (week: WeekWithPairs) {
  packed = pack(week.text())
  sent = diff(packed, week.text()).best().bytes
  expect sent.size <= 64
  expect apply(packed, sent) == packed
}

test "a whole update gives what pack writes, and is written when it's the smaller" {
  (packed, input) = (pack("Tea\tشاي\n"), samples.file_of(samples.pairs(100)))
  best = diff(packed, input).best()
  expect best.kind == :whole
  expect apply(packed, best.bytes) == pack(input)
  expect best.bytes.size <= pack(input).size + 64
}

test "on a tie the changes are written" {
  (whole_size, kind) = each((9, Kind.whole), (10, Kind.changes), (11, Kind.changes))
  made = Diff {
    counts: Counts { kept: 0, new: 0, dropped: 0 },
    changes: Offer { kind: :changes, bytes: List.filled(10, 0), result_size: 99 },
    whole: Offer { kind: :whole, bytes: List.filled(whole_size, 0), result_size: 1 },
  }

  expect made.best().kind == kind
}

test "any saved file keeps its model and its format, and its bytes if nothing changes" {
  set_time_limit(120s)
  packed = saved.packed(each(saved.names), each(Format.all))
  text = packer.unpack(packed)
  expect apply(packed, diff(packed, text).best().bytes) == packed

  longer = concat(["Saffron karak QAR1,250\tكَرَك بالزعفران ١٢٥٠\n", text])
  updated = apply(packed, diff(packed, longer).changes.bytes)
  (before, after) = (archive.parse(packed), archive.parse(updated))
  expect (after.format, after.model) == (before.format, before.model)
  expect packer.unpack(updated) == longer
}

// An aircraft's program may be older or newer than the one that makes its update, and both have to
// come to the same bytes. Never make these two again.
test "an update that was made earlier still gives the same file" {
  pairs = corpus.parse(saved.text("cabin")).pairs
  karak = samples.pair("Saffron karak 250ml", "كرك بالزعفران ٢٥٠ مل")
  expect packer.unpack(apply(saved.packed("cabin", :ppk1), saved.update("changes")))
    == samples.file_of(pairs[..30] + [karak] + pairs[10..])
  expect apply(saved.packed("tea", :ppk1), saved.update("whole")) == saved.packed("cabin", :ppk2)
}

test "files and updates that were made from an empty or a UTF-16 text still work" {
  wide = samples.utf16("Tea\tشاي\r\nCoffee\tقهوة\r\nDates\tتمر")
  (empty, utf16) = (saved.empty_or_utf16("empty.ppk"), saved.empty_or_utf16("utf16.ppk"))
  expect packer.unpack(empty) == [] and packer.unpack(utf16) == wide
  expect packer.get(utf16, [1, 2, 3]) == wide + ['\n']
  expect packer.unpack(apply(empty, saved.empty_or_utf16("to_utf16.update"))) == wide
  expect packer.unpack(apply(utf16, saved.empty_or_utf16("to_empty.update"))) == []
  for packed in [empty, utf16] {
    sent = diff(packed, menu).of_kind(each(Kind.all)).bytes
    expect packer.unpack(apply(packed, sent)) == menu.bytes
  }
}

const menu = "Tea\tشاي\nCoffee\tقهوة\n"
const next_menu = "Coffee\tقهوة\nJuice\tعصير\n"

test "an update is refused by its own result, and by any other file" {
  packed = pack(menu)
  sent = diff(packed, next_menu).of_kind(each(Kind.all)).bytes
  expect apply(apply(packed, sent), sent) fails Mismatch.already_applied

  sections = archive.parse(packed)
  same_text = packer.pack(menu).arabic_first.bytes
  reordered = Archive { ..sections, records: sections.records.reversed() }.bytes()
  other_ending = Archive { ..sections, ends_with_newline: false }.bytes()
  other_format = Archive { ..sections, format: Format.ppk1 }.bytes()
  for other in [same_text, reordered, other_ending, other_format] {
    expect apply(other, sent) fails Mismatch.different_file
  }
}

test "damage to the packed file is refused as that, by both commands" {
  packed = pack(menu)
  sent = diff(packed, next_menu).of_kind(each(Kind.all)).bytes
  for at in 4..packed.size {
    var changed = copy packed
    changed[at] ^= 0x10
    for damaged in [changed[..], packed[..at]] {
      expect apply(damaged, sent) fails Damaged {}
      expect diff(damaged, next_menu) fails Damaged {}
    }
  }
}

test "neither kind of file passes for the other" {
  packed = pack(menu)
  sent = diff(packed, next_menu).of_kind(each(Kind.all)).bytes
  expect apply(packed, packed) fails Flaw.wrong_kind
  expect apply(sent, sent) fails NotAnArchive {}
  expect diff(sent, menu) fails NotAnArchive {}
}

test "a forged body is refused unless its result is the same, with no crash" {
  packed = pack(menu)
  sent = diff(packed, next_menu).of_kind(each(Kind.all)).bytes
  for at in 20..sent.size - checksum.size {
    for bit in 0..8 {
      forged = samples.forged(sent, (edit bytes) => { bytes[at] ^= u8(1) << bit })
      updated = apply(packed, forged) catch Flaw.damaged { continue }
      expect updated == apply(packed, sent)
    }
  }
}

test "the check before writing refuses an update that's wrong, damaged or for another file" {
  packed = pack(menu)
  sent = diff(packed, next_menu).of_kind(each(Kind.all)).bytes
  expect updates_to(packed, sent, next_menu)
  expect not updates_to(packed, sent, next_menu.trim_end())
  expect not updates_to(packed, sent[..sent.size - 1], next_menu)
  expect not updates_to(pack(next_menu), sent, next_menu)
}

test "pack and diff refuse any text in UTF-16 as that, whatever its lines" (
  week: Week,
  rest: Text,
  is_big_endian: Bool,
) {
  wide = samples.utf16(week.text().utf8_lossy() + rest, is_big_endian)
  expect pack(wide) fails corpus.Refusal(refusal) and "{refusal}".contains("UTF-16")
  expect diff(saved.empty_or_utf16("empty.ppk"), wide) fails corpus.Refusal(refusal)
    and "{refusal}".contains("UTF-16")
}
