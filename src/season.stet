// What `apply` does with a season's updates, from bytes to bytes. A season is a run of weeks, each
// with an update to the last week's packed file. This module makes the files, and `history` decides
// which of them is the latest.
part proofs/season

import system
import ./archive { Archive }
import ./codec { batch_size }
import ./history { Edge }
import ./update { Flaw, Update, fingerprint }
import ./updater

// An update's file, and its name on the command line.
pub data Sent { bytes: List<u8>, name: Text }

Sent is Ordered

pub data BadUpdate { name: Text, flaw: Flaw }

BadUpdate is Shown {
  fn text(self) -> LogLine { "{system.unquoted_line(@name)}: {@flaw}" }
}

// An update that has been checked and parsed.
type Parsed { sent: read Sent, contents: Update }
  claim update.parse(@sent.bytes) returns given and given == @contents

// Naming the updates in another order never gives another file.
pub proof fn order_is_ignored(packed: [u8], updates: [Sent], reordered: [Sent]) {
  require not updates.is_empty(), is_permutation(updates, reordered)
  claim if catch_up(packed, updates) returns file and catch_up(packed, reordered) returns other {
    other == file
  }

  permutation_sorted(updates.sorted(), reordered.sorted(), (a, b) => a < b)
}

// Returns the latest packed file.
pub fn catch_up(packed: [u8], updates: [Sent]) -> List<u8> {
  require not updates.is_empty()

  // Nothing comes of a file that's damaged or of the wrong kind, even one that's passed over.
  claim if succeeds { are_sound(packed, updates) }

  // Given every week's update, it never gives an earlier week's file, or says "already" of one.
  claim every weeks: List<u64> {
    if history.are_whole_season(edges_of(updates), weeks) {
      if succeeds {
        fingerprint(result) == weeks.last()
      } else if fails history.Refusal.up_to_date or fails updater.Mismatch.already_applied {
        fingerprint(packed) == weeks.last()
      }
    }
  }

  // With one update it does just what `updater.apply` does, which the claims about `diff` rely on.
  claim if updates.size == 1 {
    if updater.apply(packed, updates[0].bytes) returns file {
      succeeds and result == file
    } else {
      fails
    }
  }

  // Several give what some of them would one at a time, and count only in their sorted order.
  claim if succeeds and updates.size > 1 { is_made_from(result, packed, updates) }
  claim if succeeds and updates.size > 1 {
    parse_all(updates) returns parsed
      and follow(packed, in_fixed_order(parsed)) returns file
      and result == file
  }

  // One update needs no putting in order, and has its own words for "already" and "different".
  if updates is [only] { return only.apply(packed) }

  _ = archive.parse(packed)
  follow(packed, in_fixed_order(parse_all(updates)))
}

// It goes in the order that they were named in, so the first bad one is reported.
fn parse_all(updates: [Sent]) -> List<Parsed> {
  claim if succeeds { as_sent(result) == updates }

  updates.map(sent => sent.parse())
}

// Forged updates could make two files with one fingerprint. Sorting keeps the order in which they
// were named from choosing between those.
fn in_fixed_order(take updates: List<Parsed>) -> List<Parsed> {
  claim as_sent(result) == as_sent(old updates).sorted()

  updates.sort_by(each => (each.sent.bytes[..], each.sent.name[..]))
  proof permutation_map(updates, old updates, each => each.sent)
  proof permutation_sorted(as_sent(updates), as_sent(old updates).sorted(), (a, b) => a < b)
  updates
}

// Follows the updates from the packed file to the latest one.
fn follow(packed: [u8], updates: [Parsed]) -> List<u8> {
  claim if succeeds { is_made_from(result, packed, as_sent(updates)) }
  claim every weeks: List<u64> {
    if history.are_whole_season(edges_of(as_sent(updates)), weeks) {
      if succeeds {
        fingerprint(result) == weeks.last()
      } else if fails history.Refusal.up_to_date {
        fingerprint(packed) == weeks.last()
      }
    }
  }

  edges = updates.map(each => Edge { start: each.contents.start, end: each.contents.end })
  prove edges == edges_of(as_sent(updates))

  // This comes ahead of any other refusal, since some damage only shows when an update is applied.
  ends = apply_all(packed, updates)
  latest_fingerprint = history.latest_fingerprint(
    fingerprint(packed),
    edges,
    (end, circle) => repeats_text(ends[end], circle, packed, updates),
  )
  ends[latest_fingerprint]
}

// Applies every update that follows from the packed file. Returns the files that none of them
// changes any further, by their fingerprints.
fn apply_all(packed: [u8], updates: [Parsed]) -> Map<u64, List<u8>> {
  claim if succeeds {
    every end, file in result {
      fingerprint(file) == end and is_made_from(file, packed, as_sent(updates))
    }
  }

  var walk = Walk(packed, updates), ends = Map<u64, List<u8>>()
  while walk.next() is some(file) {
    invariant walk.first == packed and identical(walk.updates, updates)

    if file.is_end { ends[file.fingerprint] = file.bytes }
  }

  ends
}

// Whether a file has the same text as any of the circle's files.
fn repeats_text(file: [u8], circle: Set<u64>, packed: [u8], updates: [Parsed]) -> Bool {
  // An aircraft that's past the circle can make its files only from a whole update.
  whole =
    updates.first_where(each => each.contents.kind == :whole and circle.has(each.contents.end))
  var walk = Walk(whole?.contents.body else packed, updates), is_repeated = false
  while walk.next() is some(other) {
    if circle.has(other.fingerprint) and have_same_text(other.bytes, file) { is_repeated = true }
  }

  is_repeated
}

// It runs on seat hardware, so it decodes only as far as the first difference. With one model it
// needn't decode at all, since that codes a text in just one way.
fn have_same_text(one: [u8], other: [u8]) -> Bool {
  (first, second) = (archive.parse(one), archive.parse(other))
  if first.format == second.format and first.model == second.model { return one == other }
  if first.records.size != second.records.size { return false }

  first_coder = codec.parse(first.model, first.format)
  second_coder = codec.parse(second.model, second.format)
  for from in 0..first.records.size by batch_size {
    pairs = first_coder.decode(first.records[from..].first_items(batch_size))
    if pairs != second_coder.decode(second.records[from..].first_items(batch_size)) { return false }
  }

  first.ends_with_newline == second.ends_with_newline
}

// Visits a packed file, and each that the updates make of it, once. It keeps no file whose updates
// have been applied, so a long season takes little memory.
type Walk {
  first: [u8],
  updates: [Parsed],
  by_start: Map<u64, List<Int>>,  // the positions of the updates that start from each file
  waiting: List<List<u8>>,
  seen: Set<u64>,
}
  claim every file in @waiting { is_made_from(file, @first, as_sent(@updates)) }
  claim every start, positions in @by_start {
    every at in positions {
      0 <= at < @updates.size and @updates[at].contents.start == start
    }
  }

// `is_end` says that no update changes this file.
data Visited { bytes: List<u8>, fingerprint: u64, is_end: Bool }

fn Walk.new(first: [u8], updates: [Parsed]) -> Walk {
  by_start = List.filled_by(updates.size, at => at).group_by(at => updates[at].contents.start)
  Walk { first, updates, by_start, waiting: [first.list()], seen: Set() }
}

fn Walk.next(edit self) -> Visited? {
  claim if succeeds and result is some(file) {
    file.fingerprint == fingerprint(file.bytes)
      and is_made_from(file.bytes, @first, as_sent(@updates))
  }

  while @waiting.pop() is some(file) {
    start = fingerprint(file)
    if @seen.has(start) { continue }
    @seen.add(start)

    var is_end = true
    if @by_start.get(start) is some(positions) {
      sections = archive.parse(file)
      for at in positions {
        updated = @updates[at].apply(sections)
        proof one_more_update(@first, as_sent(@updates), file, @updates[at].sent, updated)
        @waiting.push_unique(updated)
        if @updates[at].contents.end != start { is_end = false }
      }
    }

    return Visited { bytes: file, fingerprint: start, is_end }
  }

  none
}

fn Sent.parse(self) -> Parsed fails BadUpdate {
  contents = update.parse(@bytes) catch flaw { fail @refusal(flaw) }
  Parsed { sent: self, contents }
}

fn Sent.apply(self, packed: [u8]) -> List<u8> {
  updater.apply(packed, @bytes) catch Flaw(flaw) { fail @refusal(flaw) }
}

fn Parsed.apply(self, start: Archive) -> List<u8> fails BadUpdate {
  updater.result_of(@contents, start) catch flaw { fail @sent.refusal(flaw) }
}

fn Sent.refusal(self, flaw: Flaw) -> BadUpdate { BadUpdate { name: @name, flaw } }
