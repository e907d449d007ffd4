// What `apply` does with a season's updates, from bytes to bytes.
part proofs/season

import ./archive
import ./history { Link }
import ./packer
import ./update { DamagedUpdate, NotAnUpdate, Update, fingerprint }
import ./updater

// An update's file, and its name on the command line.
pub data Sent { bytes: List<u8>, name: Text }

Sent is Ordered

pub table Flaw | message: LogLine {
  wrong_kind   | "that isn't an update"
  damaged      | "the update is damaged"
}

pub data BadUpdate { name: Text, flaw: Flaw }

// Naming the updates in another order never gives another file.
pub proof fn order_is_ignored(packed: [u8], updates: [Sent], reordered: [Sent]) {
  require not updates.is_empty(), is_permutation(updates, reordered)
  claim if catch_up(packed, updates) returns file and catch_up(packed, reordered) returns other {
    other == file
  }

  permutation_sorted(updates.sorted(), reordered.sorted(), (a, b) => a < b)
}

// Returns the latest packed file.
pub fn catch_up(packed: [u8], updates: [Sent]) -> List<u8> {
  require not updates.is_empty()

  // Nothing comes of a file that's damaged or of the wrong kind, even one that's passed over.
  claim if succeeds { are_sound(packed, updates) }

  // Given every week's update, it never gives an earlier week's file, or says "already" of one.
  claim every weeks: List<u64> {
    if history.are_whole_season(links_of(updates), weeks) {
      if succeeds {
        fingerprint(result) == weeks.last()
      } else if fails history.Refusal.up_to_date or fails updater.AlreadyApplied(_) {
        fingerprint(packed) == weeks.last()
      }
    }
  }

  // One update is taken and refused as it always was.
  claim if updates.size == 1 {
    if updater.apply(packed, updates[0].bytes) returns file {
      succeeds and result == file
    } else {
      fails
    }
  }

  // Several give what some of them would one at a time, and count only in their sorted order.
  claim if succeeds and updates.size > 1 { is_made_from(result, packed, updates) }
  claim if succeeds and updates.size > 1 {
    follow(packed, updates.sorted()) returns file and result == file
  }

  // One update needs no putting in order, and has its own words for "already" and "different".
  if updates is [only] { return only.apply(packed) }

  _ = archive.parse(packed)
  for sent in updates { _ = sent.link() }

  // Forged updates could make two files with one fingerprint. Sorting keeps the order in which
  // they were named from choosing between those.
  follow(packed, updates.sorted())
}

fn follow(packed: [u8], updates: [Sent]) -> List<u8> {
  claim if succeeds { is_made_from(result, packed, updates) }
  claim every weeks: List<u64> {
    if history.are_whole_season(links_of(updates), weeks) {
      if succeeds {
        fingerprint(result) == weeks.last()
      } else if fails history.Refusal.up_to_date or fails updater.AlreadyApplied(_) {
        fingerprint(packed) == weeks.last()
      }
    }
  }

  links = updates.map(sent => sent.link())
  latest = history.latest(fingerprint(packed), links) catch refusal {
    // Damage is reported first, and some only shows when the update is applied.
    _ = apply_all(packed, updates, _ => false)
    if refusal == :up_to_date { refuse_menu_of_circle(packed, packed, updates) }
    fail refusal
  }

  updated = apply_all(packed, updates, file => fingerprint(file) == latest)
    else panic("the latest file follows from the packed one")
  refuse_menu_of_circle(updated, packed, updates)
  updated
}

// An update that covers several weeks can give a week's text another model, and so other bytes. If
// that week is in a circle, its result passes for a new file that the season has gone on to.
fn refuse_menu_of_circle(latest: [u8], packed: [u8], updates: [Sent]) {
  circle = history.circle_before(fingerprint(latest), updates.map(sent => sent.link()))
  if circle.is_empty() { return }

  // An aircraft that's past the circle can make its files only from a whole update.
  parsed = updates.map(sent => sent.parse())
  start = parsed.first_where(each => each.kind == :whole and circle.has(each.end))?.body else packed
  same_menu = apply_all(
    start,
    updates,
    file => circle.has(fingerprint(file)) and packer.have_same_text(file, latest),
  )
  if same_menu is not none { fail history.Refusal.circular }
}

// Applies each update that follows from the packed file once, to the file that it starts from.
// Returns a file that's wanted, and keeps no other once its updates are applied.
fn apply_all<E>(
  packed: [u8],
  updates: [Sent],
  is_wanted: pure fn([u8]) -> Bool fails E,
) -> List<u8>? {
  claim if succeeds and result is some(file) {
    is_made_from(file, packed, updates) and is_wanted(file) returns true
  }

  claim never fails updater.AlreadyApplied(_)

  links = updates.map(sent => sent.link())
  by_start = List.filled_by(links.size, at => at).group_by(at => links[at].start)
  var waiting: List<List<u8>> = [packed.list()], seen = Set<u64>(), found: List<u8>? = none
  while waiting.pop() is some(file) {
    invariant every each in waiting { is_made_from(each, packed, updates) }
    invariant if found is some(each) {
      is_made_from(each, packed, updates) and is_wanted(each) returns true
    }

    start = fingerprint(file)
    if seen.has(start) { continue }
    seen.add(start)
    if by_start.get(start) is some(next) {
      for at in next {
        updated = updates[at].apply(file)
        proof one_more_update(packed, updates, file, updates[at], updated)
        waiting.push_unique(updated)
      }
    }

    if is_wanted(file) { found = file }
  }

  found
}

fn Sent.parse(self) -> Update fails BadUpdate {
  update.parse(@bytes) catch failure {
    match failure {
      NotAnUpdate(_) => fail @refusal(:wrong_kind)
      DamagedUpdate(_) => fail @refusal(:damaged)
    }
  }
}

fn Sent.link(self) -> Link fails BadUpdate {
  parsed = @parse()
  Link { start: parsed.start, end: parsed.end }
}

fn Sent.apply(self, packed: [u8]) -> List<u8> {
  {
    updater.apply(packed, @bytes) catch NotAnUpdate(_) { fail @refusal(:wrong_kind) }
  } catch DamagedUpdate(_) {
    fail @refusal(:damaged)
  }
}

fn Sent.refusal(self, flaw: Flaw) -> BadUpdate { BadUpdate { name: @name, flaw } }
