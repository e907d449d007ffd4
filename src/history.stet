// Finds which file a season's updates end with. They have no dates, so it goes by how their
// fingerprints join up. That isn't always a line: a week may change nothing, or bring back an
// earlier week's very bytes.
part proofs/history

import graph

// The fingerprints of an update's starting file and of its result.
pub data Link { start: u64, end: u64 }

pub type Refusal = stray | forked | circular | up_to_date

Refusal is Shown {
  fn text(self) -> LogLine {
    match self {
      :stray => "an update is for a different packed file, or a week is missing"
      :forked => "the updates part ways, and end with different packed files"
      :circular => "the updates go in a circle, so they can't show which week is last"
      :up_to_date => "the packed file already has all of these updates"
    }
  }
}

// Which file to write, or the first refusal that fits. Fingerprints can't show whether a file has
// the same text as one of a circle's files, so the caller's `repeats_text` says that.
pub fn latest_fingerprint<E>(
  on_board: u64,
  links: [Link],
  repeats_text: pure fn(u64, Set<u64>) -> Bool fails E,
) -> u64 {
  require not links.is_empty()

  // No file but the last week's passes for the latest, whichever season the updates came from.
  claim every weeks: List<u64> {
    if are_whole_season(links, weeks) {
      if succeeds {
        result == weeks.last()
      } else if fails Refusal.up_to_date {
        on_board == weeks.last()
      }
    }
  }

  (earlier, later) = (leading_to(on_board, links), following(on_board, links))
  for link in links {
    skips_over = earlier.has(link.start) and later.has(link.end)
    if not (earlier.has(link.end) or later.has(link.start) or skips_over) { fail Refusal.stray }
  }

  if last_files(links).is_empty() { fail Refusal.forked }
  last = end_past_circles(links, repeats_text) else fail Refusal.circular
  proof season_stops_at(last, links)

  // An update that changes nothing can be applied again and again.
  if last == on_board and not links.has(Link { start: last, end: last }) { fail Refusal.up_to_date }
  last
}

// The file that the updates end with, or none if they end in a circle. An update that covers
// several weeks can give one of a circle's texts another model, and so other bytes. That would pass
// for a new file, so one that comes straight from a circle has to have a new text too.
fn end_past_circles<E>(
  links: [Link],
  repeats_text: pure fn(u64, Set<u64>) -> Bool fails E,
) -> u64? {
  claim if succeeds and result is some(file) { is_dead_end(file, links) }

  last = try dead_end(links)
  circle = circle_before(last, links)
  if not circle.is_empty() and repeats_text(last, circle) { return none }
  last
}

// The files of any circle that the updates would end in, without those that make this file.
fn circle_before(file: u64, links: [Link]) -> Set<u64> {
  others = links.filter(link => link.end != file)
  if others.is_empty() or dead_end(others) is not none { return Set() }
  Set.of(last_files(others))
}

// The files that every update leads to. If there are several, they also lead to each other.
fn last_files(links: [Link]) -> List<u64> {
  // No link leaves the first group.
  groups = graph.strongly_connected_components(
    links.flat_map(link => [link.start, link.end]),
    links.map(link => (link.start, link.end)),
  )

  earlier = leading_to(groups[0][0], links)
  if links.all(link => earlier.has(link.end)) { groups[0] } else { [] }
}

// A file that some update makes, and that none changes. Counting the updates to and from each file
// of a circle wouldn't do in its place, since any of them may be a spare or cover several weeks.
fn dead_end(links: [Link]) -> u64? {
  claim if result is some(file) { is_dead_end(file, links) }

  changed = Set.of(links.filter(link => link.start != link.end).map(link => link.start))
  links.first_where(link => not changed.has(link.end))?.end
}

// This file, and all that the updates can make of it.
fn following(file: u64, links: [Link]) -> Set<u64> {
  by_start = links.group_by(link => link.start)
  graph.reachable([file], start => by_start.get(start)?.map(link => link.end) else [])
}

// This file, and all that the updates can make it from.
fn leading_to(file: u64, links: [Link]) -> Set<u64> {
  following(file, links.map(link => Link { start: link.end, end: link.start }))
}
