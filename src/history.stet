// Finds which file a season's updates end with. They have no dates, so it goes by how their
// fingerprints join up. That isn't always a line: a week may change nothing, or bring back an
// earlier week's very bytes.
part proofs/history

import graph

// The fingerprints of an update's starting file and of its result.
pub data Edge { start: u64, end: u64 }

pub type Refusal = stray | forked | circular | up_to_date

Refusal is Shown {
  fn text(self) -> LogLine {
    match self {
      :stray => "an update is for a different packed file, or a week is missing"
      :forked => "the updates part ways, and end with different packed files"
      :circular => "the updates go in a circle, so they can't show which week is last"
      :up_to_date => "the packed file already has all of these updates"
    }
  }
}

// Which file to write, or the first refusal that fits. Fingerprints can't show whether a file has
// the same text as one of a circle's files, so the caller's `repeats_text` says that.
pub fn latest_fingerprint<E>(
  on_board: u64,
  edges: [Edge],
  repeats_text: pure fn(u64, Set<u64>) -> Bool fails E,
) -> u64 {
  require not edges.is_empty()

  // No file but the last week's passes for the latest, whichever season the updates came from.
  claim every weeks: List<u64> {
    if are_whole_season(edges, weeks) {
      if succeeds {
        result == weeks.last()
      } else if fails Refusal.up_to_date {
        on_board == weeks.last()
      }
    }
  }

  (earlier, later) = (leading_to(on_board, edges), following(on_board, edges))
  for edge in edges {
    skips_over = earlier.has(edge.start) and later.has(edge.end)
    if not (earlier.has(edge.end) or later.has(edge.start) or skips_over) { fail Refusal.stray }
  }

  if last_files(edges).is_empty() { fail Refusal.forked }
  last = end_past_circles(edges, repeats_text) else fail Refusal.circular
  proof season_stops_at(last, edges)

  // An update that changes nothing can be applied again and again.
  if last == on_board and not edges.has(Edge { start: last, end: last }) { fail Refusal.up_to_date }
  last
}

// The file that the updates end with, or none if they end in a circle. An update that covers
// several weeks can give one of a circle's texts another model, and so other bytes. That would pass
// for a new file, so one that comes straight from a circle has to have a new text too.
fn end_past_circles<E>(
  edges: [Edge],
  repeats_text: pure fn(u64, Set<u64>) -> Bool fails E,
) -> u64? {
  claim if succeeds and result is some(file) { is_dead_end(file, edges) }

  last = try dead_end(edges)
  circle = circle_before(last, edges)
  if not circle.is_empty() and repeats_text(last, circle) { return none }
  last
}

// The files of any circle that the updates would end in, without those that make this file.
fn circle_before(file: u64, edges: [Edge]) -> Set<u64> {
  others = edges.filter(edge => edge.end != file)
  if others.is_empty() or dead_end(others) is not none { return Set() }
  Set.of(last_files(others))
}

// The files that every update leads to. If there are several, they also lead to each other.
fn last_files(edges: [Edge]) -> List<u64> {
  // No edge leaves the first group.
  groups = graph.strongly_connected_components(
    edges.flat_map(edge => [edge.start, edge.end]),
    edges.map(edge => (edge.start, edge.end)),
  )

  earlier = leading_to(groups[0][0], edges)
  if edges.all(edge => earlier.has(edge.end)) { groups[0] } else { [] }
}

// A file that some update makes, and that none changes. Counting the updates to and from each file
// of a circle wouldn't do in its place, since any of them may be a spare or cover several weeks.
fn dead_end(edges: [Edge]) -> u64? {
  claim if result is some(file) { is_dead_end(file, edges) }

  changed = Set.of(edges.filter(edge => edge.start != edge.end).map(edge => edge.start))
  edges.first_where(edge => not changed.has(edge.end))?.end
}

// This file, and all that the updates can make of it.
fn following(file: u64, edges: [Edge]) -> Set<u64> {
  by_start = edges.group_by(edge => edge.start)
  graph.reachable([file], start => by_start.get(start)?.map(edge => edge.end) else [])
}

// This file, and all that the updates can make it from.
fn leading_to(file: u64, edges: [Edge]) -> Set<u64> {
  following(file, edges.map(edge => Edge { start: edge.end, end: edge.start }))
}
