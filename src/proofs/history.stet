// The terms for the claim about the latest file.
part of history

// Whether there's an update from each week's file to the next's. Any other has to end with some
// week's file too, as a spare copy does, or one that covers several weeks.
pub spec fn are_whole_season(edges: [Edge], weeks: [u64]) -> Bool {
  every at in 1..weeks.size { edges.has(Edge { start: weeks[at - 1], end: weeks[at] }) }
    and every edge in edges { weeks.has(edge.end) }
}

spec fn is_dead_end(file: u64, edges: [Edge]) -> Bool {
  (any edge in edges { edge.end == file }) and every edge in edges {
    if edge.start == file { edge.end == file }
  }
}

// Once a season has come to a dead end, every later week has that file too.
proof fn season_stops_at(file: u64, edges: [Edge]) {
  require is_dead_end(file, edges)
  claim every weeks: List<u64> {
    if are_whole_season(edges, weeks) { file == weeks.last() }
  }
}
