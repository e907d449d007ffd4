// The terms for the claim about the latest file.
part of history

// Whether there's an update from each week's file to the next's. Any other has to end with some
// week's file too, as a spare copy does, or one that covers several weeks.
pub spec fn are_whole_season(links: [Link], weeks: [u64]) -> Bool {
  every at in 1..weeks.size { links.has(Link { start: weeks[at - 1], end: weeks[at] }) }
    and every link in links { weeks.has(link.end) }
}

spec fn is_dead_end(file: u64, links: [Link]) -> Bool {
  (any link in links { link.end == file }) and every link in links {
    if link.start == file { link.end == file }
  }
}

// Once a season has come to a dead end, every later week has that file too.
proof fn season_stops_at(file: u64, links: [Link]) {
  require is_dead_end(file, links)
  claim every weeks: List<u64> {
    if are_whole_season(links, weeks) { file == weeks.last() }
  }
}
