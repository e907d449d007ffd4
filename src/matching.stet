// Finds the longest stretch of a list that another list starts with. It's a suffix array, so it
// stays quick and exact however often the items repeat.

// `starts` has every position, in order of the items from there to the end.
pub type Finder { items: List<Size>, starts: List<Size> }

pub data Stretch { start: Size, size: Size }

pub fn Finder.new(take items: List<Size>) -> Finder {
  var starts = List.filled_by(items.size, at => Size(at)), ranks = copy items, width = 1

  // The ranks order the positions by their first `width` items, so two of them do for twice that.
  while width < items.size {
    keys = List.filled_by(items.size, at => (ranks[at], item_at(ranks, at + width)))
    starts.sort_by(start => keys[start])
    var rank = 0
    for at, start in starts {
      if at > 0 and keys[start] != keys[starts[at - 1]] { rank += 1 }
      ranks[start] = rank
    }

    width *= 2
  }

  Finder { items, starts }
}

// It's none if the list doesn't have even the first item that's wanted.
pub fn Finder.longest_prefix(self, wanted: [Size]) -> Stretch? {
  var starts = @starts[..], longest: Stretch? = none
  for at, item in wanted {
    low = starts.partition_point(start => item_at(@items, start + at) < item)
    high = starts.partition_point(start => item_at(@items, start + at) <= item)
    if low == high { break }
    starts = starts[low..high]
    longest = Stretch { start: starts[0], size: at + 1 }
  }

  longest
}

// The end of the list sorts before any item.
fn item_at(items: [Size], at: Int) -> Int {
  if at < items.size { items[at] } else { -1 }
}
