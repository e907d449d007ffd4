// Compares a new text's pairs with an old text's.
import ./corpus { Pair }
import ./matching { Finder }

pub data Counts { kept: Size, new: Size, dropped: Size }

// Where a pair is makes no difference, and repeats count each time.
pub fn count(before: [Pair], after: [Pair]) -> Counts {
  claim result.kept == after.count(pair => before.has(pair))
  claim result.kept + result.new == after.size
  claim result.dropped == before.count(pair => not after.has(pair))

  (had, has) = (Set.of(before), Set.of(after))
  Counts {
    kept: after.count(pair => had.has(pair)),
    new: after.count(pair => not had.has(pair)),
    dropped: before.count(pair => not has.has(pair)),
  }
}

// Whether pairs are taken from the old text, or from those that are added to it.
pub type Origin = kept | added

pub data Run { origin: Origin, start: Size, size: Size }

// The new text is its runs, one after another. A pair is added only once, however often it comes.
pub data Recipe { runs: List<Run>, added: List<Pair> }

// Each run is as long as it can be, which makes for the fewest.
pub fn recipe(before: [Pair], after: [Pair]) -> Recipe {
  // Equal pairs get the same number, and the old text's numbers come first.
  var numbers = Map<Pair, Size>()
  finder = Finder(before.map(pair => numbers.get_or_insert(pair, numbers.size)))
  first_added = numbers.size
  wanted = after.map(pair => numbers.get_or_insert(pair, numbers.size))

  var runs = List<Run>(), done = 0
  while done < wanted.size {
    rest = wanted[done..]
    run = if finder.longest_prefix(rest) is some(stretch) {
      Run { origin: :kept, start: stretch.start, size: stretch.size }
    } else {
      Run { origin: :added, start: rest[0] - first_added, size: count_consecutive(rest) }
    }

    runs.push(run)
    done += run.size
  }

  Recipe { runs, added: numbers.keys()[first_added..] }
}

// How far a list goes on counting up by one from its first number.
fn count_consecutive(numbers: [Size]) -> Size {
  var size = 1
  while numbers.get(size) == numbers[0] + size { size += 1 }
  size
}
