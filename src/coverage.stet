// How far a translation has got through its source: which words are accounted for, and where it is.

// Only source words this near to where the translation seems to be are considered, which keeps the
// time for a long text in proportion to its length.
pub const reach = 24

pub type Coverage {
  pub readonly is_covered: List<Bool>,
  pub readonly cursor: Int,   // just after the source word that was translated last
  pub readonly strays: Int,   // tokens since then, which no source word explained
  pub readonly balance: Int,  // uncovered source words, less all the tokens that none explained
}

pub fn Coverage.new() -> Coverage {
  Coverage { is_covered: [], cursor: 0, strays: 0, balance: 0 }
}

pub fn Coverage.start(edit self, source_size: Int) {
  claim @is_new_for(source_size)

  @is_covered.clear()
  @is_covered.grow_to(source_size, false)
  (@cursor, @strays, @balance) = (0, 0, source_size)
}

pub spec fn Coverage.is_new_for(self, source_size: Int) -> Bool {
  @is_covered.size == max(source_size, 0)
    and (every is_covered in @is_covered { not is_covered })
    and (@cursor, @strays, @balance) == (0, 0, source_size)
}

// The next token translates or copies the source word at this position.
pub fn Coverage.cover(edit self, position: Int) {
  if not @is_covered[position] { @balance -= 1 }
  @is_covered[position] = true
  (@cursor, @strays) = (position + 1, 0)
}

// The next token comes from no source word that we know of.
pub fn Coverage.stray(edit self) {
  @strays += 1
  @balance -= 1
}

// The start and the end of the source words that are within reach.
pub fn Coverage.window(self) -> (Int, Int) {
  middle = min(@cursor + @strays, @is_covered.size)
  (max(middle - reach, 0), min(middle + reach, @is_covered.size))
}

// The first uncovered word within reach that's at or after the cursor.
pub fn Coverage.next_uncovered(self) -> Int? {
  (start, end) = @window()
  for position in max(start, @cursor)..end {
    if not @is_covered[position] { return position }
  }

  none
}
