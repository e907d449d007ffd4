// With only three, stretches often repeat.
type Item = Size where it < 3

test "the stretch is what's wanted, and none is longer" (list: List<Item>, sought: List<Item>) {
  (items, wanted) = (list.map(item => Size(item)), sought.map(item => Size(item)))
  var longest = 0
  for start in 0..items.size {
    longest = max(longest, items[start..].common_prefix(wanted).size)
  }

  found = Finder(items).longest_prefix(wanted)
  expect (found is none) == (longest == 0)
  if found is some(stretch) {
    expect items[stretch.start..stretch.start + stretch.size] == wanted[..longest]
  }
}

test "stretches that differ only at their far end are told apart" {
  size = each(1..40)
  same = List.filled(size, Size(0))
  finder = Finder(same + [2] + same + [1] + same)
  expect finder.longest_prefix(same + [2]) == Stretch { start: 0, size: size + 1 }
  expect finder.longest_prefix(same + [1]) == Stretch { start: size + 1, size: size + 1 }
}
