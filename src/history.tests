// A letter stands for a file, so "ab bc" is an update from a to b and one from b to c.
fn links_of(updates: Str) -> List<Link> {
  updates.words().map(word => Link { start: word[0], end: word[1] })
}

test "missed weeks are followed, and earlier ones are passed over" {
  links = links_of(each("ab bc cd", "cd ab bc", "bc cd ab bc cd"))
  for on_board in "abc".bytes { expect latest(on_board, links) == 'd' }
  expect latest('d', links) fails Refusal.up_to_date
}

test "a missing week or another fleet's update is refused ahead of anything else" {
  for on_board in "abcdx".bytes {
    expect latest(on_board, links_of("ab cd")) fails Refusal.stray
  }

  expect latest('b', links_of("ab ac")) fails Refusal.stray
  expect latest('a', links_of("ab xb")) fails Refusal.stray
  expect latest('a', links_of("ab xx")) fails Refusal.stray
  expect latest('a', links_of("ab ac xy")) fails Refusal.stray
  expect latest('a', links_of("ab ba xy")) fails Refusal.stray
}

test "a week that changes nothing is no obstacle, and the latest file takes it again" {
  expect latest('a', links_of("aa ab bb bc cc")) == 'c'
  expect latest('b', links_of("ab bb")) == 'b'
  expect latest('b', links_of("aa ab")) fails Refusal.up_to_date
}

test "updates that part ways have to meet again" {
  expect latest('a', links_of("ab ac")) fails Refusal.forked
  expect latest('a', links_of("ab bc bd de")) fails Refusal.forked
  expect latest('a', links_of("ab bc ac")) == 'c'
  expect latest('c', links_of("ac bc cd")) == 'd'
}

test "a season can come back to an earlier file, and go on from it" {
  links = links_of(each("xa ab ba ac", "xa ab ba ab bc"))
  for on_board in "xab".bytes { expect latest(on_board, links) == 'c' }
  expect latest('c', links) fails Refusal.up_to_date
}
