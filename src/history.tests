// A letter stands for a file, so "ab bc" is an update from a to b and one from b to c.
fn edges_of(updates: Str) -> List<Edge> {
  updates.words().map(word => Edge { start: word[0], end: word[1] })
}

// What the fingerprints show where every file has a text of its own.
fn latest(on_board: u64, edges: [Edge]) -> u64 {
  latest_fingerprint(on_board, edges, (_, _) => false)
}

// A crew or a script goes by these words.
test "a refusal has its own word, and no other's" {
  refusal = each(Refusal.all)
  own = match refusal {
    :stray | :forked => "different"
    :circular => "circle"
    :up_to_date => "already"
  }

  for word in ["different", "circle", "already", "damaged"] {
    expect "{refusal}".contains(word) == (word == own)
  }
}

test "missed weeks are followed, and earlier ones are passed over" {
  edges = edges_of(each("ab bc cd", "cd ab bc", "bc cd ab bc cd"))
  for on_board in "abc".bytes { expect latest(on_board, edges) == 'd' }
  expect latest('d', edges) fails Refusal.up_to_date
}

test "a missing week or another fleet's update is refused ahead of anything else" {
  for on_board in "abcdx".bytes {
    expect latest(on_board, edges_of("ab cd")) fails Refusal.stray
  }

  expect latest('b', edges_of("ab ac")) fails Refusal.stray
  expect latest('a', edges_of("ab xb")) fails Refusal.stray
  expect latest('a', edges_of("ab xx")) fails Refusal.stray
  expect latest('a', edges_of("ab ac xy")) fails Refusal.stray
  expect latest('a', edges_of("ab ba xy")) fails Refusal.stray
  expect latest('a', edges_of("xa xb bc")) fails Refusal.stray
  expect latest('a', edges_of("xa ac xb bc")) fails Refusal.stray
}

test "a week that changes nothing is no obstacle, and the latest file takes it again" {
  expect latest('a', edges_of("aa ab bb bc cc")) == 'c'
  expect latest('b', edges_of("ab bb")) == 'b'
  expect latest('b', edges_of("aa ab")) fails Refusal.up_to_date
}

test "updates that part ways have to meet again" {
  expect latest('a', edges_of("ab ac")) fails Refusal.forked
  expect latest('a', edges_of("ab bc bd de")) fails Refusal.forked
  expect latest('a', edges_of("ab bc ac")) == 'c'
  expect latest('c', edges_of("ac bc cd")) == 'd'
}

test "a season can come back to an earlier file, and go on from it" {
  edges = edges_of(each("xa ab ba ac", "xa ab ba ab bc"))
  for on_board in "xab".bytes { expect latest(on_board, edges) == 'c' }
  expect latest('c', edges) fails Refusal.up_to_date
}

test "a file with one of a circle's texts is no way out of it, even once it's on board" {
  edges = edges_of("xa ab ba ac")
  for on_board in "xabc".bytes {
    expect latest_fingerprint(
      on_board,
      edges,
      (file, circle) => file == 'c' and circle.has('b'),
    ) fails Refusal.circular
  }
}

test "updates that end in a circle are refused, whichever of their files is on board" {
  edges = edges_of(
    each(
      "ab ba",
      "ab ba ab",
      "ab ba ac ca",
      "xa ab ba",
      "xa ab ba aa",
      "xa ab ba ab",
      "xa ab ba ba",
      "xa ab ba ab ba",
      "xa ab ba xa ab ba",
    )
  )
  for edge in edges { expect latest(edge.start, edges) fails Refusal.circular }
}

// Every way to go from one of four files to another, or to the same one, for this many weeks.
fn seasons(week_count: Int) -> List<List<u64>> {
  if week_count == 0 { return [[0]] }
  seasons(week_count - 1).flat_map(files => List.filled_by(4, next => files + [u64(next)]))
}

fn edges_between(files: [u64]) -> List<Edge> {
  List.filled_by(files.size - 1, week => Edge { start: files[week], end: files[week + 1] })
}

// The file that the aircraft is left with as the latest, or none if a circle is refused.
fn settled(on_board: u64, edges: [Edge]) -> u64? {
  latest(on_board, edges) catch refusal {
    match refusal {
      :up_to_date => return on_board
      :circular => return none
      :stray | :forked => fail refusal
    }
  }
}

// Each update that covers two or more weeks.
fn shortcuts(files: [u64]) -> List<Edge> {
  var edges = List<Edge>()
  for week, start in files {
    for later in week + 2..files.size { edges.push_unique(Edge { start, end: files[later] }) }
  }

  edges
}

fn check_every_week(files: [u64], edges: [Edge]) {
  last = files[files.size - 1]
  ends_on_new_file = not edges_between(files).any(edge => edge.start == last and edge.end != last)
  for on_board in Set.of(files) {
    expect settled(on_board, edges) == if ends_on_new_file { last } else { none }
  }
}

test "from any week of any season, no file but the last passes for the latest" {
  for files in seasons(each(1..=6)) {
    check_every_week(files, edges_between(files))
    check_every_week(files, edges_between(files).reversed())
  }
}

test "updates that cover several weeks make no difference to any week's aircraft" {
  for files in seasons(each(2..=5)) {
    for shortcut in shortcuts(files) { check_every_week(files, [shortcut] + edges_between(files)) }
    check_every_week(files, edges_between(files) + shortcuts(files))
  }
}

test "a spare copy changes neither the latest file nor the refusal, even if a week is missing" {
  for files in seasons(each(1..=5)) {
    whole = edges_between(files)
    for edges in [whole] + List.filled_by(whole.size, week => whole[..week] + whole[week + 1..]) {
      for on_board in Set.of(files) {
        for spare in edges {
          expect outcome(on_board, edges + [spare]) == outcome(on_board, edges)
        }
      }
    }
  }
}

type Outcome = written(u64) | refused(Refusal)

fn outcome(on_board: u64, edges: [Edge]) -> Outcome {
  Outcome.written(latest(on_board, edges)) catch refusal { :refused(refusal) }
}

const file_count = 5

type File = Int where 0 <= it < file_count

type Stick = List<(File, File)> where 1 <= it.size <= 8

// The rules in README.md, worked out slowly for files that are numbered from 0.
fn plain_outcome(on_board: Int, edges: Stick) -> Outcome {
  var leads = Set<(Int, Int)>()
  for (start, end) in edges { leads.add((start, end)) }
  for via in 0..file_count {
    leads.add((via, via))
    for from in 0..file_count {
      for to in 0..file_count {
        if leads.has((from, via)) and leads.has((via, to)) { leads.add((from, to)) }
      }
    }
  }

  for (start, end) in edges {
    leads_up = leads.has((end, on_board))
    follows = leads.has((on_board, start))
    spans = leads.has((start, on_board)) and leads.has((on_board, end))
    if not (leads_up or follows or spans) { return :refused(:stray) }
  }

  files = List.filled_by(file_count, file => file)
  match files.filter(file => edges.all(((_, end)) => leads.has((end, file)))) {
    [] => :refused(:forked)
    [last] if last == on_board and not edges.has((last, last)) => :refused(:up_to_date)
    [last] => :written(u64(last))
    else => :refused(:circular)
  }
}

test "any updates at all are followed or refused as the plain rules say" (stick: Stick) {
  edges = stick.map(((start, end)) => Edge { start: u64(start), end: u64(end) })
  for on_board in 0..file_count {
    expect outcome(u64(on_board), edges) == plain_outcome(on_board, stick)
  }
}
