// The terms for the claims about a season's updates.
part of season

spec fn are_sound(packed: [u8], updates: [Sent]) -> Bool {
  archive.parse(packed) succeeds and every sent in updates { update.parse(sent.bytes) succeeds }
}

spec fn as_sent(updates: [Parsed]) -> List<Sent> { updates.map(each => each.sent) }

spec fn edges_of(updates: [Sent]) -> List<Edge> {
  updates.filter_map(sent => if update.parse(sent.bytes) returns given {
    some(Edge { start: given.start, end: given.end })
  } else {
    none
  })
}

// Whether applying some of these updates to the packed file, one at a time, gives this file.
spec fn is_made_from(file: [u8], packed: [u8], updates: [Sent]) -> Bool {
  any route: Route { route.is_within(updates) and route.leads(packed, file) }
}

// Updates, in the order in which they're applied.
spec data Route { steps: List<Sent> }

spec fn Route.is_within(self, updates: [Sent]) -> Bool {
  every sent in @steps { updates.has(sent) }
}

spec fn Route.leads(self, packed: [u8], file: [u8]) -> Bool {
  decreases @steps.size

  last = @steps.last() else return file == packed
  any before: List<u8> {
    Route { steps: @steps[..@steps.size - 1] }.leads(packed, before) and last.turns(before, file)
  }
}

spec fn Route.then(self, sent: Sent) -> Route { Route { steps: @steps + [sent] } }

spec fn Sent.turns(self, before: [u8], after: [u8]) -> Bool {
  updater.apply(before, @bytes) returns file and file == after
}

proof fn one_more_update(packed: [u8], updates: [Sent], before: List<u8>, sent: Sent, after: [u8]) {
  require before.size <= Size.max_items(), updates.has(sent), sent.turns(before, after)
  claim if is_made_from(before, packed, updates) { is_made_from(after, packed, updates) }

  prove every route: Route {
    if route.is_within(updates) and route.leads(packed, before) {
      route.then(sent).is_within(updates) and route.then(sent).leads(packed, after)
    }
  }
}
