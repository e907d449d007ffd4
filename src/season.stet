// What `apply` does with a season's updates, from bytes to bytes.
import ./archive
import ./history { Link }
import ./update { DamagedUpdate, NotAnUpdate, fingerprint }
import ./updater

// An update's file, and its name on the command line.
pub data Sent { bytes: List<u8>, name: Text }

Sent is Ordered

pub table Flaw | message: LogLine {
  wrong_kind   | "that isn't an update"
  damaged      | "the update is damaged"
}

pub data BadUpdate { name: Text, flaw: Flaw }

// Returns the latest packed file.
pub fn catch_up(packed: [u8], updates: [Sent]) -> List<u8> {
  require not updates.is_empty()

  // One update needs no putting in order, and has its own words for "already" and "different".
  if updates is [only] { return only.apply(packed) }

  _ = archive.parse(packed)
  for sent in updates { _ = sent.link() }

  // Forged updates could make two files with one fingerprint. Sorting keeps the order in which
  // they were named from choosing between those.
  follow(packed, updates.sorted())
}

fn follow(packed: [u8], take updates: List<Sent>) -> List<u8> {
  // A file that's named twice can't be two weeks' updates.
  updates.dedup()

  latest = history.latest(fingerprint(packed), updates.map(sent => sent.link())) catch refusal {
    // Damage is reported first, and some only shows when the update is applied.
    _ = apply_all(packed, updates, none)
    fail refusal
  }

  apply_all(packed, updates, latest) else panic("the latest file follows from the packed one")
}

// Applies each update that follows from the packed file once, to the file that it starts from.
// Returns the file with the wanted fingerprint, and keeps no other once its updates are applied.
fn apply_all(packed: [u8], updates: [Sent], wanted: u64?) -> List<u8>? {
  by_start = updates.group_by(sent => sent.link().start)
  var waiting: List<List<u8>> = [packed.list()], seen = Set<u64>(), found: List<u8>? = none
  while waiting.pop() is some(file) {
    start = fingerprint(file)
    if seen.has(start) { continue }
    seen.add(start)
    if by_start.get(start) is some(next) {
      for sent in next { waiting.push_unique(sent.apply(file)) }
    }

    if start == wanted { found = file }
  }

  found
}

fn Sent.link(self) -> Link fails BadUpdate {
  parsed = update.parse(@bytes) catch failure {
    match failure {
      NotAnUpdate(_) => fail @refusal(:wrong_kind)
      DamagedUpdate(_) => fail @refusal(:damaged)
    }
  }

  Link { start: parsed.start, end: parsed.end }
}

fn Sent.apply(self, packed: [u8]) -> List<u8> {
  {
    updater.apply(packed, @bytes) catch NotAnUpdate(_) { fail @refusal(:wrong_kind) }
  } catch DamagedUpdate(_) {
    fail @refusal(:damaged)
  }
}

fn Sent.refusal(self, flaw: Flaw) -> BadUpdate { BadUpdate { name: @name, flaw } }
