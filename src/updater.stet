// What `diff` and `apply` do, from bytes to bytes.
import crc
import ./archive { Archive }
import ./changes { Changes }
import ./codec { Codec }
import ./comparison { Counts }
import ./corpus { Corpus, Pair }
import ./packer { FailedCheck }
import ./range { Damaged }
import ./update { Flaw, Kind, Update, fingerprint }

// The packed file isn't the one that the update starts from. It's the update's result, or neither.
pub type Mismatch = already_applied | different_file

Mismatch is Shown {
  fn text(self) -> LogLine {
    match self {
      :already_applied => "the packed file already has this update"
      :different_file => "the update was made from a different packed file"
    }
  }
}

// An update's file, and the size of the packed file that it makes.
pub data Offer { kind: Kind, bytes: List<u8>, result_size: Size }

// The same new text, as each kind of update.
pub data Diff { counts: Counts, changes: Offer, whole: Offer }

// The one to write. On a tie it's the changes.
pub fn Diff.best(self) -> read Offer {
  claim result == @changes or result == @whole
  claim result.bytes.size <= min(@changes.bytes.size, @whole.bytes.size)
  claim if @changes.bytes.size == @whole.bytes.size { result == @changes }

  if @changes.bytes.size <= @whole.bytes.size { @changes } else { @whole }
}

pub fn diff(packed: [u8], input: [u8]) -> Diff {
  claim if succeeds { leads_to(packed, result.best().bytes, input) }
  claim if succeeds { result.best().bytes.size <= result.whole.result_size + 64 }
  claim if succeeds {
    packer.pack(input) returns fresh and result.whole.result_size == fresh.best().bytes.size
  }

  sections = archive.parse(packed)
  coder = codec.parse(sections.model, sections.format)
  before = coder.decode(sections.records)
  after = corpus.parse_for_packing(input)
  made = Diff {
    counts: comparison.count(before, after.pairs),
    changes: offer_changes(packed, coder, before, after),
    whole: offer_whole(packed, input),
  }

  if not updates_to(packed, made.best().bytes, input) { fail FailedCheck {} }
  made
}

// Whether the update turns this packed file into one that `unpack` and `get` give the input from.
// It asks nothing of where the packed file came from, so it holds for a chain of any length.
pub spec fn leads_to(packed: [u8], sent: [u8], input: [u8]) -> Bool {
  apply(packed, sent) returns updated and packer.holds(updated, input)
}

pub fn updates_to(packed: [u8], sent: [u8], input: [u8]) -> Bool {
  claim if result { leads_to(packed, sent, input) }

  packer.unpacks_to(apply(packed, sent), input) catch _ { false }
}

fn offer_changes(packed: [u8], coder: Codec, before: [Pair], after: Corpus) -> Offer {
  recipe = comparison.recipe(before, after.pairs)
  added = coder.encode(recipe.added)
  made = Changes {
    ends_with_newline: after.ends_with_newline,
    runs: recipe.runs,
    added: added.map(record => record[..]),
  }

  updated = made.apply(archive.parse(packed)) catch Damaged(_) { fail FailedCheck {} }
  offer(:changes, made.bytes(), packed, updated)
}

fn offer_whole(packed: [u8], input: [u8]) -> Offer {
  fresh = packer.pack(input).best().bytes
  offer(:whole, fresh, packed, fresh)
}

fn offer(kind: Kind, body: [u8], packed: [u8], updated: [u8]) -> Offer {
  bytes = Update { start: fingerprint(packed), end: fingerprint(updated), kind, body }.bytes()
  Offer { kind, bytes, result_size: updated.size }
}

// An update that works on one file is refused by any other, unless their checksums collide.
pub proof fn fits_one_file(packed: [u8], other: [u8], sent: [u8]) {
  claim if apply(packed, sent) succeeds and apply(other, sent) succeeds {
    crc.crc64(0, other) == crc.crc64(0, packed)
  }
}

// It never reads the model or decodes a pair, so it's quick on seat hardware.
pub fn apply(packed: [u8], sent: [u8]) -> List<u8> {
  // Nothing comes of a file that's damaged, or of the wrong kind.
  claim if archive.parse(packed) fails _ or update.parse(sent) fails _ { fails }

  // It takes only the file that the update starts from, and gives only the one that it ends with.
  claim if archive.parse(packed) succeeds and update.parse(sent) returns given {
    if fingerprint(packed) == given.start {
      if succeeds { fingerprint(result) == given.end } else { fails Flaw.damaged }
    } else if fingerprint(packed) == given.end {
      fails Mismatch.already_applied
    } else {
      fails Mismatch.different_file
    }
  }

  sections = archive.parse(packed)
  given = update.parse(sent)

  // The start comes first, since an update that changes nothing has it as its result too.
  on_board = fingerprint(packed)
  if on_board != given.start {
    if on_board == given.end { fail Mismatch.already_applied }
    fail Mismatch.different_file
  }

  result_of(given, sections)
}

// The file that an update makes. The caller has to have matched `start` to it by its fingerprint.
pub fn result_of(given: Update, start: Archive) -> List<u8> fails Flaw {
  updated = match given.kind {
    :changes => changes.parse(given.body).apply(start) catch Damaged(_) { fail Flaw.damaged }
    :whole => given.body.list()
  }

  if fingerprint(updated) != given.end { fail Flaw.damaged }
  updated
}
