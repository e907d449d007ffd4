// Tells the user what each plan came to, and what translation saved, or what an update holds.
import ./packer { Packing, Packings }
import ./comparison { Counts }
import ./updater { Diff }

pub fn of_pack(packings: Packings, input_size: Size) -> Text {
  best = packings.best()
  var report =
    "{packings.pair_count.with_noun("pair", "pairs")}, {input_size.with_commas()} bytes\n"
  report.add(row("", ["model", "pairs", "total"]) + "\n")
  for packing in [packings.separate, packings.english_first, packings.arabic_first] {
    report.add(packing_row(packing))
    report.add(if packing.plan == best.plan { "  written\n" } else { "\n" })
  }

  separate_size = packings.separate.bytes.size
  saved = separate_size - best.bytes.size
  report.add(
    "Saving over separate coding: {saved.with_commas()} bytes ({percent(saved, separate_size)})"
  )
  report
}

pub fn of_diff(diff: Diff) -> Text {
  Counts { kept, new, dropped } = diff.counts
  pairs = (kept + new).with_noun("pair", "pairs")
  best = diff.best()
  """
    {pairs}: {kept.with_commas()} kept, {new.with_commas()} new, {dropped.with_commas()} dropped
    Update: {best.bytes.size.with_commas()} bytes, as {best.kind.title}
    File after it: {best.result_size.with_commas()} bytes
    Packed afresh: {diff.whole.result_size.with_commas()} bytes
    """
}

// The header, the index and the checksum are counted with the pairs, so the columns add up.
fn packing_row(packing: Packing) -> Text {
  total = packing.bytes.size
  sizes: [Int; 3] = [packing.model_size, total - packing.model_size, total]
  row(packing.plan.title, sizes.map(size => size.with_commas()))
}

fn row(title: Str, cells: [Text]) -> Text {
  title.pad_end(13) + cells.map(cell => " " + cell.pad_start(11)).join("")
}

// It rounds down, so that a saving is never overstated.
fn percent(part: Int, whole: Int) -> Text {
  tenths = 1000 * part / whole
  "{tenths / 10}.{tenths % 10}%"
}
