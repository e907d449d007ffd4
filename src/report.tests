import ./codec { Plan }
import ./updater { Offer }

test "the report has each plan's sizes, and the saving of the one that's written" {
  packings = Packings {
    pair_count: 1200,
    separate: Packing { plan: :separate, bytes: List.filled(3000, 0), model_size: 500 },
    english_first: Packing { plan: :english_first, bytes: List.filled(1100, 0), model_size: 600 },
    arabic_first: Packing { plan: :arabic_first, bytes: List.filled(1000, 0), model_size: 700 },
  }

  expect of_pack(packings, 45_000) == """
    1,200 pairs, 45,000 bytes
                        model       pairs       total
    separate              500       2,500       3,000
    English first         600         500       1,100
    Arabic first          700         300       1,000  written
    Saving over separate coding: 2,000 bytes (66.6%)
    """
}

fn numbers_in(line: Str) -> List<Int> {
  line.replace(",", "").words().filter_map(word => word.to_int())
}

data Sizes { model: u16, pairs: u16 } where pairs > 0

test "each number in the report is the one that it's given as" (sizes: [Sizes; 3], count: u32) {
  totals = sizes.map(size => Int(size.model) + size.pairs)
  rows = Plan.all.map(plan => Packing {
    plan,
    bytes: List.filled(totals[Int(plan)], 0),
    model_size: sizes[Int(plan)].model,
  })

  packings = Packings {
    pair_count: count,
    separate: rows[0],
    english_first: rows[1],
    arabic_first: rows[2],
  }

  report = of_pack(packings, 45_000)
  lines = report.lines()
  smallest = min(totals[0], min(totals[1], totals[2]))
  expect numbers_in(lines[0]) == [Int(count), 45_000]
  for at, size in sizes {
    expect numbers_in(lines[2 + at]) == [Int(size.model), Int(size.pairs), totals[at]]
    expect lines[2 + at].ends_with("written") == (totals.find(smallest) == at)
  }

  saved = totals[0] - smallest
  expect numbers_in(lines[5]) == [saved]
  tenths = lines[5].cut('(').1?.trim_suffix("%)").replace(".", "").to_int() else -1
  expect tenths * totals[0] <= 1000 * saved < (tenths + 1) * totals[0]
}

fn diff_with(changes_size: Size) -> Diff {
  Diff {
    counts: Counts { kept: 5034, new: 1066, dropped: 2000 },
    changes: Offer { kind: :changes, bytes: List.filled(changes_size, 0), result_size: 23_000 },
    whole: Offer { kind: :whole, bytes: List.filled(22_025, 0), result_size: 22_000 },
  }
}

test "an update's report has the counts, and the sizes for the kind that's written" {
  expect of_diff(diff_with(1200)) == """
    6,100 pairs: 5,034 kept, 1,066 new, 2,000 dropped
    Update: 1,200 bytes, as changes
    File after it: 23,000 bytes
    Packed afresh: 22,000 bytes
    """
  expect of_diff(diff_with(30_000)) == """
    6,100 pairs: 5,034 kept, 1,066 new, 2,000 dropped
    Update: 22,025 bytes, as a whole file
    File after it: 22,000 bytes
    Packed afresh: 22,000 bytes
    """
}
