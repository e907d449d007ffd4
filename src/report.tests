test "the report has each plan's sizes, and the saving of the one that's written" {
  packings = Packings {
    pair_count: 1200,
    separate: Packing { plan: :separate, bytes: List.filled(3000, 0), model_size: 500 },
    english_first: Packing { plan: :english_first, bytes: List.filled(1100, 0), model_size: 600 },
    arabic_first: Packing { plan: :arabic_first, bytes: List.filled(1000, 0), model_size: 700 },
  }

  expect text(packings, 45_000) == """
    1,200 pairs, 45,000 bytes
                        model       pairs       total
    separate              500       2,500       3,000
    English first         600         500       1,100
    Arabic first          700         300       1,000  written
    Saving over separate coding: 2,000 bytes (66.6%)
    """
}
