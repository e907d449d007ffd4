#!/bin/sh
# Holds the size of the file on text with a long tail of rare words, which real text has and the
# cabin demo lacks. Only this notices training that still round-trips, but packs worse.
set -eu

# Prints this many pairs in two made-up languages. A word's share of the text is about 1 / its rank,
# so most words come once or twice. Some have two translations or none, some are names that keep
# their spelling, some take a prefix or change places, and some lines start as the last one did.
long_tail() {
  awk -v count="$1" '
  function below(n) { seed = seed * 16807 % 2147483647; return int(seed / 7) % n }

  function any_rank(   low, doublings) {
    low = 1
    for (doublings = below(14); doublings > 0; doublings--) low *= 2
    return low + below(low)
  }

  # Makes up a word the first time that its key is asked for. Rarer words are longer.
  function word(key, rank, onsets, onset_count, codas, coda_count,   syllables, text) {
    if (key in words) return words[key]
    text = ""
    for (syllables = 1 + (rank > 8) + (rank > 64) + below(2); syllables > 0; syllables--) {
      text = text onsets[1 + below(onset_count)]
      text = text codas[1 + below(coda_count)]
    }

    words[key] = text
    return text
  }

  function english_for(rank) { return word("en" rank, rank, consonants, 16, vowels, 6) }

  function arabic_for(rank,   sense, text) {
    if (rank % 11 == 2) return ""
    if (rank % 13 == 5) return english_for(rank)
    sense = (rank % 3 == 0 && below(3) == 0)
    text = word("ar" rank "/" sense, rank, letters, 20, endings, 5)
    return (below(6) == 0 ? "ال" text : text)
  }

  function joined(left, right) { return (left == "" || right == "" ? left right : left " " right) }

  BEGIN {
    seed = 1
    split("b c d f g h k l m n p r s t v w", consonants, " ")
    split("a e i o u er", vowels, " ")
    split("ب ت ج ح خ د ر ز س ش ص ط ع ف ق ك ل م ن ه", letters, " ")
    split("ا,و,ي,,", endings, ",")

    for (line = 0; line < count; line++) {
      if (below(4) > 0) english = arabic = ""
      for (phrases = 1 + below(3); phrases > 0; phrases--) {
        first = any_rank()
        second = (below(3) == 0 ? first * 7 % 500 + 1 : any_rank())
        english = joined(english, english_for(first))
        english = joined(english, english_for(second))
        head = arabic_for(first)
        tail = arabic_for(second)
        arabic = joined(arabic, first % 4 == 0 ? joined(tail, head) : joined(head, tail))
      }

      if (below(8) == 0) {
        number = below(1000)
        english = english " " number
        arabic = joined(arabic, number)
      }

      print english "\t" arabic
    }
  }'
}

# Packs that many pairs, and compares the report with each plan's model and total, in its order.
# Smaller sizes are news too: write them here, so that the gain is kept.
check_sizes() {
  long_tail "$1" > pairs
  "$PROGRAM" pack pairs -o packed 2> report
  "$PROGRAM" unpack packed | cmp - pairs
  cat report
  tr -d , < report | sed -n 's/  written$//; 3,5p' | awk -v expected="$2" '
    function check(what, size, was) {
      if (size > 1.005 * was || size < 0.995 * was) {
        print $1 ": the " what " is " size " bytes, which is not within 0.5% of " was
        is_off = 1
      }
    }

    BEGIN { split(expected, sizes, " ") }
    { check("model", $(NF - 2), sizes[2 * NR - 1]); check("total", $NF, sizes[2 * NR]) }
    END { exit is_off || NR != 3 }'
}

#                  separate      English first  Arabic first
check_sizes 500   " 3888  12046   3778  10654    3891  10578"
check_sizes 6000  "27295 112669  25989  87442   27192  86333"
check_sizes 30000 "88850 501205  84573 349741   89778 347458"
