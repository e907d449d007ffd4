# pairpack

Compresses pairs of English and Arabic texts. It learns which words translate each other and where
they fall, codes one language, and predicts the other from it. The result is one file, with a small
model and a record for each pair that decodes by itself.

## Using it
The input has a pair on each line: the English, a tab and the Arabic.

    stet build -o tmp/pairpack
    sh demo/cabin.sh > tmp/cabin.tsv                  # 5,000 made-up menus and notices
    tmp/pairpack pack tmp/cabin.tsv -o tmp/cabin.ppk
    tmp/pairpack get tmp/cabin.ppk 3 4000             # just those two pairs
    tmp/pairpack unpack tmp/cabin.ppk | cmp - tmp/cabin.tsv

`pack` tries both orders and separate coding, writes the smallest, and reports on standard error:

    5,000 pairs, 530,284 bytes
                        model       pairs       total
    separate            5,034      38,085      43,119
    English first       3,121      20,252      23,373  written
    Arabic first        3,076      20,608      23,684
    Saving over separate coding: 19,746 bytes (45.7%)

`-` stands for standard input or output. The exit code is 1 for bad input, a damaged file or a pair
that isn't there, 2 for a wrong command line or a file that can't be read or written, and 3 if the
check before writing fails.

## What to expect
Made-up texts flatter it. On 6,078 real pairs from desktop software (393 KB), the file is 83 KB,
which is 15% less than separate coding. `xz -9e` gives 93 KB, and can't decode one pair alone. On
four cores, packing those takes 0.6 s, unpacking 0.07 s, and getting one pair 0.03 s.

Everything is held in memory: packing 200,000 pairs (28 MB) takes about a minute and 2 GB. Input
that isn't text comes back exactly, but grows: random bytes did by 29%.

## How it works
- A text is cut into words and the gaps between them (`tokens`). Words that recur make up the
  `vocabulary`, and any other is spelled out (`speller`).
- For each token, the `predictor` makes a few guesses: words that tend to follow the last one, the
  translations of nearby source words, and copies of them, with 25 also offered as ٢٥. A guess is
  scored by where its source word lies, and whether that's accounted for already (`coverage`).
- `alignment` proposes the translations. `fitting` learns the scores, and drops the entries that
  it estimates to cost more room in the model than they save in the pairs.
- The choices are range coded. The file's layout is at the top of src/archive.stet.

## What's proved and what's tested
**Checked on every run:** `pack` unpacks its result and compares it with the input. It's proved that
it writes nothing unless they're the same, byte for byte.

**Proved,** for calls that return:
- The file that's chosen is no larger than either of the other two, with the model counted.
- A packed file is only accepted if its checksum is right.
- No guess has odds of zero, whatever the model says.

**Only tested:**
- That the check always passes, so that packing succeeds: on generated texts with vowel marks,
  direction marks and broken UTF-8, on words that the model has never seen, and on large inputs.
- That each pair decodes without the others, and that `get` returns the ones asked for.
- That the reported sizes are the real ones, and that translations, word order and copies save room.
- That the predictor matches a plain version, and that a file packed earlier still unpacks.
- That a flipped bit or a cut is refused, and that a forged file with a right checksum causes no
  crash. Such a file can decode to other text, or to a great deal of it.
