# pairpack

Compresses pairs of English and Arabic texts. It learns which words translate each other and where
they fall, codes one language, and predicts the other from it. The result is one file, with a small
model and a record for each pair that decodes by itself.

## Using it
The input has a pair on each line: the English, a tab and the Arabic. `pack` and `diff` refuse a
text of no bytes ("empty"), which is what a failed command leaves in a pipe. A lone tab is a pair. They
also refuse a text that begins with the bytes FF FE or FE FF ("UTF-16"), as a spreadsheet's "Unicode
text" does. Save it as UTF-8.

    stet build -o tmp/pairpack
    sh demo/cabin.sh > tmp/cabin.tsv                  # 5,000 made-up menus and notices
    tmp/pairpack pack tmp/cabin.tsv -o tmp/cabin.ppk
    tmp/pairpack get tmp/cabin.ppk 3 4000             # just those two pairs
    tmp/pairpack unpack tmp/cabin.ppk | cmp - tmp/cabin.tsv

`pack` tries both orders and separate coding, writes the smallest, and reports on standard error:

    5,000 pairs, 530,284 bytes
                        model       pairs       total
    separate            4,088      37,880      41,968
    English first       2,653      19,942      22,595  written
    Arabic first        2,937      20,597      23,534
    Saving over separate coding: 19,373 bytes (46.1%)

`-` stands for standard input or output. The exit code is 1 for bad input, a damaged file, a refused
update or a pair that isn't there, 2 for a wrong command line or a file that can't be read or
written, and 3 if the check before writing fails.

`pack` writes the format PPK2. `get` and `unpack` read that and the earlier PPK1. A program from
before PPK2 refuses a new file with "that isn't a packed file", so update the readers first.

## Sending only what changed
`diff` takes the packed file that's on board and the whole new text, and writes an update. The
aircraft runs `apply`. Run it yourself too, since next week's update starts from its result, and not
from what `pack` would write. Here are two weeks of updates:

    sh demo/cabin.sh 5100 > tmp/week2.tsv             # 100 more pairs
    tmp/pairpack diff tmp/cabin.ppk tmp/week2.tsv -o tmp/week2.update
    tmp/pairpack apply tmp/cabin.ppk tmp/week2.update -o tmp/week2.ppk

    sed 1001,2000d tmp/week2.tsv > tmp/week3.tsv      # 1,000 fewer
    tmp/pairpack diff tmp/week2.ppk tmp/week3.tsv -o tmp/week3.update
    tmp/pairpack apply tmp/week2.ppk tmp/week3.update -o tmp/week3.ppk
    tmp/pairpack unpack tmp/week3.ppk | cmp - tmp/week3.tsv

The second update is 38 bytes. For the first, `diff` reports:

    5,100 pairs: 5,034 kept, 66 new, 0 dropped
    Update: 438 bytes, as changes
    File after it: 22,982 bytes
    Packed afresh: 22,853 bytes

A line of the new text is kept if it's anywhere in the old, and is otherwise new. An old line is
dropped if it's nowhere in the new text. Repeats count each time.

`diff` writes the smaller of two kinds of update, and the first on a tie:
- **Changes** keep the old file's model, format and first language, and code new pairs with them. The
  last two lines of the report show what an aging model costs.
- **A whole file** is what `pack` would write, and 25 bytes more.

Given one update, `apply` refuses a damaged file, and any packed file but the one that the update was
made from. It says "already" for the update's own result, and "different" for any other. Only one
input can be `-`, and the output can't be any of them.

## Catching up on missed weeks
Give `apply` all of the season's updates, in any order. It passes over those that led up to the packed
file, and applies the rest. Here one aircraft has missed both weeks, and another just the last:

    tmp/pairpack apply tmp/cabin.ppk tmp/week3.update tmp/week2.update -o tmp/first.ppk
    tmp/pairpack apply tmp/week2.ppk tmp/*.update -o tmp/second.ppk
    cmp tmp/first.ppk tmp/week3.ppk && cmp tmp/second.ppk tmp/week3.ppk

An update that covers several weeks can sit beside the weekly ones. It's passed over if it skips the
packed file: its starting file leads up to that one, and its result follows from it. Copies of an update
count as one.

`apply` writes the finished file or nothing. A refusal exits with 1, and is the first of these that fits:
- A file is damaged or of the wrong kind, even one that would be passed over. A bad update is named.
- An update doesn't lead up to the packed file, follow from it or skip it ("different").
- The updates part ways and don't meet again, as two drafts for one week do ("different").
- They end in a circle, and so don't show which week is last ("circle").
- The packed file has had them all ("already").

### Getting past a circle
Taking a special off the menu can bring back an earlier week's very bytes. If a season ends that way,
as X A B A does, all of its updates lead to each of two or more files. They can't show which week is
last, so `apply` refuses. An update that changes nothing isn't a circle, and a circle does no harm once
the season has left it for a new file. But the season hasn't left it if the last file comes straight
from the circle, and is just one of its texts with another model. An update that covers several weeks
can make such a file.

To get past a circle, make one update straight from the aircraft's file, and apply it alone:

    tmp/pairpack diff tmp/cabin.ppk tmp/week3.tsv -o tmp/straight
    tmp/pairpack apply tmp/cabin.ppk tmp/straight -o tmp/third.ppk

That gives the latest text. If the result isn't byte for byte your own latest file, it has another
model, and that aircraft's next update has to be made from it too. Applying the missed updates one at a
time, in their order, always gives your own bytes.

## What to expect
Made-up texts flatter it. On 7,437 real pairs from desktop software (444 KB), the file is 90 KB,
which is 17% less than separate coding. `xz -9e` gives 96 KB, and can't decode one pair alone. On
four cores, packing those takes 0.4 s, unpacking 0.05 s, and getting one pair 0.03 s.

A number is copied in ASCII or Arabic-Indic digits, where letters touch it ("330ml", "QAR45"), and
where only one text groups its thousands ("1,250", "١٬٢٥٠"). So is a code such as "QR7" or "12A".

Everything is held in memory: packing 200,000 pairs (28 MB) takes about a minute and 2 GB. Long
texts take more: 4,000 pairs of 250 words a side (14 MB) took 2.4 GB. Input that isn't text comes
back exactly, but grows: random bytes did by 29%. A pair with a million digits a side took 12 s and 0.7 GB.

`diff` also packs the new text afresh, so it takes about the time and memory that `pack` does. With
one line changed in 200,000 of the demo's pairs, that's 8 s and 1 GB, and `apply` takes 0.02 s.
Catching up on 26 such updates took 0.6 s and 16 MB, and on 50,000 tiny ones, 1 s and 83 MB. Where the
last file leaves a circle with another model, `apply` compares their texts, which for four such files
added under a second.

## Limits
- A text can't hold a line feed, and an English text can't hold a tab.
- A carriage return alone doesn't end a line, so a file with only those is one pair.
- A command that fails part way through a pipe can leave a shorter text, which `pack` and `diff` take.
- "Separate coding" is this same program with a model for each language, and nothing predicted
  across them. So the saving is what translation earns, and not a gain over some other compressor.
- The model and the pairs are one file, so pairs can't meet the wrong model, or be sent without it.
- The checksum guards against accidents, and there's no signature. A forged file can show other
  text, and one of 530 bytes can make `get` use 2 GB. A forged update can do such harm too.
- An update knows its files by their CRC-64. Another file has about one chance in 2^64 of passing for
  one by accident.
- Updates have no week numbers. If a menu comes back and a week is missing, the stick can look like
  another season, so `apply` may write an old menu or say "already". A B C A without its second update
  gives B. Nor can `apply` tell that the last week's update is missing.
- An update that covers several weeks may not give the same bytes as the weekly ones, if it or any of
  them is a whole file. Compare them, and if they differ, keep it off the stick. It would cause a
  refusal, and an aircraft that has taken it out of a circle may be told "already" of an old menu.
- One checksum covers the whole file. If one byte is damaged, every pair is refused until the file
  is sent again.
- Source words more than 24 tokens from where the translation has got to aren't used, so a longer
  passage that's in only one language can make a text lose its place. It still comes back exactly,
  but the rest of it can take twice the room that separate coding would.
- Numbers whose digits differ, such as "3.50" and "3.5", are copied only in the parts that match.
- Persian digits ("۴۵"), numbers with spaces on one side only ("4023 0000"), and names in another case
  aren't copied in full. They come back exactly, but take more room.

## How it works
- A text is cut into words and the gaps between them (`tokens`). Digits are cut from letters and
  into groups of three, so "1250ml" is five tokens: 1, 250, ml and two empty gaps.
- Words that recur make up the `vocabulary`, and any other is spelled out (`speller`).
- For each token, the `predictor` makes a few guesses: words that tend to follow the last one, the
  translations of nearby source words, and copies of them, with 25 also offered as ٢٥. A guess is
  scored by where its source word lies, and whether that's accounted for already (`coverage`).
- `alignment` proposes the translations. `fitting` learns the scores, and drops the entries that
  it estimates to cost more room in the model than they save in the pairs.
- The choices are range coded. The file's layout is at the top of src/archive.stet, and its
  versions are in src/formats.stet.
- An update lists runs of records to copy, from the old file or from those that it carries
  (`comparison`). Its layout is at the top of src/update.stet and src/changes.stet.
- Each update has the fingerprints of its starting file and its result. `history` joins those up to
  find the latest file, and `season` applies the updates that lead there.

## What's proved and what's tested
The proofs are about calls that return. They don't rule out a crash, or running out of memory.

**Checked on every run:** `pack` decodes its result, and compares each pair with the input's. It's
proved that it writes nothing unless they're the same, and then only to the output that it's given.
`diff` applies its update, checks the result in the same way, and has the same proof.

**Proved of any file that `pack` writes,** given that check:
- `unpack` gives the input, byte for byte, and that has at least one pair.
- `get` gives the input's lines with the numbers asked for, in any order and however few, and
  refuses only a number that has no line. Each record gives its pair from the model and its own
  bytes, whatever was decoded before it.
- It's no larger than either of the other two plans' files, with the model counted.
- The report is made from the file that was written and those two. Each of the three has a model of
  the size given, and the input's pairs as that model codes them. Working out and printing the
  report's rows is only tested.
- If any one byte of it is changed, `get` and `unpack` refuse it. So they do any file whose
  checksum is wrong, but wider damage has about one chance in four billion of leaving that right.

**Proved of any update that `diff` writes,** given its check:
- `apply` takes the old file and that one update, and makes a file from which `unpack` and `get` give
  the new text, as above. That holds after any number of updates, if they're applied one at a time.
- The new text has at least one pair.
- It's the smaller of the two kinds that `diff` made, and at most 64 bytes larger than what `pack`
  writes.
- Pairs are counted as kept, new and dropped by the rule above. Giving that count the right pairs,
  and printing the report, is only tested.

**Proved of `apply`,** with one update or several:
- It writes nothing if any file's checksum is wrong, as it is when any one byte has changed. That
  includes an update that would be passed over.
- An update is applied only to a file with the CRC-64 that it starts from, and gives only one with the
  CRC-64 that it ends with. So one update fits two files only if their CRC-64s are the same.
- It writes only the packed file unchanged, or what some of the updates make of it, one at a time.
- If two orders of the same updates both write a file, it's the same file.
- If it has every week's update, and any others also end with some week's file, it writes only a file
  with the last week's CRC-64, and says "already" of no other.

With several updates, **it isn't proved that `apply` refuses only when it should.** It's also only
tested that a spare copy changes nothing, and that no old menu is written where a longer update ends
with other bytes than its week's.

**Proved of the round trip,** with no help from the check:
- The input's lines come back from their pairs, and cutting them fails only on a line with no tab.
- Any pairs come back from their records, with any model, so no word is lost for being unknown, and
  no number takes the other text's form. That covers the cut into tokens, spelling, copies, the
  guesses and the range coder.
- The model's bytes and the records come back from the packed file, with its index.
- No guess has odds of zero, whatever the model says.

The round trip's proof stops at the model: **that a model reads back from its own bytes is only
tested,** on trained and on generated ones. A slip there would make the check fail, with exit code 3.
The two files that aren't written aren't checked.

**Also only tested:**
- That packing doesn't crash: on generated texts with vowel marks, direction marks and broken UTF-8,
  with extreme weights, and on large inputs.
- How small the file is. test/long_tail.sh holds each plan's model and total to within 0.5%, on 500
  to 30,000 made-up pairs with a long tail of rare words. No test has real text. Other tests show
  that translations, word order and copies save room, and that entries which don't pay are dropped.
- That numbers are copied: on generated ways of writing them, and on five price lists in
  test/numbers.sh.
- That UTF-16 is refused, and that no other first two bytes are mistaken for it.
- That each plan's file really has that language first.
- That the command line reaches the right function and file, that a file is replaced whole, and that
  the input is never overwritten.
- That `diff`'s check passes, on generated weeks of text and on every saved file. That changes keep
  the model and the format, that a whole update gives `pack`'s bytes, and that no change gives the
  old bytes.
- How small updates are and how quickly they apply (test/updates.sh), and that an update made earlier
  still applies.
- That `apply` catches up with the updates in any order, and which refusal it gives. Finding the latest
  file is tried on every complete season of up to six weeks among four files, and on those of up to five
  with each spare copy and each longer update. Other sticks are compared with a slow, plain version of
  the rules. test/season.sh runs a year.
- That the predictor makes the same guesses as a slow, simple version of it.
- That files packed earlier give the same texts. The proofs are about one version of the program, and
  the checksum covers the packed bytes and not the text. So five files of each format are kept in
  test/saved, and every Unicode character is held to the kind that each format gives it. Files and
  updates from an empty and a UTF-16 text are in test/saved/empty_or_utf16.
- That a cut is refused, and that a forged file with a right checksum causes no panic. Such a file
  can decode to other text, and a small one can use up all the memory.

To read the claims, start with `pack_to` in src/main.stet, src/packer.stet, src/updater.stet,
src/season.stet, and each `reads_back`. The top of src/range.stet says how the coders' proofs fit
together, and src/proofs/ has their terms.
