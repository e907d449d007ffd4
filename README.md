# pairpack

An airline's seat screens show thousands of menus and notices in English and Arabic. pairpack compresses
those pairs of texts into one small file, from which a screen can decode any pair by itself. It learns
which words translate each other, codes one language, and predicts the other from it. When the texts
change, it makes a small update to send to each aircraft.

## Packing and reading
The input has a pair on each line: the English, a tab and the Arabic. Run these from the project's top:

    stet build -o tmp/pairpack
    sh demo/cabin.sh > tmp/week1.tsv                  # 5,000 made-up menus and notices
    tmp/pairpack pack tmp/week1.tsv -o tmp/week1.ppk
    tmp/pairpack get tmp/week1.ppk 3 4000             # prints just those two pairs
    tmp/pairpack unpack tmp/week1.ppk | cmp - tmp/week1.tsv

`pack` tries each language first, and also codes the two separately. It writes the smallest file, and
reports on standard error:

    5,000 pairs, 530,284 bytes
                        model       pairs       total
    separate            4,088      37,880      41,968
    English first       2,653      19,942      22,595  written
    Arabic first        2,937      20,597      23,534
    Saving over separate coding: 19,373 bytes (46.1%)

Made-up texts flatter it. On 7,437 real pairs from desktop software (444 KB), it saves 17% and writes
90 KB, where `xz -9e` writes 96 KB.

`-` stands for standard input or output. The exit code is 1 for refused input, 2 for a wrong command line
or a file that can't be read or written, and 3 if the program's check of its own result fails.

## Sending updates
`diff` makes an update from an aircraft's packed file and the whole new text, and the aircraft runs
`apply`. Run `apply` yourself too, since next week's update has to start from its result.

    sh demo/cabin.sh 5100 > tmp/week2.tsv             # 100 more pairs, sent in 438 bytes
    tmp/pairpack diff tmp/week1.ppk tmp/week2.tsv -o tmp/week2.update
    tmp/pairpack apply tmp/week1.ppk tmp/week2.update -o tmp/week2.ppk

An aircraft that has missed some weeks can be given all of the updates, in any order. `apply` passes over
those that it doesn't need, and writes the latest file or nothing.

    sed 1001,2000d tmp/week2.tsv > tmp/week3.tsv      # 1,000 fewer, sent in 38 bytes
    tmp/pairpack diff tmp/week2.ppk tmp/week3.tsv -o tmp/week3.update
    tmp/pairpack apply tmp/week1.ppk tmp/week3.update tmp/week2.update -o tmp/week3.ppk

`apply` refuses with "already" if the file has had all of the updates, and with "different" if they don't
fit it or each other.

### Getting past a circle
Taking a special off the menu can bring back an earlier week's very bytes. If the updates end that way,
they go in a circle and can't show which week is last, so `apply` refuses with "circle". A later week with
a new text ends that, but one of the circle's texts with another model doesn't. To get past a circle, make
one update straight from the aircraft's file, and apply it alone:

    tmp/pairpack diff tmp/week1.ppk tmp/week3.tsv -o tmp/straight.update
    tmp/pairpack apply tmp/week1.ppk tmp/straight.update -o tmp/caught_up.ppk

If the result isn't byte for byte your own latest file, make that aircraft's next update from it too.
Applying the missed updates one at a time, in their order, always gives your own bytes.

## What's proved and what's tested
Before `pack` or `diff` writes anything, it decodes its result and compares that with the input. This
check runs every time, and it's proved that nothing is written unless it passes. These are proved too:
- `unpack` gives the input back byte for byte, and `get` gives just the lines asked for, each from the
  model and that pair's own bytes. Both rest on the check, and hold after any number of updates that are
  applied one at a time.
- Even without the check, any model decodes the pairs that it has coded, so no unknown word is lost.
- `pack` writes the smallest of its three files, and its report is made from those files. `diff` writes
  at most 64 bytes more than `pack` would. Neither accepts a text with no pairs.
- A packed file or an update is refused if any one byte of it has changed.
- An update applies only to a file with the CRC-64 that it starts from, and naming the updates in another
  order never gives another file.
- Given every week's update, and any others that end with some week's file, `apply` writes only a file
  with the last week's CRC-64, and says "already" of no other.

These are only tested:
- The check passes, which needs a model to read back from its own bytes.
- The program doesn't crash, even on large, odd or forged input. The proofs cover only calls that return.
- Files and updates are small, and the reports print the right numbers. No test has real text.
- `apply` refuses only when it should and with the right message, and a spare copy changes nothing.
- UTF-16 text, a file that's cut short, and a circle's text with another model are refused.
- Each command reaches the right files, replaces its output whole, and never overwrites an input.
- Files and updates from earlier versions, which are kept in test/saved, still give the same texts.

## Limits
- A text can't hold a line feed, and an English text can't hold a tab. A carriage return alone doesn't
  end a line. An empty input is refused, and so is UTF-16, so save a spreadsheet as UTF-8.
- A command that fails part way through a pipe can leave a shorter text, which `pack` and `diff` accept.
- The saving is over this same program with nothing predicted across the languages.
- The model and the pairs are one file with one checksum, so one damaged byte makes every pair
  unreadable. Wider damage has about one chance in four billion of going unnoticed, and the wrong file
  has one in 2^64 of fitting an update.
- There's no signature. A forged file or update can show other text, or use up all the memory.
- `pack` writes the format PPK2, which programs that know only PPK1 refuse. So update the readers first.
- Updates have no week numbers, so `apply` can't tell that the last one is missing. If a menu comes back
  and a week's update is missing, it may write an old menu or say "already".
- An update that covers several weeks may end with other bytes than the weekly ones, if `diff` sent any
  of them as a whole file. Compare the results, and don't send it with the others if they differ. It would
  cause a refusal, and an aircraft that has taken it out of a circle may be told "already" of an old menu.
  Nor is that noticed once further updates go on from its file.
- Some texts come back exactly but take more room: numbers that differ ("3.50" and "3.5") or are spaced
  differently, Persian digits, names in another case, and whatever follows over 24 words or signs that
  only one language has. Random bytes grow by 29%.
- Everything is held in memory. On four cores, packing the demo's 5,000 pairs takes 0.3 s. With 200,000
  of the demo's pairs (21 MB), `pack` and `diff` each take about 10 s and 1 GB, `unpack` takes 0.5 s, and
  `get` or applying one update takes under 0.1 s. Leaving a circle of such files can take `apply` 5 s.
  Longer texts need more: packing 4,000 pairs of 250 words a side (14 MB) took 2.4 GB.

## Changing the program
Start with src/main.stet. It calls `packer` to pack and read a file, `updater` to make an update, and
`season` to apply updates. `training` learns the models, and `codec` codes the pairs with them. The files'
layouts are at the tops of `archive`, `update` and `changes`, and NOTES.md has the rules to keep. Check a
change with `stet prove --thorough` and `stet test --thorough --scripts`.
