# Notes

## Rules that must always hold
1. After packing and any number of updates, I get my latest texts back byte for byte, and can decode any
   pair from the model and that pair's own bytes. That includes vowel marks, direction marks, words that
   the model has never seen, and each number as I wrote it, even where the two texts disagree.
2. `pack` codes first the language that gives the smaller file, model included. An update of changes
   keeps the old file's model, format and first language.
3. The sizes and the saving that I'm told are the real ones.
4. A packed file or an update that's damaged by accident is refused, and never shown to a passenger as
   some other text.
5. Files and updates that I made earlier still give the same texts, even from an empty or UTF-16 text.
   An older program refuses a newer file that it can't read exactly.
6. An update is applied only to the very file that it was made from.
7. Neither the order in which I name the updates nor a spare copy changes the file that's written. A
   spare copy never changes the kind of refusal either.
8. `apply` never stops part way. It writes the finished file or nothing.
9. Given every week's update, with any spare copies and updates that cover several weeks, `apply` never
   writes an old menu, or says "already" of one. The exception is an update that covers several weeks
   and ends with other bytes than its last week's file, as README.md's limits say.

## Other rules
- A line with no tab, even a blank one, is refused with its number. Either side of the tab may be empty.
- Tabs after a line's first belong to the Arabic text. So does the carriage return of a CR LF.
- Neither column is checked for its language, or for being UTF-8. UTF-16 is known only by its first two
  bytes.
- `diff` reports a bad packed file ahead of anything that's wrong with the text.
- Where translation saves nothing, the languages are coded separately, and the saving is 0. On a tie
  between the two orders, English is first.
- The report's "pairs" column includes the header, the index and the checksum. Its percentage is
  rounded down.
- `get` ends each pair with a line feed, even the last one of a file that had none.
- A file that's named by `-o` is replaced whole or not at all.
- The output can't be an input's file, whether either is named or is a redirected stream.
- Names are copied only where they keep their spelling. One in the other alphabet is a word like any
  other, and is learned if it recurs.
- An update that changes nothing has its starting point as its result, so it can be applied again and
  again. It's never refused as applied already: where the packed file is the latest and has such an
  update, it's written again, even if the other updates are passed over.
- Damage to any file is reported ahead of "already" and "different". The packed file is looked at
  first, and then the updates as they're named.
- With one update, only its own result counts as "already". A file from a later week is "different",
  unless the updates in between are named too.
- One pipe can't be two inputs, even under two names, such as `-` and /dev/stdin.
- Updates that part ways from the packed file, or after it, are refused as "different" unless they all
  meet again.
- A bad update's name is printed without quotes. Only control characters, direction marks and bytes that
  aren't UTF-8 are escaped, so that a name on the stick can't garble the terminal.
