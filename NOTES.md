# Notes

## Rules that must always hold
1. After packing and any number of updates, I get my latest texts back byte for byte, and can decode any
   pair from the model and that pair's own bytes. That includes vowel marks, direction marks, words that
   the model has never seen, and each number as I wrote it, even where the two texts disagree.
2. `pack` codes first the language that gives the smaller file, model included. An update of changes
   keeps the old file's model, format and first language.
3. The sizes and the saving that I'm told are the real ones.
4. A packed file or an update that's damaged by accident is refused, and never shown to a passenger as
   some other text.
5. Files and updates that I made earlier still give the same texts, even from an empty or UTF-16 text.
   An older program refuses a newer file that it can't read exactly.
6. An update is applied only to the very file that it was made from.
7. Neither the order in which I name the updates nor a spare copy changes the file that's written. A
   spare copy never changes the kind of refusal either.
8. A file that's named by `-o` is replaced whole or not at all, and `apply` never stops part way through
   the updates.
9. Given every week's update, with any spare copies and updates that cover several weeks, `apply` never
   writes an old menu, or says "already" of one. The exception is an update that covers several weeks
   and ends with other bytes than its last week's file, as README.md's limits say.

## Other rules

### Texts and packing
- A line with no tab, even a blank one, is refused with its number. Either side of the tab may be empty.
- Tabs after a line's first belong to the Arabic text. So does the carriage return of a CR LF.
- Neither column is checked for its language, or for being UTF-8. UTF-16 is known only by its first two
  bytes, FF FE or FE FF.
- Where translation saves nothing, the languages are coded separately, and the saving is 0. On a tie
  between the two orders, English is first.
- The report's "pairs" column includes the header, the index and the checksum. Its percentage is
  rounded down.
- A number is copied in ASCII or Arabic-Indic digits, even where letters touch it ("330ml") or only one
  text groups its thousands. Codes ("QR7") and names are copied where they keep their spelling. A name in
  the other alphabet is a word like any other, and is learned if it recurs.
- `get` ends each pair with a line feed, even the last one of a file that had none. It refuses a number
  that has no pair.
- The output can't be an input's file, whether either is named or is a redirected stream. One pipe can't
  be two inputs, even under two names, such as `-` and /dev/stdin.

### Making an update
- `diff` writes the smaller of two kinds of update, and the first on a tie: the changes, or the whole
  file that `pack` would write, with 25 bytes more.
- Its report counts a line of the new text as kept if it's anywhere in the old, and otherwise as new. An
  old line is dropped if it's nowhere in the new text. Repeats count each time.
- A bad packed file is reported ahead of anything that's wrong with the text.

### Applying updates
- A refusal is the first of these that fits:
  1. A file is damaged or of the wrong kind, even one that would be passed over. The packed file is
     looked at first, and then the updates as they're named.
  2. An update doesn't lead up to the packed file, follow from it or skip it ("different"). It skips the
     file if its starting file leads up to that one, and its result follows from it.
  3. The updates part ways and don't meet again, as two drafts for one week do ("different").
  4. They end in a circle, or with a file that comes straight from one and has one of its texts ("circle").
  5. The packed file has had them all ("already").
- With one update, only its own result counts as "already". A file from a later week is "different".
- An update that changes nothing isn't a circle, and is never refused as applied already. Where the packed
  file is the latest and has such an update, it's written again.
- A bad update is named, without quotes. Only control characters, direction marks and bytes that aren't
  UTF-8 are escaped, so that a file's name can't garble the terminal.
