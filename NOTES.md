# Notes

## Open questions
If it or one of its weeks is sent as a whole file, an update that covers several weeks can give that
week's menu in other bytes. Then A B C A, with one from A to C, is the very stick of the season
A B C A C, which leaves its circle for a new file. Rule 15 and "a circle that's left does no harm" can't
both hold there.
- I kept rule 15: a new file that comes straight from a circle, with one of that circle's texts, doesn't
  leave it, and `apply` refuses. Is that right?
- An aircraft that has already taken such an update can see the circle's texts only if one of the
  circle's updates is a whole file. If none is, it's told "already", against rule 15. Nor is it noticed
  once further updates go on from that file. Should `apply` refuse every circle that's left by a whole
  update, even for a new menu?

## Rules that must always hold
1. I get both texts back byte for byte, with their vowel marks and direction marks.
2. I can decode any pair from the model and that pair's own bytes.
3. No word is refused because the model has never seen it.
4. `pack` codes first the language that gives the smaller file, model included. An update of changes
   keeps the old file's model, format and first language.
5. The sizes and the saving that I'm told are the real ones.
6. A file that's damaged by accident is refused, and never shown to a passenger as some other text.
7. Every number comes back exactly as I wrote it, with its own digits, zeros, separators and spacing,
   even where the two texts disagree.
8. Files and updates that I made earlier still give the same texts, even from an empty or UTF-16 text.
9. An older program refuses a newer file that it can't read exactly.
10. After any number of updates, I get my latest text back byte for byte, and each pair still decodes
    by itself.
11. An update is applied only to the very file that it was made from, and never when it's damaged.
12. The order in which I name the updates never changes the file that's written.
13. With one update, `apply` takes and refuses just what it did before it took several.
14. `apply` never stops part way. It writes the finished file or nothing.
15. Given every week's update, with any spare copies and updates that cover several weeks, `apply` never
    writes an old menu, or says "already" of one.
16. A spare copy never changes the file that's written, or the kind of refusal.

## Other rules
- A line with no tab, even a blank one, is refused with its number. Either side of the tab may be empty.
- Tabs after a line's first belong to the Arabic text. So does the carriage return of a CR LF.
- Neither column is checked for its language, or for being UTF-8. UTF-16 is known only by its first two
  bytes.
- `diff` reports a bad packed file ahead of anything that's wrong with the text.
- Where translation saves nothing, the languages are coded separately, and the saving is 0. On a tie
  between the two orders, English is first.
- The report's "pairs" column includes the header, the index and the checksum. Its percentage is
  rounded down.
- `get` ends each pair with a line feed, even the last one of a file that had none.
- A file that's named by `-o` is replaced whole or not at all.
- The output can't be an input's file, whether either is named or is a redirected stream.
- Names are copied only where they keep their spelling. One in the other alphabet is a word like any
  other, and is learned if it recurs.
- An update that changes nothing has its starting point as its result, so it can be applied again and
  again. It's never refused as applied already: where the packed file is the latest and has such an
  update, it's written again, even if the other updates are passed over.
- Damage to any file is reported ahead of "already" and "different". The packed file is looked at
  first, and then the updates as they're named.
- With one update, only its own result counts as "already". A file from a later week is "different",
  unless the updates in between are named too.
- One pipe can't be two inputs, even under two names, such as `-` and /dev/stdin.
- Updates that part ways from the packed file, or after it, are refused as "different" unless they all
  meet again.
- A bad update's name is printed without quotes. Only control characters, direction marks and bytes that
  aren't UTF-8 are escaped, so that a name on the stick can't garble the terminal.
