# Notes

## Open questions
- **What does the input look like?** The spec says only "sentence pairs". We take one file with a
  pair on each line: English, a tab, Arabic. So a text can't hold a line feed, and an English text
  can't hold a tab.
- **What is "separate coding"?** We take it to be this same program, with a model for each language
  and nothing predicted across them, in the same kind of file. So the reported saving is what
  translation earns, and not what we earn over some weaker compressor.
- **Are the model and the pairs one file or two?** One, so that pairs can't meet the wrong model.
- **Does "damaged" in rule 6 include a file that's changed on purpose?** We take it to mean
  accidents. The checksum is a CRC-32, which anyone can make right again.

## Rules that must always hold
1. I get both texts back byte for byte, with their vowel marks and direction marks.
2. I can decode any pair from the model and that pair's own bytes.
3. No word is refused because the model has never seen it.
4. The language that's coded first is the one that gives the smaller file, model included.
5. The sizes and the saving that I'm told are the real ones.
6. A damaged file is refused, and never shown to a passenger as some other text.

## Other rules
- A line with no tab, even a blank one, is refused with its number. Either text may be empty.
- Tabs after a line's first belong to the Arabic text. So does the carriage return of a CR LF.
- Neither column is checked for its language, or for being UTF-8.
- Where translation saves nothing, the languages are coded separately, and the saving is 0. On a tie
  between the two orders, English is first.
- The report's "pairs" column includes the header, the index and the checksum. Its percentage is
  rounded down.
- One checksum covers the whole file, so damage anywhere makes `get` refuse every pair.
- `get` ends each pair with a line feed, even the last one of a file that had none.
- A file that's named by `-o` is replaced whole or not at all.
- The output can't be the input's file, whether either is named or is a redirected stream.
- Source words more than 24 tokens from where the translation has got to aren't used. A very long
  text that loses its place still comes back exactly, but saves little.
- Names are copied only where they keep their spelling. One in the other alphabet is a word like any
  other, and is learned if it recurs.
