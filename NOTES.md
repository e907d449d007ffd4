# Notes

## Open questions
- **What does the input look like?** The spec says only "sentence pairs". We take one file with a
  pair on each line: English, a tab, Arabic. So a text can't hold a line feed, and an English text
  can't hold a tab.
- **What is "separate coding"?** We take it to be this same program, with a model for each language
  and nothing predicted across them, in the same kind of file. So the reported saving is what
  translation earns, and not what we earn over some weaker compressor.
- **Are the model and the pairs one file or two?** One, so that pairs can't meet the wrong model.
- **Does "damaged" in rule 6 include a file that's changed on purpose?** We take it to mean
  accidents. The checksum is a CRC-32, which anyone can make right again. A forged file can show
  other text, and one of 530 bytes makes `get` use 2 GB. Stopping that takes a signature.
- **Should one damaged byte lose every pair?** One checksum covers the whole file, so `get` then
  refuses them all. A checksum for each pair would save the rest, but adds 2 to 4 bytes to a record
  that's about 10 on real text.
- **Should "330ml" be copied to "330 مل", and "1,250" to "1250"?** The spec says that numbers are
  copied. We copy only a whole token, so that "12A" and "QR7" stay in one piece, and these two are
  paid for twice. On 2,000 lines like "Juice 330ml" the saving is 2%, and with a space it's 45%.
  Copying a part of a token takes a new file format.
- **Do long texts leave out or add whole passages in translation?** We take it that they seldom do.
  The predictor doesn't look for its place again (see below), and having it do so takes a new format.

## Rules that must always hold
1. I get both texts back byte for byte, with their vowel marks and direction marks.
2. I can decode any pair from the model and that pair's own bytes.
3. No word is refused because the model has never seen it.
4. The language that's coded first is the one that gives the smaller file, model included.
5. The sizes and the saving that I'm told are the real ones.
6. A damaged file is refused, and never shown to a passenger as some other text.

## Other rules
- A line with no tab, even a blank one, is refused with its number. Either text may be empty.
- Tabs after a line's first belong to the Arabic text. So does the carriage return of a CR LF.
- Neither column is checked for its language, or for being UTF-8.
- Where translation saves nothing, the languages are coded separately, and the saving is 0. On a tie
  between the two orders, English is first.
- The report's "pairs" column includes the header, the index and the checksum. Its percentage is
  rounded down.
- `get` ends each pair with a line feed, even the last one of a file that had none.
- A file that's named by `-o` is replaced whole or not at all.
- The output can't be the input's file, whether either is named or is a redirected stream.
- Source words more than 24 tokens from where the translation has got to aren't used, so a longer
  passage that's in only one language can make a text lose its place. It still comes back exactly,
  but the rest of it can take twice the room that separate coding would.
- Names are copied only where they keep their spelling. One in the other alphabet is a word like any
  other, and is learned if it recurs.
