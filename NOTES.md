# Notes

## Open questions
- **What does the input look like?** The spec says only "sentence pairs". We take one file with a
  pair on each line: English, a tab, Arabic. So a text can't hold a line feed, and an English text
  can't hold a tab.
- **What is "separate coding"?** We take it to be this same program, with a model for each language
  and nothing predicted across them, in the same kind of file. So the reported saving is what
  translation earns, and not what we earn over some weaker compressor.
- **Are the model and the pairs one file or two?** One, so that pairs can't meet the wrong model.

## Rules that must always hold
1. I get both texts back byte for byte, with their vowel marks and direction marks.
2. I can decode any pair from the model and that pair's own bytes.
3. No word is refused because the model has never seen it.
4. The language that's coded first is the one that gives the smaller file, model included.
5. The sizes and the saving that I'm told are the real ones.
6. A damaged file is refused, and never shown to a passenger as some other text.
