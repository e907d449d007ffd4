// The formats of a packed file. Files of each are on aircraft, so each has to be read as it always
// was. A change to the tokens, the copies, the speller or the predictor needs a new one.

pub table Format | magic: [u8; 4] {
  ppk1           | ['P', 'P', 'K', '1']  // a word is one token, with any digits in it
  ppk2           | ['P', 'P', 'K', '2']  // each group of digits is a token of its own
}

// The one that `pack` writes.
pub const newest = Format.ppk2
