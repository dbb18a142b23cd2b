// Says what counts as punctuation. There are two notions, which differ on the apostrophe "ʼ". It's
// punctuation at the edge of a link's name, a blank or a zero suffix, but a letter in an
// abbreviation. So the gloss "PLʼ" has the answer "PL", and the abbreviation "PLʼ".
import unicode

// Unicode counts the "=" before a clitic as a symbol, and the apostrophe "ʼ" as a letter.
pub fn is_punctuation(c: Char) -> Bool {
  c is '=' | 'ʼ' or unicode.category(c).label.starts_with("P")
}

pub fn is_punctuation_or_symbol(c: Char) -> Bool {
  is_punctuation(c) or unicode.is_punctuation_or_symbol(c)
}

// This goes by Unicode alone, so "ʼ" doesn't end an abbreviation.
pub fn ends_abbreviation(c: Char) -> Bool { unicode.is_punctuation_or_symbol(c) or c.is_space() }

expect is_punctuation('ʼ') and not ends_abbreviation('ʼ')
