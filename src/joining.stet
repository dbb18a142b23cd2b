// The marks that join the parts of a Quechua word, and those of its gloss.

// A hyphen joins a suffix, and an equals sign joins a clitic.
pub const marks = ascii_set("-=")

// Writes "-" for the hyphen and the no-break hyphen that are pasted from word processors.
pub fn with_plain_hyphens(text: Str) -> Text {
  // Every other character stays as it is, even another dash.
  claim result.char_list()
    == text.char_list().map(c => if c is '\u{2010}' | '\u{2011}' { '-' } else { c })

  var chars = text.char_list()
  for edit c in chars {
    if c is '\u{2010}' | '\u{2011}' { c = '-' }
  }

  Text.from_chars(chars)
}

// Returns the joining mark that `text` begins with. This knows only plain hyphens, which are all
// that a part or a gloss has once it's read.
pub fn leading_mark(text: Str) -> u8? {
  claim (result is some('-')) == text.starts_with("-")
  claim (result is some('=')) == text.starts_with("=")
  claim result is none | some('-' | '=')

  first = try text.get(0)
  if marks.has(first) { first } else { none }
}

pub fn without_leading_mark(text: Str) -> Str {
  if leading_mark(text) is none { text } else { text[1..] }
}

test leading_mark {
  "-kuna"   => '-'
  "=m"      => '='
  "wasi-pi" => none
  "–kuna"   => none
  ""        => none
}

expect ["-kuna", "=m", "wasi"].map(text => copy without_leading_mark(text)) == ["kuna", "m", "wasi"]
