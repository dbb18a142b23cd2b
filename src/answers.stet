// Finds the answer in a part, a gloss or a word, among the punctuation and brackets around it.
import unicode
import ./punctuation { is_punctuation_or_symbol }

// Returns the position of each round or square bracket's partner. Whatever has none is its own.
fn partners_of(graphemes: [Str]) -> List<Size> {
  var partners = List<Size>.filled_by(graphemes.size, at => at)
  for (opening, closing) in [("(", ")"), ("[", "]")] {
    var unclosed = List<Size>()
    for at, grapheme in graphemes {
      if grapheme.contains(opening) { unclosed.push(at) }
      if grapheme.contains(closing) and unclosed.pop() is some(opened) { partners.swap(opened, at) }
    }
  }

  partners
}

fn is_wordlike(grapheme: Str) -> Bool { not is_punctuation_or_symbol(grapheme.char_list()[0]) }

// Returns where the answer starts and ends, or none if `typed` has only punctuation and symbols.
// This goes by graphemes, or the invisible characters within an emoji would be an answer.
pub fn find_answer(typed: Str) -> (Size, Size)? {
  graphemes = unicode.graphemes(typed).list()
  var start = try graphemes.find_where(grapheme => is_wordlike(grapheme))
  var end = 1 + try graphemes.find_last_where(grapheme => is_wordlike(grapheme))

  // The answer grows to take in its brackets' partners, and then those of any that came with them.
  partners = partners_of(graphemes)
  var wanted = copy partners[start..end]
  while wanted.pop() is some(at) {
    if at < start {
      wanted.extend(partners[at..start])
      start = at
    } else if at >= end {
      wanted.extend(partners[end..at + 1])
      end = at + 1
    }
  }

  (graphemes[..start].sum(it => it.size), graphemes[..end].sum(it => it.size))
}
