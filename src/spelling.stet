// Writes a sentence's Quechua out whole, as a book would print it.
part proofs/spelling

import unicode
import ./abbreviations { Glossary }
import ./lesson { Sentence }
import ./parts { Part }
import ./practice { Hiding, Pair }

// Returns none if any of the Quechua is hidden, since its spelling would give the answer away.
pub fn spell(shown: [Pair]) -> Text? {
  claim (result is none) == any it in shown { it.form is :blank(_) }
  claim if result is some(text) { text.bytes == spelling_of(shown) }

  var spelled = ""
  for at, it in shown {
    :text(form) = it.form else return none
    if at > 0 and not it.is_suffix { spelled.add(" ") }

    // A suffix begins with its joining mark, which is always one byte by now.
    spelled.add(if it.is_suffix { form[1..] } else { form })
  }

  spelled
}

spec fn without_marks(word: [u8]) -> [u8] { word.filter(byte => byte != '-' and byte != '=') }

// Takes the marks out of each word, and puts one space between the words.
spec fn as_in_a_book(words: [[u8]]) -> [u8] {
  last = words.last() else return []
  if words.size == 1 { return without_marks(last) }
  as_in_a_book(words[..words.size - 1]) + [' '] + without_marks(last)
}

// Whatever is hidden, a spelling is the line of Quechua that the learner typed.
pub proof fn spells_what_was_typed(
  quechua: Str,
  gloss: Str,
  sentence: Sentence,
  hiding: Hiding,
  glossary: Glossary,
) {
  require parts.read(quechua, gloss) returns typed and sentence.parts == typed

  spec shown = practice.exercise(sentence, hiding, glossary).view.parts
  claim if spell(shown) returns some(text) {
    text.bytes == as_in_a_book(unicode.words(parts.with_plain_hyphens(quechua)))
  }

  if shows(shown, sentence.parts) { spells_parts(shown, sentence.parts) }
}
