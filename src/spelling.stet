// Writes a sentence's Quechua out whole, as a book would print it.
part proofs/spelling

import unicode
import ./abbreviations { Glossary }
import ./items { Pair, View }
import ./joining
import ./lesson { Sentence }
import ./parts { Part }
import ./practice { Hiding }
import ./punctuation { is_punctuation }

fn has_only_punctuation(text: Str) -> Bool {
  claim result == is_all_punctuation(text)

  text.char_list().all(c => is_punctuation(c))
}

// A zero suffix has no sound, so only the punctuation after it is written.
fn without_zero_sign(suffix: Str) -> Str {
  claim result.bytes == as_pronounced(suffix)

  for sign in ["∅", "Ø", "ø", "0"] {
    if suffix.strip_prefix(sign) is some(rest) and has_only_punctuation(rest) { return rest }
  }

  suffix
}

// Returns none if any of the Quechua is hidden, since its spelling would give the answer away.
pub fn spell(shown: [Pair]) -> Text? {
  claim (result is none) == any it in shown { it.form is :blank(_) }
  claim if result is some(text) { text.bytes == spelling_of(shown) }

  var spelled = ""
  for at, it in shown {
    :text(form) = it.form else return none
    if at > 0 and not it.is_suffix { spelled.add(" ") }
    unjoined = joining.without_leading_mark(form)
    spelled.add(if it.is_suffix { without_zero_sign(unjoined) } else { form })
  }

  spelled
}

spec fn is_all_punctuation(text: [u8]) -> Bool {
  every code in utf8_chars(text) {
    u32.of(code) is some(n) and Char.of(n) is some(c) and is_punctuation(c)
  }
}

// Takes off a zero sign that has nothing after it but punctuation.
spec fn as_pronounced(suffix: [u8]) -> [u8] {
  rest = suffix.strip_prefix("∅")
    else suffix.strip_prefix("Ø")
    else suffix.strip_prefix("ø")
    else suffix.strip_prefix("0")
    else suffix
  if is_all_punctuation(rest) { rest } else { suffix }
}

// Takes out each joining mark, and any zero suffix that it joins.
spec fn as_one_word(word: [u8]) -> [u8] {
  mark = word.find_last_where(byte => byte == '-' or byte == '=') else return word
  as_one_word(word[..mark]) + as_pronounced(word[mark + 1..])
}

// Puts one space between the words.
spec fn as_in_a_book(words: [[u8]]) -> [u8] {
  last = words.last() else return []
  if words.size == 1 { return as_one_word(last) }
  as_in_a_book(words[..words.size - 1]) + [' '] + as_one_word(last)
}

// On a study page, or whatever is hidden, a spelling is the line of Quechua that the learner typed.
pub proof fn spells_what_was_typed(
  quechua: Str,
  gloss: Str,
  sentence: Sentence,
  hiding: Hiding?,
  glossary: Glossary,
) {
  require parts.read(quechua, gloss) returns typed and sentence.parts == typed

  spec shown = match hiding {
    some(wanted) => practice.exercise(sentence, wanted, glossary).view.parts
    none => View.as_typed(sentence).parts
  }

  claim if spell(shown) returns some(text) {
    text.bytes == as_in_a_book(unicode.words(joining.with_plain_hyphens(quechua)))
  }

  if shows(shown, sentence.parts) { spells_parts(shown, sentence.parts) }
}
