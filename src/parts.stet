// Divides Quechua words into their parts, and pairs each part with its gloss.
part proofs/parts

import unicode
import ./joining { leading_mark, with_plain_hyphens }

// A suffix's form and gloss keep the mark that joins them to the part before, as in "-kuna".
pub data Part { form: Text, gloss: Text, is_suffix: Bool }

// Holds a message for each word that can't be paired with its gloss.
pub data Unpaired { messages: List<Text> }

// A word or its gloss, as the pieces that it was typed in.
type Pieces = List<Text>

fn pieces_of(word: Str) -> Pieces {
  claim are_pieces_of(result, word)
  claim all_have_text(result) == (word.size > 0 and has_no_empty_part(word))

  var pieces = List<Text>(), start = 0
  for at, byte in word.bytes {
    invariant pieces.join("") == word.bytes[..start]
    invariant pieces.size == count_marks(word.bytes[..at])
    invariant every done in 0..pieces.size { is_one_piece(pieces[done], done > 0) }
    invariant is_one_piece(word.bytes[start..at], pieces.size > 0)
    invariant if pieces.size > 0 {
      all_have_text(pieces)
        == (not is_mark(word[0])
          and every mark in 0..start { not (is_mark(word[mark]) and is_mark(word[mark + 1])) })
    }

    if joining.marks.has(byte) {
      pieces.push(word[start..at])
      start = at
    }
  }

  pieces.push(word[start..])
  pieces
}

fn divide(tier: Str) -> List<Pieces> {
  spec typed = unicode.words(tier)
  claim result.size == typed.size
  claim every at in 0..typed.size { are_pieces_of(result[at], typed[at]) }
  claim every at in 0..typed.size { all_have_text(result[at]) == has_no_empty_part(typed[at]) }

  unicode.words(tier).map(word => pieces_of(word))
}

fn mismatch_message(word: Pieces, gloss: Pieces) -> Text {
  parts = word.size.with_noun("part", "parts")
  "\"{word.join("")}\" has {parts}, but its gloss \"{gloss.join("")}\" has {gloss.size}"
}

spec fn counts_match(words: [Pieces], glosses: [Pieces]) -> Bool {
  words.size == glosses.size and every at in 0..words.size { words[at].size == glosses[at].size }
}

spec fn all_pieces(words: [Pieces]) -> [Text] { words.flat_map(word => word) }

fn pair(words: [Pieces], glosses: [Pieces]) -> List<Part> {
  proved require are_divided(words), are_divided(glosses)
  claim succeeds == counts_match(words, glosses)
  claim if fails problem { not problem.messages.is_empty() }
  claim if succeeds { result.map(it => it.form) == all_pieces(words) }
  claim if succeeds { result.map(it => it.gloss) == all_pieces(glosses) }
  claim if succeeds { rejoined(result, it => it.form) == joined(words) }
  claim if succeeds { rejoined(result, it => it.gloss) == joined(glosses) }
  claim if succeeds {
    every it in result { is_one_part(it) }
  }

  if words.size != glosses.size {
    count = words.size.with_noun("word", "words")
    fail Unpaired { messages: ["the Quechua has {count}, but the gloss has {glosses.size}"] }
  }

  var parts = List<Part>(), messages = List<Text>()
  for at, word in words {
    invariant messages.is_empty() == every done in 0..at { words[done].size == glosses[done].size }
    invariant if messages.is_empty() { parts.map(it => it.form) == all_pieces(words[..at]) }
    invariant if messages.is_empty() { parts.map(it => it.gloss) == all_pieces(glosses[..at]) }
    invariant if messages.is_empty() { rejoined(parts, it => it.form) == joined(words[..at]) }
    invariant if messages.is_empty() { rejoined(parts, it => it.gloss) == joined(glosses[..at]) }

    if word.size != glosses[at].size {
      messages.push(mismatch_message(word, glosses[at]))
      continue
    }

    spec before = parts
    for index, form in word {
      invariant parts.map(it => it.form) == before.map(it => it.form) + word[..index]
      invariant parts.map(it => it.gloss) == before.map(it => it.gloss) + glosses[at][..index]
      invariant rejoined(parts, it => it.form)
        == rejoined(before, it => it.form) + if index == 0 { [] } else { [word[..index].join("")] }
      invariant rejoined(parts, it => it.gloss)
        == rejoined(before, it => it.gloss)
          + if index == 0 { [] } else { [glosses[at][..index].join("")] }

      parts.push(Part { form, gloss: glosses[at][index], is_suffix: index > 0 })
    }
  }

  if not messages.is_empty() { fail Unpaired { messages } }
  parts
}

fn has_empty_part(word: Pieces) -> Bool {
  claim result == not all_have_text(word)

  word.any(piece => piece.trim_chars(joining.marks).is_empty())
}

// This repeats `joining.marks` on purpose, so that the claims don't follow a slip in it.
spec fn is_mark(byte: u8) -> Bool { byte == '-' or byte == '=' }

spec fn count_marks(word: [u8]) -> Int { word.count(byte => is_mark(byte)) }

// A suffix begins with its joining mark, and no piece has any other.
pub spec fn is_one_piece(text: [u8], is_suffix: Bool) -> Bool {
  (text.size > 0 or not is_suffix)
    and every at in 0..text.size { is_mark(text[at]) == (is_suffix and at == 0) }
}

// Every joining mark has some text on each side of it.
pub spec fn has_no_empty_part(word: [u8]) -> Bool {
  every at in 0..word.size {
    if is_mark(word[at]) { 0 < at < word.size - 1 and not is_mark(word[at + 1]) }
  }
}

pub spec fn is_one_part(it: Part) -> Bool {
  is_one_piece(it.form, it.is_suffix) and is_one_piece(it.gloss, it.is_suffix)
}

// Joins each suffix onto what comes before it, in the tier that `text_of` picks.
pub spec fn rejoined(parts: [Part], text_of: fn(Part) -> Text) -> [[u8]] {
  last = parts.last() else return []
  words = rejoined(parts[..parts.size - 1], text_of)
  if not last.is_suffix or words.size == 0 { return words + [text_of(last)] }
  words[..words.size - 1] + [words[words.size - 1] + text_of(last)]
}

pub spec fn can_be_paired(words: [Str], glosses: [Str]) -> Bool {
  words.size == glosses.size and every at in 0..words.size {
    count_marks(words[at]) == count_marks(glosses[at])
      and has_no_empty_part(words[at])
      and has_no_empty_part(glosses[at])
  }
}

// Reads a line of Quechua, such as "wasi-pi", and its line of glosses, such as "house-LOC".
pub fn read(quechua: Str, gloss: Str) -> List<Part> {
  spec typed_words = unicode.words(with_plain_hyphens(quechua))
  spec typed_glosses = unicode.words(with_plain_hyphens(gloss))
  claim succeeds == can_be_paired(typed_words, typed_glosses)
  claim if fails problem { not problem.messages.is_empty() }

  // Joined again, the pieces are the words that the learner typed, and none could be divided
  // further.
  claim if succeeds { rejoined(result, it => it.form) == typed_words }
  claim if succeeds { rejoined(result, it => it.gloss) == typed_glosses }
  claim if succeeds {
    every it in result { is_one_part(it) }
  }

  words = divide(with_plain_hyphens(quechua))
  glosses = divide(with_plain_hyphens(gloss))
  var messages = List<Text>()
  for at, word in words + glosses {
    invariant messages.is_empty() == every done in 0..at { all_have_text((words + glosses)[done]) }

    if has_empty_part(word) { messages.push("\"{word.join("")}\" has an empty part") }
  }

  if not messages.is_empty() { fail Unpaired { messages } }
  pair(words, glosses)
}

// Returns a message for each word that has "-" where its gloss has "=", or the other way round.
pub fn differing_marks(parts: [Part]) -> List<Text> {
  var words = List<List<Part>>()
  for it in parts {
    if it.is_suffix { words[words.size - 1].push(it) } else { words.push([it]) }
  }

  words
    .filter(word => word.any(it => leading_mark(it.form) != leading_mark(it.gloss)))
    .map(word => {
      (form, gloss) = (word.map(it => it.form).join(""), word.map(it => it.gloss).join(""))
      "the marks in \"{form}\" and its gloss \"{gloss}\" differ"
    })
}
