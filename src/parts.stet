// Divides Quechua words into their parts, and pairs each part with its gloss.
import unicode

// A suffix's form and gloss keep the mark that joins them to the part before, as in "-kuna".
pub data Part { form: Text, gloss: Text, is_suffix: Bool }

// Holds a message for each word that can't be paired with its gloss.
pub data Unpaired { messages: List<Text> }

// A hyphen joins a suffix, and an equals sign joins a clitic.
const joining_marks = ascii_set("-=")

// A word or its gloss, as the pieces that it was typed in.
type Pieces = List<Text>

fn pieces_of(word: Str) -> Pieces {
  var pieces = List<Text>(), start = 0
  for at, byte in word.bytes {
    if joining_marks.has(byte) {
      pieces.push(word[start..at])
      start = at
    }
  }

  pieces.push(word[start..])
  pieces
}

fn divide(tier: Str) -> List<Pieces> { unicode.words(tier).map(word => pieces_of(word)) }

fn mismatch_message(word: Pieces, gloss: Pieces) -> Text {
  parts = word.size.with_noun("part", "parts")
  "\"{word.join("")}\" has {parts}, but its gloss \"{gloss.join("")}\" has {gloss.size}"
}

spec fn counts_match(words: [Pieces], glosses: [Pieces]) -> Bool {
  words.size == glosses.size and every at in 0..words.size { words[at].size == glosses[at].size }
}

spec fn all_pieces(words: [Pieces]) -> [Text] { words.flat_map(word => word) }

fn pair(words: [Pieces], glosses: [Pieces]) -> List<Part> {
  claim succeeds == counts_match(words, glosses)
  claim if succeeds { result.map(it => it.form) == all_pieces(words) }
  claim if succeeds { result.map(it => it.gloss) == all_pieces(glosses) }

  if words.size != glosses.size {
    count = words.size.with_noun("word", "words")
    fail Unpaired { messages: ["the Quechua has {count}, but the gloss has {glosses.size}"] }
  }

  var parts = List<Part>(), messages = List<Text>()
  for at, word in words {
    invariant messages.is_empty() == every done in 0..at { words[done].size == glosses[done].size }
    invariant if messages.is_empty() { parts.map(it => it.form) == all_pieces(words[..at]) }
    invariant if messages.is_empty() { parts.map(it => it.gloss) == all_pieces(glosses[..at]) }

    if word.size != glosses[at].size {
      messages.push(mismatch_message(word, glosses[at]))
      continue
    }

    spec before = parts
    for index, form in word {
      invariant parts.map(it => it.form) == before.map(it => it.form) + word[..index]
      invariant parts.map(it => it.gloss) == before.map(it => it.gloss) + glosses[at][..index]

      parts.push(Part { form, gloss: glosses[at][index], is_suffix: index > 0 })
    }
  }

  if not messages.is_empty() { fail Unpaired { messages } }
  parts
}

// Reads a line of Quechua, such as "wasi-pi", and its line of glosses, such as "house-LOC".
pub fn read(quechua: Str, gloss: Str) -> List<Part> {
  words = divide(quechua)
  glosses = divide(gloss)
  var messages = List<Text>()
  for word in words + glosses {
    if word.any(piece => piece.trim_chars(joining_marks).is_empty()) {
      messages.push("\"{word.join("")}\" has an empty part")
    }
  }

  if not messages.is_empty() { fail Unpaired { messages } }
  pair(words, glosses)
}
