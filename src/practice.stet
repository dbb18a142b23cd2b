// Decides what a page shows of each sentence, and takes out the answers that blanks stand in for.
import unicode
import ./abbreviations { Glossary }
import ./items { Blank, Item, Pair, View }
import ./lesson { Sentence }
import ./punctuation { is_punctuation_or_symbol }

pub type Tier = quechua | gloss | translation

// With no tiers, nothing is hidden, as on a study page. `only` has the abbreviations to drill, in
// NFC as a Glossary gives them.
pub data Hiding { tiers: List<Tier> = [], only: List<Text>? = none }

// The first answer belongs in blank 1, and so on.
pub data Exercise { view: View, answers: List<Text> }

// Returns the position of each round or square bracket's partner. Whatever has none is its own.
fn partners_of(graphemes: [Str]) -> List<Size> {
  var partners = List<Size>.filled_by(graphemes.size, at => at)
  for (opening, closing) in [("(", ")"), ("[", "]")] {
    var unclosed = List<Size>()
    for at, grapheme in graphemes {
      if grapheme.contains(opening) { unclosed.push(at) }
      if grapheme.contains(closing) and unclosed.pop() is some(opened) { partners.swap(opened, at) }
    }
  }

  partners
}

fn is_wordlike(grapheme: Str) -> Bool { not is_punctuation_or_symbol(grapheme.char_list()[0]) }

// Returns where the answer starts and ends, or none if `typed` has only punctuation and symbols.
// This goes by graphemes, or the invisible characters within an emoji would be an answer.
fn find_answer(typed: Str) -> (Size, Size)? {
  graphemes = unicode.graphemes(typed).list()
  var start = try graphemes.find_where(grapheme => is_wordlike(grapheme))
  var end = 1 + try graphemes.find_last_where(grapheme => is_wordlike(grapheme))

  // The answer grows to take in its brackets' partners, and then those of any that came with them.
  partners = partners_of(graphemes)
  var wanted = copy partners[start..end]
  while wanted.pop() is some(at) {
    if at < start {
      wanted.extend(partners[at..start])
      start = at
    } else if at >= end {
      wanted.extend(partners[end..at + 1])
      end = at + 1
    }
  }

  (graphemes[..start].sum(it => it.size), graphemes[..end].sum(it => it.size))
}

// With any blank filled in from `written`, the item is just what was typed.
spec fn reads_as(item: Item, written: [Text], typed: [u8]) -> Bool {
  match item {
    :text(text) => text.bytes == typed
    :blank(blank) => {
      1 <= blank.number <= written.size
        and blank.before.bytes + written[blank.number - 1].bytes + blank.after.bytes == typed
    }
  }
}

spec fn numbers(items: [Item]) -> [Int] {
  items.flat_map(item => if item is :blank(blank) { [blank.number] } else { [] })
}

// Makes a blank of `typed` if it's wanted and has an answer, which is then added to `taken`.
fn show(typed: Str, is_wanted: Bool, edit taken: List<Text>) -> Item {
  claim reads_as(result, taken, typed)
  claim (result is :blank(_)) == (is_wanted and find_answer(typed) is not none)
  claim taken.size == (old taken).size + Int(result is :blank(_))
  claim taken[..(old taken).size] == old taken
  claim if result is :blank(blank) { blank.number == taken.size }

  if not is_wanted { return :text(typed) }
  (start, end) = find_answer(typed) else return :text(typed)
  taken.push(typed[start..end])
  :blank(Blank { before: typed[..start], number: taken.size, after: typed[end..] })
}

fn show_tier(typed: [Text], is_hidden: Bool, picked: [Bool], edit taken: List<Text>) -> List<Item> {
  require picked.size == typed.size
  claim result.size == typed.size
  claim every at in 0..typed.size { reads_as(result[at], taken, typed[at]) }
  claim every at in 0..typed.size {
    (result[at] is :blank(_)) == (is_hidden and picked[at] and find_answer(typed[at]) is not none)
  }

  claim (old taken).size <= taken.size and taken[..(old taken).size] == old taken
  claim numbers(result) == range_list((old taken).size + 1, taken.size + 1)

  var items = List<Item>()
  for at, text in typed { items.push(show(text, is_hidden and picked[at], edit taken)) }

  items
}

// Says of each part and each word whether it's to be a blank, if its tier is hidden.
data Picked { parts: List<Bool>, words: List<Bool> }

fn pick(sentence: Sentence, only: List<Text>?, glossary: Glossary) -> Picked {
  claim result.parts.size == sentence.parts.size and result.words.size == sentence.words.size
  claim every at in 0..sentence.parts.size {
    result.parts[at] == match only {
      some(wanted) => any name in glossary.used_in(sentence.parts[at].gloss) { wanted.has(name) }
      none => true
    }
  }

  claim every at in 0..sentence.words.size {
    result.words[at]
      == (only is none
        or any link in sentence.links { link.word == at and result.parts[link.part] })
  }

  names = only else return Picked {
    parts: sentence.parts.map(_ => true),
    words: sentence.words.map(_ => true),
  }

  parts = sentence.parts.map(it => glossary.used_in(it.gloss).any(name => names.has(name)))
  var words = List.filled(sentence.words.size, false)
  for link in sentence.links {
    if parts[link.part] { words[link.word] = true }
  }

  Picked { parts, words }
}

pub fn exercise(sentence: Sentence, hiding: Hiding, glossary: Glossary) -> Exercise {
  spec view = result.view
  claim view.parts.size == sentence.parts.size and view.words.size == sentence.words.size
  claim view.links == sentence.links

  // Writing each answer in the blank with its number gives back the sentence.
  claim every at, it in sentence.parts {
    reads_as(view.parts[at].form, result.answers, it.form)
      and reads_as(view.parts[at].gloss, result.answers, it.gloss)
      and view.parts[at].is_suffix == it.is_suffix
  }

  claim every at, word in sentence.words { reads_as(view.words[at], result.answers, word) }

  // The blanks count up from 1 through the tiers, and there's one for each answer.
  claim numbers(view.parts.map(it => it.form))
      + numbers(view.parts.map(it => it.gloss))
      + numbers(view.words)
    == range_list(1, result.answers.size + 1)

  // All that was asked for is hidden if it has an answer, and nothing else is.
  spec wanted = pick(sentence, hiding.only, glossary)
  claim every at, it in sentence.parts {
    (view.parts[at].form is :blank(_))
        == (hiding.tiers.has(:quechua) and wanted.parts[at] and find_answer(it.form) is not none)
      and (view.parts[at].gloss is :blank(_))
        == (hiding.tiers.has(:gloss) and wanted.parts[at] and find_answer(it.gloss) is not none)
  }

  claim every at, word in sentence.words {
    (view.words[at] is :blank(_))
      == (hiding.tiers.has(:translation) and wanted.words[at] and find_answer(word) is not none)
  }

  picked = pick(sentence, hiding.only, glossary)
  var taken = List<Text>()
  forms = show_tier(
    sentence.parts.map(it => it.form),
    hiding.tiers.has(:quechua),
    picked.parts,
    edit taken,
  )
  glosses = show_tier(
    sentence.parts.map(it => it.gloss),
    hiding.tiers.has(:gloss),
    picked.parts,
    edit taken,
  )
  words = show_tier(sentence.words, hiding.tiers.has(:translation), picked.words, edit taken)
  parts = List.filled_by(sentence.parts.size, at => {
    Pair { form: forms[at], gloss: glosses[at], is_suffix: sentence.parts[at].is_suffix }
  })

  Exercise { view: View(parts, words, sentence.links), answers: taken }
}
