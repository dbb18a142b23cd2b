// Makes an exercise of a sentence, by putting numbered blanks in place of its answers.
import ./abbreviations { Glossary }
import ./answers { find_answer }
import ./drills
import ./items { Blank, Item, Pair, View }
import ./lesson { Sentence }

pub type Tier = quechua | gloss | translation

// `only` has the abbreviations to drill, in NFC as a Glossary gives them.
pub data Hiding { tiers: List<Tier>, only: List<Text>? = none }

// The first answer belongs in blank 1, and so on.
pub data Exercise { view: View, answers: List<Text> }

// With any blank filled in from `written`, the item is just what was typed.
spec fn reads_as(item: Item, written: [Text], typed: [u8]) -> Bool {
  match item {
    :text(text) => text.bytes == typed
    :blank(blank) => {
      1 <= blank.number <= written.size
        and blank.before.bytes + written[blank.number - 1].bytes + blank.after.bytes == typed
    }
  }
}

spec fn numbers(items: [Item]) -> [Int] {
  items.flat_map(item => if item is :blank(blank) { [blank.number] } else { [] })
}

// Makes a blank of `typed` if it's wanted and has an answer, which is then added to `taken`.
fn show(typed: Str, is_wanted: Bool, edit taken: List<Text>) -> Item {
  claim reads_as(result, taken, typed)
  claim (result is :blank(_)) == (is_wanted and find_answer(typed) is not none)
  claim taken.size == (old taken).size + Int(result is :blank(_))
  claim taken[..(old taken).size] == old taken
  claim if result is :blank(blank) { blank.number == taken.size }

  if not is_wanted { return :text(typed) }
  (start, end) = find_answer(typed) else return :text(typed)
  taken.push(typed[start..end])
  :blank(Blank { before: typed[..start], number: taken.size, after: typed[end..] })
}

fn show_tier(typed: [Text], is_hidden: Bool, picked: [Bool], edit taken: List<Text>) -> List<Item> {
  require picked.size == typed.size
  claim result.size == typed.size
  claim every at in 0..typed.size { reads_as(result[at], taken, typed[at]) }
  claim every at in 0..typed.size {
    (result[at] is :blank(_)) == (is_hidden and picked[at] and find_answer(typed[at]) is not none)
  }

  claim (old taken).size <= taken.size and taken[..(old taken).size] == old taken
  claim numbers(result) == range_list((old taken).size + 1, taken.size + 1)

  var items = List<Item>()
  for at, text in typed { items.push(show(text, is_hidden and picked[at], edit taken)) }

  items
}

pub fn exercise(sentence: Sentence, hiding: Hiding, glossary: Glossary) -> Exercise {
  spec view = result.view
  claim view.parts.size == sentence.parts.size and view.words.size == sentence.words.size
  claim view.links == sentence.links

  // Writing each answer in the blank with its number gives back the sentence.
  claim every at, it in sentence.parts {
    reads_as(view.parts[at].form, result.answers, it.form)
      and reads_as(view.parts[at].gloss, result.answers, it.gloss)
      and view.parts[at].is_suffix == it.is_suffix
  }

  claim every at, word in sentence.words { reads_as(view.words[at], result.answers, word) }

  // The blanks count up from 1 through the tiers, and there's one for each answer.
  claim numbers(view.parts.map(it => it.form))
      + numbers(view.parts.map(it => it.gloss))
      + numbers(view.words)
    == range_list(1, result.answers.size + 1)

  // All that was asked for is hidden if it has an answer, and nothing else is.
  spec wanted = drills.pick(sentence, hiding.only, glossary)
  claim every at, it in sentence.parts {
    (view.parts[at].form is :blank(_))
        == (hiding.tiers.has(:quechua) and wanted.parts[at] and find_answer(it.form) is not none)
      and (view.parts[at].gloss is :blank(_))
        == (hiding.tiers.has(:gloss) and wanted.parts[at] and find_answer(it.gloss) is not none)
  }

  claim every at, word in sentence.words {
    (view.words[at] is :blank(_))
      == (hiding.tiers.has(:translation) and wanted.words[at] and find_answer(word) is not none)
  }

  picked = drills.pick(sentence, hiding.only, glossary)
  var taken = List<Text>()
  forms = show_tier(
    sentence.parts.map(it => it.form),
    hiding.tiers.has(:quechua),
    picked.parts,
    edit taken,
  )
  glosses = show_tier(
    sentence.parts.map(it => it.gloss),
    hiding.tiers.has(:gloss),
    picked.parts,
    edit taken,
  )
  words = show_tier(sentence.words, hiding.tiers.has(:translation), picked.words, edit taken)
  parts = List.filled_by(sentence.parts.size, at => {
    Pair { form: forms[at], gloss: glosses[at], is_suffix: sentence.parts[at].is_suffix }
  })

  Exercise { view: View(parts, words, sentence.links), answers: taken }
}
