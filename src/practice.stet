// Decides what a page shows of each sentence, and takes out the answers that blanks stand in for.
import unicode
import ./breaks { Link }
import ./lesson { Lesson, Sentence }
import ./links

pub type Tier = quechua | gloss | translation

// With no tiers, nothing is hidden, as on a study page.
pub data Hiding { tiers: List<Tier> = [] }

// `before` and `after` are the punctuation and symbols that stay beside it.
pub data Blank { before: Text, number: Size, after: Text }

// What's shown of a part, a gloss or a word.
pub type Item = text(Text) | blank(Blank)

// What's shown of a part and its gloss.
pub data Pair { form: Item, gloss: Item, is_suffix: Bool }

// All that a page may know of a sentence. It holds no answers, so a page can't give one away.
pub type View {
  pub readonly parts: List<Pair>,
  pub readonly words: List<Item>,
  pub readonly links: List<Link>,
}
  claim breaks.are_within(@links, @parts.size, @words.size)

// The first answer belongs in blank 1, and so on.
pub data Exercise { view: View, answers: List<Text> }

// Returns where the answer starts and ends, or none if `typed` has only punctuation and symbols.
// This goes by graphemes, or the invisible characters within an emoji would be an answer.
fn find_answer(typed: Str) -> (Size, Size)? {
  var found: (Size, Size)? = none, start = 0
  for grapheme in unicode.graphemes(typed) {
    end = start + grapheme.size
    if not links.is_punctuation_or_symbol(grapheme.char_list()[0]) {
      found = (found?.0 else start, end)
    }

    start = end
  }

  found
}

// Makes a blank of `typed` if it's wanted and has an answer, which is then added to `taken`.
fn show(typed: Str, is_wanted: Bool, edit taken: List<Text>) -> Item {
  if not is_wanted { return :text(typed) }
  (start, end) = find_answer(typed) else return :text(typed)
  taken.push(typed[start..end])
  :blank(Blank { before: typed[..start], number: taken.size, after: typed[end..] })
}

fn show_tier(typed: [Text], is_hidden: Bool, edit taken: List<Text>) -> List<Item> {
  var items = List<Item>()
  for text in typed { items.push(show(text, is_hidden, edit taken)) }
  items
}

pub fn exercise(sentence: Sentence, hiding: Hiding) -> Exercise {
  var taken = List<Text>()
  forms = show_tier(sentence.parts.map(it => it.form), hiding.tiers.has(:quechua), edit taken)
  glosses = show_tier(sentence.parts.map(it => it.gloss), hiding.tiers.has(:gloss), edit taken)
  words = show_tier(sentence.words, hiding.tiers.has(:translation), edit taken)
  parts = List.filled_by(sentence.parts.size, at => {
    Pair { form: forms[at], gloss: glosses[at], is_suffix: sentence.parts[at].is_suffix }
  })

  Exercise { view: View { parts, words, links: sentence.links }, answers: taken }
}

// Says why a lesson can't be practiced in the way that was asked for.
pub data Refusal { message: Text }

// Returns the answers of each sentence.
pub fn answers(source: Lesson, hiding: Hiding) -> List<List<Text>> {
  found = source.sentences.map(sentence => exercise(sentence, hiding).answers)
  if found.all(of_sentence => of_sentence.is_empty()) {
    fail Refusal { message: "nothing would be hidden, so there are no blanks to fill in" }
  }

  found
}
