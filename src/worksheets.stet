// Makes an exercise of each of a lesson's sentences, or says why it can't, and lists the answers.
import ./drills
import ./items { View }
import ./lesson { Lesson }
import ./pages
import ./papers { Paper }
import ./practice { Hiding, exercise }
import ./spacing

// Says why a lesson can't be practiced in the way that was asked for.
pub data Refusal { message: Text }

const no_blanks = "nothing would be hidden, so there are no blanks to fill in"

// A misspelled name would otherwise leave its parts in plain sight.
fn check_names(source: Lesson, hiding: Hiding) {
  names = hiding.only else return
  unused = drills.unused_names(names, source)
  if not unused.is_empty() {
    quoted = unused.map(name => "\"{name}\"").join(" or ")
    fail Refusal { message: "no gloss uses {quoted} as an abbreviation" }
  }
}

fn has_blank(view: View) -> Bool {
  view.parts.any(it => it.form is :blank(_) or it.gloss is :blank(_))
    or view.words.any(word => word is :blank(_))
}

// Returns what's shown of each sentence. It refuses an unused name, and then a lesson with no
// blank.
pub fn views(source: Lesson, hiding: Hiding) -> List<View> {
  claim if succeeds {
    result.size == source.sentences.size and every at in 0..result.size {
      result[at] == exercise(source.sentences[at], hiding, source.glossary).view
    }
  }

  check_names(source, hiding)
  found = source.sentences.map(sentence => exercise(sentence, hiding, source.glossary).view)
  if not found.any(view => has_blank(view)) { fail Refusal { message: no_blanks } }
  found
}

// Returns the answers of each sentence, with the same refusals as `views`. The two are separate
// since it's slower to keep a long lesson's views when only its answers are wanted.
pub fn answers(source: Lesson, hiding: Hiding) -> List<List<Text>> {
  claim if succeeds {
    result.size == source.sentences.size and every at in 0..result.size {
      result[at] == exercise(source.sentences[at], hiding, source.glossary).answers
    }
  }

  check_names(source, hiding)
  found = source.sentences.map(sentence => exercise(sentence, hiding, source.glossary).answers)
  if found.all(of_sentence => of_sentence.is_empty()) { fail Refusal { message: no_blanks } }
  found
}

// Returns a line such as "(3) [1] 1.POSS [2] 3PL" for each sentence that has a blank.
pub fn answer_sheet(by_sentence: [List<Text>]) -> Text {
  var sheet = ""
  for index, of_sentence in by_sentence {
    if of_sentence.is_empty() { continue }
    sheet.add("({index + 1})")
    for at, answer in of_sentence { sheet.add(" [{at + 1}] {answer}") }
    sheet.add("\n")
  }

  sheet
}

// The pages depend on nothing of a sentence but its view, so they can't give an answer away.
pub proof fn gives_nothing_away(
  one: Lesson,
  other: Lesson,
  hiding: Hiding,
  paper: Paper,
  with_spelling: Bool,
) {
  require one.title == other.title and identical(one.glossary, other.glossary)
  require one.sentences.size == other.sentences.size
  require every at in 0..one.sentences.size {
    exercise(one.sentences[at], hiding, one.glossary).view
      == exercise(other.sentences[at], hiding, other.glossary).view
  }

  claim if views(one, hiding) returns first and views(other, hiding) returns second {
    if spacing.space_sentences(one, first, paper.width) returns these {
      if spacing.space_sentences(other, second, paper.width) returns those {
        pages.draw(one, these, paper, with_spelling)
          == pages.draw(other, those, paper, with_spelling)
      }
    }
  }
}
