// Makes an exercise of each of a lesson's sentences, or says why it can't, and lists the answers.
import ./drills
import ./items { View }
import ./lesson { Lesson }
import ./pages
import ./papers { Paper }
import ./practice { Hiding, exercise }
import ./spacing

// What's shown of each sentence, and the answers to its blanks.
pub data Worksheet { views: List<View>, answers: List<List<Text>> }

// Says why a lesson can't be practiced in the way that was asked for.
pub data Refusal { message: Text }

// A misspelled name would otherwise leave its parts in plain sight.
fn check_used(names: [Text], source: Lesson) {
  unused = drills.unused_names(names, source)
  if not unused.is_empty() {
    quoted = unused.map(name => "\"{name}\"").join(" or ")
    fail Refusal { message: "no gloss uses {quoted} as an abbreviation" }
  }
}

// Refuses a name in --only that no gloss uses, and then a worksheet that would have no blank.
pub fn make(source: Lesson, hiding: Hiding) -> Worksheet {
  claim if succeeds {
    result.views.size == source.sentences.size and every at in 0..result.views.size {
      result.views[at] == exercise(source.sentences[at], hiding, source.glossary).view
    }
  }

  claim if succeeds {
    result.answers.size == source.sentences.size and every at in 0..result.answers.size {
      result.answers[at] == exercise(source.sentences[at], hiding, source.glossary).answers
    }
  }

  if hiding.only is some(names) { check_used(names, source) }
  var views = List<View>(), answers = List<List<Text>>()
  for sentence in source.sentences {
    made = exercise(sentence, hiding, source.glossary)
    views.push(take made.view)
    answers.push(take made.answers)
  }

  if answers.all(of_sentence => of_sentence.is_empty()) {
    fail Refusal { message: "nothing would be hidden, so there are no blanks to fill in" }
  }

  Worksheet { views, answers }
}

// Returns a line such as "(3) [1] 1.POSS [2] 3PL" for each sentence that has a blank.
pub fn Worksheet.answer_sheet(self) -> Text {
  var sheet = ""
  for index, of_sentence in @answers {
    if of_sentence.is_empty() { continue }
    sheet.add("({index + 1})")
    for at, answer in of_sentence { sheet.add(" [{at + 1}] {answer}") }
    sheet.add("\n")
  }

  sheet
}

// The pages depend on nothing of a sentence but its view, so they can't give an answer away.
pub proof fn gives_nothing_away(
  one: Lesson,
  other: Lesson,
  hiding: Hiding,
  paper: Paper,
  with_spelling: Bool,
) {
  require one.title == other.title and identical(one.glossary, other.glossary)
  require one.sentences.size == other.sentences.size
  require every at in 0..one.sentences.size {
    exercise(one.sentences[at], hiding, one.glossary).view
      == exercise(other.sentences[at], hiding, other.glossary).view
  }

  claim if make(one, hiding) returns first and make(other, hiding) returns second {
    if spacing.space_sentences(one, first.views, paper.width) returns these {
      if spacing.space_sentences(other, second.views, paper.width) returns those {
        pages.draw(one, these, paper, with_spelling)
          == pages.draw(other, those, paper, with_spelling)
      }
    }
  }
}
