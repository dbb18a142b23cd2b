// Makes an exercise of each of a lesson's sentences, or says why it can't, and lists the answers.
import ./drills
import ./lesson { Lesson }
import ./practice { Hiding, exercise }

// Says why a lesson can't be practiced in the way that was asked for.
pub data Refusal { message: Text }

// A misspelled name would otherwise leave its parts in plain sight.
fn check_used(names: [Text], source: Lesson) {
  unused = drills.unused_names(names, source)
  if not unused.is_empty() {
    quoted = unused.map(name => "\"{name}\"").join(" or ")
    fail Refusal { message: "no gloss uses {quoted} as an abbreviation" }
  }
}

// Returns the answers of each sentence.
pub fn answers(source: Lesson, hiding: Hiding) -> List<List<Text>> {
  claim if succeeds {
    result.size == source.sentences.size and every at in 0..result.size {
      result[at] == exercise(source.sentences[at], hiding, source.glossary).answers
    }
  }

  if hiding.only is some(names) { check_used(names, source) }
  found = source.sentences.map(sentence => exercise(sentence, hiding, source.glossary).answers)
  if found.all(of_sentence => of_sentence.is_empty()) {
    fail Refusal { message: "nothing would be hidden, so there are no blanks to fill in" }
  }

  found
}

// Returns a line such as "(3) [1] 1.POSS [2] 3PL" for each sentence that has a blank.
pub fn answer_sheet(by_sentence: [List<Text>]) -> Text {
  var sheet = ""
  for index, of_sentence in by_sentence {
    if of_sentence.is_empty() { continue }
    sheet.add("({index + 1})")
    for at, answer in of_sentence { sheet.add(" [{at + 1}] {answer}") }
    sheet.add("\n")
  }

  sheet
}
