// Makes up lessons for the tests, and draws them.
import sim
import ./items { View }
import ./lesson { Lesson }
import ./pages
import ./papers { Paper, Pixels }
import ./pictures { Picture }
import ./practice { Hiding, Tier }
import ./spacing
import ./worksheets

// Reads a lesson that has one sentence.
pub fn lesson_of(quechua: Str, gloss: Str, translation: Str = "w", links: Str = ";") -> Lesson {
  lesson.read("quechua: {quechua}\ngloss: {gloss}\ntranslation: {translation}\nlinks: {links}")
}

// A sentence in which no two texts are alike.
pub data Sample {
  forms: List<Text>,
  glosses: List<Text>,
  words: List<Text>,
  links: List<(Int, Int)>,
}

pub type Count = Int where 1 <= it <= 12

pub fn any_sample(part_count: Count, word_count: Count) -> Sample {
  marks =
    List.filled_by(part_count, index => if index > 0 { sim.one_of(["", "-", "="]) } else { "" })
  Sample {
    forms: List.filled_by(part_count, index => "{marks[index]}p{index}{"ñ".repeat(Sim.below(9))}"),
    glosses: List.filled_by(
      part_count,
      index => "{marks[index]}g{index}{"m".repeat(Sim.below(9))}",
    ),
    words: List.filled_by(word_count, index => "w{index}{"m".repeat(Sim.below(10))}"),
    links: List.filled_by(Sim.below(11), _ => (Sim.below(part_count), Sim.below(word_count))),
  }
}

pub fn Sample.source(self) -> Text {
  groups = @links.map(link => "#{link.0 + 1} > #{link.1 + 1}").join("; ")
  """
    quechua: {@forms.join(" ").replace(" -", "-").replace(" =", "=")}
    gloss: {@glosses.join(" ").replace(" -", "-").replace(" =", "=")}
    translation: {@words.join(" ")}
    links: {groups};

    """
}

// Writes each "-" as any of the three hyphens that a word processor might have made of it.
pub fn with_any_hyphens(text: Str) -> Text {
  Text.from_chars(text.char_list()
    .map(c => if c == '-' { sim.one_of(['-', '\u{2010}', '\u{2011}']) } else { c }))
}

// At the narrowest width, each part and each word takes a line. There's a link for each part, from
// the first part to the last word and so on, so every link is cut if the count is even.
pub fn all_cut(count: Size) -> Text {
  Sample {
    forms: List.filled_by(count, index => "p{index}mmmmmmm"),
    glosses: List.filled(count, "g"),
    words: List.filled_by(count, index => "w{index}mmmmmmm"),
    links: List.filled_by(count, index => (index, count - 1 - index)),
  }.source()
}

// Returns up to `limit` words, some of which are wider than a narrow page.
fn any_phrase(limit: Int) -> Text {
  List
    .filled_by(1 + Sim.below(limit), _ => sim.one_of(["a", "Ñan", "quickly", "W".repeat(20)]))
    .join(" ")
}

// A lesson with a title and a key, each of which may need wrapping or squeezing.
pub fn any_lesson(part_counts: [Count]) -> Text {
  names: List<Text> = ["X", "ABL", "CISL", "LOC", "PL", "Q", "SS", "VERYLONGNAMEOFIT"]
  var source = "abbreviation: X = {any_phrase(12)}\n"
  if Sim.below(2) == 0 { source += "title: {any_phrase(8)}\n" }
  for count in part_counts {
    var sample = any_sample(count, 1 + Sim.below(12))
    for index, edit gloss in sample.glosses {
      if Sim.below(2) == 0 { gloss = "{gloss.cut('g').0}g{index}.{sim.one_of(names)}" }
    }

    source += sample.source()
  }

  source
}

// Hides at least one tier.
pub fn any_hiding() -> Hiding {
  Hiding { tiers: List.filled_by(1 + Sim.below(4), _ => sim.one_of(Tier.all)) }
}

pub fn any_hiding_or_none() -> Hiding? {
  if Sim.below(2) == 0 { none } else { any_hiding() }
}

// Returns a lesson's saved pages, or its one printed page, then the same with blanks, and then
// either of those with spelling.
pub fn any_pages(part_counts: [Count]) -> List<Picture> {
  height: Pixels? = if Sim.below(4) == 0 { none } else { 300 + Sim.below(900) }
  (source, paper) = (any_lesson(part_counts), Paper { width: 300 + Sim.below(900), height })
  pages_of(source, paper)
    + pages_of(source, paper, any_hiding())
    + pages_of(source, paper, any_hiding_or_none(), with_spelling: true)
}

// With no hiding, these are the views of a study page.
pub fn views_of(entered: Lesson, hiding: Hiding? = none) -> List<View> {
  entered.sentences.map(sentence => match hiding {
    some(wanted) => practice.exercise(sentence, wanted, entered.glossary).view
    none => View.as_typed(sentence)
  })
}

// Returns the SVG of each page.
pub fn files_of(
  source: Str,
  paper: Paper,
  hiding: Hiding? = none,
  with_spelling: Bool = false,
) -> List<Text> {
  entered = lesson.read(source)
  sentences = spacing.space_sentences(entered, views_of(entered, hiding), paper.width)
  pages.draw(entered, sentences, paper, with_spelling)
}

pub fn pages_of(
  source: Str,
  paper: Paper,
  hiding: Hiding? = none,
  with_spelling: Bool = false,
) -> List<Picture> {
  files_of(source, paper, hiding, with_spelling).map(svg => pictures.read(svg))
}

pub fn page_of(source: Str, width: Pixels, hiding: Hiding? = none) -> Picture {
  pages_of(source, Paper { width, height: none }, hiding)[0]
}

// Returns the page of a lesson that has one sentence, with its printed answers written in.
pub fn filled_page_of(source: Str, width: Pixels, hiding: Hiding?) -> Picture {
  page = page_of(source, width, hiding)
  wanted = hiding else return page
  printed = worksheets.answer_sheet(worksheets.answers(lesson.read(source), wanted)).words().list()
  var answers = Map<Text, Text>()
  for at in 1..printed.size by 2 { answers[printed[at]] = printed[at + 1] }
  expect page.texts(:blank_number).sorted() == answers.keys().sorted()
  page.filled_in(answers)
}
