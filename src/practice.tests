import sim
import ./lesson { Lesson }
import ./papers { Paper }
import ./samples { Count, Sample, files_of, lesson_of }
import ./worksheets

pub fn first_exercise(entered: Lesson, hiding: Hiding) -> Exercise {
  exercise(entered.sentences[0], hiding, entered.glossary)
}

pub fn written(items: [Item]) -> Text {
  items
    .map(item => match item {
      :text(text) => copy text
      :blank(blank) => "{blank.before}_{blank.number}{blank.after}"
    })
    .join(" ")
}

pub fn tiers_of(view: View) -> List<Text> {
  (forms, glosses) = (view.parts.map(it => it.form), view.parts.map(it => it.gloss))
  [written(forms), written(glosses), written(view.words)]
}

test "blanks are numbered through the parts, then the glosses, then the translation" {
  hiding = Hiding { tiers: [:translation, :gloss, :quechua, :gloss] }
  made = first_exercise(lesson_of("wasi-pi=m", "house-LOC=DIR", "at home"), hiding)
  expect tiers_of(made.view) == ["_1 -_2 =_3", "_4 -_5 =_6", "_7 _8"]
  expect made.answers == ["wasi", "pi", "m", "house", "LOC", "DIR", "at", "home"]
}

test "a tier that isn't hidden is shown as it was typed" {
  made = first_exercise(lesson_of("wasi-pi", "house-LOC", "at home."), Hiding { tiers: [:gloss] })
  expect tiers_of(made.view) == ["wasi -pi", "_1 -_2", "at home."]
  expect made.answers == ["house", "LOC"]
  expect first_exercise(lesson_of("wasi-pi", "house-LOC", "at home."), Hiding { tiers: [] }).answers
    .is_empty()
}

// A part, a gloss or a word, as a plain model sees it. A gloss ends with its `abbreviation`.
data Typed {
  before: Text,
  core: Text,
  abbreviation: Text = "",
  after: Text,
  is_blank: Bool = false,
}

fn Typed.answer(self) -> Text { @core + @abbreviation }
fn Typed.text(self) -> Text { @before + @answer() + @after }

fn any_typed(mark: Str) -> Typed {
  before = mark + sim.one_of(["", "", "¿", "«("])
  after = sim.one_of(["", "", ",", "?»", ")"])
  if Sim.below(6) == 0 { return Typed { before, core: "", after: "∅" } }
  core = sim.one_of(["a", "ñan", "tʼa", "go.out", "1,000", "mmmmmm", "(s)he", "a[b.]"])
  Typed { before, core, after }
}

// One sentence, and what to hide of it. The model works out which items become blanks.
data Drill { tiers: List<List<Typed>>, links: List<(Int, Int)>, hiding: Hiding }

// Returns none for a drill that has to be refused.
fn any_drill(part_count: Count, word_count: Count) -> Drill? {
  marks = List.filled_by(part_count, at => if at > 0 { sim.one_of(["", "-", "="]) } else { "" })
  var forms = marks.map(mark => any_typed(mark)), glosses = marks.map(mark => any_typed(mark))
  var words = List.filled_by(word_count, _ => any_typed(""))
  for edit gloss in glosses {
    if not gloss.core.is_empty() {
      gloss.abbreviation = sim.one_of(["", ":3PL", ":PL", ":APPL"])
    }
  }

  joined = List.filled_by(Sim.below(11), _ => (Sim.below(part_count), Sim.below(word_count)))
  is_drill = Sim.below(2) == 0
  hiding = Hiding { ..samples.any_hiding(), only: if is_drill { ["PL"] } else { none } }
  picked = glosses.map(gloss => not is_drill or gloss.abbreviation is ":3PL" | ":PL")
  for at in 0..part_count {
    forms[at].is_blank = hiding.tiers.has(:quechua) and picked[at]
    glosses[at].is_blank = hiding.tiers.has(:gloss) and picked[at]
  }

  for at, edit word in words {
    word.is_blank = hiding.tiers.has(:translation)
      and (not is_drill or joined.any(link => link.1 == at and picked[link.0]))
  }

  var tiers: List<List<Typed>> = [forms, glosses, words]
  for edit tier in tiers {
    for edit it in tier { it.is_blank = it.is_blank and not it.core.is_empty() }
  }

  if not tiers.any(tier => tier.any(it => it.is_blank)) { return none }
  Drill { tiers, links: joined, hiding }
}

fn Drill.sample(self) -> Sample {
  texts = @tiers.map(tier => tier.map(it => it.text()))
  Sample { forms: texts[0], glosses: texts[1], words: texts[2], links: @links }
}

test "the answers are the model's, and written in their blanks they give back the sentence" (
  part_count: Count,
  word_count: Count,
) {
  drill = any_drill(part_count, word_count) else return
  sample = drill.sample()
  blanks = drill.tiers.flat_map(tier => tier.filter(it => it.is_blank))
  expect worksheets.answers(lesson.read(sample.source()), drill.hiding)
    == [blanks.map(it => it.answer())]

  page = samples.filled_page_of(sample.source(), 300 + Sim.below(900), drill.hiding)
  expect page.texts(:form) == sample.forms
  expect page.texts(:gloss) == sample.glosses
  expect page.texts(:translation) == sample.words
  for at, form in page.only(:form) {
    gloss = page.only(:gloss)[at]
    expect form.start().x == gloss.start().x and 0.0 < gloss.start().y - form.start().y <= 30.0
  }
}

test "other answers under the same blanks give the same pages, byte for byte" (
  part_count: Count,
  word_count: Count,
) {
  drill = any_drill(part_count, word_count) else return
  var other = Drill { ..drill, links: drill.links.reversed() }
  for edit tier in other.tiers {
    for edit it in tier {
      if it.is_blank {
        it.core = sim.one_of(["i", "LOC", "1SG.XYZ", "家", "W".repeat(90), "[¿i]t", "3(SG)"])
      }
    }
  }

  paper = Paper { width: 300 + Sim.below(900), height: 300 + Sim.below(900) }
  sources = [drill, other].map(it => "title: Wasi\n" + it.sample().source().repeat(2))
  for with_spelling in [false, true] {
    expect files_of(sources[1], paper, drill.hiding, with_spelling)
      == files_of(sources[0], paper, drill.hiding, with_spelling)
  }
}
