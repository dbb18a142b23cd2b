import sim
import ./lesson { Lesson }
import ./pages { Paper }
import ./samples { Count, Sample, files_of, lesson_of }
import ./worksheets

fn first_exercise(entered: Lesson, hiding: Hiding) -> Exercise {
  exercise(entered.sentences[0], hiding, entered.glossary)
}

fn written(items: [Item]) -> Text {
  items
    .map(item => match item {
      :text(text) => copy text
      :blank(blank) => "{blank.before}_{blank.number}{blank.after}"
    })
    .join(" ")
}

fn View.tiers(self) -> List<Text> {
  [written(@parts.map(it => it.form)), written(@parts.map(it => it.gloss)), written(@words)]
}

test "blanks are numbered through the parts, then the glosses, then the translation" {
  hiding = Hiding { tiers: [:translation, :gloss, :quechua, :gloss] }
  made = first_exercise(lesson_of("wasi-pi=m", "house-LOC=DIR", "at home"), hiding)
  expect made.view.tiers() == ["_1 -_2 =_3", "_4 -_5 =_6", "_7 _8"]
  expect made.answers == ["wasi", "pi", "m", "house", "LOC", "DIR", "at", "home"]
}

test "a tier that isn't hidden is shown as it was typed" {
  made = first_exercise(lesson_of("wasi-pi", "house-LOC", "at home."), Hiding { tiers: [:gloss] })
  expect made.view.tiers() == ["wasi -pi", "_1 -_2", "at home."]
  expect made.answers == ["house", "LOC"]
  expect first_exercise(lesson_of("wasi-pi", "house-LOC", "at home."), Hiding {}).answers.is_empty()
}

test "punctuation and symbols stay beside a blank, unless they're inside its answer" {
  (typed, shown, answer) = each(
    ("«¿P'unchaw?»", "«¿_1?»", "P'unchaw"),
    ("$1,000+", "$_1+", "1,000"),
    ("well\u{2011}known…", "_1…", "well\u{2011}known"),
    ("boys'", "_1'", "boys"),
    ("boysʼ", "_1ʼ", "boys"),
    ("(cafe\u{301})", "(_1)", "cafe\u{301}"),
    ("love\u{2764}\u{fe0f}", "_1\u{2764}\u{fe0f}", "love"),
    ("家。", "_1。", "家"),
  )
  made = first_exercise(lesson_of("a", "a", typed), Hiding { tiers: [:translation] })
  expect written(made.view.words) == shown and made.answers == [answer]
}

// The two brackets are partners if this is the first place where all of their kind are closed.
fn are_partners(typed: [Text], first: Int, last: Int) -> Bool {
  (opening, closing) = (typed[first], typed[last])
  if not (opening + closing is "()" | "[]") { return false }
  var depth = 0
  for at in first..=last {
    depth += Int(typed[at] == opening) - Int(typed[at] == closing)
    if depth == 0 { return at == last }
  }

  false
}

// The stretch has every letter, and has both brackets of each pair or neither.
fn could_be_answer(typed: [Text], start: Int, end: Int) -> Bool {
  for first, text in typed {
    if text is "a" | "ñ" and not (start <= first < end) { return false }
    for last in first + 1..typed.size {
      if are_partners(typed, first, last) and (start <= first < end) != (start <= last < end) {
        return false
      }
    }
  }

  true
}

test "an answer is the shortest stretch that has every letter and parts no pair of brackets" (
  size: Count,
) {
  var typed: List<Text> = List.filled_by(size, _ => sim.one_of([
    "(",
    ")",
    "[",
    "]",
    "(",
    ")",
    "[",
    "]",
    "…",
    "\{",
    "}",
    "ñ",
  ]))
  typed.insert(Sim.below(size + 1), "a")
  var best = (0, Int(typed.size))
  for start in 0..typed.size {
    for end in start + 1..=typed.size {
      if end - start < best.1 - best.0 and could_be_answer(typed, start, end) {
        best = (start, end)
      }
    }
  }

  (before, after) = (typed[..best.0].join(""), typed[best.1..].join(""))
  word = typed.join("")
  made = first_exercise(lesson_of("a-{word}", "a={word}", word), Hiding { tiers: Tier.all })
  answer = typed[best.0..best.1].join("")
  expect made.answers == ["a", answer, "a", answer, answer]
  expect made.view.tiers()
    == ["_1 -{before}_2{after}", "_3 ={before}_4{after}", "{before}_5{after}"]
}

test "what has only punctuation and symbols isn't hidden, and takes no number" {
  emoji = "\u{1f469}\u{200d}\u{1f33e}"
  made = first_exercise(lesson_of("ri-∅", "go-?", "he — {emoji} goes"), Hiding { tiers: Tier.all })
  expect made.view.tiers() == ["_1 -∅", "_2 -?", "_3 — {emoji} _4"]
  expect made.answers == ["ri", "go", "he", "goes"]
}

test "a drill hides the picked parts, their whole glosses and the words that they're linked to" {
  source = """
    quechua: wasi-n-ku-pi puñu-∅
    gloss: house-3.POSS-PL-LOC sleep-3PL
    translation: They sleep in their house.
    links: wasi > house; n ku > their; pi > in their; puñu > sleep; ∅ > they
    """
  made = first_exercise(lesson.read(source), Hiding { tiers: Tier.all, only: ["POSS", "PL"] })
  expect made.view.tiers()
    == ["wasi -_1 -_2 -pi puñu -∅", "house -_3 -_4 -LOC sleep -_5", "_6 sleep in _7 house."]
  expect made.answers == ["n", "ku", "3.POSS", "PL", "3PL", "They", "their"]
  expect first_exercise(lesson.read(source), Hiding {
    tiers: [:translation],
    only: ["LOC"],
  }).answers == ["in", "their"]
}

test "a drill reads abbreviations as the key does" {
  (name, expected) = each(("1", "1.POSS"), ("PL", "1,000PL"), ("dim", "3dim"))
  source = """
    abbreviation: dim = diminutive
    quechua: a b c d e f
    gloss: 1,000 1.POSS 1,000PL APPL 3dim dimly
    translation: w
    """
  expect first_exercise(lesson.read(source), Hiding { tiers: [:gloss], only: [name] }).answers
    == [expected]
}

// A part, a gloss or a word, as a plain model sees it. A gloss ends with its `abbreviation`.
data Typed {
  before: Text,
  core: Text,
  abbreviation: Text = "",
  after: Text,
  is_blank: Bool = false,
}

fn Typed.answer(self) -> Text { @core + @abbreviation }
fn Typed.text(self) -> Text { @before + @answer() + @after }

fn any_typed(mark: Str) -> Typed {
  before = mark + sim.one_of(["", "", "¿", "«("])
  after = sim.one_of(["", "", ",", "?»", ")"])
  if Sim.below(6) == 0 { return Typed { before, core: "", after: "∅" } }
  core = sim.one_of(["a", "ñan", "tʼa", "go.out", "1,000", "mmmmmm", "(s)he", "a[b.]"])
  Typed { before, core, after }
}

// One sentence, and what to hide of it. The model works out which items become blanks.
data Drill { tiers: List<List<Typed>>, links: List<(Int, Int)>, hiding: Hiding }

// Returns none for a drill that has to be refused.
fn any_drill(part_count: Count, word_count: Count) -> Drill? {
  marks = List.filled_by(part_count, at => if at > 0 { sim.one_of(["", "-", "="]) } else { "" })
  var forms = marks.map(mark => any_typed(mark)), glosses = marks.map(mark => any_typed(mark))
  var words = List.filled_by(word_count, _ => any_typed(""))
  for edit gloss in glosses {
    if not gloss.core.is_empty() {
      gloss.abbreviation = sim.one_of(["", ":3PL", ":PL", ":APPL"])
    }
  }

  joined = List.filled_by(Sim.below(11), _ => (Sim.below(part_count), Sim.below(word_count)))
  is_drill = Sim.below(2) == 0
  hiding = Hiding { ..samples.any_hiding(), only: if is_drill { ["PL"] } else { none } }
  picked = glosses.map(gloss => not is_drill or gloss.abbreviation is ":3PL" | ":PL")
  for at in 0..part_count {
    forms[at].is_blank = hiding.tiers.has(:quechua) and picked[at]
    glosses[at].is_blank = hiding.tiers.has(:gloss) and picked[at]
  }

  for at, edit word in words {
    word.is_blank = hiding.tiers.has(:translation)
      and (not is_drill or joined.any(link => link.1 == at and picked[link.0]))
  }

  var tiers: List<List<Typed>> = [forms, glosses, words]
  for edit tier in tiers {
    for edit it in tier { it.is_blank = it.is_blank and not it.core.is_empty() }
  }

  if not tiers.any(tier => tier.any(it => it.is_blank)) { return none }
  Drill { tiers, links: joined, hiding }
}

fn Drill.sample(self) -> Sample {
  texts = @tiers.map(tier => tier.map(it => it.text()))
  Sample { forms: texts[0], glosses: texts[1], words: texts[2], links: @links }
}

test "the answers are the model's, and written in their blanks they give back the sentence" (
  part_count: Count,
  word_count: Count,
) {
  drill = any_drill(part_count, word_count) else return
  sample = drill.sample()
  blanks = drill.tiers.flat_map(tier => tier.filter(it => it.is_blank))
  expect worksheets.answers(lesson.read(sample.source()), drill.hiding)
    == [blanks.map(it => it.answer())]

  page = samples.filled_page_of(sample.source(), 300 + Sim.below(900), drill.hiding)
  expect page.texts(:form) == sample.forms
  expect page.texts(:gloss) == sample.glosses
  expect page.texts(:translation) == sample.words
  for at, form in page.only(:form) {
    gloss = page.only(:gloss)[at]
    expect form.start().x == gloss.start().x and 0.0 < gloss.start().y - form.start().y <= 30.0
  }
}

test "other answers under the same blanks give the same pages, byte for byte" (
  part_count: Count,
  word_count: Count,
) {
  drill = any_drill(part_count, word_count) else return
  var other = Drill { ..drill, links: drill.links.reversed() }
  for edit tier in other.tiers {
    for edit it in tier {
      if it.is_blank {
        it.core = sim.one_of(["i", "LOC", "1SG.XYZ", "家", "W".repeat(90), "[¿i]t", "3(SG)"])
      }
    }
  }

  paper = Paper { width: 300 + Sim.below(900), height: 300 + Sim.below(900) }
  sources = [drill, other].map(it => "title: Wasi\n" + it.sample().source().repeat(2))
  for with_spelling in [false, true] {
    expect files_of(sources[1], paper, drill.hiding, with_spelling)
      == files_of(sources[0], paper, drill.hiding, with_spelling)
  }
}
