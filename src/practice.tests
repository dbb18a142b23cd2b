fn exercise_of(quechua: Str, gloss: Str, translation: Str, hiding: Hiding) -> Exercise {
  source = "quechua: {quechua}\ngloss: {gloss}\ntranslation: {translation}"
  exercise_in(source, hiding)
}

fn exercise_in(source: Str, hiding: Hiding) -> Exercise {
  entered = lesson.read(source)
  exercise(entered.sentences[0], hiding, entered.glossary)
}

fn written(items: [Item]) -> Text {
  items
    .map(item => match item {
      :text(text) => copy text
      :blank(blank) => "{blank.before}_{blank.number}{blank.after}"
    })
    .join(" ")
}

fn View.tiers(self) -> List<Text> {
  [written(@parts.map(it => it.form)), written(@parts.map(it => it.gloss)), written(@words)]
}

test "blanks are numbered through the parts, then the glosses, then the translation" {
  hiding = Hiding { tiers: [:translation, :gloss, :quechua, :gloss] }
  made = exercise_of("wasi-pi=m", "house-LOC=DIR", "at home", hiding)
  expect made.view.tiers() == ["_1 -_2 =_3", "_4 -_5 =_6", "_7 _8"]
  expect made.answers == ["wasi", "pi", "m", "house", "LOC", "DIR", "at", "home"]
}

test "a tier that isn't hidden is shown as it was typed" {
  made = exercise_of("wasi-pi", "house-LOC", "at home.", Hiding { tiers: [:gloss] })
  expect made.view.tiers() == ["wasi -pi", "_1 -_2", "at home."]
  expect made.answers == ["house", "LOC"]
  expect exercise_of("wasi-pi", "house-LOC", "at home.", Hiding {}).answers.is_empty()
}

test "punctuation and symbols stay beside a blank, unless they're inside its answer" {
  (typed, shown, answer) = each(
    ("«¿P'unchaw?»", "«¿_1?»", "P'unchaw"),
    ("$1,000+", "$_1+", "1,000"),
    ("well\u{2011}known…", "_1…", "well\u{2011}known"),
    ("boys'", "_1'", "boys"),
    ("boysʼ", "_1ʼ", "boys"),
    ("(cafe\u{301})", "(_1)", "cafe\u{301}"),
    ("love\u{2764}\u{fe0f}", "_1\u{2764}\u{fe0f}", "love"),
    ("家。", "_1。", "家"),
  )
  made = exercise_of("a", "a", typed, Hiding { tiers: [:translation] })
  expect written(made.view.words) == shown and made.answers == [answer]
}

test "what has only punctuation and symbols isn't hidden, and takes no number" {
  emoji = "\u{1f469}\u{200d}\u{1f33e}"
  made = exercise_of("ri-∅", "go-?", "he — {emoji} goes", Hiding { tiers: Tier.all })
  expect made.view.tiers() == ["_1 -∅", "_2 -?", "_3 — {emoji} _4"]
  expect made.answers == ["ri", "go", "he", "goes"]
}

test "a drill hides the picked parts, their whole glosses and the words that they're linked to" {
  source = """
    quechua: wasi-n-ku-pi puñu-∅
    gloss: house-3.POSS-PL-LOC sleep-3PL
    translation: They sleep in their house.
    links: wasi > house; n ku > their; pi > in their; puñu > sleep; ∅ > they
    """
  made = exercise_in(source, Hiding { tiers: Tier.all, only: ["POSS", "PL"] })
  expect made.view.tiers()
    == ["wasi -_1 -_2 -pi puñu -∅", "house -_3 -_4 -LOC sleep -_5", "_6 sleep in _7 house."]
  expect made.answers == ["n", "ku", "3.POSS", "PL", "3PL", "They", "their"]
  expect exercise_in(source, Hiding { tiers: [:translation], only: ["LOC"] }).answers
    == ["in", "their"]
}

test "a drill reads abbreviations as the key does" {
  (name, expected) = each(("1", "1.POSS"), ("PL", "1,000PL"), ("dim", "3dim"))
  source = """
    abbreviation: dim = diminutive
    quechua: a b c d e f
    gloss: 1,000 1.POSS 1,000PL APPL 3dim dimly
    translation: w
    """
  expect exercise_in(source, Hiding { tiers: [:gloss], only: [name] }).answers == [expected]
}
