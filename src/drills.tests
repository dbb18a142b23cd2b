import ./practice { Hiding, Tier, first_exercise, tiers_of }

test "a drill hides the picked parts, their whole glosses and the words that they're linked to" {
  source = """
    quechua: wasi-n-ku-pi puñu-∅
    gloss: house-3.POSS-PL-LOC sleep-3PL
    translation: They sleep in their house.
    links: wasi > house; n ku > their; pi > in their; puñu > sleep; ∅ > they
    """
  made = first_exercise(lesson.read(source), Hiding { tiers: Tier.all, only: ["POSS", "PL"] })
  expect tiers_of(made.view)
    == ["wasi -_1 -_2 -pi puñu -∅", "house -_3 -_4 -LOC sleep -_5", "_6 sleep in _7 house."]
  expect made.answers == ["n", "ku", "3.POSS", "PL", "3PL", "They", "their"]
  expect first_exercise(lesson.read(source), Hiding {
    tiers: [:translation],
    only: ["LOC"],
  }).answers == ["in", "their"]
}

test "a drill reads abbreviations as the key does" {
  (name, expected) = each(("1", "1.POSS"), ("PL", "1,000PL"), ("dim", "3dim"))
  source = """
    abbreviation: dim = diminutive
    quechua: a b c d e f
    gloss: 1,000 1.POSS 1,000PL APPL 3dim dimly
    translation: w
    """
  expect first_exercise(lesson.read(source), Hiding { tiers: [:gloss], only: [name] }).answers
    == [expected]
}
