const house = "quechua: wasi-pi\ngloss: house-LOC\ntranslation: at home\n"

fn complaints(source: Str) -> List<Text> {
  _ = read(source) catch e { return e.all.map(it => "{it.line_number}: {it.message}") }
  []
}

test "a lesson has a title and sentences, among comments and blank lines" {
  lesson = read("\u{feff}# Week 1\r\nTitle : Home: a lesson\r\n\r\n{house}\n{house}links: pi > at")
  expect lesson.title == "Home: a lesson"
  expect lesson.sentences.map(sentence => sentence.line_number) == [4, 8]
  expect lesson.sentences[0].words == ["at", "home"]
  expect lesson.sentences[0].links.is_empty()
  expect lesson.sentences[1].links == [Link { part: 1, word: 0 }]
}

test "links add up over groups and lines, and a repeated one counts once" {
  lesson = read("{house}links: pi > at; wasi > home;\nlinks: pi > at home")
  expect lesson.sentences[0].links.map(link => (link.part, link.word)) == [(1, 0), (0, 1), (1, 1)]
}

test "the mistakes of all sentences are reported, in the order of their lines" {
  source = """
    gloss: house
    quechua: wasi-pi
    gloss: house
    translation: at home
    quechua: wasi
    gloss: house
    gloss: home
    quechua: wasi
    translation: a house
    {house}links: pi > in; wasi > home; kuna > home
    links:
    english: at home
    """
  expect complaints(source) == [
    "1: a sentence has to begin with quechua:",
    `3: "wasi-pi" has 2 parts, but its gloss "house" has 1`,
    "5: the sentence has no translation",
    "7: the gloss was already given on line 6",
    "8: the sentence has no gloss",
    `13: there's no word "in"`,
    `13: there's no part "kuna"`,
    `14: expected a colon and some text after "links"`,
    "15: expected the line to begin with one of title: abbreviation: quechua: gloss: translation: links:",
  ]
}

test "a bad definition, or a second title, is reported on its line" {
  expect complaints("title: A\nabbreviation: X = a\nabbreviation: X = b\n{house}title: B")
    == ["3: X is already defined", "7: the title was already given on line 1"]
}

test "a file with no sentences is refused" {
  expect complaints(each("", "title: Soon\n")) == ["1: there are no sentences"]
}

test "a character that SVG can't hold is refused" {
  unwritable = each("\u{0}", "\u{1b}", "\u{ffff}")
  expect complaints("title: a{unwritable}b\n{house}") == ["1: the line has a control character"]
}
