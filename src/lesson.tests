import sim
import ./samples { with_any_hyphens }

const house = "quechua: wasi-pi\ngloss: house-LOC\ntranslation: at home\n"

fn complaints(source: Str) -> List<Text> {
  _ = read(source) catch e { return e.all.map(it => "{it.line_number}: {it.message}") }
  []
}

test "a lesson has a title and sentences, among comments and blank lines" {
  lesson = read("\u{feff}# Week 1\r\nTitle : Home: a lesson\r\n\r\n{house}\n{house}links: pi > at")
  expect lesson.title == "Home: a lesson"
  expect lesson.sentences.map(sentence => sentence.line_number) == [4, 8]
  expect lesson.sentences[0].words == ["at", "home"]
  expect lesson.sentences[0].links.is_empty()
  expect lesson.sentences[1].links == [Link { part: 1, word: 0 }]
}

test "links add up over groups and lines, and a repeated one counts once" {
  lesson = read("{house}links: pi > at; wasi > home;\nlinks: pi > at home")
  expect lesson.sentences[0].links.map(link => (link.part, link.word)) == [(1, 0), (0, 1), (1, 1)]
}

fn any_opening() -> Text { sim.one_of(["", "", "", "¿", "(", "«", "\""]) }

fn any_ending() -> Text {
  sim.one_of(["", "", "", ",", ".", "?»", ")", "…", "'", "’", "ʼ"])
}

fn punctuated(text: Str) -> Text { "{any_opening()}{with_any_hyphens(text)}{any_ending()}" }

// Names an item in any way that the README allows. `joins` has the mark or the space before each.
fn any_name(items: [Text], joins: [Text], index: Int) -> Text {
  text = items[index]
  alike = List.filled_by(items.size, at => at).filter(at => items[at] == text)

  // A name may have the item's own mark, or one that no item of that text has.
  var mark: Text = sim.one_of(["", "-", "="])
  if alike.any(at => joins[at] == mark) { mark = joins[index].trim() }
  counted = if mark == joins[index] { alike.filter(at => joins[at] == mark) } else { alike }
  ordinal = counted.count(at => at <= index)
  typed = with_any_hyphens(mark) + punctuated(sim.one_of([text, text.upper_ascii()]))
  var names: List<Text> = ["#{index + 1}{any_ending()}", "{typed}#{ordinal}{any_ending()}"]
  if counted.size == 1 { names.push(typed) }
  sim.one_of(names)
}

type SmallCount = Int where 1 <= it <= 8

test "a sentence has just the links that its groups name, whatever the marks and punctuation" (
  part_count: SmallCount,
  word_count: SmallCount,
  group_count: SmallCount,
) {
  texts: List<Text> = ["a", "ta", "tan", "t'a", "2", "∅", "+"]
  forms = List.filled_by(part_count, _ => sim.one_of(texts))
  words = List.filled_by(word_count, _ => sim.one_of(texts + ["a-ta", "a-ta-n", "a–ta"]))
  joins: List<Text> =
    List.filled_by(part_count, at => if at > 0 { sim.one_of([" ", "-", "="]) } else { " " })
  var quechua = ""
  for at, form in forms { quechua += with_any_hyphens(joins[at]) + punctuated(form) }

  // In a translation, a leading hyphen or equals sign is only punctuation.
  spaces: List<Text> = words.map(_ => " ")
  translation = words.map(word => "{sim.one_of(["", "-", "="])}{punctuated(word)}").join(" ")
  var source = "quechua: {quechua}\ngloss: {quechua}\ntranslation: {translation}\nlinks: ;"
  var expected = Set<(Int, Int)>()
  for _ in 0..group_count {
    from = List.filled_by(1 + Sim.below(6), _ => Sim.below(part_count))
    to = List.filled_by(1 + Sim.below(6), _ => Sim.below(word_count))
    source += sim.one_of([";", " ; ", "\nlinks: "])
    source += from.map(index => any_name(forms, joins, index)).join(" ")
    source += " > {to.map(index => any_name(words, spaces, index)).join(" ")}"
    expected.extend(from.flat_map(index => to.map(word => (index, word))))
  }

  found = read(source).sentences[0].links
  expect found.map(link => (Int(link.part), Int(link.word))).sorted() == expected.keys().sorted()
}

// Returns a word of `count` parts, each of which is written as `piece`.
fn any_word(piece: Str, count: Int) -> Text {
  piece + List.filled_by(count - 1, _ => "{sim.one_of(["-", "="])}{piece}").join("")
}

test "just the words that don't match their glosses are reported, whatever their hyphens" (
  word_count: SmallCount,
) {
  var quechua = "", gloss = "", expected = List<Text>()
  for index in 0..word_count {
    (parts, glosses) = (1 + Sim.below(3), 1 + Sim.below(3))
    word = any_word(sim.one_of(["p{index}", "ñ–{index}"]), parts)
    its_gloss = any_word(sim.one_of(["g{index}", "g—{index}"]), glosses)
    quechua += " {with_any_hyphens(word)}"
    gloss += " {with_any_hyphens(its_gloss)}"
    if parts != glosses {
      count = parts.with_noun("part", "parts")
      expected.push("2: \"{word}\" has {count}, but its gloss \"{its_gloss}\" has {glosses}")
    }
  }

  expect complaints("quechua:{quechua}\ngloss:{gloss}\ntranslation: w") == expected
}

test "each word whose marks differ from its gloss's gets one warning, in the order of the file" (
  sentence_count: SmallCount,
) {
  var lines = List<Text>(), expected = List<(Int, Text)>()
  for sentence in 0..sentence_count {
    var words = List<Text>(), glosses = List<Text>(), undefined = List<Text>()
    var differing = List<Text>()
    for index in 0..1 + Sim.below(4) {
      count = 1 + Sim.below(4)
      (word, gloss) = (any_word("a", count), any_word("a", count))
      name = sim.one_of(["", "X{sentence}Y{index}"])
      words.push(word)
      glosses.push("{name}.{gloss}")
      if not name.is_empty() {
        undefined.push("warning: {name} isn't defined, so add \"abbreviation: {name} = MEANING\"")
      }

      if word != gloss {
        differing.push("warning: the marks in \"{word}\" and its gloss \"{name}.{gloss}\" differ")
      }
    }

    lines.push("quechua: {with_any_hyphens(words.join(" "))}")
    expected += undefined.map(message => (Int(lines.size), message))
    var rest: List<Text> = ["", "translation: w"]
    gloss_at = Sim.below(3)
    rest.insert(gloss_at, "gloss: {with_any_hyphens(glosses.join(" "))}")
    expected += differing.map(message => (lines.size + 1 + gloss_at, message))
    lines += rest
  }

  expect read(lines.join("\n")).warnings().map(it => (it.line_number, it.message)) == expected
}

test "the mistakes of all sentences are reported, in the order of their lines" {
  source = """
    gloss: house
    quechua: wasi-pi
    gloss: house
    translation: at home
    quechua: wasi
    gloss: house
    gloss: home
    quechua: wasi
    translation: a house
    {house}links: pi > in; wasi > home; kuna > home
    links:
    english: at home
    """
  expect complaints(source) == [
    "1: a sentence has to begin with quechua:",
    `3: "wasi-pi" has 2 parts, but its gloss "house" has 1`,
    "5: the sentence has no translation",
    "7: the gloss was already given on line 6",
    "8: the sentence has no gloss",
    `13: there's no word "in"`,
    `13: there's no part "kuna"`,
    `14: expected a colon and some text after "links"`,
    "15: expected the line to begin with one of title: abbreviation: quechua: gloss: translation: links:",
  ]
}

test "a bad definition, or a second title, is reported on its line" {
  expect complaints("title: A\nabbreviation: X = a\nabbreviation: X = b\n{house}title: B")
    == ["3: X is already defined", "7: the title was already given on line 1"]
}

test "a file with no sentences is refused" {
  expect complaints(each("", "title: Soon\n")) == ["1: there are no sentences"]
}

test "a character that SVG can't hold is refused" {
  unwritable = each("\u{0}", "\u{1b}", "\u{ffff}")
  expect complaints("title: a{unwritable}b\n{house}") == ["1: the line has a control character"]
}

// Ends each line in any way. A lone CR isn't put before an LF, since the two would be one ending.
fn with_any_endings(file: [u8]) -> List<u8> {
  var pasted = List<u8>()
  for byte in file {
    if byte != '\n' {
      pasted.push(byte)
      continue
    }

    var endings: List<Text> = ["\r\n", "\r", "\u{85}", "\u{2028}", "\u{2029}"]
    if not pasted.ends_with("\r") { endings.push("\n") }
    pasted.extend(sim.one_of(endings))
  }

  pasted
}

// The pages, the answers and the messages are all made from what this reads.
fn outcome(file: [u8]) -> (Lesson?, List<Mistake>) {
  entered = read(decode(file)) catch e { return (none, e.all) }
  (entered, entered.warnings())
}

test "a lesson reads the same, with the same messages, whichever line endings it has" (
  counts: [samples.Count; 2],
) {
  var file = copy sim.one_of(["", "\u{feff}"]).bytes
  for line in samples.any_lesson(counts).lines() {
    file.extend(sim.one_of(["", "", "\n", "\n\n", " \n", "# A comment, with Å, … and ‧\n"]))
    file.extend("{line}\n")
  }

  // The lesson may end without a line ending, or with a mistake, or in another encoding.
  file.extend(sim.one_of(["", "# The end", "links: #99 > w", "stray\n", "title: \u{b}!"]))
  if Sim.below(4) == 0 {
    file.extend([u8(sim.one_of([0x85, 0xc2, 0xe2, 0xf1])), '\n'])
  }

  expect outcome(with_any_endings(file)) == outcome(file)
}
