// These tests look at the keys of finished pages.
import sim
import ./lesson
import ./pictures { Mark, Picture }
import ./samples { page_of }

test "the key explains each abbreviation that's used, once and in order" {
  source = """
    abbreviation: NARR = narrative past
    abbreviation: UNUSED = never seen
    quechua: ka-sqa-ku-m-si
    gloss: be-NARR-3PL-XYZ-PL
    translation: they were
    """
  page = page_of(source, 794)
  expect page.texts(:abbreviation) == ["3", "NARR", "PL", "XYZ"]
  expect page.texts(:note)
    == ["(1)", "Abbreviations", "third person", "narrative past", "plural", "(not defined)"]
}

test "a page with no abbreviations has no key" {
  expect page_of("quechua: wasi\ngloss: house\ntranslation: home", 794).texts(:note) == ["(1)"]
}

test "capitals outside the glosses aren't abbreviations" {
  source = "title: TOP\nquechua: Q-PL\ngloss: house-LOC\ntranslation: ALL"
  expect page_of(source, 794).texts(:abbreviation) == ["LOC"]
}

// A sentence that uses each of `names`.
fn sentence_using(names: [Text]) -> Text {
  "quechua: {"a ".repeat(names.size)}\ngloss: {names.join(" ")}\ntranslation: w\n"
}

test "small letters and accents don't move a name to the end of the key" {
  defined = "abbreviation: evid = evidential\nabbreviation: Asp = aspect\n"
  page = page_of(defined + sentence_using(["TOP", "evid", "ÉNF", "Asp", "AUG", "FUT"]), 300)
  expect page.texts(:abbreviation) == ["Asp", "AUG", "ÉNF", "evid", "FUT", "TOP"]
}

// Reads the meaning that begins to the right of a name, and goes on down to the next name.
fn meaning_beside(name: Mark, page: Picture) -> Text {
  notes = page.only(:note).filter(note => note.start().y >= name.start().y)
  beside =
    notes.filter(note => note.start().y == name.start().y and note.area.left > name.area.right)
  first = beside.min_by(note => note.area.left) else panic("{name.text} has no meaning beside it")
  next = page.only(:abbreviation)
    .filter(other => other.area.left == name.area.left and other.start().y > name.start().y)
    .min_by(other => other.start().y)
  notes
    .filter(note => note.area.left == first.area.left)
    .filter(note => note.start().y < (next?.start().y else page.height))
    .sorted_by(note => note.start().y)
    .map(note => note.text)
    .join(" ")
}

type NameCount = Int where 1 <= it <= 14

test "read down its columns, the key is alphabetical, and each name is beside its meaning" (
  count: NameCount,
) {
  var entries = List<(Text, Text)>(), source = ""
  for letter in "NBZAQEYCXDWFVG".char_list()[..count] {
    name = "{letter}".repeat(1 + Sim.below(12))
    meaning = List
      .filled_by(
        1 + Sim.below(9),
        at => "{name.first_bytes(3)}{at}{sim.one_of(["", "ologically"])}",
      )
      .join(" ")
    entries.push((name, meaning))
    source += "abbreviation: {name} = {meaning}\n"
  }

  page = page_of(source + sentence_using(entries.map(entry => entry.0)), 300 + Sim.below(1200))
  names = page.only(:abbreviation).sorted_by(name => (name.area.left, name.area.top))
  expect names.map(name => (name.text, meaning_beside(name, page))) == entries.sorted()
}

// The ways to write some letters, in the order of the alphabet.
const alphabet: List<List<Text>> = [
  ["A", "a", "Á", "ä"],
  ["E", "e", "É", "E\u{301}"],
  ["N", "n", "Ñ", "ñ"],
  ["Z", "z"],
]

test "the key follows the alphabet, however its letters are written" (count: NameCount) {
  var names = Map<List<Int>, Text>()
  for _ in 0..count {
    letters = List.filled_by(1 + Sim.below(3), _ => Sim.below(alphabet.size))
    names[letters] = letters.map(letter => sim.one_of(alphabet[letter])).join("")
  }

  defined = names.values().map(name => "abbreviation: {name} = x\n").join("")
  page = page_of(defined + sentence_using(names.values()), 300)
  expect page.texts(:abbreviation)
    == names.entry_list().sorted_by(it => it.key).map(it => it.value.replace("E\u{301}", "\u{c9}"))
}

// Each row has the ways to type one abbreviation. They're in the key's order.
const ways_to_type: List<List<Text>> = [
  ["ENF"],
  ["\u{c9}NF", "E\u{301}NF"],
  ["\u{c9}nf", "E\u{301}nf"],
  ["\u{1ec6}X", "\u{1eb8}\u{302}X", "\u{ca}\u{323}X", "E\u{323}\u{302}X", "E\u{302}\u{323}X"],
  ["\u{d1}\u{da}", "N\u{303}\u{da}", "\u{d1}U\u{301}", "N\u{303}U\u{301}"],
]

test "however its accents are typed, an abbreviation has one entry, meaning and warning" (
  is_defined: [Bool; 5],
  use_counts: [NameCount?; 5],
) {
  var source = "", glosses: List<Text> = ["3"], warnings = List<Text>()
  var entries: List<(Text, Text)> = [("3", "third person")]
  for index, ways in ways_to_type {
    name = ways[0]
    if is_defined[index] {
      source += "abbreviation: {sim.one_of(ways)} = meaning {index}\n"
    }

    count = use_counts[index] else continue
    glosses += List.filled_by(count, _ => "{sim.one_of(["", "3", "go."])}{sim.one_of(ways)}")
    if is_defined[index] {
      entries.push((name, "meaning {index}"))
    } else if not name.ends_with("nf") {  // With small letters, it's an ordinary word.
      entries.push((name, "(not defined)"))
      warnings.push("warning: {name} isn't defined, so add \"abbreviation: {name} = MEANING\"")
    }
  }

  source += sentence_using(glosses)
  page = page_of(source, 500)
  expect page.only(:abbreviation).map(name => (name.text, meaning_beside(name, page))) == entries
  expect lesson.read(source).warnings().map(it => it.message) == warnings
  for index, ways in ways_to_type {
    if is_defined[index] {
      twice = "{source}abbreviation: {sim.one_of(ways)} = again"
      expect lesson.read(twice) fails lesson.Mistakes { .. }
    }
  }
}

test "a key has as many columns as the page has room for, and they begin level" {
  (width, places) = each(
    (511, [(72, 0), (72, 16), (72, 32), (72, 48), (72, 64)]),
    (512, [(72, 0), (72, 16), (72, 32), (272, 0), (272, 16)]),
    (794, [(72, 0), (72, 16), (299, 0), (299, 16), (526, 0)]),
  )
  names = page_of(sentence_using(["TOP", "SG", "PL", "NEG", "FUT"]), width).only(:abbreviation)
  expect names.map(name => name.text) == ["FUT", "NEG", "PL", "SG", "TOP"]
  expect names.map(name => (name.start().x, name.start().y - names[0].start().y))
    == places.map(place => (F64(place.0), F64(place.1)))
}
