// These tests read a finished SVG back as a learner would, and compare that with what was entered.
import sim

fn attribute(element: Str, name: Str) -> Text {
  (_, after) = element.cut_text(" {name}='")
  (after else panic("no {name} in {element}")).cut('\'').0
}

fn number(text: Str) -> F64 { text.to_float() else panic("{text} isn't a number") }

data Label { text: Text, x: F64, y: F64, half_width: F64 }

// Reads the texts of one class. Each element of the SVG is on its own line.
fn labels(source: Str, class: Str) -> List<Label> {
  source.lines().filter(line => line.starts_with("<text class='{class}'")).map(line => Label {
    text: (line.cut('>').1 else "").trim_suffix("</text>"),
    x: number(attribute(line, "x")),
    y: number(attribute(line, "y")),
    half_width: number(attribute(line, "textLength")) / 2.0,
  })
}

fn rows_of(page: Str) -> List<Str> {
  page.split_text("<g transform").filter(group => {
    group.contains("class='form'") or group.contains("class='translation'")
  })
}

fn paths(source: Str, class: Str) -> List<List<Text>> {
  source.lines()
    .filter(line => line.starts_with("<path class='{class}'"))
    .map(line => { attribute(line, "d").words().map(word => copy word) })
}

// Returns the part that a path leads down from, or the word that it leads up from.
fn origin(path: [Text], row: Str) -> Text {
  x = number(path[0][1..])
  class = if number(path[2][1..]) > number(path[1]) { "form" } else { "translation" }
  tier = labels(row, class)
  (tier.min_by(label => (label.x - x).abs() - label.half_width) else panic("no {class}")).text
}

// In a sample, only the words of the translation begin with a w.
fn pair_up(names: [Text]) -> List<(Text, Text)> {
  words = names.filter(name => name.starts_with("w"))
  names.filter(name => not words.has(name)).flat_map(name => words.map(word => (name, word)))
}

fn drawn_links(page: Str) -> List<(Text, Text)> {
  var found = List<(Text, Text)>()
  for row in rows_of(page) {
    for group in row.split_text("<g fill='none'").list()[1..] {
      trunk = paths(group, "trunk")[0]
      trunk_ends = ["{trunk[0][1..]} {trunk[1]}", trunk.last_items(2).join(" ")]
      branches = paths(group, "branch")
      expect branches.all(branch => trunk_ends.has(branch.last_items(2).join(" ")))
      found += pair_up(branches.map(branch => origin(branch, row)))
    }
  }

  found
}

// Returns the parts and words that bear each marker.
fn marked(page: Str) -> List<List<Text>> {
  var bearers = Map<Text, List<Text>>()
  for row in rows_of(page) {
    markers = labels(row, "marker")
    for index, stub in paths(row, "stub") {
      marker = markers[index]
      expect marker.x == number(stub[0][1..])
      expect markers.count(other => other.y == marker.y and (other.x - marker.x).abs() < 16.0) == 1
      bearers.get_or_insert(marker.text, []).push(origin(stub, row))
    }
  }

  bearers.values()
}

// A sentence in which no two texts are alike.
data Sample { forms: List<Text>, glosses: List<Text>, words: List<Text>, links: List<(Int, Int)> }

type Count = Int where 1 <= it <= 12

fn any_sample(part_count: Count, word_count: Count) -> Sample {
  marks =
    List.filled_by(part_count, index => if index > 0 { sim.one_of(["", "-", "="]) } else { "" })
  Sample {
    forms: List.filled_by(part_count, index => "{marks[index]}p{index}{"ñ".repeat(Sim.below(9))}"),
    glosses: List.filled_by(
      part_count,
      index => "{marks[index]}g{index}{"m".repeat(Sim.below(9))}",
    ),
    words: List.filled_by(word_count, index => "w{index}{"m".repeat(5 + Sim.below(5))}"),
    links: List.filled_by(Sim.below(11), _ => (Sim.below(part_count), Sim.below(word_count))),
  }
}

fn Sample.source(self) -> Text {
  groups = @links.map(link => "#{link.0 + 1} > #{link.1 + 1}").join("; ")
  """
    quechua: {@forms.join(" ").replace(" -", "-").replace(" =", "=")}
    gloss: {@glosses.join(" ").replace(" -", "-").replace(" =", "=")}
    translation: {@words.join(" ")}
    links: {groups};

    """
}

fn pages_of(source: Str, paper: Paper) -> List<Text> {
  entered = lesson.read(source)
  draw(entered, space_sentences(entered, paper.width), paper)
}

fn page_of(source: Str, width: Pixels) -> Text {
  pages_of(source, Paper { width, height: none })[0]
}

test "each tier reads as it was entered, and each part is above its gloss" (
  part_count: Count,
  word_count: Count,
) {
  sample = any_sample(part_count, word_count)
  width = 300 + Sim.below(500)
  page = page_of(sample.source(), width)
  expect labels(page, "form").map(label => label.text) == sample.forms
  expect labels(page, "gloss").map(label => label.text) == sample.glosses
  expect labels(page, "translation").map(label => label.text) == sample.words
  for row in rows_of(page) {
    expect labels(row, "form").map(it => (it.x, it.y + 17.0))
      == labels(row, "gloss").map(it => (it.x, it.y))
    for class in ["form", "gloss", "translation"] {
      var right = -1.0  // Centers are rounded to a whole pixel.
      for label in labels(row, class) {
        expect label.x - label.half_width > right
        right = label.x + label.half_width
      }

      expect right <= F64(width - 112)
    }
  }
}

test "a link is a line if it's whole, and a pair of markers if it's cut" (
  part_count: Count,
  word_count: Count,
) {
  sample = any_sample(part_count, word_count)
  page = page_of(sample.source(), 300 + Sim.below(500))
  rows = rows_of(page)
  entered = Set.of(sample.links.map(link => (sample.forms[link.0], sample.words[link.1])))
  whole = entered.filter(link => {
    rows.any(row => row.contains(">{link.0}<") and row.contains(">{link.1}<"))
  })

  cut = entered.filter(link => not whole.has(link))
  expect drawn_links(page).sorted() == whole.keys().sorted()

  bearers = marked(page)
  matched = Set.of(bearers.flat_map(names => pair_up(names)))
  expect matched.has_all(cut) and entered.has_all(matched)
  for names in bearers {
    expect names.all(
      name => pair_up(names).any(it => cut.has(it) and (it.0 == name or it.1 == name))
    )
  }
}

test "a bundle that's partly cut has both a line and markers" {
  source = "quechua: aaaaaaaaaaaa-bbbbbbbbbbbb\ngloss: a-b\ntranslation: w\nlinks: #1 #2 > w"
  page = page_of(source, 300)
  expect drawn_links(page) == [("aaaaaaaaaaaa", "w")]
  expect marked(page) == [["w", "-bbbbbbbbbbbb"]]
}

test "the key explains each abbreviation that's used, once and in order" {
  source = """
    abbreviation: NARR = narrative past
    abbreviation: UNUSED = never seen
    quechua: ka-sqa-ku-m-si
    gloss: be-NARR-3PL-XYZ-PL
    translation: they were
    """
  page = page_of(source, 794)
  expect labels(page, "abbreviation").map(label => label.text) == ["3", "NARR", "PL", "XYZ"]
  expect labels(page, "note").map(label => label.text)
    == ["(1)", "Abbreviations", "third person", "narrative past", "plural", "(not defined)"]
}

test "a page with no abbreviations has no key" {
  expect not page_of("quechua: wasi\ngloss: house\ntranslation: home", 794)
    .contains("Abbreviations")
}

fn texts(page: Str, class: Str) -> List<Text> { labels(page, class).map(label => label.text) }

fn height_of(page: Str) -> F64 { number(attribute(page, "height")) }

// At the narrowest width, this takes a row for each of its parts.
fn tall_sentence(glosses: [Str]) -> Text {
  forms = glosses.map(_ => "mmmmmmmm").join(" ")
  "quechua: {forms}\ngloss: {glosses.join(" ")}\ntranslation: w\n"
}

test "a sentence moves to the next page if that keeps it whole" {
  source = tall_sentence(["a", "b"]) + tall_sentence(["c", "d"])
  sheets = pages_of(source, Paper { width: 300, height: 360 })
  expect sheets.map(page => texts(page, "gloss").join(" ")) == ["a b", "c d"]
  expect texts(sheets[1], "note") == ["(2)", "Page 2 of 2"]
}

test "a sentence that's taller than a page starts where it is, and is continued" {
  source = tall_sentence(["a"]) + tall_sentence(["b", "c", "d", "e", "f"])
  sheets = pages_of(source, Paper { width: 300, height: 360 })
  expect sheets.map(page => texts(page, "gloss").join(" ")) == ["a b c", "d e f"]
  expect texts(sheets[1], "note") == ["(2)", "cont.", "Page 2 of 2"]
}

test "a page grows if one row and its key don't fit" {
  source = "abbreviation: X = {"long ".repeat(90)}\n{tall_sentence(["X"])}"
  sheets = pages_of(source, Paper { width: 300, height: 300 })
  expect sheets.size == 1 and height_of(sheets[0]) > 300.0
}

test "pages keep every row in order, and each has the key to its own rows" (counts: [Count; 3]) {
  names: List<Text> = ["ABL", "ACC", "DIM", "GEN", "LOC", "NEG", "PL", "TOP"]
  var source = "title: A title that takes several lines\n"
  var forms = List<Text>()
  var words = List<Text>()
  for count in counts {
    var sample = any_sample(count, 1 + Sim.below(12))
    for edit gloss in sample.glosses { gloss += ".{sim.one_of(names)}" }
    source += sample.source()
    forms += sample.forms
    words += sample.words
  }

  height = 550 + Sim.below(600)
  sheets = pages_of(source, Paper { width: 300 + Sim.below(500), height })
  expect sheets.flat_map(page => texts(page, "form")) == forms
  expect sheets.flat_map(page => texts(page, "translation")) == words
  for page in sheets {
    used = names.filter(name => texts(page, "gloss").any(gloss => gloss.ends_with(".{name}")))
    expect texts(page, "abbreviation") == used
    expect height_of(page) == F64(height) and not rows_of(page).is_empty()
    expect page.contains(">Within a sentence") == page.contains("class='marker'")
  }
}

const example: [u8] = embed "../examples/lesson.txt"

test "a damaged lesson is either drawn or reported" (position: u16, new_byte: u8?, width: Pixels) {
  var damaged = copy example
  at = Int(position) % damaged.size
  if new_byte is some(byte) { damaged[at] = byte } else { damaged.truncate(at) }
  sheets = pages_of(lesson.decode(damaged), Paper { width, height: 600 }) catch mistakes {
    expect not mistakes.all.is_empty()
    return
  }

  expect sheets.all(page => page.ends_with("</svg>\n") and not rows_of(page).is_empty())
}
