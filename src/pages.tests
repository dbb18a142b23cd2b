// These tests read a finished SVG back as a learner would, and compare that with what was entered.
import sim

fn attribute(element: Str, name: Str) -> Text {
  (_, after) = element.cut_text(" {name}='")
  (after else panic("no {name} in {element}")).cut('\'').0
}

fn number(text: Str) -> F64 { text.to_float() else panic("{text} isn't a number") }

data Label { text: Text, x: F64, y: F64, half_width: F64 }

// Reads the texts of one class. Each element of the SVG is on its own line.
fn labels(source: Str, class: Str) -> List<Label> {
  source.lines().filter(line => line.starts_with("<text class='{class}'")).map(line => Label {
    text: (line.cut('>').1 else "").trim_suffix("</text>"),
    x: number(attribute(line, "x")),
    y: number(attribute(line, "y")),
    half_width: number(attribute(line, "textLength")) / 2.0,
  })
}

fn rows_of(page: Str) -> List<Str> {
  page.split_text("<g transform").filter(group => {
    group.contains("class='form'") or group.contains("class='translation'")
  })
}

fn paths(source: Str, class: Str) -> List<List<Text>> {
  source.lines()
    .filter(line => line.starts_with("<path class='{class}'"))
    .map(line => { attribute(line, "d").words().map(word => copy word) })
}

// Returns the part that a path leads down from, or the word that it leads up from.
fn origin(path: [Text], row: Str) -> Text {
  x = number(path[0][1..])
  class = if number(path[2][1..]) > number(path[1]) { "form" } else { "translation" }
  tier = labels(row, class)
  (tier.min_by(label => (label.x - x).abs() - label.half_width) else panic("no {class}")).text
}

// In a sample, only the words of the translation begin with a w.
fn pair_up(names: [Text]) -> List<(Text, Text)> {
  words = names.filter(name => name.starts_with("w"))
  names.filter(name => not words.has(name)).flat_map(name => words.map(word => (name, word)))
}

fn drawn_links(page: Str) -> List<(Text, Text)> {
  var found = List<(Text, Text)>()
  for row in rows_of(page) {
    for group in row.split_text("<g fill='none'").list()[1..] {
      trunk = paths(group, "trunk")[0]
      trunk_ends = ["{trunk[0][1..]} {trunk[1]}", trunk.last_items(2).join(" ")]
      branches = paths(group, "branch")
      expect branches.all(branch => trunk_ends.has(branch.last_items(2).join(" ")))
      found += pair_up(branches.map(branch => origin(branch, row)))
    }
  }

  found
}

// Returns the parts and words that bear each marker.
fn marked(page: Str) -> List<List<Text>> {
  var bearers = Map<Text, List<Text>>()
  for row in rows_of(page) {
    markers = labels(row, "marker")
    for index, stub in paths(row, "stub") {
      marker = markers[index]
      expect marker.x == number(stub[0][1..])
      expect markers.count(other => other.y == marker.y and (other.x - marker.x).abs() < 16.0) == 1
      bearers.get_or_insert(marker.text, []).push(origin(stub, row))
    }
  }

  bearers.values()
}

// A sentence in which no two texts are alike.
data Sample { forms: List<Text>, glosses: List<Text>, words: List<Text>, links: List<(Int, Int)> }

type Count = Int where 1 <= it <= 12

fn any_sample(part_count: Count, word_count: Count) -> Sample {
  marks =
    List.filled_by(part_count, index => if index > 0 { sim.one_of(["", "-", "="]) } else { "" })
  Sample {
    forms: List.filled_by(part_count, index => "{marks[index]}p{index}{"ñ".repeat(Sim.below(9))}"),
    glosses: List.filled_by(
      part_count,
      index => "{marks[index]}g{index}{"m".repeat(Sim.below(9))}",
    ),
    words: List.filled_by(word_count, index => "w{index}{"m".repeat(5 + Sim.below(5))}"),
    links: List.filled_by(Sim.below(11), _ => (Sim.below(part_count), Sim.below(word_count))),
  }
}

fn Sample.source(self) -> Text {
  groups = @links.map(link => "#{link.0 + 1} > #{link.1 + 1}").join("; ")
  """
    quechua: {@forms.join(" ").replace(" -", "-").replace(" =", "=")}
    gloss: {@glosses.join(" ").replace(" -", "-").replace(" =", "=")}
    translation: {@words.join(" ")}
    links: {groups};

    """
}

fn page_of(source: Str, width: Pixels) -> Text {
  entered = lesson.read(source)
  draw(entered, space_sentences(entered, width), width)
}

test "each tier reads as it was entered, and each part is above its gloss" (
  part_count: Count,
  word_count: Count,
) {
  sample = any_sample(part_count, word_count)
  width = 300 + Sim.below(500)
  page = page_of(sample.source(), width)
  expect labels(page, "form").map(label => label.text) == sample.forms
  expect labels(page, "gloss").map(label => label.text) == sample.glosses
  expect labels(page, "translation").map(label => label.text) == sample.words
  for row in rows_of(page) {
    expect labels(row, "form").map(it => (it.x, it.y + 17.0))
      == labels(row, "gloss").map(it => (it.x, it.y))
    for class in ["form", "gloss", "translation"] {
      var right = -1.0  // Centers are rounded to a whole pixel.
      for label in labels(row, class) {
        expect label.x - label.half_width > right
        right = label.x + label.half_width
      }

      expect right <= F64(width - 112)
    }
  }
}

test "a link is a line if it's whole, and a pair of markers if it's cut" (
  part_count: Count,
  word_count: Count,
) {
  sample = any_sample(part_count, word_count)
  page = page_of(sample.source(), 300 + Sim.below(500))
  rows = rows_of(page)
  entered = Set.of(sample.links.map(link => (sample.forms[link.0], sample.words[link.1])))
  whole = entered.filter(link => {
    rows.any(row => row.contains(">{link.0}<") and row.contains(">{link.1}<"))
  })

  cut = entered.filter(link => not whole.has(link))
  expect drawn_links(page).sorted() == whole.keys().sorted()

  bearers = marked(page)
  matched = Set.of(bearers.flat_map(names => pair_up(names)))
  expect matched.has_all(cut) and entered.has_all(matched)
  for names in bearers {
    expect names.all(
      name => pair_up(names).any(it => cut.has(it) and (it.0 == name or it.1 == name))
    )
  }
}

test "a bundle that's partly cut has both a line and markers" {
  source = "quechua: aaaaaaaaaaaa-bbbbbbbbbbbb\ngloss: a-b\ntranslation: w\nlinks: #1 #2 > w"
  page = page_of(source, 300)
  expect drawn_links(page) == [("aaaaaaaaaaaa", "w")]
  expect marked(page) == [["w", "-bbbbbbbbbbbb"]]
}

test "the key explains each abbreviation that's used, once and in order" {
  source = """
    abbreviation: NARR = narrative past
    abbreviation: UNUSED = never seen
    quechua: ka-sqa-ku-m-si
    gloss: be-NARR-3PL-XYZ-PL
    translation: they were
    """
  page = page_of(source, 794)
  expect labels(page, "abbreviation").map(label => label.text) == ["3", "NARR", "PL", "XYZ"]
  expect labels(page, "note").map(label => label.text)
    == ["(1)", "Abbreviations", "third person", "narrative past", "plural", "(not defined)"]
}

test "a page with no abbreviations has no key" {
  expect not page_of("quechua: wasi\ngloss: house\ntranslation: home", 794)
    .contains("Abbreviations")
}
