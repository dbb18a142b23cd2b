// These tests read a finished SVG back as a learner would, and compare that with what was entered.
import sim
import ./font { Style }
import ./papers { Pixels }
import ./pictures { Area, Kind, Mark, Picture }
import ./practice { Hiding }
import ./samples { Count, Sample, all_cut, any_lesson, any_pages, any_sample, page_of, pages_of }

// In a sample, only the words of the translation begin with a w.
fn pair_up(names: [Text]) -> List<(Text, Text)> {
  words = names.filter(name => name.starts_with("w"))
  names.filter(name => not words.has(name)).flat_map(name => words.map(word => (name, word)))
}

fn meets(branch: Mark, trunk: Mark) -> Bool { [trunk.start(), trunk.end()].has(branch.end()) }

fn drawn_links(page: Picture) -> List<(Text, Text)> {
  var found = List<(Text, Text)>()
  for row in page.rows() {
    trunks = row.only(:trunk)
    branches = row.only(:branch)
    expect branches.all(branch => trunks.count(trunk => meets(branch, trunk)) == 1)
    for trunk in trunks {
      joined = branches.filter(branch => meets(branch, trunk))
      found += pair_up(joined.map(branch => row.origin(branch)))
    }
  }

  found
}

// Returns the parts and words that bear each marker.
fn marked(page: Picture) -> List<List<Text>> {
  var bearers = Map<Text, List<Text>>()
  for row in page.rows() {
    markers = row.only(:marker)
    for index, stub in row.only(:stub) {
      at = markers[index].start()
      expect at.x == stub.start().x
      expect markers.count(
        other => other.start().y == at.y and (other.start().x - at.x).abs() < 16.0
      ) == 1
      bearers.get_or_insert(markers[index].text, []).push(row.origin(stub))
    }
  }

  bearers.values()
}

test "each tier reads as it was entered, and each part is above its gloss" (
  part_count: Count,
  word_count: Count,
) {
  sample = any_sample(part_count, word_count)
  width = 300 + Sim.below(500)
  page = page_of(sample.source(), width)
  expect page.texts(:form) == sample.forms
  expect page.texts(:gloss) == sample.glosses
  expect page.texts(:translation) == sample.words
  for row in page.rows() {
    expect row.only(:form).map(it => (it.start().x, it.start().y + 17.0))
      == row.only(:gloss).map(it => (it.start().x, it.start().y))
    for tier in [Kind.form, :gloss, :translation] {
      var right = 71.0  // The text begins at 72, and centers are rounded to a whole pixel.
      for label in row.only(tier) {
        expect label.area.left > right
        right = label.area.right
      }

      expect right <= F64(width - 40)
    }
  }
}

test "a link is a line if it's whole, and a pair of markers if it's cut" (
  part_count: Count,
  word_count: Count,
) {
  sample = any_sample(part_count, word_count)
  hiding: Hiding? = each(none, samples.any_hiding())
  page = samples.filled_page_of(sample.source(), 300 + Sim.below(500), hiding)
  rows = page.rows()
  entered = Set.of(sample.links.map(link => (sample.forms[link.0], sample.words[link.1])))
  whole = entered.filter(link => {
    rows.any(row => row.texts(:form).has(link.0) and row.texts(:translation).has(link.1))
  })

  cut = entered.filter(link => not whole.has(link))
  expect drawn_links(page).sorted() == whole.keys().sorted()

  bearers = marked(page)
  matched = Set.of(bearers.flat_map(names => pair_up(names)))
  expect matched.has_all(cut) and entered.has_all(matched)
  for names in bearers {
    expect names.all(
      name => pair_up(names).any(it => cut.has(it) and (it.0 == name or it.1 == name))
    )
  }
}

// Returns how many lines a tier needs if each is filled before the next is begun.
fn lines_needed(widths: [F64], gaps: [F64], room: F64) -> Int {
  var lines = 1, used = widths[0]
  for index in 1..widths.size {
    used += gaps[index] + widths[index]
    if used > room {
      lines += 1
      used = widths[index]
    }
  }

  lines
}

test "a sentence takes no more rows than the room between the margins calls for" (
  part_count: Count,
  word_count: Count,
) {
  // With no links, a word is just as wide as its text.
  sample = Sample { ..any_sample(part_count, word_count), links: [] }
  page = page_of(sample.source(), 300 + Sim.below(1500))
  room = page.width - 112.0
  cells = page.only(:cell).map(cell => cell.area.right - cell.area.left)
  gaps = sample.forms.map(form => if form.starts_with("p") { 16.0 } else { 2.0 })
  words = sample.words.map(word => F64(Style.translation.width(word)))
  expect page.rows().size
    == max(lines_needed(cells, gaps, room), lines_needed(words, words.map(_ => 6.0), room))
}

test "markers go on past z and over pages, and start again in each sentence" {
  var bearers = List<(Text, Text)>()
  for page in pages_of(all_cut(28) + all_cut(2), Paper { width: 300, height: 600 }) {
    for row in page.rows() {
      letters = row.only(:marker).sorted_by(marker => marker.area.top)
      for index, stub in row.only(:stub).sorted_by(stub => stub.area.top) {
        bearers.push((letters[index].text, row.origin(stub).trim_suffix("mmmmmmm")))
      }
    }
  }

  names = "a b c d e f g h i j k l m n o p q r s t u v w x y z aa ab".words().map(name => copy name)
  var expected = List<(Text, Text)>()
  for count in [28, 2] {
    for index in 0..count {
      expected += [(names[index], "p{index}"), (names[count - 1 - index], "w{index}")]
    }
  }

  expect bearers == expected
}

test "a bundle that's partly cut has both a line and markers" {
  source = "quechua: aaaaaaaaaaaa-bbbbbbbbbbbb\ngloss: a-b\ntranslation: w\nlinks: #1 #2 > w"
  page = page_of(source, 300)
  expect drawn_links(page) == [("aaaaaaaaaaaa", "w")]
  expect marked(page) == [["w", "-bbbbbbbbbbbb"]]
}

// At the narrowest width, this takes a row for each of its parts.
fn tall_sentence(glosses: [Str]) -> Text {
  forms = glosses.map(_ => "mmmmmmmm").join(" ")
  "quechua: {forms}\ngloss: {glosses.join(" ")}\ntranslation: w\n"
}

test "a sentence moves to the next page if that keeps it whole" {
  source = tall_sentence(["a", "b"]) + tall_sentence(["c", "d"])
  sheets = pages_of(source, Paper { width: 300, height: 360 })
  expect sheets.map(page => page.texts(:gloss).join(" ")) == ["a b", "c d"]
  expect sheets[1].texts(:note) == ["(2)", "Page 2 of 2"]
}

test "a sentence that's taller than a page starts where it is, and is continued" {
  source = tall_sentence(["a"]) + tall_sentence(["b", "c", "d", "e", "f"])
  sheets = pages_of(source, Paper { width: 300, height: 360 })
  expect sheets.map(page => page.texts(:gloss).join(" ")) == ["a b c", "d e f"]
  expect sheets[1].texts(:note) == ["(2)", "cont.", "Page 2 of 2"]
}

// At the narrowest width, this takes `rows` rows, each of them 74 pixels tall. Its glosses are all
// the same, to tell it from other sentences.
fn even_sentence(number: Int, rows: Int) -> Text {
  items = "mmmmmmmm ".repeat(rows)
  "quechua: {items}\ngloss: {"s{number} ".repeat(rows)}\ntranslation: {items}\n"
}

// `number` is that of the row's sentence, and `spelled_lines` go above the row.
data PlainRow { number: Int, spelled_lines: Int = 0 }

fn PlainRow.height(self) -> Int {
  if @spelled_lines == 0 { 74 } else { 21 * @spelled_lines + 10 + 74 }
}

fn plain_height(rows: [PlainRow]) -> Int {
  var height = 80 + rows.sum(row => row.height())
  for index in 1..rows.size {
    height += if rows[index].number == rows[index - 1].number { 26 } else { 40 }
  }

  height
}

// Deals out sentences with the given numbers of rows. A title takes `title_height` of the first
// page. A spelling has a line for each of its sentence's rows.
fn plain_pages(
  row_counts: [Int],
  title_height: Int,
  height: Int,
  with_spelling: Bool,
) -> List<List<PlainRow>> {
  var done = List<List<PlainRow>>(), page = List<PlainRow>()
  for index, count in row_counts {
    var whole = List.filled(count, PlainRow { number: index + 1 })
    if with_spelling { whole[0].spelled_lines = count }
    for row in 0..count {
      wanted: List<PlainRow> = if row == 0 and plain_height(whole) <= height {
        whole
      } else {
        [whole[row]]
      }

      room = if done.is_empty() { height - title_height } else { height }
      if not page.is_empty() and plain_height(page + wanted) > room {
        done.push(replace(edit page, []))
      }

      page.push(whole[row])
    }
  }

  done + [page]
}

test "pages are filled and numbered as a plain model says" (has_title: Bool, count: Count) {
  row_counts = List.filled_by(count, _ => 1 + Sim.below(5))
  var source = if has_title { "title: Wasi\n" } else { "" }
  for index, rows in row_counts { source += even_sentence(index + 1, rows) }

  // Some of these heights are filled exactly, and others are one pixel short.
  with_spelling = each(false, true)
  height = if with_spelling {
    sim.one_of([305, 306, 326, 327, 329, 330, 426, 427, 450, 451, 300 + Sim.below(600)])
  } else {
    sim.one_of([353, 354, 368, 411, 412, 453, 454, 300 + Sim.below(600)])
  }

  sheets = pages_of(source, Paper { width: 300, height }, with_spelling: with_spelling)
  title_height = if has_title { 58 } else { 0 }
  expected = plain_pages(row_counts, title_height, height, with_spelling)
  expect sheets.map(page => page.texts(:gloss))
    == expected.map(rows => rows.map(row => "s{row.number}"))
  for index, page in sheets {
    rows = expected[index].map(row => row.number)
    var notes = List<Text>()
    for at, number in rows {
      if at > 0 and rows[at - 1] == number { continue }
      notes.push("({number})")
      if at == 0 and index > 0 and expected[index - 1].last()?.number == number {
        notes.push("cont.")
      }
    }

    if sheets.size > 1 { notes.push("Page {index + 1} of {sheets.size}") }
    expect page.texts(:note) == notes
    expect page.only(:rule).size == Set.of(rows).size - 1
    expect page.texts(:title).size == Int(has_title and index == 0)
    expect page.only(:spelling).size == expected[index].sum(row => row.spelled_lines)

    // Only a title and a spelling together can make one of these pages taller.
    needed = plain_height(expected[index][..1]) + if index == 0 { title_height } else { 0 }
    expect page.height == F64(if with_spelling { max(height, needed) } else { height })
  }
}

test "only a page with a single row is ever made taller" (counts: [Count; 3]) {
  height = 300 + Sim.below(400)
  paper = Paper { width: 300 + Sim.below(500), height }
  for page in pages_of(any_lesson(counts), paper, with_spelling: each(false, true)) {
    expect page.height == F64(height) or (page.height > F64(height) and page.rows().size == 1)
  }
}

test "the pages are the same, byte for byte, whichever hyphens join the parts" (
  counts: [Count; 3],
) {
  source = any_lesson(counts)
  paper = Paper { width: 300 + Sim.below(900), height: 300 + Sim.below(900) }
  pasted = samples.with_any_hyphens(source)
  for with_spelling in [false, true] {
    expect samples.files_of(pasted, paper, with_spelling: with_spelling)
      == samples.files_of(source, paper, with_spelling: with_spelling)
  }
}

test "a long title is wrapped, and none of it is lost" {
  title = "Southern Quechua: at home, on the road and at the market"
  lines = page_of("title: {title}\n{tall_sentence(["a"])}", 300).texts(:title)
  expect lines.size > 1 and lines.join(" ") == title
}

// B and C have long meanings. They share a column until the last row adds A to the key.
test "a sentence that fits on a page stays whole, even if its first rows alone would need a taller key" {
  meaning = "long ".repeat(60)
  source = """
    abbreviation: B = {meaning}
    abbreviation: C = {meaning}
    quechua: {"{"m".repeat(20)} ".repeat(3)}
    gloss: B C.D A
    translation: w
    """
  height = page_of(source, 512).height.to_int_clamped(300, 10_000)
  expect pages_of(source, Paper { width: 512, height }).map(page => page.rows().size) == [3]
}

test "a page grows if one row and its key don't fit" {
  source = "abbreviation: X = {"long ".repeat(90)}\n{tall_sentence(["X"])}"
  sheets = pages_of(source, Paper { width: 300, height: 300 })
  expect sheets.size == 1 and sheets[0].height > 300.0
}

test "pages keep every row in order, and each has the key to its own rows" (counts: [Count; 3]) {
  names: List<Text> = ["ABL", "ACC", "DIM", "GEN", "LOC", "NEG", "PL", "TOP"]
  var source = "title: A title that takes several lines\n"
  var forms = List<Text>()
  var words = List<Text>()
  for count in counts {
    var sample = any_sample(count, 1 + Sim.below(12))
    for edit gloss in sample.glosses { gloss += ".{sim.one_of(names)}" }
    source += sample.source()
    forms += sample.forms
    words += sample.words
  }

  height = 550 + Sim.below(600)
  sheets = pages_of(source, Paper { width: 300 + Sim.below(500), height })
  expect sheets.flat_map(page => page.texts(:form)) == forms
  expect sheets.flat_map(page => page.texts(:translation)) == words
  for page in sheets {
    used = names.filter(name => page.texts(:gloss).any(gloss => gloss.ends_with(".{name}")))
    expect page.texts(:abbreviation) == used
    expect page.height == F64(height) and not page.rows().is_empty()
    expect page.texts(:note).any(note => note.starts_with("Within a sentence"))
      == not page.only(:marker).is_empty()
  }
}

// A text is written on its own cell or disc.
fn is_written_on(under: Mark, over: Mark) -> Bool {
  (under.kind, over.kind) is (:cell, :form | :gloss | :blank | :blank_number) | (:disc, :marker)
    and under.area.holds(over.area)
}

// Links may cross each other, so the tests of drawing.stet say where those may run.
test "no text, cell, bar, rule or marker is printed over another" (counts: [Count; 3]) {
  for page in any_pages(counts) {
    solids = page.marks.filter(mark => mark.kind is not :trunk | :branch | :stub)
    for index, over in solids {
      covered = solids[..index].filter(under => under.area.overlaps(over.area))
      is_in_cell = over.kind is :blank | :blank_number
        and page.only(:cell).any(cell => cell.area.holds(over.area))
      expect covered.size == Int(over.kind is :form | :gloss | :marker or is_in_cell)
      expect covered.all(under => is_written_on(under, over))
    }
  }
}

test "rows run down the page, between the title and the key" (counts: [Count; 3]) {
  for page in any_pages(counts) {
    var bottom = page.only(:title).last()?.area.bottom else 0.0
    for row in page.rows() {
      expect row.top() - bottom >= 26.0
      bottom = row.bottom()
    }

    expect page.only(:abbreviation).all(name => name.area.top > bottom)
  }
}

// A sentence's number hangs to the left of its rows, and a page's number is below the margin.
fn is_numbering(mark: Mark) -> Bool {
  is_sentence_number = mark.text.trim_prefix("(").trim_suffix(")").to_int() is not none
  mark.kind == :note
    and (is_sentence_number or mark.text == "cont." or mark.text.starts_with("Page "))
}

test "all but the numbering is inside the margins, and that's on the page" (counts: [Count; 3]) {
  for page in any_pages(counts) {
    paper = Area { left: 0.0, top: 0.0, right: page.width, bottom: page.height }
    inside = Area { left: 40.0, top: 40.0, right: page.width - 40.0, bottom: page.height - 40.0 }
    expect page.marks.filter(
      mark => not (if is_numbering(mark) { paper } else { inside }).holds(mark.area)
    ) == []
  }
}

// Returns the lines of spelling between the top of a row and whatever row is above it.
fn spelling_above(page: Picture, row: Picture) -> List<Mark> {
  above = page.rows().map(other => other.bottom()).filter(bottom => bottom <= row.top())
  page.only(:spelling)
    .filter(line => (above.last() else 0.0) < line.area.top and line.area.bottom < row.top())
}

test "a spelling fills its lines from the left, above its first row and beside its number" (
  counts: [Count; 3],
) {
  entered = counts.map(count => any_sample(count, 1 + Sim.below(12)))
  paper = Paper { width: 300 + Sim.below(500), height: 300 + Sim.below(900) }
  room = F64(paper.width - 112)
  source = entered.map(sample => sample.source()).join("")
  var number = 0
  for page in pages_of(source, paper, with_spelling: true) {
    var line_count = 0
    for row in page.rows() {
      lines = spelling_above(page, row)
      if lines.is_empty() { continue }
      sample = entered[number]
      number += 1
      line_count += lines.size
      expect lines.map(line => line.text).join(" ")
        == sample.forms.join(" ").replace(" -", "").replace(" =", "")
      expect row.texts(:form) == sample.forms[..row.only(:form).size]
      expect page.only(:note)
        .any(note => note.text == "({number})" and note.start().y == lines[0].start().y)
      for at, line in lines {
        expect line.area.left == 72.0
        expect (line.area.right - 72.0 - min(Style.translation.exact_width(line.text), room)).abs()
          < 0.06
        expect not line.text.has(' ') or Style.translation.exact_width(line.text) <= room
        if lines.get(at + 1) is some(next) {
          // Wrapping adds up floats, so a word that would end just on the margin may go either way.
          expect Style.translation.exact_width("{line.text} {next.text.cut(' ').0}") >= room
        }
      }
    }

    expect page.only(:spelling).size == line_count
  }

  expect number == 3
}

test "a spelling that's taller than a page stays whole, with its first row" {
  source = tall_sentence(["a"]) + even_sentence(2, 20)
  sheets = pages_of(source, Paper { width: 300, height: 300 }, with_spelling: true)
  expect sheets[..3].map(page => (page.only(:spelling).size, page.rows().size, page.height))
    == [(1, 1, 300.0), (20, 1, 584.0), (0, 2, 300.0)]
}

// Returns the marks of each row, with their heights measured from the row's first mark.
fn rows_alone(sheets: [Picture]) -> List<List<(Kind, Text, Text, List<(F64, F64)>)>> {
  sheets.flat_map(page => page.rows()).map(row => {
    top = row.marks[0].start().y
    row.marks.map(
      mark => (mark.kind, mark.text, mark.color, mark.points.map(at => (at.x, at.y - top)))
    )
  })
}

test "with or without spelling, the rows, links and markers are the same" (counts: [Count; 3]) {
  (source, hiding) = (any_lesson(counts), samples.any_hiding_or_none())
  paper = Paper { width: 300 + Sim.below(900), height: 300 + Sim.below(900) }
  expect rows_alone(pages_of(source, paper, hiding, with_spelling: true))
    == rows_alone(pages_of(source, paper, hiding))
}

test "a spelling adds nothing to the key" {
  source = "quechua: PL-LOC\ngloss: a-ACC\ntranslation: w"
  page = pages_of(source, Paper { width: 794, height: none }, with_spelling: true)[0]
  expect page.texts(:spelling) == ["PLLOC"] and page.texts(:abbreviation) == ["ACC"]
}

const example: [u8] = embed "../examples/lesson.txt"

test "a damaged lesson is either drawn or reported" (position: u16, new_byte: u8?, width: Pixels) {
  var damaged = copy example
  at = Int(position) % damaged.size
  if new_byte is some(byte) { damaged[at] = byte } else { damaged.truncate(at) }
  sheets = pages_of(lesson.decode(damaged), Paper { width, height: 600 }) catch mistakes {
    expect not mistakes.all.is_empty()
    return
  }

  expect sheets.all(page => not page.rows().is_empty())
}
