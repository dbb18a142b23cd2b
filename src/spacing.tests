import ./font { Style }
import ./lesson { Lesson }
import ./samples { lesson_of }

// Spaces a lesson's first sentence as for a study page.
fn space_typed(entered: Lesson, line_width: Size) -> Spaced {
  sentence = entered.sentences[0]
  space(View.as_typed(sentence), line_width) catch too_wide { fail too_wide.mistake(sentence) }
}

fn Span.width(self) -> Int { @right - @left }

test "a cell is as wide as the wider of its part and its gloss" {
  cells = space_typed(lesson_of("hamawt'a-y", "sage-1SG.POSS", "my teacher"), 500).rows[0].cells
  expect cells[0].span.width() == Style.form.width("hamawt'a") + 12
  expect cells[1].span.width() == Style.gloss.width("-1SG.POSS") + 12
}

test "the parts of a word sit closer together than words do" {
  cells = space_typed(lesson_of("wasi-pi kan", "house-LOC is", "at home"), 500).rows[0].cells
  expect cells[0].span.left == 0
  expect cells[1].span.left - cells[0].span.right == 2
  expect cells[2].span.left - cells[1].span.right == 16
}

test "a word has room for each bundle that ends on it" {
  row = space_typed(lesson_of("a-b", "a-b", "I go", "a > I; b > I go"), 500).rows[0]
  expect row.words[0].span.width() == 36
}

test "a word that's wider than a line is broken between its parts" {
  entered = lesson_of("wasi-cha-yki-kuna-manta", "house-DIM-2-PL-ABL", "from your huts")
  rows = space_typed(entered, 180).rows
  expect rows.map(row => row.cells.map(cell => cell.part.form))
    == [[:text("wasi"), :text("-cha"), :text("-yki")], [:text("-kuna"), :text("-manta")]]
}

test "an item that's wider than a line is reported, with the width that it needs" {
  entered = lesson_of("a", "a", "unquestionably")
  needed = Style.translation.width("unquestionably")
  expect space_typed(entered, needed).rows.size == 1
  expect space_typed(entered, needed - 1) fails Mistake {
    line_number: 1,
    message: "\"unquestionably\" needs a page that's 1 pixel wider",
  }
}

test "the widest item is the one that's named, and a wide gloss is named by its part" {
  wide = "m".repeat(30)
  (entered, name) = each(
    (lesson_of("a {wide} b", "a a a", "{"m".repeat(20)} c"), wide),
    (lesson_of("a-b c", "a-{wide} c", "d e"), "-b"),
    (lesson_of("a b", "a b", "c {wide} d"), wide),
  )
  expect space_typed(entered, 200) fails Mistake { message, .. }
    and message.starts_with("\"{name}\" needs")
}

test "a narrow translation is spread a little, and centered under its parts" {
  row = space_typed(lesson_of("wasi-yki-kuna-pi", "house-2-PL-LOC", "at home"), 500).rows[0]
  expect row.words[1].span.left - row.words[0].span.right == 24
  room_on_right = row.cells[3].span.right - row.words[1].span.right
  expect 0 <= room_on_right - row.words[0].span.left <= 1
}

test "a wide translation starts at the margin, with ordinary gaps" {
  words = space_typed(lesson_of("kan", "be", "there happens to be"), 500).rows[0].words
  expect words[0].span.left == 0 and words[1].span.left - words[0].span.right == 6
}

test "every sentence with an item that's too wide is reported, until the page is wide enough" {
  wide = "quechua: a\ngloss: a\ntranslation: {"W".repeat(20)}\n"
  entered = lesson.read(wide + "quechua: mmmmmmmm\ngloss: a\ntranslation: w\n" + wide)
  views = samples.views_of(entered)
  message = "\"{"W".repeat(20)}\" needs a page that's 115 pixels wider"
  expect space_sentences(entered, views, 300) fails Mistakes {
    all: [Mistake { line_number: 1, message }, Mistake { line_number: 7, message }],
  }

  expect space_sentences(entered, views, 414) fails Mistakes { .. }
  expect space_sentences(entered, views, 415).size == 3
}
