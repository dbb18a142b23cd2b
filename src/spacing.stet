// Spaces the three tiers of a sentence, and sets them in rows. All sizes are in pixels.
import ./breaks { Line, Shape, Span, are_apart, width_of }
import ./bundles { Bundle }
import ./items { Item, Pair, View }
import ./lesson { Lesson, Mistake, Mistakes, Sentence }
import ./papers { Pixels }

// The room for one end of a bundle. It's kept whether or not a marker is needed there, so that no
// width depends on where the breaks fall.
pub const end_width = 18

const cell_padding = 6
const gap_between_parts = 2
const gap_between_quechua_words = 16
const gap_between_words = 6
const max_extra_gap = 18  // Words that are further apart stop reading as a sentence.

// A part and its gloss share one cell, so nothing can move one without the other.
pub data Cell { part: Pair, span: Span }

pub data Word { item: Item, span: Span }

// One line of a sentence. Its spans are measured from the left margin.
pub data Row { line: Line, cells: List<Cell>, words: List<Word> }

pub data Spaced { rows: List<Row>, bundles: List<Bundle> }

pub fn middle(span: Span) -> Size { (span.left + span.right) / 2 }

fn part_spans(glossed: [Pair]) -> List<Span> {
  claim result.size == glossed.size and are_apart(result)
  claim every at in 0..glossed.size {
    width_of(result[at])
      >= max(items.width(glossed[at].form, :form), items.width(glossed[at].gloss, :gloss))
  }

  var spans = List<Span>(), right = 0
  for piece in glossed {
    left = right + if piece.is_suffix { gap_between_parts } else { gap_between_quechua_words }
    text_width = max(items.width(piece.form, :form), items.width(piece.gloss, :gloss))
    right = left + max(text_width + 2 * cell_padding, end_width)
    spans.push(Span { left, right })
  }

  spans
}

fn word_spans(words: [Item], bundled: [Bundle]) -> List<Span> {
  claim result.size == words.size and are_apart(result)
  claim every at in 0..words.size { width_of(result[at]) >= items.width(words[at], :translation) }

  var spans = List<Span>(), right = 0
  for index, word in words {
    left = right + gap_between_words
    ends = bundled.count(bundle => bundle.words.has(index))
    right = left + max(items.width(word, :translation), ends * end_width)
    spans.push(Span { left, right })
  }

  spans
}

fn shape_of(sentence: View, bundled: [Bundle], line_width: Size) -> Shape {
  claim result.links == sentence.links and result.line_width == line_width
  claim every at in 0..sentence.parts.size {
    result.suffixes.has(at) == sentence.parts[at].is_suffix
  }

  var suffixes = Set<Size>()
  for index, piece in sentence.parts {
    if piece.is_suffix { suffixes.add(index) }
  }

  Shape {
    parts: part_spans(sentence.parts),
    words: word_spans(sentence.words, bundled),
    links: sentence.links,
    suffixes,
    line_width,
  }
}

// `position` counts through a sentence's parts and then its words.
pub data TooWide { position: Size, excess: Int }

// The message quotes what was typed, even if it's hidden, so that the learner can find it.
pub fn TooWide.mistake(self, typed: Sentence) -> Mistake {
  name = (typed.parts.map(piece => piece.form) + typed.words)[@position]
  message = "\"{name}\" needs a page that's {@excess.with_noun("pixel", "pixels")} wider"
  Mistake { line_number: typed.line_number, message }
}

// Breaks fall only between items, so each has to fit on a line by itself.
fn check_widths(shape: Shape) {
  claim succeeds == breaks.items_fit(shape)

  spans = shape.parts + shape.words
  widest = spans.find_max_by(span => span.right - span.left) else return
  excess = spans[widest].right - spans[widest].left - shape.line_width
  if excess > 0 { fail TooWide { position: widest, excess } }
}

fn moved(span: Span, by: Int) -> Span { Span { left: span.left + by, right: span.right + by } }

// A translation is usually narrower than its glossed Quechua. Spreading and centering it in the
// spare width makes its links steeper, and so easier to follow.
fn spread(edit words: List<Word>, spare: Size) {
  claim words.map(word => word.item) == (old words).map(word => word.item)
  claim every at in 0..words.size {
    width_of(words[at].span) == width_of((old words)[at].span)
      and words[at].span.right <= (old words)[at].span.right + spare
  }

  claim if are_apart((old words).map(word => word.span)) { are_apart(words.map(word => word.span)) }

  if words.is_empty() { return }
  gaps = words.size - 1
  extra_gap = if gaps == 0 { 0 } else { min(spare / gaps, max_extra_gap) }
  indent = (spare - extra_gap * gaps) / 2
  for index, edit word in words { word.span = moved(word.span, indent + index * extra_gap) }
}

// The row has just the parts and words that its line calls for, in order.
pub spec fn is_row_of(sentence: View, row: Row) -> Bool {
  Line { start, end } = row.line
  start.part <= end.part <= sentence.parts.size
    and start.word <= end.word <= sentence.words.size
    and row.cells.map(cell => cell.part) == sentence.parts[start.part..end.part]
    and row.words.map(word => word.item) == sentence.words[start.word..end.word]
}

// In each tier of the row, nothing overlaps or passes the margin.
pub spec fn is_clear(row: Row, line_width: Int) -> Bool {
  are_apart(row.cells.map(cell => cell.span))
    and are_apart(row.words.map(word => word.span))
    and every cell in row.cells { cell.span.right <= line_width }
    and every word in row.words { word.span.right <= line_width }
}

// Each part and word of the row has the width that the breaks were chosen for.
spec fn keeps_widths(shape: Shape, row: Row) -> Bool {
  start = row.line.start
  start.part + row.cells.size <= shape.parts.size
    and start.word + row.words.size <= shape.words.size
    and every at in 0..row.cells.size {
      width_of(row.cells[at].span) == width_of(shape.parts[start.part + at])
    }
    and every at in 0..row.words.size {
      width_of(row.words[at].span) == width_of(shape.words[start.word + at])
    }
}

fn set_row(sentence: View, shape: Shape, line: Line) -> Row {
  require line.start.part <= line.end.part <= sentence.parts.size
  require line.start.word <= line.end.word <= sentence.words.size
  proved require are_apart(shape.parts),
    are_apart(shape.words),
    breaks.line_fits(shape, line.start, line.end)
  claim result.line == line and is_row_of(sentence, result)
  claim is_clear(result, shape.line_width) and keeps_widths(shape, result)

  Line { start, end } = line
  var cells = List<Cell>(), words = List<Word>()
  for index in start.part..end.part {
    span = moved(shape.parts[index], -shape.parts[start.part].left)
    cells.push(Cell { part: sentence.parts[index], span })
  }

  for index in start.word..end.word {
    span = moved(shape.words[index], -shape.words[start.word].left)
    words.push(Word { item: sentence.words[index], span })
  }

  spare = (cells.last()?.span.right else 0) - (words.last()?.span.right else 0)
  if spare > 0 { spread(edit words, spare) }
  Row { line, cells, words }
}

pub spec fn all_parts(rows: [Row]) -> [Pair] {
  rows.flat_map(row => row.cells.map(cell => cell.part))
}

pub spec fn all_words(rows: [Row]) -> [Item] {
  rows.flat_map(row => row.words.map(word => word.item))
}

pub fn space(sentence: View, line_width: Size) -> Spaced {
  claim if succeeds { all_parts(result.rows) == sentence.parts }
  claim if succeeds { all_words(result.rows) == sentence.words }
  claim if succeeds {
    result.bundles == bundles.gather(sentence.links, sentence.parts.size)
  }

  claim if succeeds {
    every link: breaks.Link {
      bundles.joins(result.bundles, link) == sentence.links.has(link)
    }
  }

  claim if succeeds {
    every row in result.rows { is_row_of(sentence, row) and is_clear(row, line_width) }
  }

  claim if succeeds {
    every row in result.rows {
      every cell in row.cells {
        width_of(cell.span)
          >= max(items.width(cell.part.form, :form), items.width(cell.part.gloss, :gloss))
      } and every word in row.words { width_of(word.span) >= items.width(word.item, :translation) }
    }
  }

  // A sentence is refused only if one of its parts or words is wider than a line.
  claim succeeds == breaks.items_fit(
    shape_of(sentence, bundles.gather(sentence.links, sentence.parts.size), line_width)
  )

  claim if succeeds {
    result.rows.map(row => row.line)
      == breaks.choose_lines(shape_of(sentence, result.bundles, line_width))
  }

  bundled = bundles.gather(sentence.links, sentence.parts.size)
  shape = shape_of(sentence, bundled, line_width)
  check_widths(shape)
  lines = breaks.choose_lines(shape)
  var rows = List<Row>()
  for at, line in lines {
    invariant all_parts(rows) == sentence.parts[..if at == 0 { 0 } else { lines[at - 1].end.part }]
    invariant all_words(rows) == sentence.words[..if at == 0 { 0 } else { lines[at - 1].end.word }]

    rows.push(set_row(sentence, shape, line))
  }

  Spaced { rows, bundles: bundled }
}

// Spaces the view of each of the lesson's sentences, or reports every one that's too wide.
pub fn space_sentences(source: Lesson, views: [View], page_width: Pixels) -> List<Spaced> {
  proved require views.size == source.sentences.size

  // A line has all of the page but two margins of 40 and a gutter of 32. These numbers are
  // written out so that the claims don't follow a slip in `line_width`.
  spec room = page_width - 112
  claim succeeds == every view in views { space(view, room) succeeds }
  claim if succeeds {
    result.size == views.size
      and every at in 0..result.size { result[at] == space(views[at], room) }
  }

  var spaced = List<Spaced>(), mistakes = List<Mistake>()
  for at, view in views {
    // Until there's a mistake, each sentence so far has its place in the list.
    invariant if mistakes.is_empty() { spaced.size == at }

    spaced.push(space(view, papers.line_width(page_width))) catch too_wide {
      mistakes.push(too_wide.mistake(source.sentences[at]))
    }
  }

  if not mistakes.is_empty() { fail Mistakes { all: mistakes } }
  spaced
}
