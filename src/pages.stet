// Fills pages with a lesson's sentences, and gives each page its own key.
import markup
import ./abbreviations { Glossary }
import ./drawing
import ./font { Style }
import ./key
import ./lesson { Lesson }
import ./papers { Paper, Pixels, gutter, line_width, margin }
import ./practice { Hiding }
import ./spacing { Spaced }
import ./spelling
import ./strands
import ./svg { Block, Pen }

const gap_below_spelling = 10
const gap_between_rows = 26
const gap_between_sentences = 40

// A drawn row, and what the foot of its page has to explain. A sentence's spelling is in the strip
// of its first row, so that the two can't be parted.
data Strip {
  spelling: Block?,
  block: Block,
  sentence_number: Int,
  row_index: Int,
  abbreviations: List<Text>,
  has_markers: Bool,
}

fn Strip.begins_sentence(self) -> Bool { @row_index == 0 }

data Page { title: Block = Block { height: 0 }, strips: List<Strip> = [] }

fn spelling_block(sentence: Spaced, width: Pixels) -> Block? {
  claim before spelling.spell(shown) { shown == spacing.all_parts(sentence.rows) }
  claim before svg.paragraph(written, _, _, _) {
    last spelling.spell returned spelled and spelled == written
  }

  text = try spelling.spell(sentence.rows.flat_map(row => row.cells.map(cell => cell.part)))
  var block = svg.paragraph(text, :spelling, 0, line_width(width))
  block.height += gap_below_spelling
  block
}

fn strips_of(
  sentence: Spaced,
  sentence_number: Int,
  spelled: Block?,
  glossary: Glossary,
) -> List<Strip> {
  claim result.size == sentence.rows.size
  claim every at in 0..result.size {
    result[at].sentence_number == sentence_number and result[at].row_index == at
  }

  // A spelling goes with the first row alone, and has no say in how any row is drawn.
  claim every at in 0..result.size {
    identical(result[at].spelling, if at == 0 { spelled } else { none })
      and identical(
        result[at].block,
        drawing.draw_row(sentence.rows[at], strands.by_row(sentence)[at]),
      )
  }

  var strips = List<Strip>()
  for index, row_strands in strands.by_row(sentence) {
    row = sentence.rows[index]
    strips.push(Strip {
      spelling: if index == 0 { spelled } else { none },
      block: drawing.draw_row(row, row_strands),
      sentence_number,
      row_index: index,
      abbreviations: row.cells.flat_map(cell => match cell.part.gloss {
        :text(gloss) => glossary.used_in(gloss)
        :blank(_) => []
      }),
      has_markers: row_strands.any(strand => not strand.marker.is_empty()),
    })
  }

  strips
}

fn gutter_note(text: Str, y: Int) -> Html {
  Pen { style: :note, x: -10, y, anchor: :end, color: svg.faint_ink }.write(text)
}

fn Page.body(self, width: Pixels) -> Block {
  var body = Block { height: margin }
  body.append(@title)
  for index, strip in @strips {
    if index > 0 and strip.begins_sentence() {
      body.shapes.push(svg.rule(body.height + gap_between_sentences / 2, line_width(width)))
      body.height += gap_between_sentences
    } else if index > 0 {
      body.height += gap_between_rows
    }

    if index == 0 or strip.begins_sentence() {
      // The number is level with the spelling or the parts, and "cont." with the glosses. Neither
      // follows a tier down when it's lowered for a blank.
      baseline = if strip.spelling is none { drawing.form_baseline } else { Style.spelling.pixels }
      body.shapes.push(gutter_note("({strip.sentence_number})", body.height + baseline))
      if not strip.begins_sentence() {
        body.shapes.push(gutter_note("cont.", body.height + drawing.gloss_baseline))
      }
    }

    if strip.spelling is some(spelled) { body.append(spelled) }
    body.append(strip.block)
  }

  body
}

fn Page.foot(self, width: Pixels, glossary: Glossary) -> Block {
  names = Set.of(@strips.flat_map(strip => copy strip.abbreviations))
  var foot = key.draw(names, glossary, line_width(width))
  if @strips.any(strip => strip.has_markers) {
    legend = "Within a sentence, matching letters mark a link that crosses a line break."
    foot.height += 12
    foot.append(svg.paragraph(legend, :note, 0, line_width(width)))
  }

  foot.height += margin
  foot
}

// More rows may also mean a longer key, so this measures the whole page that they'd make.
fn Page.has_room(self, more: [Strip], paper: Paper, glossary: Glossary) -> Bool {
  height = paper.height else return true
  fuller = Page { title: @title, strips: @strips + more }
  fuller.body(paper.width).height + fuller.foot(paper.width, glossary).height <= height
}

fn title_block(title: Text?, width: Pixels) -> Block {
  text = title else return Block { height: 0 }
  var block = svg.paragraph(text, :title, -gutter, width - 2 * margin)
  block.height += gap_between_rows
  block
}

// Lists each sentence's number with each of its rows' indexes.
spec fn places(sentences: [Spaced]) -> [(Int, Int)] {
  last = sentences.last() else return []
  places(sentences[..sentences.size - 1])
    + range_list(0, last.rows.size).map(index => (sentences.size, index))
}

spec fn all_strips(pages: [Page]) -> [Strip] { pages.flat_map(page => page.strips) }

// A sentence begins a new page if that keeps it whole. Every page gets at least one row.
fn fill_pages(
  source: Lesson,
  sentences: [Spaced],
  paper: Paper,
  with_spelling: Bool,
) -> List<Page> {
  // Every row is on one page, in order.
  claim all_strips(result).map(strip => (strip.sentence_number, strip.row_index))
    == places(sentences)
  claim result.size >= 1
  claim if paper.height is none { result.size == 1 }

  var pages = List<Page>(), page = Page { title: title_block(source.title, paper.width) }
  for index, sentence in sentences {
    invariant (all_strips(pages) + page.strips).map(
      strip => (strip.sentence_number, strip.row_index)
    ) == places(sentences[..index])
    invariant if paper.height is none { pages.size == 0 }

    spelled = if with_spelling { spelling_block(sentence, paper.width) } else { none }
    strips = strips_of(sentence, index + 1, spelled, source.glossary)
    var stays_whole = page.has_room(strips, paper, source.glossary)
    if not stays_whole
        and not page.strips.is_empty()
        and Page {}.has_room(strips, paper, source.glossary) {
      pages.push(replace(edit page, Page {}))
      stays_whole = true
    }

    spec before = all_strips(pages) + page.strips
    for at, strip in strips {
      invariant identical(all_strips(pages) + page.strips, before + strips[..at])

      // A whole sentence isn't measured again row by row, since its key may be taller with only
      // some of its names: they fall into other columns.
      if not stays_whole
          and not page.strips.is_empty()
          and not page.has_room([strip], paper, source.glossary) {
        pages.push(replace(edit page, Page {}))
      }

      page.strips.push(strip)
    }
  }

  pages + [page]
}

// Returns the SVG of each page. A page that's too short for one row and its key is made taller.
pub fn draw(
  source: Lesson,
  sentences: [Spaced],
  paper: Paper,
  with_spelling: Bool = false,
) -> List<Text> {
  // The command prints only the first page, so there mustn't be another.
  claim if paper.height is none { result.size == 1 }

  pages = fill_pages(source, sentences, paper, with_spelling)
  var files = List<Text>()
  for index, page in pages {
    var sheet = page.body(paper.width)
    foot = page.foot(paper.width, source.glossary)
    if paper.height is some(height) { sheet.height = max(sheet.height, height - foot.height) }
    sheet.append(foot)
    if pages.size > 1 {
      x = line_width(paper.width)
      pen = Pen { style: :note, x, y: sheet.height - 18, anchor: :end, color: svg.faint_ink }
      sheet.shapes.push(pen.write("Page {index + 1} of {pages.size}"))
    }

    files.push(svg.document(sheet, paper.width, margin + gutter))
  }

  files
}

// The pages depend on nothing of a sentence but its view, so they can't give an answer away.
pub proof fn gives_nothing_away(
  one: Lesson,
  other: Lesson,
  hiding: Hiding,
  paper: Paper,
  with_spelling: Bool,
) {
  require one.title == other.title and identical(one.glossary, other.glossary)
  require one.sentences.size == other.sentences.size
  require every at in 0..one.sentences.size {
    practice.exercise(one.sentences[at], hiding, one.glossary).view
      == practice.exercise(other.sentences[at], hiding, other.glossary).view
  }

  claim if spacing.space_sentences(one, paper.width, hiding) returns these {
    if spacing.space_sentences(other, paper.width, hiding) returns those {
      draw(one, these, paper, with_spelling) == draw(other, those, paper, with_spelling)
    }
  }
}
