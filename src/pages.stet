// Puts a lesson's sentences together on a page.
import ./drawing
import ./key
import ./lesson { Lesson, Mistake, Mistakes }
import ./spacing { Spaced }
import ./svg { Block, Pen }
import ./ties

// A page's width or height.
pub type Pixels = Int where 300 <= it <= 10_000

const margin = 40
const gutter = 32  // Sentence numbers hang here, to the left of the rows.
const gap_between_rows = 22
const gap_between_sentences = 36

pub fn space_sentences(source: Lesson, page_width: Pixels) -> List<Spaced> {
  var spaced = List<Spaced>(), mistakes = List<Mistake>()
  for sentence in source.sentences {
    spaced.push(spacing.space(sentence, page_width - 2 * margin - gutter)) catch mistake {
      mistakes.push(mistake)
    }
  }

  if not mistakes.is_empty() { fail Mistakes { all: mistakes } }
  spaced
}

pub fn draw(source: Lesson, sentences: [Spaced], width: Pixels) -> Text {
  var page = Block { height: margin }
  if source.title is some(text) {
    page.append(svg.paragraph(text, :title, -gutter, width - 2 * margin))
    page.height += gap_between_rows
  }

  for index, sentence in sentences {
    if index > 0 { page.height += gap_between_sentences }
    pen = Pen { style: :note, x: -10, y: page.height + 19, anchor: :end, color: svg.faint_ink }
    page.shapes.push(pen.write("({index + 1})"))
    row_ties = ties.by_row(sentence)
    for row_index, row in sentence.rows {
      if row_index > 0 { page.height += gap_between_rows }
      page.append(drawing.draw_row(row, row_ties[row_index]))
    }
  }

  glosses = source.sentences.flat_map(sentence => sentence.parts.map(it => it.gloss))
  names = Set.of(glosses.flat_map(gloss => source.glossary.used_in(gloss)))
  page.append(key.draw(names, source.glossary, width - 2 * margin - gutter))
  page.height += margin
  svg.document(page, width, margin + gutter)
}
