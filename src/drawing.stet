// Draws one row of a sentence: its parts, their glosses and its share of the translation.
import markup
import ./spacing { Cell, Row, middle }
import ./svg { Block, Pen }

const cell_height = 44
const word_height = 20

// The part and its gloss are centered on the same x.
fn draw_cell(cell: Cell) -> List<Html> {
  x = middle(cell.span)
  width = cell.span.right - cell.span.left
  [
    "<rect x='{cell.span.left}' width='{width}' height='{cell_height}' rx='4' fill='{svg.faint_ink}' fill-opacity='0.13'/>\n",
    Pen { style: :form, x, y: 19, anchor: :middle }.write(cell.part.form),
    Pen { style: :gloss, x, y: 36, anchor: :middle }.write(cell.part.gloss),
  ]
}

pub fn draw_row(row: Row) -> Block {
  var shapes = row.cells.flat_map(cell => draw_cell(cell))
  words_top = cell_height + 8
  for word in row.words {
    pen = Pen { style: :translation, x: middle(word.span), y: words_top + 16, anchor: :middle }
    shapes.push(pen.write(word.text))
  }

  Block { height: words_top + word_height, shapes }
}
