// Draws a sentence as strips, which are what pages are filled with.
import ./abbreviations { Glossary }
import ./drawing
import ./papers { Pixels, line_width }
import ./spacing { Spaced }
import ./spelling
import ./strands
import ./svg { Block }

const gap_below_spelling = 10

// A drawn row, and what the foot of its page has to explain. A sentence's spelling is in the strip
// of its first row, so that the two can't be parted.
pub data Strip {
  spelling: Block?,
  block: Block,
  sentence_number: Int,
  row_index: Int,
  abbreviations: List<Text>,
  has_markers: Bool,
}

pub fn Strip.begins_sentence(self) -> Bool { @row_index == 0 }

pub fn spelling_block(sentence: Spaced, width: Pixels) -> Block? {
  claim before spelling.spell(shown) { shown == spacing.all_parts(sentence.rows) }
  claim before svg.paragraph(written, _, _, _) {
    last spelling.spell returned spelled and spelled == written
  }

  text = try spelling.spell(sentence.rows.flat_map(row => row.cells.map(cell => cell.part)))
  var block = svg.paragraph(text, :spelling, 0, line_width(width))
  block.height += gap_below_spelling
  block
}

pub fn strips_of(
  sentence: Spaced,
  sentence_number: Int,
  spelled: Block?,
  glossary: Glossary,
) -> List<Strip> {
  claim result.size == sentence.rows.size
  claim every at in 0..result.size {
    result[at].sentence_number == sentence_number and result[at].row_index == at
  }

  // A spelling goes with the first row alone, and has no say in how any row is drawn.
  claim every at in 0..result.size {
    identical(result[at].spelling, if at == 0 { spelled } else { none })
      and identical(
        result[at].block,
        drawing.draw_row(sentence.rows[at], strands.by_row(sentence)[at]),
      )
  }

  var strips = List<Strip>()
  for index, row_strands in strands.by_row(sentence) {
    row = sentence.rows[index]
    strips.push(Strip {
      spelling: if index == 0 { spelled } else { none },
      block: drawing.draw_row(row, row_strands),
      sentence_number,
      row_index: index,
      abbreviations: row.cells.flat_map(cell => match cell.part.gloss {
        :text(gloss) => glossary.used_in(gloss)
        :blank(_) => []
      }),
      has_markers: row_strands.any(strand => not strand.marker.is_empty()),
    })
  }

  strips
}
