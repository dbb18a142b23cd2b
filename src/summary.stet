// Sums up the pages that were saved.
import ./breaks
import ./lesson { Lesson }
import ./spacing { Row, Spaced }

fn count_blanks(row: Row) -> Int {
  row.cells.count(cell => cell.part.form is :blank(_))
    + row.cells.count(cell => cell.part.gloss is :blank(_))
    + row.words.count(word => word.item is :blank(_))
}

pub fn describe(source: Lesson, sentences: [Spaced], page_count: Int) -> Text {
  var cut = 0
  for index, sentence in source.sentences {
    cut += breaks.count_cut(sentence.links, sentences[index].rows.map(row => row.line))
  }

  links = source.sentences.sum(sentence => sentence.links.size).with_noun("link", "links")
  lines = sentences.sum(sentence => sentence.rows.size).with_noun("line", "lines")
  blank_count = sentences.sum(sentence => sentence.rows.sum(row => count_blanks(row)))
  blanks = if blank_count > 0 { " and {blank_count.with_noun("blank", "blanks")}" } else { "" }
  saved = page_count.with_noun("page", "pages")
  "Saved {saved} with {lines}{blanks}. Breaks cut {cut.with_commas()} of {links}."
}
