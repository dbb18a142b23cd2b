// Deals a lesson's rows out onto pages.
import ./abbreviations { Glossary }
import ./lesson { Lesson }
import ./page_drawing { Page, title_block }
import ./papers { Paper }
import ./spacing { Spaced }
import ./strips { Strip, spelling_block, strips_of }

// More rows may also mean a longer key, so this measures the whole page that they'd make.
fn has_room(page: Page, more: [Strip], paper: Paper, glossary: Glossary) -> Bool {
  height = paper.height else return true
  Page { title: page.title, strips: page.strips + more }.height(paper.width, glossary) <= height
}

// Lists each sentence's number with each of its rows' indexes.
spec fn places(sentences: [Spaced]) -> [(Int, Int)] {
  last = sentences.last() else return []
  places(sentences[..sentences.size - 1])
    + range_list(0, last.rows.size).map(index => (sentences.size, index))
}

spec fn all_strips(pages: [Page]) -> [Strip] { pages.flat_map(page => page.strips) }

// A sentence begins a new page if that keeps it whole. Every page gets at least one row.
fn fill_pages(
  source: Lesson,
  sentences: [Spaced],
  paper: Paper,
  with_spelling: Bool,
) -> List<Page> {
  // Every row is on one page, in order.
  claim all_strips(result).map(strip => (strip.sentence_number, strip.row_index))
    == places(sentences)
  claim result.size >= 1
  claim if paper.height is none { result.size == 1 }

  var pages = List<Page>(), page = Page { title: title_block(source.title, paper.width) }
  for index, sentence in sentences {
    invariant (all_strips(pages) + page.strips).map(
      strip => (strip.sentence_number, strip.row_index)
    ) == places(sentences[..index])
    invariant if paper.height is none { pages.size == 0 }

    spelled = if with_spelling { spelling_block(sentence, paper.width) } else { none }
    strips = strips_of(sentence, index + 1, spelled, source.glossary)
    var stays_whole = has_room(page, strips, paper, source.glossary)
    if not stays_whole
        and not page.strips.is_empty()
        and has_room(Page {}, strips, paper, source.glossary) {
      pages.push(replace(edit page, Page {}))
      stays_whole = true
    }

    spec before = all_strips(pages) + page.strips
    for at, strip in strips {
      invariant identical(all_strips(pages) + page.strips, before + strips[..at])

      // A whole sentence isn't measured again row by row, since its key may be taller with only
      // some of its names: they fall into other columns.
      if not stays_whole
          and not page.strips.is_empty()
          and not has_room(page, [strip], paper, source.glossary) {
        pages.push(replace(edit page, Page {}))
      }

      page.strips.push(strip)
    }
  }

  pages + [page]
}

// Returns the SVG of each page.
pub fn draw(
  source: Lesson,
  sentences: [Spaced],
  paper: Paper,
  with_spelling: Bool = false,
) -> List<Text> {
  // The command prints only the first page, so there mustn't be another.
  claim if paper.height is none { result.size == 1 }

  pages = fill_pages(source, sentences, paper, with_spelling)
  List.filled_by(pages.size, at => pages[at].draw(paper, source.glossary, at + 1, pages.size))
}
