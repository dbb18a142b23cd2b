// Draws the key to a page's abbreviations.
import unicode
import ./abbreviations { Glossary }
import ./font { Style }
import ./svg { Block, Pen }

const min_column_width = 200
const max_name_width = 90
const gap = 8

fn draw_entry(name: Str, glossary: Glossary, left: Int, name_width: Int, width: Int) -> Block {
  meaning = glossary.meaning(name) else "(not defined)"
  var entry = svg.paragraph(meaning, :note, left + name_width + gap, width - name_width - 2 * gap)
  pen = Pen { style: :abbreviation, x: left, y: Style.note.pixels }
  entry.shapes.push(pen.write(name, name_width))
  entry
}

// Returns `name` without its capitals and accents, which don't count in alphabetical order.
fn plain_letters(name: Str) -> Text {
  var letters = ""
  for c in unicode.nfd(unicode.name_key(name)).chars {
    if unicode.category(c) != :nonspacing_mark { letters.push_char(c) }
  }

  letters
}

// Lists `names` in alphabetical order, down each column in turn. With no names, there's no key.
pub fn draw(names: Set<Text>, glossary: Glossary, width: Int) -> Block {
  sorted = names.keys().sorted_by(name => (plain_letters(name), copy name))
  widest = sorted.map(name => Style.abbreviation.width(name)).max() else return Block { height: 0 }
  name_width = min(widest, max_name_width)
  column_count = max(width / min_column_width, 1)
  column_width = width / column_count

  var columns = Block { height: 0 }
  for index, chunk in sorted.chunks(sorted.size.ceil_div(column_count)).list() {
    var column = Block { height: 0 }
    for name in chunk {
      column.append(draw_entry(name, glossary, index * column_width, name_width, column_width))
    }

    columns.shapes += column.shapes
    columns.height = max(columns.height, column.height)
  }

  heading = Pen { style: :note, x: 0, y: 44, color: svg.faint_ink }.write("Abbreviations")
  var block = Block { height: 54, shapes: [svg.rule(26, width), heading] }
  block.append(columns)
  block
}
