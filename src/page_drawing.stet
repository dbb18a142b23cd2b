// Draws one page: its title, its strips with their numbering, and its own key.
import markup
import ./abbreviations { Glossary }
import ./drawing
import ./font { Style }
import ./key
import ./papers { Paper, Pixels, gutter, line_width, margin }
import ./strips { Strip }
import ./svg { Block, Pen }

const gap_between_rows = 26
const gap_between_sentences = 40

pub data Page { title: Block = Block { height: 0 }, strips: List<Strip> = [] }

pub fn title_block(title: Text?, width: Pixels) -> Block {
  text = title else return Block { height: 0 }
  var block = svg.paragraph(text, :title, -gutter, width - 2 * margin)
  block.height += gap_between_rows
  block
}

fn gutter_note(text: Str, y: Int) -> Html {
  Pen { style: :note, x: -10, y, anchor: :end, color: svg.faint_ink }.write(text)
}

fn Page.body(self, width: Pixels) -> Block {
  var body = Block { height: margin }
  body.append(@title)
  for index, strip in @strips {
    if index > 0 and strip.begins_sentence() {
      body.shapes.push(svg.rule(body.height + gap_between_sentences / 2, line_width(width)))
      body.height += gap_between_sentences
    } else if index > 0 {
      body.height += gap_between_rows
    }

    if index == 0 or strip.begins_sentence() {
      // The number is level with the spelling or the parts, and "cont." with the glosses. Neither
      // follows a tier down when it's lowered for a blank.
      baseline = if strip.spelling is none { drawing.form_baseline } else { Style.spelling.pixels }
      body.shapes.push(gutter_note("({strip.sentence_number})", body.height + baseline))
      if not strip.begins_sentence() {
        body.shapes.push(gutter_note("cont.", body.height + drawing.gloss_baseline))
      }
    }

    if strip.spelling is some(spelled) { body.append(spelled) }
    body.append(strip.block)
  }

  body
}

fn Page.foot(self, width: Pixels, glossary: Glossary) -> Block {
  names = Set.of(@strips.flat_map(strip => copy strip.abbreviations))
  var foot = key.draw(names, glossary, line_width(width))
  if @strips.any(strip => strip.has_markers) {
    legend = "Within a sentence, matching letters mark a link that crosses a line break."
    foot.height += 12
    foot.append(svg.paragraph(legend, :note, 0, line_width(width)))
  }

  foot.height += margin
  foot
}

// Returns the least height that holds all of the page.
pub fn Page.height(self, width: Pixels, glossary: Glossary) -> Int {
  @body(width).height + @foot(width, glossary).height
}

// Returns the SVG of page `number` out of `count`. Paper that's too short for it is made taller.
pub fn Page.draw(self, paper: Paper, glossary: Glossary, number: Int, count: Int) -> Text {
  var sheet = @body(paper.width)
  foot = @foot(paper.width, glossary)
  if paper.height is some(height) { sheet.height = max(sheet.height, height - foot.height) }
  sheet.append(foot)
  if count > 1 {
    x = line_width(paper.width)
    pen = Pen { style: :note, x, y: sheet.height - 18, anchor: :end, color: svg.faint_ink }
    sheet.shapes.push(pen.write("Page {number} of {count}"))
  }

  svg.document(sheet, paper.width, margin + gutter)
}
