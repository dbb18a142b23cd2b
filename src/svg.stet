// The pieces of SVG that the rest of the program draws with.
import markup
import unicode/wrapping
import ./font { Style }

pub const ink = "#22252a"
pub const faint_ink = "#666c75"

// A strip of a page, drawn with its top at 0.
pub data Block { height: Int, shapes: List<Html> = [] }

// Adds `below` under all that the block has so far.
pub fn Block.append(edit self, below: Block) {
  @shapes.push("<g transform='translate(0 {@height})'>\n{below.shapes}</g>\n")
  @height += below.height
}

pub type Anchor = start | middle | end

// Where and how to write a text. `y` is its baseline.
pub data Pen { style: Style, x: Int, y: Int, anchor: Anchor = :start, color: Text = ink }

// Writes a text at exactly its measured width, or squeezes it if that's more than `max_width`.
pub fn Pen.write(self, text: Str, max_width: Int = Int.max_value()) -> Html {
  length = min(@style.exact_width(text), F64(max_width)).to_fixed(1)
  weight = if @style.is_bold { "bold" } else { "normal" }
  """
    <text class='{@style.name}' x='{@x}' y='{@y}' text-anchor='{@anchor.name}' textLength='{length}' lengthAdjust='spacingAndGlyphs' font-size='{@style.pixels}' font-weight='{weight}' fill='{@color}'>{text}</text>

    """
}

// Wraps a text into lines that begin at `left`.
pub fn paragraph(text: Str, style: Style, left: Int, width: Int) -> Block {
  var block = Block { height: 0 }
  for line in wrapping.at_spaces(text, F64(width), word => style.exact_width(word)) {
    block.shapes.push(Pen { style, x: left, y: block.height + style.pixels }.write(line, width))
    block.height += style.pixels * 4 / 3
  }

  block
}

pub fn rule(y: Int, width: Int) -> Html {
  "<rect y='{y}' width='{width}' height='1' fill='#d5d8dd'/>\n"
}

// Returns a whole SVG file, which is as tall as `content`. Its x of 0 is `margin` from the edge.
pub fn document(content: Block, width: Int, margin: Int) -> Text {
  height = content.height
  page: Html = """
    <svg xmlns='http://www.w3.org/2000/svg' width='{width}' height='{height}' viewBox='0 0 {width} {height}' font-family='{font.family}'>
    <rect width='100%' height='100%' fill='white'/>
    <g transform='translate({margin} 0)'>
    {content.shapes}</g>
    </svg>

    """
  page.xml()
}
