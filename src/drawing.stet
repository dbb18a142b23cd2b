// Draws one row of a sentence: its parts, their glosses, its words and the links between them.
import markup
import ./breaks { Span }
import ./items
import ./spacing { Cell, Row, middle }
import ./strands { End, Strand }
import ./svg { Block, Pen }

const marker_radius = 8
const marker_height = 20
const fan_height = 14

// These are measured from the top of a row that has no blank.
pub const form_baseline = 19
pub const gloss_baseline = form_baseline + gloss_drop
const gloss_drop = 17

// Each is dark enough to carry a marker's white letter.
const palette: List<Text> = [
  "#1f66b3", "#c8500f", "#1d8049", "#8a45b5", "#c42b5a", "#0b7f8c", "#8f6b00", "#4a4fc4", "#7d4a35",
  "#5d7a12",
]

fn color_of(strand: Strand) -> Str { palette[strand.bundle_index % palette.size] }

// The baselines of the parts and glosses are measured from the top of the cells, and that of the
// words from the top of their bars.
data Baselines { form: Int, gloss: Int, word: Int }

// A tier that has a blank stands lower, to leave 26 clear pixels for handwriting.
fn Baselines.new(row: Row) -> Baselines {
  form = if row.cells.any(cell => cell.part.form is :blank(_)) { 26 } else { form_baseline }
  gloss = form + if row.cells.any(cell => cell.part.gloss is :blank(_)) { 30 } else { gloss_drop }
  word = if row.words.any(word => word.item is :blank(_)) { 28 } else { 18 }
  Baselines { form, gloss, word }
}

fn Baselines.cell_height(self) -> Int { @gloss + 8 }
fn Baselines.word_height(self) -> Int { @word + 4 }

// The heights at which a bundle's line changes course, on the side of its parts or of its words.
// It runs straight from the edge past any markers, so that it can't cross another bundle's marker,
// and then fans in to its trunk.
data Side { edge: Int, marker: Int, fan: Int, trunk: Int }

fn room_for_markers(ends: [List<End>]) -> Int {
  if ends.any(group => group.any(end => end.is_cut)) { marker_height } else { 2 }
}

// Returns the distance from a side's edge to its trunks.
fn side_depth(ends: [List<End>]) -> Int {
  room_for_markers(ends) + if ends.any(group => group.size > 1) { fan_height } else { 0 }
}

// `direction` is 1 if the links run down from the edge, and -1 if they run up.
fn Side.new(ends: [List<End>], edge: Int, direction: Int) -> Side {
  Side {
    edge,
    marker: edge + direction * (marker_height - marker_radius),
    fan: edge + direction * room_for_markers(ends),
    trunk: edge + direction * side_depth(ends),
  }
}

// Returns where a strand's trunk meets its parts and its words, or none if it has no link on this
// row. It joins the nearest two ends, so no two trunks begin or end at one point.
fn trunk_of(strand: Strand) -> (Int, Int)? {
  pairs = strand.part_ends.flat_map(top => {
    strand.word_ends.map(bottom => (Int(middle(top.span)), Int(middle(bottom.span))))
  })

  pairs.min_by(pair => (pair.0 - pair.1).abs())
}

// Trunks that travel far get more height, so that they cross at an angle that the eye can follow.
fn trunk_height(row_strands: [Strand]) -> Int {
  runs = row_strands.filter_map(strand => trunk_of(strand)).map(pair => (pair.0 - pair.1).abs())
  longest = runs.max() else return 4
  24 + min(longest / 7, 66)
}

// Continues a path with an S-curve that leaves and arrives vertically. A deeper bend would flatten
// its middle, where most crossings are.
fn curve(from: (Int, Int), to: (Int, Int)) -> Text {
  bend = (to.1 - from.1) / 4
  "C{from.0} {from.1 + bend} {to.0} {to.1 - bend} {to.0} {to.1}"
}

fn draw_branch(end: End, side: Side, trunk_x: Int) -> Html {
  x = middle(end.span)
  path = "M{x} {side.edge} V{side.fan} {curve((x, side.fan), (trunk_x, side.trunk))}"
  "<path class='branch' d='{path}'/>\n"
}

fn draw_lines(strand: Strand, top: Side, bottom: Side) -> List<Html> {
  (top_x, bottom_x) = trunk_of(strand) else return []
  path = "M{top_x} {top.trunk} {curve((top_x, top.trunk), (bottom_x, bottom.trunk))}"
  thickness = if strand.part_ends.size + strand.word_ends.size > 2 { "2.4" } else { "1.4" }
  branches = strand.part_ends.map(end => draw_branch(end, top, top_x))
    + strand.word_ends.map(end => draw_branch(end, bottom, bottom_x))
  [
    """
      <g fill='none' stroke='{color_of(strand)}' stroke-width='1.4' stroke-linecap='round'>
      <path class='trunk' d='{path}' stroke-width='{thickness}'/>
      {branches}</g>

      """,
  ]
}

fn draw_markers(strand: Strand, ends: [End], side: Side) -> List<Html> {
  ends.filter(end => end.is_cut).map(end => {
    x = middle(end.span)
    pen = Pen { style: :marker, x, y: side.marker + 4, anchor: :middle, color: "white" }
    marker: Html = """
      <path class='stub' d='M{x} {side.edge} V{side.marker}' stroke='{color_of(strand)}' stroke-width='1.4'/>
      <circle cx='{x}' cy='{side.marker}' r='{marker_radius}' fill='{color_of(strand)}'/>
      {pen.write(strand.marker, 2 * marker_radius - 3)}
      """
    marker
  })
}

// A bar over a word shows how much of the text the link reaches.
fn draw_bar(span: Span, y: Int, color: Str) -> Html {
  width = span.right - span.left - 2
  "<rect x='{span.left + 1}' y='{y}' width='{width}' height='2' rx='1' fill='{color}'/>\n"
}

// The part and its gloss are centered on the same x.
fn draw_cell(cell: Cell, row_strands: [Strand], baselines: Baselines) -> List<Html> {
  strand = row_strands.first_where(it => it.part_ends.any(end => end.span == cell.span))
  color = if strand is some(linked) { color_of(linked) } else { svg.faint_ink }
  x = middle(cell.span)
  width = cell.span.right - cell.span.left
  [
    "<rect x='{cell.span.left}' width='{width}' height='{baselines.cell_height()}' rx='4' fill='{color}' fill-opacity='0.15'/>\n",
    items.draw(cell.part.form, :form, x, baselines.form),
    items.draw(cell.part.gloss, :gloss, x, baselines.gloss),
  ]
}

pub fn draw_row(row: Row, row_strands: [Strand]) -> Block {
  baselines = Baselines(row)
  word_ends = row_strands.map(strand => strand.word_ends)
  top = Side(
    row_strands.map(strand => strand.part_ends),
    if row.cells.is_empty() { 0 } else { baselines.cell_height() },
    1,
  )

  // The words' side is measured up from its edge, so that edge is its whole depth below the trunks.
  bottom = Side(word_ends, top.trunk + trunk_height(row_strands) + side_depth(word_ends), -1)

  var shapes = row.cells.flat_map(cell => draw_cell(cell, row_strands, baselines))
  for strand in row_strands {
    shapes += draw_lines(strand, top, bottom)
    shapes += strand.word_ends.map(end => draw_bar(end.span, bottom.edge, color_of(strand)))
    shapes += draw_markers(strand, strand.part_ends, top)
      + draw_markers(strand, strand.word_ends, bottom)
  }

  for word in row.words {
    shapes.push(
      items.draw(word.item, :translation, middle(word.span), bottom.edge + baselines.word)
    )
  }

  word_height = if row.words.is_empty() { 0 } else { baselines.word_height() }
  Block { height: bottom.edge + word_height, shapes }
}
