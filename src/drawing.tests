// These tests look at the rows of finished pages.
import sim
import ./pictures { Area, Kind, Mark, Picture, Point }
import ./practice { Hiding }
import ./samples { Count, Sample, all_cut, any_pages, any_sample, page_of }

fn any_rows(part_count: Count) -> List<Picture> {
  any_pages([part_count]).flat_map(page => page.rows())
}

fn Picture.all_of(self, kinds: [Kind]) -> List<Mark> { @marks.filter(mark => kinds.has(mark.kind)) }

fn are_above(upper: [Mark], lower: [Mark]) -> Bool {
  upper.all(one => lower.all(other => one.area.bottom <= other.area.top))
}

test "from top to bottom, a row has its parts, glosses, links, bars and words" (part_count: Count) {
  layers: List<List<Kind>> = [
    [:form],
    [:gloss],
    [:trunk, :branch, :stub, :disc],
    [:bar],
    [:translation],
  ]
  for row in any_rows(part_count) {
    for index, upper in layers {
      for lower in layers[index + 1..] { expect are_above(row.all_of(upper), row.all_of(lower)) }
    }

    expect are_above(row.only(:cell), row.all_of(layers[2..].flat_map(kinds => copy kinds)))
  }
}

test "each tier of a row stands on one baseline" (part_count: Count) {
  for row in any_rows(part_count) {
    for tier in [Kind.form, :gloss, :translation] {
      expect row.only(tier).all(label => label.start().y == row.only(tier)[0].start().y)
    }
  }
}

test "a link bends only where it's clear of the markers" (part_count: Count) {
  for row in any_rows(part_count) {
    for disc in row.only(:disc) {
      for path in row.all_of([:trunk, :branch]) {
        curve = path.points.last_items(4)
        expect curve.all(point => point.y <= disc.area.top)
          or curve.all(point => point.y >= disc.area.bottom)
      }
    }
  }
}

test "each marker is a letter on a disc at the end of a stub" (part_count: Count) {
  for row in any_rows(part_count) {
    expect row.only(:stub).map(stub => stub.end())
      == row.only(:disc).map(disc => disc.area.center())
    expect row.only(:marker).size == row.only(:disc).size
  }
}

// Returns the red, green and blue of a color such as "#1f66b3", each from 0 to 1.
fn channels(color: Str) -> List<F64> {
  digits = if color == "white" { "ffffff" } else { color.trim_prefix("#") }
  [0, 2, 4].map(
    at => F64(digits[at..at + 2].parse_digits(16) else panic("{color} isn't a color")) / 255.0
  )
}

fn is_gray(color: Str) -> Bool {
  levels = channels(color).sorted_by(level => level)
  levels[2] - levels[0] < 0.1
}

fn Sample.words_of(self, part_index: Int) -> Set<Int> {
  Set.of(@links.filter(link => link.0 == part_index).map(link => link.1))
}

// A sample has at most ten links, so no color has to repeat.
test "a part is gray if it has no link, and otherwise shares its color with just its bundle" (
  part_count: Count,
  word_count: Count,
) {
  sample = any_sample(part_count, word_count)
  colors = page_of(sample.source(), 300 + Sim.below(500)).only(:cell).map(cell => cell.color)
  expect colors.size == part_count
  for index, color in colors {
    expect is_gray(color) == sample.words_of(index).is_empty()
    for other in 0..index {
      expect (color == colors[other]) == (sample.words_of(index) == sample.words_of(other))
    }
  }
}

// A path begins on a cell or a bar. A branch ends on a trunk, and a stub on a disc.
fn touches(path: Mark, mark: Mark) -> Bool {
  Point { x, y } = path.start()
  match mark.kind {
    :trunk => path.kind == :branch and [mark.start(), mark.end()].has(path.end())
    :disc => path.kind == :stub and path.end() == mark.area.center()
    else => mark.area.holds(Area { left: x, top: y, right: x, bottom: y })
  }
}

test "a bundle's lines, markers and bars have the color of its parts, on every row" (
  part_count: Count,
  word_count: Count,
) {
  sample = any_sample(part_count, word_count)
  hiding: Hiding? = each(none, samples.any_hiding())
  page = samples.filled_page_of(sample.source(), 300 + Sim.below(500), hiding)
  cells = page.only(:cell)

  // Each part has its own color, and each word has the colors of the parts that it's linked to.
  var colors = Map<Text, Set<Text>>()
  for (part_index, word_index) in sample.links {
    for name in [sample.forms[part_index], sample.words[word_index]] {
      colors.get_or_insert(name, Set()).add(cells[part_index].color)
    }
  }

  var seen = Map<Text, Set<Text>>()
  for row in page.rows() {
    for path in row.all_of([:branch, :stub]) {
      seen.get_or_insert(row.origin(path), Set()).add(path.color)
      touched = row.all_of([:cell, :bar, :trunk, :disc]).filter(mark => touches(path, mark))
      expect touched.size == 2 and touched.all(mark => mark.color == path.color)
    }

    expect row.only(:bar).all(bar => row.all_of([:branch, :stub]).any(path => touches(path, bar)))
  }

  expect seen == colors
}

test "colors repeat after ten bundles" {
  colors = page_of(all_cut(12), 300).only(:cell).map(cell => cell.color)
  expect Set.of(colors[..10]).size == 10 and colors[10..] == colors[..2]
  expect colors.all(color => not is_gray(color))
}

// This is WCAG's relative luminance, of a color that's laid on white paper.
fn luminance(mark: Mark) -> F64 {
  linear = channels(mark.color).map(level => {
    shown = 1.0 - mark.opacity * (1.0 - level)
    if shown <= 0.04045 { shown / 12.92 } else { ((shown + 0.055) / 1.055).pow(2.4) }
  })

  0.2126 * linear[0] + 0.7152 * linear[1] + 0.0722 * linear[2]
}

// WCAG asks for a contrast of 4.5 in small text.
fn is_legible(label: Mark, page: Picture) -> Bool {
  behind =
    page.marks.first_where(mark => mark.kind is :cell | :disc and mark.area.holds(label.area))
  ink = luminance(label) + 0.05
  ground = (behind.map(mark => luminance(mark)) else 1.0) + 0.05
  max(ink, ground) / min(ink, ground) >= 4.5
}

test "every text can be read against what's behind it" (part_count: Count) {
  for page in any_pages([part_count]) {
    expect page.marks.all(mark => mark.text.is_empty() or is_legible(mark, page))
  }
}

test "a marker can be read on every color, even if it's as wide as bm" {
  page = page_of(all_cut(66), 300)
  expect page.texts(:marker).has("bm")
  expect Set.of(page.only(:disc).map(disc => disc.color)).size == 10
  expect page.only(:marker).all(marker => is_legible(marker, page))
}
