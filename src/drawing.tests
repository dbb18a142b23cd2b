// These tests look at the rows of finished pages.
import ./pictures { Kind, Mark, Picture }
import ./samples { Count, any_pages }

fn any_rows(part_count: Count) -> List<Picture> {
  any_pages([part_count]).flat_map(page => page.rows())
}

fn Picture.all_of(self, kinds: [Kind]) -> List<Mark> { @marks.filter(mark => kinds.has(mark.kind)) }

fn are_above(upper: [Mark], lower: [Mark]) -> Bool {
  upper.all(one => lower.all(other => one.area.bottom <= other.area.top))
}

test "from top to bottom, a row has its parts, glosses, links, bars and words" (part_count: Count) {
  layers: List<List<Kind>> = [
    [:form],
    [:gloss],
    [:trunk, :branch, :stub, :disc],
    [:bar],
    [:translation],
  ]
  for row in any_rows(part_count) {
    for index, upper in layers {
      for lower in layers[index + 1..] { expect are_above(row.all_of(upper), row.all_of(lower)) }
    }

    expect are_above(row.only(:cell), row.all_of(layers[2..].flat_map(kinds => copy kinds)))
  }
}

test "each tier of a row stands on one baseline" (part_count: Count) {
  for row in any_rows(part_count) {
    for tier in [Kind.form, :gloss, :translation] {
      expect row.only(tier).all(label => label.start().y == row.only(tier)[0].start().y)
    }
  }
}

test "a link bends only where it's clear of the markers" (part_count: Count) {
  for row in any_rows(part_count) {
    for disc in row.only(:disc) {
      for path in row.all_of([:trunk, :branch]) {
        curve = path.points.last_items(4)
        expect curve.all(point => point.y <= disc.area.top)
          or curve.all(point => point.y >= disc.area.bottom)
      }
    }
  }
}

test "each marker is a letter on a disc at the end of a stub" (part_count: Count) {
  for row in any_rows(part_count) {
    expect row.only(:stub).map(stub => stub.end())
      == row.only(:disc).map(disc => disc.area.center())
    expect row.only(:marker).size == row.only(:disc).size
  }
}
