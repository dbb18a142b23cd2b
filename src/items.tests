// These tests look at the blanks of finished pages.
import ./lesson
import ./pictures { Area }
import ./practice { Hiding, Tier }
import ./samples { Count, any_pages, page_of }

test "a blank is 96 pixels long, with 24 clear above it and its number beside it" (
  counts: [Count; 2],
) {
  pages = any_pages(counts)
  expect pages.any(page => not page.only(:blank).is_empty())
  for page in pages {
    numbers = page.only(:blank_number)
    expect numbers.size == page.only(:blank).size
    for index, blank in page.only(:blank) {
      rule = blank.area
      expect rule.right - rule.left == 96.0
      expect numbers[index].start().y == rule.top
      expect 1.0 <= numbers[index].area.left - rule.right <= 4.0

      // Only the tint of the blank's own cell is behind the handwriting.
      above = Area { ..rule, top: rule.top - 24.0, bottom: rule.top }
      crossing = page.marks.filter(mark => mark.area.overlaps(above))
      expect crossing.all(mark => mark.kind == :cell and mark.area.holds(above))
    }
  }
}

test "punctuation is drawn beside its blank, in the style of its tier" {
  source = "quechua: ¿wasi-pi?\ngloss: house-LOC\ntranslation: (home) —"
  page = page_of(source, 794, Hiding { tiers: Tier.all })
  marks = page.rows()[0].marks.filter(mark => mark.kind != :cell)
  expect marks
      .sorted_by(mark => (mark.start().y, mark.area.left))
      .map(mark => if mark.kind == :blank { "_" } else { copy mark.text })
      .join("")
    == "¿_[1]-_[2]?_[3]-_[4](_[5])—"
  expect page.texts(:form) == ["¿", "-", "?"] and page.texts(:gloss) == ["-"]
  expect page.texts(:translation) == ["(", ")", "—"]
}

test "an answer is never too wide, but what's shown can be, and is quoted as it was typed" {
  wide = "W".repeat(20)
  source = "quechua: wasi\ngloss: {wide}\ntranslation: {wide}"
  expect page_of(source, 300, Hiding { tiers: [:gloss, :translation] }).rows().size == 1
  expect page_of(source, 300, Hiding { tiers: [:quechua, :translation] }) fails lesson.Mistakes {
    all: [
      lesson.Mistake { line_number: 1, message: "\"wasi\" needs a page that's 51 pixels wider" },
    ],
  }
}

test "a hidden gloss adds nothing to the key, and nor does a blank's number" {
  source = "quechua: wasi-pi\ngloss: house-LOC\ntranslation: at home"
  expect page_of(source, 794, Hiding { tiers: [:gloss] }).texts(:note) == ["(1)"]
  expect page_of(source, 794, Hiding { tiers: [:quechua] }).texts(:abbreviation) == ["LOC"]
}
