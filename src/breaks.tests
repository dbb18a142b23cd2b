import sim

fn spans_of(widths: [Int]) -> List<Span> {
  var spans = List<Span>(), left = 0
  for width in widths {
    spans.push(Span { left, right: left + width })
    left += width + 1
  }

  spans
}

// Builds a shape whose lines are 10 wide, with a gap of 1 between items.
fn shape_of(parts: [Int], words: [Int], links: [(Int, Int)], suffixes: [Size] = []) -> Shape {
  Shape {
    parts: spans_of(parts),
    words: spans_of(words),
    links: links.map(pair => Link { part: pair.0, word: pair.1 }),
    suffixes: Set.of(suffixes),
    line_width: 10,
  }
}

fn ends(shape: Shape) -> List<(Int, Int)> {
  choose_lines(shape).map(line => (Int(line.end.part), Int(line.end.word)))
}

test "a sentence that fits exactly takes one line, and one that's a little wider takes two" {
  expect ends(shape_of([4, 5], [10], [])) == [(2, 1)]
  expect ends(shape_of([5, 5], [10], [])).size == 2
}

test "a line is left short to keep links whole" {
  expect ends(shape_of([4, 4, 4], [4, 4, 4], [(0, 0), (1, 2), (2, 1)])) == [(1, 1), (3, 3)]
  expect ends(shape_of([4, 4, 4], [4, 4, 4], [(0, 1), (1, 0), (2, 2)])) == [(2, 2), (3, 3)]
}

test "no line is added to save a link" {
  shape = shape_of([4, 4, 4, 4], [4, 4, 4, 4], [(0, 0), (1, 2), (2, 1), (3, 3)])
  expect ends(shape) == [(2, 2), (4, 4)]
  expect count_cut(shape.links, choose_lines(shape)) == 2
}

test "a short translation goes on the line that it's linked to" {
  expect ends(shape_of([9, 9, 9], [3], [(1, 0)])) == [(1, 0), (2, 1), (3, 1)]
}

test "a Quechua word is split to save a link, but not for looks" {
  expect ends(shape_of([2, 2, 2, 4], [6, 6], [], suffixes: [1, 2])) == [(3, 1), (4, 2)]
  expect ends(shape_of([2, 2, 2, 4], [6, 6], [(2, 1)], suffixes: [1, 2])) == [(2, 1), (4, 2)]
}

test "an empty sentence has no lines" { expect ends(shape_of([], [], [])).is_empty() }

// The model deals each tier's items out to numbered lines, in every way that keeps their order.
fn deals(items: Int, lines: Int) -> List<List<Int>> {
  if items == 0 { return [[]] }
  var all = List<List<Int>>()
  for deal in deals(items - 1, lines) {
    for line in (deal.last() else 0)..lines { all.push(deal + [line]) }
  }

  all
}

fn unused_widths(widths: [Int], deal: [Int], lines: Int) -> List<Int> {
  var used = List.filled(lines, 0)
  for index, line in deal { used[line] += widths[index] + Int(used[line] > 0) }
  used.map(width => 10 - width)
}

// A sentence for the model to set, with only a width for each part and word.
data Puzzle { parts: List<Int>, words: List<Int>, links: List<(Int, Int)>, suffixes: List<Size> }

// Returns the positions of each word's parts.
fn Puzzle.quechua_words(self) -> List<List<Int>> {
  var words = List<List<Int>>()
  for index in 0..@parts.size {
    if @suffixes.has(index) { words[words.size - 1].push(index) } else { words.push([index]) }
  }

  words
}

// Returns the lines, cut links, split words and raggedness, or none if a line is too wide.
fn Puzzle.judge(self, lines: Int, part_lines: [Int], word_lines: [Int]) -> List<Int>? {
  unused = unused_widths(@parts, part_lines, lines) + unused_widths(@words, word_lines, lines)
  if unused.any(width => width < 0) { return none }
  cut = @links.count(link => part_lines[link.0] != word_lines[link.1])
  split =
    @quechua_words().count(word => word.any(index => part_lines[index] != part_lines[word[0]]))
  verdict: List<Int> = [lines, cut, split, unused.sum(width => width * width)]
  verdict
}

fn Puzzle.best_verdict(self) -> List<Int> {
  var verdicts = List<List<Int>>(), lines = 0
  while verdicts.is_empty() {
    lines += 1
    for part_lines in deals(@parts.size, lines) {
      if unused_widths(@parts, part_lines, lines).any(width => width < 0) { continue }
      for word_lines in deals(@words.size, lines) {
        if @judge(lines, part_lines, word_lines) is some(verdict) { verdicts.push(verdict) }
      }
    }
  }

  verdicts.sorted()[0]
}

fn Puzzle.expect_best_lines(self) {
  lines = choose_lines(shape_of(@parts, @words, @links, @suffixes))
  var part_lines = List<Int>(), word_lines = List<Int>()
  for number, line in lines {
    expect line.start == Break { part: part_lines.size, word: word_lines.size }
    part_lines.grow_to(line.end.part, number)
    word_lines.grow_to(line.end.word, number)
  }

  expect part_lines.size == @parts.size and word_lines.size == @words.size
  expect @judge(lines.size, part_lines, word_lines) == @best_verdict()
}

type FewItems = Int where 1 <= it <= 6

test "no way of dealing out the items is better" (part_count: FewItems, word_count: FewItems) {
  var puzzle = Puzzle {
    parts: List.filled_by(part_count, _ => 1 + Sim.below(7)),
    words: List.filled_by(word_count, _ => 1 + Sim.below(7)),
    links: List.filled_by(Sim.below(10), _ => (Sim.below(part_count), Sim.below(word_count))),
    suffixes: [],
  }

  for index in 1..part_count {
    if Sim.below(2) == 0 { puzzle.suffixes.push(index) }
  }

  puzzle.expect_best_lines()
}

// Here the Quechua often takes three lines or more, so there are many ties, and a word can be
// broken twice.
test "no way of dealing out two long words is better" (first_size: FewItems) {
  part_count = first_size + 2 + Sim.below(2)
  var puzzle = Puzzle {
    parts: List.filled_by(part_count, _ => 2 + Sim.below(4)),
    words: [1 + Sim.below(7)],
    links: List.filled_by(Sim.below(3), _ => (Sim.below(part_count), 0)),
    suffixes: [],
  }

  for index in 1..part_count {
    if index != first_size { puzzle.suffixes.push(index) }
  }

  puzzle.expect_best_lines()
}
