// Chooses where a sentence and its translation break into corresponding lines. This module sees
// only positions and links, and no text.
part proofs/breaks

// Joins a word part to a word of the translation, each by its position in the sentence.
pub data Link { part: Size, word: Size }

pub spec fn are_within(links: [Link], part_count: Int, word_count: Int) -> Bool {
  every link in links { link.part < part_count and link.word < word_count }
}

// The room that a part or a word would take if its whole tier were set on one endless line.
pub data Span { left: Size, right: Size }

pub spec fn width_of(span: Span) -> Int { span.right - span.left }

// The spans run from left to right, with some room between each and the next.
pub spec fn are_apart(spans: [Span]) -> Bool {
  every span in spans { span.left <= span.right } and every later in 0..spans.size {
    every earlier in 0..later { spans[earlier].right < spans[later].left }
  }
}

// A sentence as the line breaker sees it.
pub data Shape {
  parts: List<Span>,
  words: List<Span>,
  links: List<Link>,
  suffixes: Set<Size>,  // The parts that continue a Quechua word.
  line_width: Size,
}

// A place in both languages at once, as the number of parts and of words that come before it.
pub data Break { part: Size, word: Size }

// Holds all that lies between two breaks. Either language may be absent from it.
pub data Line { start: Break, end: Break }

pub fn Line.has_part(self, index: Int) -> Bool { @start.part <= index < @end.part }
pub fn Line.has_word(self, index: Int) -> Bool { @start.word <= index < @end.word }

// The items from `start` up to `end` all lie within the margin when they're set on one line.
pub spec fn run_fits(spans: [Span], start: Int, end: Int, line_width: Int) -> Bool {
  0 <= start <= end <= spans.size
    and every at in start..end { spans[at].right - spans[start].left <= line_width }
}

pub spec fn line_fits(shape: Shape, start: Break, end: Break) -> Bool {
  run_fits(shape.parts, start.part, end.part, shape.line_width)
    and run_fits(shape.words, start.word, end.word, shape.line_width)
}

// The lines all fit, and lead from `start` to `end` with nothing skipped, repeated or reordered.
pub spec fn leads(shape: Shape, lines: [Line], start: Break, end: Break) -> Bool {
  if lines.size == 0 { return start == end }
  lines[0].start == start
    and lines[lines.size - 1].end == end
    and every at in 1..lines.size { lines[at].start == lines[at - 1].end }
    and every line in lines { line_fits(shape, line.start, line.end) }
}

pub spec fn items_fit(shape: Shape) -> Bool {
  every span in shape.parts { width_of(span) <= shape.line_width }
    and every span in shape.words { width_of(span) <= shape.line_width }
}

pub fn Shape.finish(self) -> Break { Break { part: @parts.size, word: @words.size } }

pub spec fn is_layout(shape: Shape, lines: [Line]) -> Bool {
  leads(shape, lines, Break { part: 0, word: 0 }, shape.finish())
}

// How good some lines are. The fields are in order of importance.
data Score { lines: Int = 0, kept_links: Int = 0, split_words: Int = 0, raggedness: Int = 0 }

fn Score.beats(self, other: Score) -> Bool {
  if @lines != other.lines { return @lines < other.lines }
  if @kept_links != other.kept_links { return @kept_links > other.kept_links }
  if @split_words != other.split_words { return @split_words < other.split_words }
  @raggedness < other.raggedness
}

// The best way to set the rest of a sentence from some break: its score, and its next break.
data Plan { score: Score, next: Break }

// Returns the end of the longest run of items that starts at `start` and fits on a line.
fn reach(spans: [Span], start: Size, line_width: Size) -> Size {
  require start <= spans.size
  claim run_fits(spans, start, result, line_width)
  claim every end: Size {
    if run_fits(spans, start, end, line_width) { end <= result }
  }

  var end = start
  while end < spans.size and spans[end].right - spans[start].left <= line_width { end += 1 }

  end
}

// Squaring the unused width makes evenly filled lines score best.
fn raggedness(spans: [Span], start: Size, end: Size, line_width: Size) -> Int {
  used = if start == end { 0 } else { spans[end - 1].right - spans[start].left }
  (line_width - used) * (line_width - used)
}

// Returns a table whose entry [p][w] counts the links between the first p parts and the first w
// words, so that four entries give the number of links within any line.
fn count_links(shape: Shape) -> List<List<Size>> {
  claim are_counts(shape, result)

  var counts: List<List<Size>> = [List.filled(shape.words.size + 1, 0)]
  for index in 0..shape.parts.size {
    invariant counts.size == index + 1
    invariant every at in 0..counts.size { is_count_row(shape, counts[at], at) }

    own = shape.links.filter(link => link.part == index)
    var row = List<Size>()
    for word in 0..shape.words.size + 1 {
      invariant row.size == word
      invariant every at in 0..word { row[at] == links_before(shape.links, index + 1, at) }

      proof one_more_part(shape.links, index, word)
      row.push(counts[index][word] + own.count(link => link.word < word))
    }

    counts.push(row)
  }

  counts
}

fn links_within(counts: [List<Size>], line: Line) -> Int {
  Line { start, end } = line
  counts[end.part][end.word]
    - counts[start.part][end.word]
    - counts[end.part][start.word]
    + counts[start.part][start.word]
}

// Tries every line that can begin at `start`, given the plans for all later breaks.
fn best_plan(shape: Shape, counts: [List<Size>], plans: [List<Plan>], start: Break) -> Plan {
  proved require are_counts(shape, counts)
  claim is_best(shape, plans, start, result)

  last_part = reach(shape.parts, start.part, shape.line_width)
  last_word = reach(shape.words, start.word, shape.line_width)
  var best: Plan? = none, begins_word = false
  for end_part in start.part..last_part + 1 {
    // A split word counts only on the line where it begins, however many breaks fall inside it.
    if end_part > start.part and not shape.suffixes.has(end_part - 1) { begins_word = true }
    splits_word = begins_word and shape.suffixes.has(end_part)
    ragged_parts = raggedness(shape.parts, start.part, end_part, shape.line_width)
    for end_word in start.word..last_word + 1 {
      invariant is_best_so_far(shape, plans, start, best, end_part, end_word)

      end = Break { part: end_part, word: end_word }
      if end == start { continue }
      rest = plans[end_part][end_word].score
      ragged_words = raggedness(shape.words, start.word, end_word, shape.line_width)
      score = Score {
        lines: rest.lines + 1,
        kept_links: rest.kept_links + links_within(counts, Line { start, end }),
        split_words: rest.split_words + Int(splits_word),
        raggedness: rest.raggedness + ragged_parts + ragged_words,
      }

      proof four_corners(shape.links, start, end)

      // An exact tie goes to the later candidate, which fills the earlier line.
      if best is some(so_far) and so_far.score.beats(score) { continue }
      best = Plan { score, next: end }
    }
  }

  best else panic("every part and every word fits on a line by itself")
}

// Returns the best plan from each break, indexed by its part and then its word.
fn all_plans(shape: Shape) -> List<List<Plan>> {
  claim all_settled(shape, result)

  counts = count_links(shape)
  finish = shape.finish()
  nothing_left = Plan { score: Score {}, next: finish }
  var plans = List.filled(finish.part + 1, List.filled(finish.word + 1, nothing_left))
  for start_part in reverse 0..finish.part + 1 {
    for start_word in reverse 0..finish.word + 1 {
      // Working backward, every break that a line could end at already has its best plan.
      invariant settled_from(shape, plans, start_part, start_word)

      start = Break { part: start_part, word: start_word }
      if start != finish {
        plan = best_plan(shape, counts, plans, start)
        spec before = plans
        plans[start_part][start_word] = plan
        proof settles_one(shape, before, plans, start, plan)
      }
    }
  }

  plans
}

// Returns the fewest lines that hold the sentence, and of those the ones that cut the fewest links.
// A tie goes to the lines that split the fewest Quechua words, and then to the most even ones.
pub fn choose_lines(shape: Shape) -> List<Line> {
  require shape.parts.all(span => span.right - span.left <= shape.line_width)
  require shape.words.all(span => span.right - span.left <= shape.line_width)
  proved require items_fit(shape)
  claim is_layout(shape, result)
  claim every rival: List<Line> {
    if is_layout(shape, rival) {
      result.size < rival.size
        or (result.size == rival.size
          and count_cut(shape.links, result) <= count_cut(shape.links, rival))
    }
  }

  plans = all_plans(shape)
  finish = shape.finish()
  beginning = Break { part: 0, word: 0 }
  spec whole = score_at(plans, beginning)
  var lines = List<Line>(), start = beginning
  while start != finish {
    invariant leads(shape, lines, beginning, start)
    invariant whole.lines == lines.size + score_at(plans, start).lines
    invariant whole.kept_links == links_kept(shape.links, lines) + score_at(plans, start).kept_links

    // The plan here is the best one, so its first line fits and leads on.
    prove is_settled(shape, plans, start)
    end = plans[start.part][start.word].next
    lines.push(Line { start, end })
    start = end
  }

  proof cut_or_kept(shape, lines)
  prove every rival: List<Line> {
    if is_layout(shape, rival) {
      is_no_worse(whole, rival.size, shape.links.size - count_cut(shape.links, rival))
    }
  } by {
    no_rival_is_better(shape, plans, beginning, rival)
  }

  lines
}

// Counts the links whose two ends aren't on the same line.
pub fn count_cut(links: [Link], lines: [Line]) -> Size {
  links.count(link => not lines.any(line => line.has_part(link.part) and line.has_word(link.word)))
}
