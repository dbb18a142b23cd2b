// Why `choose_lines` finds the best lines. Each plan is at least as good as any first line followed
// by the plan at that line's end, so by induction it's at least as good as any lines at all.
part of breaks

spec fn links_before(links: [Link], part_count: Int, word_count: Int) -> Int {
  links.count(link => link.part < part_count and link.word < word_count)
}

spec fn links_between(links: [Link], start: Break, end: Break) -> Int {
  links.count(link => start.part <= link.part < end.part and start.word <= link.word < end.word)
}

spec fn links_kept(links: [Link], lines: [Line]) -> Int {
  lines.sum(line => links_between(links, line.start, line.end))
}

spec fn is_count_row(shape: Shape, row: [Size], part_count: Int) -> Bool {
  row.size == shape.words.size + 1
    and every word in 0..row.size { row[word] == links_before(shape.links, part_count, word) }
}

spec fn are_counts(shape: Shape, counts: [List<Size>]) -> Bool {
  counts.size == shape.parts.size + 1
    and every index in 0..counts.size { is_count_row(shape, counts[index], index) }
}

proof fn one_more_part(links: [Link], index: Int, word: Int) {
  claim links_before(links, index + 1, word)
    == links_before(links, index, word)
      + links.filter(link => link.part == index).count(link => link.word < word)
}

proof fn four_corners(links: [Link], start: Break, end: Break) {
  require start.part <= end.part, start.word <= end.word
  claim links_between(links, start, end)
    == links_before(links, end.part, end.word)
      - links_before(links, start.part, end.word)
      - links_before(links, end.part, start.word)
      + links_before(links, start.part, start.word)
}

spec fn is_no_worse(score: Score, lines: Int, kept_links: Int) -> Bool {
  score.lines < lines or (score.lines == lines and score.kept_links >= kept_links)
}

spec fn has_all_breaks(shape: Shape, plans: [List<Plan>]) -> Bool {
  plans.size == shape.parts.size + 1 and every row in plans { row.size == shape.words.size + 1 }
}

spec fn score_at(plans: [List<Plan>], at: Break) -> Score {
  if at.part < plans.size and at.word < plans[at.part].size {
    plans[at.part][at.word].score
  } else {
    Score {}
  }
}

// The plan's first line fits, and its score is what that line and the next plan add up to.
spec fn is_honest(shape: Shape, plans: [List<Plan>], start: Break, plan: Plan) -> Bool {
  rest = score_at(plans, plan.next)
  plan.next != start
    and line_fits(shape, start, plan.next)
    and plan.score.lines == rest.lines + 1
    and plan.score.kept_links == rest.kept_links + links_between(shape.links, start, plan.next)
}

spec fn matches_line(
  shape: Shape,
  plans: [List<Plan>],
  start: Break,
  end: Break,
  score: Score,
) -> Bool {
  rest = score_at(plans, end)
  is_no_worse(score, rest.lines + 1, rest.kept_links + links_between(shape.links, start, end))
}

spec fn is_best(shape: Shape, plans: [List<Plan>], start: Break, plan: Plan) -> Bool {
  is_honest(shape, plans, start, plan) and every end: Break {
    if end != start and line_fits(shape, start, end) {
      matches_line(shape, plans, start, end, plan.score)
    }
  }
}

// Breaks are visited in this order, or in its reverse.
spec fn comes_before(at: Break, part_index: Int, word_index: Int) -> Bool {
  at.part < part_index or (at.part == part_index and at.word < word_index)
}

// `best` is the best of the first lines that end before the given break.
spec fn is_best_so_far(
  shape: Shape,
  plans: [List<Plan>],
  start: Break,
  best: Plan?,
  part_index: Int,
  word_index: Int,
) -> Bool {
  (if best is some(plan) { is_honest(shape, plans, start, plan) } else { true })
    and every end: Break {
      if end != start
          and line_fits(shape, start, end)
          and comes_before(end, part_index, word_index) {
        best is some(plan) and matches_line(shape, plans, start, end, plan.score)
      }
    }
}

spec fn is_settled(shape: Shape, plans: [List<Plan>], at: Break) -> Bool {
  at.part < plans.size
    and at.word < plans[at.part].size
    and is_best(shape, plans, at, plans[at.part][at.word])
}

// All plans from the given break on are the best ones.
spec fn settled_from(shape: Shape, plans: [List<Plan>], part_index: Int, word_index: Int) -> Bool {
  has_all_breaks(shape, plans) and score_at(plans, shape.finish()) == Score {} and every at: Break {
    if at.part <= shape.parts.size
        and at.word <= shape.words.size
        and at != shape.finish()
        and not comes_before(at, part_index, word_index) {
      is_settled(shape, plans, at)
    }
  }
}

spec fn all_settled(shape: Shape, plans: [List<Plan>]) -> Bool { settled_from(shape, plans, 0, 0) }

// A plan depends only on later ones, so storing an earlier one spoils none of them.
proof fn settles_one(
  shape: Shape,
  before: [List<Plan>],
  after: [List<Plan>],
  start: Break,
  plan: Plan,
) {
  require start.part <= shape.parts.size, start.word <= shape.words.size, start != shape.finish()
  require settled_from(shape, before, start.part, start.word + 1)
  require is_best(shape, before, start, plan)
  require after
    == before.with_item_at(start.part, before[start.part].with_item_at(start.word, plan))
  claim settled_from(shape, after, start.part, start.word)
}

proof fn no_rival_is_better(shape: Shape, plans: [List<Plan>], start: Break, rival: [Line]) {
  require all_settled(shape, plans), leads(shape, rival, start, shape.finish())
  claim is_no_worse(score_at(plans, start), rival.size, links_kept(shape.links, rival))
  decreases rival.size

  if rival.size > 0 {
    end = rival[0].end
    no_rival_is_better(shape, plans, end, rival[1..])
    if end != start { prove is_settled(shape, plans, start) }
  }
}

spec fn is_kept(link: Link, lines: [Line]) -> Bool {
  any line in lines { line.has_part(link.part) and line.has_word(link.word) }
}

// No two lines share a part, so adding up the links within each counts none of them twice.
proof fn kept_once(shape: Shape, lines: [Line], start: Break, end: Break) {
  require leads(shape, lines, start, end)
  claim every line in lines { line.end.part <= end.part }
  claim shape.links.count(link => is_kept(link, lines)) == links_kept(shape.links, lines)
  decreases lines.size

  if lines.size > 0 {
    earlier = lines[..lines.size - 1]
    last = lines[lines.size - 1]
    kept_once(shape, earlier, start, last.start)
    prove every link in shape.links {
      Int(is_kept(link, lines))
        == Int(is_kept(link, earlier)) + Int(last.has_part(link.part) and last.has_word(link.word))
    }
  }
}

proof fn cut_or_kept(shape: Shape, lines: List<Line>) {
  require is_layout(shape, lines)
  claim count_cut(shape.links, lines) == shape.links.size - links_kept(shape.links, lines)

  kept_once(shape, lines, Break { part: 0, word: 0 }, shape.finish())
}
