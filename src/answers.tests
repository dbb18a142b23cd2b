import sim
import ./practice { Hiding, Tier, first_exercise, tiers_of, written }
import ./samples { Count, lesson_of }

test "punctuation and symbols stay beside a blank, unless they're inside its answer" {
  (typed, shown, answer) = each(
    ("«¿P'unchaw?»", "«¿_1?»", "P'unchaw"),
    ("$1,000+", "$_1+", "1,000"),
    ("well\u{2011}known…", "_1…", "well\u{2011}known"),
    ("boys'", "_1'", "boys"),
    ("boysʼ", "_1ʼ", "boys"),
    ("(cafe\u{301})", "(_1)", "cafe\u{301}"),
    ("love\u{2764}\u{fe0f}", "_1\u{2764}\u{fe0f}", "love"),
    ("家。", "_1。", "家"),
  )
  made = first_exercise(lesson_of("a", "a", typed), Hiding { tiers: [:translation] })
  expect written(made.view.words) == shown and made.answers == [answer]
}

// The two brackets are partners if this is the first place where all of their kind are closed.
fn are_partners(typed: [Text], first: Int, last: Int) -> Bool {
  (opening, closing) = (typed[first], typed[last])
  if not (opening + closing is "()" | "[]") { return false }
  var depth = 0
  for at in first..=last {
    depth += Int(typed[at] == opening) - Int(typed[at] == closing)
    if depth == 0 { return at == last }
  }

  false
}

// The stretch has every letter, and has both brackets of each pair or neither.
fn could_be_answer(typed: [Text], start: Int, end: Int) -> Bool {
  for first, text in typed {
    if text is "a" | "ñ" and not (start <= first < end) { return false }
    for last in first + 1..typed.size {
      if are_partners(typed, first, last) and (start <= first < end) != (start <= last < end) {
        return false
      }
    }
  }

  true
}

test "an answer is the shortest stretch that has every letter and parts no pair of brackets" (
  size: Count,
) {
  var typed: List<Text> = List.filled_by(size, _ => sim.one_of([
    "(",
    ")",
    "[",
    "]",
    "(",
    ")",
    "[",
    "]",
    "…",
    "\{",
    "}",
    "ñ",
  ]))
  typed.insert(Sim.below(size + 1), "a")
  var best = (0, Int(typed.size))
  for start in 0..typed.size {
    for end in start + 1..=typed.size {
      if end - start < best.1 - best.0 and could_be_answer(typed, start, end) {
        best = (start, end)
      }
    }
  }

  (before, after) = (typed[..best.0].join(""), typed[best.1..].join(""))
  word = typed.join("")
  made = first_exercise(lesson_of("a-{word}", "a={word}", word), Hiding { tiers: Tier.all })
  answer = typed[best.0..best.1].join("")
  expect made.answers == ["a", answer, "a", answer, answer]
  expect tiers_of(made.view)
    == ["_1 -{before}_2{after}", "_3 ={before}_4{after}", "{before}_5{after}"]
}

test "what has only punctuation and symbols isn't hidden, and takes no number" {
  emoji = "\u{1f469}\u{200d}\u{1f33e}"
  made = first_exercise(lesson_of("ri-∅", "go-?", "he — {emoji} goes"), Hiding { tiers: Tier.all })
  expect tiers_of(made.view) == ["_1 -∅", "_2 -?", "_3 — {emoji} _4"]
  expect made.answers == ["ri", "go", "he", "goes"]
}
