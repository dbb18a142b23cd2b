// Works out where each bundle touches a row, and which of its ends need a marker.
import ./breaks { Line, Span }
import ./bundles { Bundle }
import ./spacing { Row, Spaced }

// Where a bundle meets a part or a word. It's cut if one of its links leads to another line.
pub data End { span: Span, is_cut: Bool }

// The share of a bundle that lies on one row. `marker` is the same on every row.
pub data Tie { bundle_index: Size, marker: Text, part_ends: List<End>, word_ends: List<End> }

// Counts a, b, … z, aa, ab and so on. Digits would look like the persons in a gloss.
fn letters(number: Size) -> Text {
  last = "{Char(u8(Int('a') + number % 26))}"
  if number < 26 { last } else { letters(number / 26 - 1) + last }
}

fn is_whole(bundle: Bundle, line: Line) -> Bool {
  bundle.parts.all(index => line.has_part(index))
    and bundle.words.all(index => line.has_word(index))
}

// Returns a marker for each bundle, which is empty if none of its links is cut.
fn markers(sentence: Spaced) -> List<Text> {
  var names = List<Text>(), used = 0
  for bundle in sentence.bundles {
    if sentence.rows.any(row => is_whole(bundle, row.line)) {
      names.push("")
    } else {
      names.push(letters(used))
      used += 1
    }
  }

  names
}

// The bundles that end on one word divide its width equally.
fn share_of_word(span: Span, word: Size, bundled: [Bundle], bundle_index: Size) -> Span {
  shares = bundled.count(bundle => bundle.words.has(word))
  before = bundled[..bundle_index].count(bundle => bundle.words.has(word))
  width = span.right - span.left
  Span {
    left: span.left + width * before / shares,
    right: span.left + width * (before + 1) / shares,
  }
}

fn tie(row: Row, bundled: [Bundle], bundle_index: Size, marker: Str) -> Tie {
  bundle = bundled[bundle_index]
  parts = bundle.parts.filter(index => row.line.has_part(index))
  words = bundle.words.filter(index => row.line.has_word(index))
  part_ends = parts.map(index => End {
    span: row.cells[index - row.line.start.part].span,
    is_cut: words.size < bundle.words.size,
  })

  word_ends = words.map(index => End {
    span: share_of_word(row.words[index - row.line.start.word].span, index, bundled, bundle_index),
    is_cut: parts.size < bundle.parts.size,
  })

  Tie { bundle_index, marker, part_ends, word_ends }
}

// Returns the ties of each of the sentence's rows.
pub fn by_row(sentence: Spaced) -> List<List<Tie>> {
  names = markers(sentence)
  sentence.rows.map(row => {
    var ties = List<Tie>()
    for index, name in names { ties.push(tie(row, sentence.bundles, index, name)) }
    ties.retain(it => it.part_ends.size + it.word_ends.size > 0)
    ties
  })
}

expect [0, 25, 26, 27, 701, 702].map(n => letters(n)) == ["a", "z", "aa", "ab", "zz", "aaa"]
