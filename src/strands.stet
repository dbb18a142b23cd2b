// Divides each bundle into a strand for each row that it touches, and says which of its ends need a
// marker.
import ./breaks { Line, Span }
import ./bundles { Bundle }
import ./spacing { Row, Spaced }

// Where a bundle meets a part or a word. It's cut if one of its links leads to another line.
pub data End { span: Span, is_cut: Bool }

// The share of a bundle that lies on one row. `marker` is the same on every row.
pub data Strand { bundle_index: Size, marker: Text, part_ends: List<End>, word_ends: List<End> }

// Reads a marker as a number, with 1 for "a". No two markers that differ in this can be alike.
spec fn rank(marker: [u8]) -> Int {
  last = marker.last() else return 0
  26 * rank(marker[..marker.size - 1]) + Int(last) - Int('a') + 1
}

// Counts a, b, … z, aa, ab and so on. Digits would look like the persons in a gloss.
fn letters(number: Size) -> Text {
  claim rank(result) == number + 1

  last = "{Char(u8(Int('a') + number % 26))}"
  if number < 26 { last } else { letters(number / 26 - 1) + last }
}

fn is_whole(bundle: Bundle, line: Line) -> Bool {
  bundle.parts.all(index => line.has_part(index))
    and bundle.words.all(index => line.has_word(index))
}

spec fn is_uncut(sentence: Spaced, bundle: Bundle) -> Bool {
  any row in sentence.rows {
    every index in bundle.parts { row.line.has_part(index) }
      and every index in bundle.words { row.line.has_word(index) }
  }
}

spec fn are_distinct(names: [Text]) -> Bool {
  every later in 0..names.size {
    every earlier in 0..later { names[later].size == 0 or names[earlier] != names[later] }
  }
}

// Returns a marker for each bundle, which is empty if none of its links is cut.
fn markers(sentence: Spaced) -> List<Text> {
  claim result.size == sentence.bundles.size
  claim every at in 0..result.size {
    result[at].is_empty() == is_uncut(sentence, sentence.bundles[at])
  }

  claim are_distinct(result)

  var names = List<Text>(), used = 0
  for bundle in sentence.bundles {
    invariant every name in names { rank(name) <= used }

    if sentence.rows.any(row => is_whole(bundle, row.line)) {
      names.push("")
    } else {
      names.push(letters(used))
      used += 1
    }
  }

  names
}

// The bundles that end on one word divide its width equally.
fn share_of_word(span: Span, word: Size, bundled: [Bundle], bundle_index: Size) -> Span {
  shares = bundled.count(bundle => bundle.words.has(word))
  before = bundled[..bundle_index].count(bundle => bundle.words.has(word))
  width = span.right - span.left
  Span {
    left: span.left + width * before / shares,
    right: span.left + width * (before + 1) / shares,
  }
}

// The strand has an end for each of the bundle's parts and words on the line, and that's cut just
// if it has a link to another line.
spec fn shows(it: Strand, bundle: Bundle, line: Line) -> Bool {
  it.part_ends.size == bundle.parts.count(index => line.has_part(index))
    and it.word_ends.size == bundle.words.count(index => line.has_word(index))
    and every end in it.part_ends {
      end.is_cut == any index in bundle.words { not line.has_word(index) }
    }
    and every end in it.word_ends {
      end.is_cut == any index in bundle.parts { not line.has_part(index) }
    }
}

fn strand(row: Row, bundled: [Bundle], bundle_index: Size, marker: Str) -> Strand {
  claim result.bundle_index == bundle_index and result.marker == marker
  claim bundle_index < bundled.size and shows(result, bundled[bundle_index], row.line)

  bundle = bundled[bundle_index]
  parts = bundle.parts.filter(index => row.line.has_part(index))
  words = bundle.words.filter(index => row.line.has_word(index))
  part_ends = parts.map(index => End {
    span: row.cells[index - row.line.start.part].span,
    is_cut: words.size < bundle.words.size,
  })

  word_ends = words.map(index => End {
    span: share_of_word(row.words[index - row.line.start.word].span, index, bundled, bundle_index),
    is_cut: parts.size < bundle.parts.size,
  })

  Strand { bundle_index, marker, part_ends, word_ends }
}

// There's a strand for each bundle that touches the line, with that bundle's marker.
spec fn are_strands_of(strands: [Strand], bundled: [Bundle], names: [Text], line: Line) -> Bool {
  names.size == bundled.size
    and every it in strands {
      it.bundle_index < bundled.size
        and it.marker == names[it.bundle_index]
        and shows(it, bundled[it.bundle_index], line)
    }
    and every at in 0..bundled.size {
      touches = bundled[at].parts.any(index => line.has_part(index))
        or bundled[at].words.any(index => line.has_word(index))
      touches == any it in strands { it.bundle_index == at }
    }
}

fn strands_of(row: Row, bundled: [Bundle], names: [Text]) -> List<Strand> {
  proved require names.size == bundled.size
  claim are_strands_of(result, bundled, names, row.line)

  var strands = List<Strand>()
  for index, name in names {
    invariant are_strands_of(strands, bundled[..index], names[..index], row.line)

    found = strand(row, bundled, index, name)
    if found.part_ends.size + found.word_ends.size > 0 { strands.push(found) }
  }

  strands
}

// Returns the strands of each of the sentence's rows.
pub fn by_row(sentence: Spaced) -> List<List<Strand>> {
  claim result.size == sentence.rows.size
  claim every at in 0..result.size {
    are_strands_of(result[at], sentence.bundles, markers(sentence), sentence.rows[at].line)
  }

  names = markers(sentence)
  sentence.rows.map(row => strands_of(row, sentence.bundles, names))
}

expect [0, 25, 26, 27, 701, 702].map(n => letters(n)) == ["a", "z", "aa", "ab", "zz", "aaa"]
