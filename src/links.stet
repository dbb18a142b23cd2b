// Reads links such as "wasi kuna > houses", in which parts and words are named by their text.
part proofs/links

import unicode
import ./breaks { Link }
import ./joining { leading_mark, with_plain_hyphens }
import ./punctuation { is_punctuation, is_punctuation_or_symbol }

pub data BadLink { message: Text }

// The parts or the words of one sentence, for looking up by name. Each of them is an item.
pub type Names {
  noun: Text,               // What a message calls an item.
  has_joining_marks: Bool,  // In a translation, a leading "-" or "=" is only punctuation.
  texts: List<Text>,
  pub readonly keys: List<Text>,
}
  claim @keys == @texts.map(text => key_of(text))

pub fn Names.of_parts(take forms: List<Text>) -> Names {
  claim result.keys.size == (old forms).size and result.has_joining_marks

  keys = forms.map(form => key_of(form))
  Names { noun: "part", has_joining_marks: true, texts: forms, keys }
}

pub fn Names.of_words(words: [Text]) -> Names {
  claim result.keys.size == words.size

  keys = words.map(word => key_of(word))
  Names { noun: "word", has_joining_marks: false, texts: words, keys }
}

// Takes the punctuation and symbols from around a word, or the punctuation from around a symbol, as
// in the zero suffix "-∅". What has only punctuation is left whole.
fn bare(text: Str) -> Str {
  word = unicode.trim_where(text, c => is_punctuation_or_symbol(c))
  if not word.is_empty() { return word }
  symbol = unicode.trim_where(text, c => is_punctuation(c))
  if symbol.is_empty() { text } else { symbol }
}

// A name needn't repeat the capitals, the punctuation around a word or the style of an apostrophe
// or a hyphen.
fn key_of(text: Str) -> Text {
  with_plain_hyphens(unicode.name_key(bare(text))).replace("’", "'").replace("ʼ", "'")
}

// Splits "the#2", or "the#2," in a list, into the base name "the" and 2.
fn split_ordinal(name: Str) -> (Str, Int?) {
  claim if result.0.is_empty() { name.is_empty() or name.starts_with("#") }

  (base_name, some(after)) = name.cut_last('#') else return (name, none)
  (digits, ending) = unicode.split_prefix_where(after, c => c.is_digit())
  if ending.chars.all(c => is_punctuation(c)) and digits.parse_digits(10) is some(number) {
    return (base_name, some(number))
  }

  (name, none)
}

// Returns the positions of the items that `name` matches. An empty name matches any item.
fn Names.matching(self, name: Str) -> List<Size> {
  claim every at: Size {
    result.has(at) == (at < @keys.size and (name.is_empty() or @keys[at] == key_of(name)))
  }

  wanted = key_of(name)
  var matches = List<Size>()
  for at, key in @keys {
    if name.is_empty() or key == wanted { matches.push(at) }
  }

  matches
}

// The positions of the items that a name could mean, before its number picks among them.
data Candidates {
  namesakes: List<Size>,  // These match the name without its number.
  literal: List<Size>,    // These are themselves written with the number, as in "my #1 song".
}

fn Names.candidates(self, name: Str) -> Candidates {
  claim every at in 0..@keys.size {
    if @texts[at] == name {
      if split_ordinal(name).1 is none { result.namesakes.has(at) } else { result.literal.has(at) }
    }
  }

  claim every at: Size {
    if result.has(at) { at < @keys.size }
  }

  claim every at in 0..@keys.size {
    @has_name_and_mark(at, name) == (result.has(at) and @shares_mark(at, name))
  }

  (base_name, ordinal) = split_ordinal(name)
  literal = if ordinal is none { [] } else { @matching(name).filter(at => @texts[at].has('#')) }
  Candidates { namesakes: @matching(base_name), literal }
}

// Returns the joining mark that a name or an item's text begins with.
fn Names.mark_of(self, text: Str) -> u8? {
  claim if text.is_empty() or text.starts_with("#") { result is none }

  if @has_joining_marks { leading_mark(with_plain_hyphens(text)) } else { none }
}

// Keeps the candidates that have the name's joining mark. If none has it, the mark is ignored.
fn Names.narrow_by_mark(self, take all: Candidates, name: Str) -> Candidates {
  spec given = old all
  spec is_used = any at in 0..@texts.size { given.has(at) and @shares_mark(at, name) }
  claim every at: Size {
    is_kept = not is_used or @shares_mark(at, name)
    result.namesakes.has(at) == (given.namesakes.has(at) and is_kept)
      and result.literal.has(at) == (given.literal.has(at) and is_kept)
  }

  mark = @mark_of(name) else return all
  marked = Candidates {
    namesakes: all.namesakes.filter(at => @mark_of(@texts[at]) == mark),
    literal: all.literal.filter(at => @mark_of(@texts[at]) == mark),
  }

  if marked.namesakes.is_empty() and marked.literal.is_empty() { all } else { marked }
}

// A number counts through the namesakes, and the name may still mean any literal match.
fn Candidates.pick(take self, ordinal: Int?) -> List<Size> {
  claim every at in result { (old self).has(at) }
  claim every at in if ordinal is none { old @namesakes } else { old @literal } { result.has(at) }

  number = ordinal else return @namesakes
  var matches = take @literal
  if @namesakes.get(number - 1) is some(at) { matches.push_unique(at) }
  matches
}

// Says why a name with no match, or with several, can't be used.
fn Names.complaint(self, name: Str, matches: [Size]) -> Text {
  if matches.is_empty() { return "there's no {@noun} \"{name}\"" }
  advice = if split_ordinal(name).1 is none {
    "is repeated, so say which, from {name}#1 to {name}#{matches.size}"
  } else {
    choices = matches.map(at => "\"{@texts[at]}\"").join(" or ")
    "could be {choices}, so name it in another way"
  }

  "the {@noun} \"{name}\" {advice}"
}

// The item is a part that has both the name, apart from any number, and the joining mark that the
// name begins with.
spec fn Names.has_name_and_mark(self, at: Size, name: Str) -> Bool {
  if not @has_joining_marks or at >= @keys.size { return false }
  (typed, form) = (with_plain_hyphens(name), with_plain_hyphens(@texts[at]))
  has_mark = (typed.starts_with("-") and form.starts_with("-"))
    or (typed.starts_with("=") and form.starts_with("="))
  has_mark
    and (@keys[at] == key_of(split_ordinal(name).0)
      or (@keys[at] == key_of(name) and @texts[at].has('#')))
}

// Finds the only "the" by "the", the second "the" by "the#2", and the second item of all by "#2".
// The name's text applies first, then its joining mark and then its number. One item must be left.
fn Names.find(self, name: Str) -> Size {
  claim if succeeds { result < @keys.size }

  // A name that's copied from the sentence never leads to some other item.
  claim if succeeds {
    every at in 0..@texts.size {
      if @texts[at] == name { result == at }
    }
  }

  // If some part has the name and its joining mark, then so has the one that's found.
  claim if succeeds {
    every at in 0..@keys.size {
      if @has_name_and_mark(at, name) { @has_name_and_mark(result, name) }
    }
  }

  by_text = @candidates(name)
  by_mark = @narrow_by_mark(by_text, name)
  prove every at in 0..@keys.size {
    if @has_name_and_mark(at, name) {
      every kept: Size {
        if by_mark.has(kept) { @has_name_and_mark(kept, name) }
      }
    }
  }

  matches = by_mark.pick(split_ordinal(name).1)
  if matches.size != 1 { fail BadLink { message: @complaint(name, matches) } }
  matches[0]
}

// Reads one group of links, which joins each part before its ">" to each word after it.
pub fn read_group(group: Str, parts: Names, words: Names) -> List<Link> {
  claim if succeeds { breaks.are_within(result, parts.keys.size, words.keys.size) }
  claim if succeeds { Names.find never failed }

  sides = group.split('>').map(side => unicode.words(side))
  if sides.size != 2 or sides.any(side => side.is_empty()) {
    fail BadLink { message: "expected PARTS > WORDS, but found \"{unicode.trim(group)}\"" }
  }

  var links = List<Link>()
  for part_name in sides[0] {
    part_index = parts.find(part_name)
    for word_name in sides[1] {
      links.push(Link { part: part_index, word: words.find(word_name) })
    }
  }

  links
}
