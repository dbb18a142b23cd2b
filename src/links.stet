// Reads links such as "wasi kuna > houses", in which parts and words are named by their spelling.
import unicode
import ./breaks { Link }
import ./joining { leading_mark, with_plain_hyphens }
import ./punctuation { is_punctuation, is_punctuation_or_symbol }

pub data BadLink { message: Text }

pub type Noun = part | word

// The parts or the words of one sentence, for looking up by name.
pub type Names { noun: Noun, spellings: List<Text>, pub readonly keys: List<Text> }
  claim @keys == @spellings.map(spelling => key_of(spelling))

// Takes the punctuation and symbols from around a word, or the punctuation from around a symbol, as
// in the zero suffix "-∅". What has only punctuation is left whole.
fn bare(spelling: Str) -> Str {
  word = unicode.trim_where(spelling, c => is_punctuation_or_symbol(c))
  if not word.is_empty() { return word }
  symbol = unicode.trim_where(spelling, c => is_punctuation(c))
  if symbol.is_empty() { spelling } else { symbol }
}

// A name needn't repeat the capitals, the punctuation around a word or the style of an apostrophe
// or a hyphen.
fn key_of(spelling: Str) -> Text {
  with_plain_hyphens(unicode.name_key(bare(spelling))).replace("’", "'").replace("ʼ", "'")
}

pub fn Names.new(noun: Noun, spellings: [Text]) -> Names {
  claim result.keys.size == spellings.size

  Names { noun, spellings, keys: spellings.map(spelling => key_of(spelling)) }
}

// Splits "the#2", or "the#2," in a list, into "the" and 2.
fn split_ordinal(name: Str) -> (Str, Int?) {
  claim if result.0.is_empty() { name.is_empty() or name.starts_with("#") }

  (spelling, some(after)) = name.cut_last('#') else return (name, none)
  (digits, ending) = unicode.split_prefix_where(after, c => c.is_digit())
  if ending.chars.all(c => is_punctuation(c)) and digits.parse_digits(10) is some(number) {
    return (spelling, some(number))
  }

  (name, none)
}

// Returns the positions of the items that `spelling` matches, and that have `mark` if it's given.
// An empty spelling matches any item.
fn Names.matching(self, spelling: Str, mark: u8?) -> List<Size> {
  claim every at: Size {
    result.has(at)
      == (at < @keys.size
        and (spelling.is_empty() or @keys[at] == key_of(spelling))
        and (mark is none or leading_mark(with_plain_hyphens(@spellings[at])) == mark))
  }

  wanted = key_of(spelling)
  var matches = List<Size>()
  for index, key in @keys {
    if (spelling.is_empty() or key == wanted)
        and (mark is none or leading_mark(with_plain_hyphens(@spellings[index])) == mark) {
      matches.push(index)
    }
  }

  matches
}

// The item is a part that has both the name, apart from any number, and the joining mark that the
// name begins with.
spec fn Names.has_name_and_mark(self, at: Size, name: Str) -> Bool {
  if @noun != :part or at >= @keys.size { return false }
  (typed, form) = (with_plain_hyphens(name), with_plain_hyphens(@spellings[at]))
  has_mark = (typed.starts_with("-") and form.starts_with("-"))
    or (typed.starts_with("=") and form.starts_with("="))
  has_mark
    and (@keys[at] == key_of(split_ordinal(name).0)
      or (@keys[at] == key_of(name) and @spellings[at].has('#')))
}

// Returns the joining mark that `name` begins with, if some part of that name has it too.
fn Names.mark_needed_by(self, name: Str) -> u8? {
  claim result is none or result == leading_mark(with_plain_hyphens(name))
  claim every at in 0..@keys.size {
    if @has_name_and_mark(at, name) { result is not none }
  }

  if @noun != :part { return none }
  mark = try leading_mark(with_plain_hyphens(name))
  is_used = not @matching(split_ordinal(name).0, mark).is_empty()
    or @matching(name, mark).any(index => @spellings[index].has('#'))
  if is_used { mark } else { none }
}

// Finds the only "the" by "the", the second "the" by "the#2", and the second item of all by "#2".
fn Names.find(self, name: Str) -> Size {
  claim if succeeds { result < @keys.size }

  // A name that's copied from the sentence never leads to some other item.
  claim if succeeds {
    every at in 0..@spellings.size {
      if @spellings[at] == name { result == at }
    }
  }

  // If some part has the name and its joining mark, then so has the one that's found.
  claim if succeeds {
    every at in 0..@keys.size {
      if @has_name_and_mark(at, name) { @has_name_and_mark(result, name) }
    }
  }

  (spelling, ordinal) = split_ordinal(name)
  mark = @mark_needed_by(name)
  var matches = @matching(name, mark)
  if ordinal is some(number) {
    // The sentence may have a word such as "#1" itself, and then the name could mean that too.
    matches = matches.filter(index => @spellings[index].has('#'))
    if @matching(spelling, mark).get(number - 1) is some(index) { matches.push_unique(index) }
  }

  if matches.is_empty() {
    fail BadLink { message: "there's no {@noun.name} \"{name}\"" }
  }

  if matches.size > 1 {
    advice = if ordinal is none {
      "is repeated, so say which, from {name}#1 to {name}#{matches.size}"
    } else {
      choices = matches.map(index => "\"{@spellings[index]}\"").join(" or ")
      "could be {choices}, so name it in another way"
    }

    fail BadLink { message: "the {@noun.name} \"{name}\" {advice}" }
  }

  matches[0]
}

// Reads one group of links, which joins each part before its ">" to each word after it.
pub fn read_group(group: Str, parts: Names, words: Names) -> List<Link> {
  claim if succeeds { breaks.are_within(result, parts.keys.size, words.keys.size) }
  claim if succeeds { Names.find never failed }

  sides = group.split('>').map(side => unicode.words(side))
  if sides.size != 2 or sides.any(side => side.is_empty()) {
    fail BadLink { message: "expected PARTS > WORDS, but found \"{unicode.trim(group)}\"" }
  }

  var links = List<Link>()
  for part_name in sides[0] {
    part_index = parts.find(part_name)
    for word_name in sides[1] {
      links.push(Link { part: part_index, word: words.find(word_name) })
    }
  }

  links
}
