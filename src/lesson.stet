// Reads the learner's file, in which each line is a label, a colon and a value.
import unicode
import ./abbreviations { Glossary }
import ./breaks { Link }
import ./links
import ./parts { Part }

pub type Sentence {
  pub readonly line_number: Int,
  gloss_line_number: Int,
  pub readonly parts: List<Part>,
  pub readonly words: List<Text>,  // The translation.
  pub readonly links: List<Link>,
}
  claim breaks.are_within(@links, @parts.size, @words.size)
  claim has_no_repeats(@links)

// A link that was listed twice would count double when the breaks are chosen.
spec fn has_no_repeats(listed: [Link]) -> Bool {
  every later in 0..listed.size {
    every earlier in 0..later { listed[earlier] != listed[later] }
  }
}

pub data Lesson { title: Text?, glossary: Glossary, sentences: List<Sentence> }

pub data Mistake { line_number: Int, message: Text }

// Every mistake that was found, in the order of the file.
pub data Mistakes { all: List<Mistake> }

type Label = title | abbreviation | quechua | gloss | translation | links

// The value on one line.
type Entry { line_number: Int, text: Text }

// A sentence's lines, before they're compared with each other.
type Draft {
  quechua: Entry,
  gloss: Entry? = none,
  translation: Entry? = none,
  links: List<Entry> = [],
}

type Reader { title: Entry? = none, glossary: Glossary = Glossary(), drafts: List<Draft> = [] }

fn Entry.mistake(self, message: Str) -> Mistake { Mistake { line_number: @line_number, message } }

// An SVG file can't hold most of these, even escaped.
fn is_unwritable(c: Char) -> Bool {
  (unicode.category(c) == :control and c != '\t') or c is '\u{fffe}' | '\u{ffff}'
}

fn split_label(line: Entry) -> (Label, Entry) {
  if line.text.chars.any(c => is_unwritable(c)) {
    fail line.mistake("the line has a control character")
  }

  (name, value) = line.text.cut(':')
  label = Label.from_name(unicode.name_key(name)) else {
    labels = Label.all.map(known => "{known.name}:").join(" ")
    fail line.mistake("expected the line to begin with one of {labels}")
  }

  text = unicode.trim(value else "")
  if text.is_empty() {
    fail line.mistake("expected a colon and some text after \"{name}\"")
  }

  (label, Entry { line_number: line.line_number, text })
}

fn set_once(edit slot: Entry?, label: Label, entry: Entry) {
  if slot is some(first) {
    fail entry.mistake("the {label.name} was already given on line {first.line_number}")
  }

  slot = entry
}

// Returns the position of the draft that `entry` belongs to.
fn Reader.current(self, entry: Entry) -> Size {
  Size.of(@drafts.size - 1) else fail entry.mistake("a sentence has to begin with quechua:")
}

fn Reader.add(edit self, line: Entry) {
  claim if succeeds {
    split_label never failed and set_once never failed and Glossary.define never failed
  }

  claim if succeeds { Reader.current never failed }

  (label, entry) = split_label(line)
  match label {
    :title => set_once(edit @title, label, entry)
    :abbreviation => @glossary.define(entry.text) catch e { fail entry.mistake(e.message) }
    :quechua => @drafts.push(Draft { quechua: entry })
    :gloss => set_once(edit @drafts[@current(entry)].gloss, label, entry)
    :translation => set_once(edit @drafts[@current(entry)].translation, label, entry)
    :links => @drafts[@current(entry)].links.push(entry)
  }
}

fn read_links(entries: [Entry], glossed: [Part], words: [Text]) -> List<Link> {
  claim if succeeds {
    breaks.are_within(result, glossed.size, words.size) and has_no_repeats(result)
  }

  claim if succeeds { links.read_group never failed }

  claim if fails problem { not problem.all.is_empty() }

  part_names = links.Names.of_parts(glossed.map(each_part => each_part.form))
  word_names = links.Names.of_words(words)
  var found = Set<Link>(), mistakes = List<Mistake>()
  for entry in entries {
    // Every failure leaves a mistake in the list.
    invariant if mistakes.is_empty() { links.read_group never failed }

    for group in entry.text.split(';') {
      // The same holds within a line.
      invariant if mistakes.is_empty() { links.read_group never failed }

      if unicode.trim(group).is_empty() { continue }
      found.extend(links.read_group(group, part_names, word_names)) catch e {
        mistakes.push(entry.mistake(e.message))
      }
    }
  }

  if not mistakes.is_empty() { fail Mistakes { all: mistakes } }
  found.keys()
}

fn Draft.lacks(self, label: Label) -> Mistakes {
  Mistakes { all: [@quechua.mistake("the sentence has no {label.name}")] }
}

fn Draft.finish(self) -> Sentence {
  claim if succeeds {
    @gloss is some(gloss) and result.parts == parts.read(@quechua.text, gloss.text)
  }

  claim if succeeds {
    @translation is some(translation) and result.words == unicode.words(translation.text)
  }

  claim if succeeds { read_links never failed }

  claim if fails problem { not problem.all.is_empty() }

  gloss = @gloss else fail @lacks(:gloss)
  translation = @translation else fail @lacks(:translation)
  glossed = parts.read(@quechua.text, gloss.text) catch e {
    fail Mistakes { all: e.messages.map(message => gloss.mistake(message)) }
  }

  words: List<Text> = unicode.words(translation.text).map(word => copy word)
  Sentence {
    line_number: @quechua.line_number,
    gloss_line_number: gloss.line_number,
    parts: glossed,
    words,
    links: read_links(@links, glossed, words),
  }
}

// Writes each line ending as a line feed. CR LF goes first, since it's only one ending.
fn with_line_feeds(text: Str) -> Text {
  var plain = text.replace("\r\n", "\n")
  for ending in ["\r", "\u{85}", "\u{2028}", "\u{2029}"] { plain = plain.replace(ending, "\n") }
  plain
}

pub fn decode(file: [u8]) -> Str {
  file.utf8() else {
    var valid_size = 0
    while file.decode_char(valid_size) is some((_, size)) { valid_size += size }
    line_number = with_line_feeds(file[..valid_size].utf8_lossy()).count("\n") + 1
    fail Mistakes { all: [Mistake { line_number, message: "the file isn't in UTF-8" }] }
  }
}

pub fn read(source: Str) -> Lesson {
  // No line or sentence with a mistake is skipped, and no lesson is refused without a reason.
  claim if succeeds { Reader.add never failed and Draft.finish never failed }
  claim if fails problem { not problem.all.is_empty() }

  var reader = Reader {}, mistakes = List<Mistake>()
  for index, line in with_line_feeds(source).lines() {
    // Every failure leaves a mistake in the list.
    invariant if mistakes.is_empty() { Reader.add never failed }

    text = unicode.trim(line)
    if text.is_empty() or text.starts_with("#") { continue }
    reader.add(Entry { line_number: index + 1, text }) catch mistake { mistakes.push(mistake) }
  }

  var sentences = List<Sentence>()
  for draft in reader.drafts {
    // The list of mistakes never becomes empty again.
    invariant if mistakes.is_empty() { Reader.add never failed and Draft.finish never failed }

    sentences.push(draft.finish()) catch e { mistakes += e.all }
  }

  if sentences.is_empty() and mistakes.is_empty() {
    mistakes.push(Mistake { line_number: 1, message: "there are no sentences" })
  }

  if not mistakes.is_empty() {
    fail Mistakes { all: mistakes.sorted_by(it => it.line_number) }
  }

  Lesson { title: reader.title?.text, glossary: reader.glossary, sentences }
}

// Returns a warning for the first use of each abbreviation that the key can't explain, and for each
// word whose marks differ from its gloss's. They're in the order of the file, since a gloss always
// comes after the line that begins its sentence.
pub fn Lesson.warnings(self) -> List<Mistake> {
  var seen = Set<Text>(), found = List<Mistake>()
  for sentence in @sentences {
    for name in sentence.parts.flat_map(it => @glossary.used_in(it.gloss)) {
      if @glossary.meaning(name) is none and seen.add(name) {
        message = "warning: {name} isn't defined, so add \"abbreviation: {name} = MEANING\""
        found.push(Mistake { line_number: sentence.line_number, message })
      }
    }

    for message in parts.differing_marks(sentence.parts) {
      found.push(Mistake { line_number: sentence.gloss_line_number, message: "warning: {message}" })
    }
  }

  found
}
