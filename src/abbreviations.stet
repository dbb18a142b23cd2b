// Finds the abbreviations in a gloss, and says what they mean.
import unicode
import ./punctuation { ends_abbreviation }

// The common labels of the Leipzig Glossing Rules, and those usual in grammars of Quechua.
const standard: Map<Text, Text> = Map.of_pairs([
  ("1", "first person"),
  ("2", "second person"),
  ("3", "third person"),
  ("ABL", "ablative (from)"),
  ("ACC", "accusative (object)"),
  ("ADD", "additive (also)"),
  ("AG", "agentive (one who)"),
  ("ALL", "allative (to)"),
  ("APPL", "applicative"),
  ("AUG", "augmentative"),
  ("AUX", "auxiliary"),
  ("BEN", "benefactive (for)"),
  ("CAUS", "causative"),
  ("CISL", "cislocative (toward here)"),
  ("COM", "comitative (with)"),
  ("COMPL", "completive"),
  ("COND", "conditional"),
  ("CONJ", "conjectural evidential"),
  ("CONT", "continuative (still)"),
  ("COP", "copula"),
  ("DAT", "dative (to)"),
  ("DEM", "demonstrative"),
  ("DESID", "desiderative (want to)"),
  ("DIM", "diminutive"),
  ("DIR", "direct evidential"),
  ("DIST", "distal"),
  ("DISTR", "distributive"),
  ("DS", "different subject"),
  ("DUR", "durative"),
  ("EMPH", "emphatic"),
  ("EUPH", "euphonic"),
  ("EXCL", "exclusive"),
  ("FOC", "focus"),
  ("FUT", "future"),
  ("GEN", "genitive (of)"),
  ("HAB", "habitual"),
  ("IMP", "imperative"),
  ("INCH", "inchoative (begin to)"),
  ("INCL", "inclusive"),
  ("INDF", "indefinite"),
  ("INF", "infinitive"),
  ("INS", "instrumental (with)"),
  ("IPFV", "imperfective"),
  ("LIM", "limitative (only)"),
  ("LOC", "locative (in, at)"),
  ("NEG", "negation"),
  ("NMLZ", "nominalizer"),
  ("NOM", "nominative"),
  ("OBJ", "object"),
  ("PASS", "passive"),
  ("PFV", "perfective"),
  ("PL", "plural"),
  ("POSS", "possessive"),
  ("PRF", "perfect"),
  ("PROG", "progressive"),
  ("PROH", "prohibitive"),
  ("PROX", "proximal"),
  ("PRS", "present"),
  ("PST", "past"),
  ("PTCP", "participle"),
  ("PURP", "purposive (in order to)"),
  ("Q", "question"),
  ("RECP", "reciprocal"),
  ("REFL", "reflexive"),
  ("REP", "reportative evidential"),
  ("SBJ", "subject"),
  ("SG", "singular"),
  ("SS", "same subject"),
  ("TERM", "terminative (as far as)"),
  ("TOP", "topic"),
  ("VBZ", "verbalizer"),
])

// The learner's own definitions, which come before the standard ones. Every name is kept and found
// in NFC, so that it doesn't matter how its accents were typed.
pub type Glossary { own: Map<Text, Text> = Map() }

pub data BadDefinition { message: Text }

pub fn Glossary.new() -> Glossary { Glossary {} }

// Reads a definition such as "NARR = narrative past".
pub fn Glossary.define(edit self, definition: Str) {
  (before, after) = definition.cut('=')
  name = unicode.nfc(unicode.trim(before))
  explanation = unicode.trim(after else "")
  if name.is_empty() or explanation.is_empty() or name.chars.any(c => ends_abbreviation(c)) {
    fail BadDefinition { message: "expected NAME = MEANING, with only letters and digits in NAME" }
  }

  if @own.has(name) { fail BadDefinition { message: "{name} is already defined" } }
  @own[name] = explanation
}

pub fn Glossary.meaning(self, name: Str) -> Text? { @own.get(name) else standard.get(name) }

// "I" is the one English word that's written all in capitals.
fn Glossary.is_abbreviation(self, name: Str) -> Bool {
  is_capitals =
    name.chars.any(c => unicode.is_upper(c)) and not name.chars.any(c => unicode.is_lower(c))
  @meaning(name) is not none or (is_capitals and name != "I")
}

// Skips any number at the start of `text` whose digits are grouped in threes, as in "1,000".
fn after_number(text: Str) -> Str {
  (lead, groups) = unicode.split_prefix_where(text, c => c.is_digit())
  if not (1 <= lead.size <= 3) { return text }

  var rest = groups
  while rest.starts_with(",") or rest.starts_with(".") {
    (digits, after) = unicode.split_prefix_where(rest[1..], c => c.is_digit())
    if digits.size != 3 { break }
    rest = after
  }

  if rest.size < groups.size { rest } else { text }
}

// Splits a gloss at its punctuation, and leaves out its grouped numbers.
fn pieces_of(gloss: Str) -> List<Text> {
  var pieces = List<Text>(), rest = gloss
  while not rest.is_empty() {
    (piece, after) = unicode.split_prefix_where(after_number(rest), c => not ends_abbreviation(c))
    pieces.push(unicode.nfc(piece))
    rest = unicode.split_prefix_where(after, c => ends_abbreviation(c)).1
  }

  pieces
}

// Returns the abbreviations in a gloss. A person may lead another, so "1SG" has both 1 and SG.
pub fn Glossary.used_in(self, gloss: Str) -> List<Text> {
  var names = List<Text>()
  for name in pieces_of(gloss) {
    has_person = name.size > 1 and name[0] is '1'..='3' and not name[1].is_digit()
    if has_person and not @own.has(name) and @is_abbreviation(name[1..]) {
      names += [name[..1], name[1..]]
    } else if @is_abbreviation(name) {
      names.push(name)
    }
  }

  names
}
