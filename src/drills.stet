// Picks the parts and words that --only asks for, by the abbreviations in their glosses.
import ./abbreviations { Glossary }
import ./lesson { Lesson, Sentence }

// Says of each part and each word whether it's to be a blank, if its tier is hidden.
pub data Picked { parts: List<Bool>, words: List<Bool> }

pub fn pick(sentence: Sentence, only: List<Text>?, glossary: Glossary) -> Picked {
  claim result.parts.size == sentence.parts.size and result.words.size == sentence.words.size
  claim every at in 0..sentence.parts.size {
    result.parts[at] == match only {
      some(wanted) => any name in glossary.used_in(sentence.parts[at].gloss) { wanted.has(name) }
      none => true
    }
  }

  claim every at in 0..sentence.words.size {
    result.words[at]
      == (only is none
        or any link in sentence.links { link.word == at and result.parts[link.part] })
  }

  names = only else return Picked {
    parts: sentence.parts.map(_ => true),
    words: sentence.words.map(_ => true),
  }

  parts = sentence.parts.map(it => glossary.used_in(it.gloss).any(name => names.has(name)))
  var words = List.filled(sentence.words.size, false)
  for link in sentence.links {
    if parts[link.part] { words[link.word] = true }
  }

  Picked { parts, words }
}

// Returns the names that no gloss uses as an abbreviation, once each.
pub fn unused_names(names: [Text], source: Lesson) -> List<Text> {
  var used = Set<Text>()
  for sentence in source.sentences {
    for it in sentence.parts { used.extend(source.glossary.used_in(it.gloss)) }
  }

  Set.of(names).difference(used).keys()
}
