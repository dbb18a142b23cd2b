import sim

test "abbreviations are found between any punctuation, and after a person" {
  expect Glossary {}.used_in("-1PL.INCL>3:go_(XYZ)") == ["1", "PL", "INCL", "3", "XYZ"]
}

test "only 1, 2 and 3 are persons" {
  expect Glossary {}.used_in("0SG.1SG.2SG.3SG.4SG")
    == ["0SG", "1", "SG", "2", "SG", "3", "SG", "4SG"]
}

test "ordinary words and numbers aren't abbreviations" {
  expect Glossary {}.used_in(each("I", "Cusco", "go.out", "3rd", "12", "1ñ", "家", "?")).is_empty()
}

test "digits that are grouped in threes are a number" {
  expect Glossary {}.used_in(each("1,000", "2.500", "3,000,000", "1.000,50", "1,000th")).is_empty()
  expect Glossary {}.used_in(each("1,000.PL", "-PL.1,000", "1,000PL")) == ["PL"]
}

test "a person is still found alone, or beside digits that aren't grouped in threes" {
  expect Glossary {}.used_in(each("1.2", "1>2")) == ["1", "2"]
  expect Glossary {}.used_in("3.POSS") == ["3", "POSS"]
  expect Glossary {}.used_in(each("3", "3,00", "3,0000", "3>100", "3.1,000", "1,000.3")) == ["3"]
  expect Glossary {}.used_in("PST1.100") == ["PST1"]
}

// Returns a number of four to twelve digits, in groups of three.
fn any_number() -> Text {
  separator = sim.one_of([",", "."])
  groups = List.filled_by(1 + Sim.below(3), _ => sim.one_of([0, 1, 123, 500]).zero_pad(3))
  "{sim.one_of([1, 2, 3, 4, 12, 123])}{separator}{groups.join(separator)}"
}

// Pieces of a gloss, and the abbreviations that each has.
const known_pieces: List<(Text, List<Text>)> = [
  ("1", ["1"]),
  ("2", ["2"]),
  ("3SG", ["3", "SG"]),
  ("12", ["12"]),
  ("PL", ["PL"]),
  ("X1", ["X1"]),
  ("go", []),
  ("2000", []),
]

test "a gloss has just the abbreviations of its pieces, whatever numbers are among them" (
  is_number: [Bool; 5],
) {
  var glossary = Glossary {}, gloss = "", expected = List<Text>()
  for definition in ["12 = you and I", "500 = rare"] { glossary.define(definition) }
  for index, number_is_next in is_number {
    (piece, names) = if number_is_next { (any_number(), []) } else { sim.one_of(known_pieces) }

    // After a comma or a period, a number's first three digits would continue one before them.
    separators: List<Text> = if piece.starts_with("123") {
      [":", ">"]
    } else {
      [".", ",", ":", ">"]
    }

    gloss += if index == 0 { sim.one_of(["", "-", "="]) } else { sim.one_of(separators) }
    gloss += piece
    expected += names
  }

  expect glossary.used_in(gloss) == expected
}

test "the learner's definitions add to the standard ones, and replace them" {
  var glossary = Glossary {}
  for definition in ["DIR = directional", "sg=singular", "12 = you and I", "1O = me"] {
    glossary.define(definition)
  }

  expect glossary.used_in("1sg.12.1O") == ["1", "sg", "12", "1O"]
  expect glossary.meaning("DIR") == "directional"
  expect glossary.meaning("PL") == "plural"
  expect glossary.meaning("XYZ") is none
  expect glossary.define("DIR = direct") fails BadDefinition { message: "DIR is already defined" }
}

test "a definition that no gloss could match is refused" {
  var glossary = Glossary {}
  expect glossary.define(
    each("DIR", "DIR =", "= x", "A B = x", "1.POSS = my")
  ) fails BadDefinition { .. }
}
