fn linked(group: Str) -> List<(Int, Int)> {
  parts = Names.of_parts(["Ñuqa", "=m", "t’anta", "-ta", "aycha", "-ta."])
  words = Names.of_words(["I", "—", "the", "bread,", "The", "C#"])
  read_group(group, parts, words).map(link => (Int(link.part), Int(link.word)))
}

fn complaint(group: Str) -> Text {
  _ = linked(group) catch e { return e.message }
  ""
}

test "a group joins each of its parts to each of its words" {
  expect linked("ñuqa m > I bread") == [(0, 0), (0, 3), (1, 0), (1, 3)]
}

test "a name ignores case, outer punctuation, and how accents and apostrophes were typed" {
  expect linked("n\u{303}uqa, =m, t'anta>BREAD") == [(0, 3), (1, 3), (2, 3)]
  expect linked("tʼanta > I") == [(2, 0)]
  expect linked("m > — C#") == [(1, 1), (1, 5)]
}

test "a number picks among repeats, or by position" {
  expect linked("ta#2 > the#1") == [(5, 2)]
  expect linked("#1 > #6") == [(0, 5)]
}

test "a repeated name is never guessed" {
  expect complaint("ta > I") == `the part "ta" is repeated, so say which, from ta#1 to ta#2`
}

test "a name that matches nothing is reported" {
  name = each("house", "the#0", "the#3", "#0", "#7", "#", "#99999999999999999999")
  expect complaint("m > {name}") == "there's no word \"{name}\""
}

test "a group needs exactly two sides" {
  group = each("m", "m >", "> I", "m > I ñuqa > I")
  expect complaint(" {group} ") == "expected PARTS > WORDS, but found \"{group}\""
}

// Returns the position of the one word of `translation` that `name` is linked to.
fn word_named(name: Str, translation: Str) -> Int {
  words = Names.of_words(translation.words().map(word => copy word))
  [link] = read_group("a > {name}", Names.of_parts(["a"]), words) else panic("one name, one link")
  link.word
}

test "a name that's both a word's text and another word's number is never guessed" {
  expect word_named("#1", "my #1 song") fails BadLink {
    message: `the word "#1" could be "#1" or "my", so name it in another way`,
  }

  expect word_named("#1", "it is (#1).") fails BadLink { .. }
  expect word_named("my", "my #1 song") == 0
  expect word_named(each("1", "#2"), "my #1 song") == 1
}

test "a number may be followed by punctuation, as in a list" {
  expect word_named("#2,", "I have 2 dogs") == 1
  expect word_named("they#2,", "they say they slept") == 2
}

test "a part that's only a symbol is named like any other" {
  parts = Names.of_parts(["ri", "-∅,", "puri", "-∅"])
  expect read_group("-∅#1 ∅#2 > he", parts, Names.of_words(["he"])).map(link => Int(link.part))
    == [1, 3]
}

test "an apostrophe at the end of a word may be typed in any way" {
  expect word_named(each("boys", "boys'", "boys’"), "the boysʼ house") == 1
}

fn part_named(name: Str, forms: [Text]) -> Int {
  read_group("{name} > w", Names.of_parts(forms), Names.of_words(["w"]))[0].part
}

test "a marked name is counted, and refused, among just the parts with its mark" {
  forms: List<Text> = ["n", "=n", "-n", "-N."]
  expect part_named("-n", forms) fails BadLink {
    message: `the part "-n" is repeated, so say which, from -n#1 to -n#2`,
  }

  name = each("-n#3", "=n#2")
  expect part_named(name, forms) fails BadLink { message: "there's no part \"{name}\"" }
}

test "a name's mark decides between a part that's written with a number and a numbered one" {
  expect part_named("-n#1", ["a", "=n#1", "-n"]) == 2
  expect part_named("=n#1", ["a", "=n#1", "-n"]) == 1
  expect part_named("-n#2", ["a", "=n#2", "-n"]) fails BadLink { .. }
}
