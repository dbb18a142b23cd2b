fn complaints(quechua: Str, gloss: Str) -> List<Text> {
  _ = read(quechua, gloss) catch e { return e.messages }
  []
}

test "each part is paired with its gloss" {
  expect read("Ñuqa=m  puri-ni", "I=DIR\twalk-1SG") == [
    Part { form: "Ñuqa", gloss: "I", is_suffix: false },
    Part { form: "=m", gloss: "=DIR", is_suffix: true },
    Part { form: "puri", gloss: "walk", is_suffix: false },
    Part { form: "-ni", gloss: "-1SG", is_suffix: true },
  ]
}

test "a missing word is reported" {
  expect complaints("wasi hatun", "house") == ["the Quechua has 2 words, but the gloss has 1"]
}

test "each mismatched word is reported, even when the totals agree" {
  expect complaints("wasi-pi kan", "house be-3") == [
    `"wasi-pi" has 2 parts, but its gloss "house" has 1`,
    `"kan" has 1 part, but its gloss "be-3" has 2`,
  ]
}

test "an empty part is refused wherever it is" {
  word = each("-wasi", "wasi-", "wasi--pi", "wasi-=m", "-")
  expect complaints(word, "house") == ["\"{word}\" has an empty part"]
  expect complaints("wasi", word) == ["\"{word}\" has an empty part"]
}
