import sim
import ./practice { Hiding }
import ./samples { Count, lesson_of }

fn spell_typed(quechua: Str, gloss: Str, hiding: Hiding? = none) -> Text? {
  spell(samples.views_of(lesson_of(quechua, gloss), hiding)[0].parts)
}

test "joining marks are taken out, and capitals and all other punctuation stay" {
  (typed, spelled) = each(
    (`"Wasi-kuna-pi=chu?" ni-n.`, `"Wasikunapichu?" nin.`),
    ("wasi\u{2010}kuna\u{2011}pi", "wasikunapi"),
    ("P'unchaw-pi t’anta-ta chʼaki-n", "P'unchawpi t’antata chʼakin"),
    ("— Lima–Qusqu-ta \u{2212}1\u{2012}2", "— Lima–Qusquta \u{2212}1\u{2012}2"),
    ("ri-∅ (=m) n\u{303}an-ñi", "ri (m) n\u{303}anñi"),
    ("a  b\tc\u{a0}d \u{3000} e", "a b c d e"),
  )
  expect spell_typed(typed, typed) == spelled
}

test "any line is spelled as its words without their marks and zero suffixes" (word_count: Count) {
  zeros: List<Text> = ["∅", "Ø", "ø", "0"]
  plain: List<Text> = ["a", "Ñan", "t'a", "–", "¿家?"]
  near_zeros: List<Text> = ["10", "00", "0.5", "0+", "∅∅", "øy", "(∅", "O", "ø\u{301}"]
  var typed = "", words = List<Text>()
  for _ in 0..word_count {
    var word = ""
    typed += sim.one_of([" ", "  ", "\t", "\u{a0}"])
    for at in 0..1 + Sim.below(4) {
      piece = sim.one_of(sim.one_of([plain, zeros, near_zeros]))
      ending = sim.one_of(["", "", ".", "?»", "…)", "ʼ"])
      if at > 0 { typed += sim.one_of(["-", "=", "\u{2010}", "\u{2011}"]) }
      typed += piece + ending
      word += if at > 0 and zeros.has(piece) { ending } else { piece + ending }
    }

    words.push(word)
  }

  expect spell_typed(typed, typed) == words.join(" ")
}

test "a sentence isn't spelled if it has a blank in its Quechua" {
  only: List<Text>? = each(none, ["PL"], ["3"])
  expect spell_typed("wasi-kuna ka-n", "house-PL be-3", Hiding { tiers: [:quechua], only }) is none
}

test "a sentence is still spelled if all of its Quechua can be read" {
  hiding = each(
    Hiding { tiers: [:gloss, :translation] },
    Hiding { tiers: [:quechua], only: ["LOC"] },
    Hiding { tiers: [:quechua, :gloss], only: ["3"] },  // A zero suffix is never hidden.
  )
  expect spell_typed("wasi-kuna ka-∅", "house-PL be-3", hiding) == "wasikuna ka"
}
