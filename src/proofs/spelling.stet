// Why spelling a sentence part by part gives the same text as spelling it word by word.
part of spelling

spec fn spelling_of(shown: [Pair]) -> [u8] {
  last = shown.last() else return []
  :text(form) = last.form else return []
  before = spelling_of(shown[..shown.size - 1])
  if last.is_suffix {
    has_mark = form.starts_with("-") or form.starts_with("=")
    return before + as_pronounced(form.bytes[Int(has_mark)..])
  }

  if shown.size == 1 { form.bytes } else { before + [' '] + form.bytes }
}

// None of the Quechua is hidden.
spec fn shows(shown: [Pair], typed: [Part]) -> Bool {
  shown.size == typed.size and every at in 0..typed.size {
    shown[at].is_suffix == typed[at].is_suffix
      and shown[at].form is :text(form)
      and form == typed[at].form
  }
}

proof fn adds_one_suffix(word: [u8], suffix: [u8]) {
  require parts.is_one_piece(suffix, true)
  claim as_one_word(word + suffix) == as_one_word(word) + as_pronounced(suffix[1..])
}

proof fn spells_parts(shown: [Pair], typed: [Part]) {
  require shows(shown, typed), every it in typed { parts.is_one_part(it) }
  claim (parts.rejoined(typed, it => it.form).size == 0) == (typed.size == 0)
  claim spelling_of(shown) == as_in_a_book(parts.rejoined(typed, it => it.form))

  if typed.last() is some(last) {
    earlier = typed[..typed.size - 1]
    spells_parts(shown[..shown.size - 1], earlier)
    if last.is_suffix {
      adds_one_suffix(parts.rejoined(earlier, it => it.form).last() else [], last.form)
    }
  }
}
