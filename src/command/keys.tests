// Tests the abbreviations that the command lists in a key, or warns about.
import server/scenarios { CommandResult, run_command }
import ../main { house, save_lesson, saved_page, with_tool }

test "an undefined abbreviation gets one warning, and the page is still drawn" with scenarios {
  with_tool(() => {
    result = run_command("", input: house + house.replace("LOC", "INE").repeat(2))
    expect result.exit_code == 0 and result.stdout.contains(">INE</text>")
    expect result.stderr
      == "<stdin>:5: warning: INE isn't defined, so add \"abbreviation: INE = MEANING\"\n"
  })
}

test "a number in a gloss puts no person in the key" with scenarios {
  with_tool(() => {
    source = """
      quechua: waranqa wasi-kuna-pi
      gloss: 1,000 house-PL-LOC
      translation: in a thousand houses
      links: waranqa > a thousand; wasi kuna > houses; pi > in
      """
    expect save_lesson(source)
      == CommandResult { stdout: "Saved 1 page with 1 line. Breaks cut 0 of 5 links.\n" }
    page = saved_page("page-001")
    expect page.texts(:abbreviation) == ["LOC", "PL"]
  })
}

test "an abbreviation has its meaning, however its accent was typed" with scenarios {
  with_tool(() => {
    source = """
      abbreviation: \u{c9}NF = énfasis
      quechua: pay=puni kunan=puni
      gloss: ella=E\u{301}NF ahora=\u{c9}NF
      translation: ella misma, ahora mismo
      links: puni#1 > misma; puni#2 > mismo
      """
    expect save_lesson(source)
      == CommandResult { stdout: "Saved 1 page with 1 line. Breaks cut 0 of 2 links.\n" }
    page = saved_page("page-001")
    expect page.texts(:abbreviation) == ["\u{c9}NF"]
    expect page.texts(:note) == ["(1)", "Abbreviations", "énfasis"]
  })
}

test "an abbreviation can't be defined again with its accent typed another way" with scenarios {
  with_tool(() => {
    source = """
      abbreviation: \u{c9}NF = énfasis
      abbreviation: E\u{301}NF = enfático
      quechua: pay=puni
      gloss: ella=\u{c9}NF
      translation: ella misma
      """
    expect save_lesson(source)
      == CommandResult { exit_code: 1, stderr: "<stdin>:2: \u{c9}NF is already defined\n" }
  })
}
