// Tests how the command reads a lesson: its lines, its parts and their hyphens.
import server/scenarios { CommandResult, run_command, write_file }
import ../main { house, save_lesson, saved_page, with_tool }

test "a file that isn't UTF-8 is reported by line" with scenarios {
  with_tool(() => {
    write_file("latin", concat([house, "quechua: ", [0xf1], "an\n"]))
    expect run_command("latin")
      == CommandResult { exit_code: 1, stderr: "latin:5: the file isn't in UTF-8\n" }
  })
}

test "a comment ends with its line, whichever ending that has" with scenarios {
  source = "quechua: wasi\ngloss: house\ntranslation: house\n"
    + "# pasted\rquechua: allqu\rgloss: dog\rtranslation: dog\r"
    + "# pasted\u{2028}quechua: misi\u{2028}gloss: cat\u{2028}translation: cat\u{2028}"
    + "quechua: atuq\u{2029}gloss: fox\u{2029}translation: fox\u{2029}"
    + "# pasted\u{85}quechua: urpi\u{85}gloss: dove\u{85}translation: dove\u{85}"
  with_tool(() => {
    expect run_command("--hide translation --answers", input: source) == CommandResult {
      stdout: "(1) [1] house\n(2) [1] dog\n(3) [1] cat\n(4) [1] fox\n(5) [1] dove\n",
    }
  })
}

test "every line ending counts once in a line number" with scenarios {
  source = "# pasted\r\nquechua: mana=n hamu-n=chu\rgloss: not=DIR come-3=NEG\u{2028}"
    + "translation: she does not come\r\nlinks: =n#2 > she\n"
  with_tool(() => {
    expect save_lesson(source)
      == CommandResult { exit_code: 1, stderr: "<stdin>:5: there's no part \"=n#2\"\n" }
  })
}

test "mismatched counts are reported, and nothing is drawn" with scenarios {
  with_tool(() => {
    expect run_command("", input: house + house.replace("-LOC", "")) == CommandResult {
      exit_code: 1,
      stderr: "<stdin>:6: \"wasi-pi\" has 2 parts, but its gloss \"house\" has 1\n",
    }
  })
}

test "a pasted hyphen divides a word, so a missing gloss is reported" with scenarios {
  with_tool(() => {
    source = """
      quechua: wasi\u{2011}kuna\u{2011}pi
      gloss: house\u{2011}LOC
      translation: in the houses
      """
    expect save_lesson(source) == CommandResult {
      exit_code: 1,
      stderr: "<stdin>:2: \"wasi-kuna-pi\" has 3 parts, but its gloss \"house-LOC\" has 2\n",
    }
  })
}

test "other dashes don't divide a word" with scenarios {
  word = "wasi{each("–", "—", "\u{2012}", "\u{2212}")}kuna"
  with_tool(() => {
    expect save_lesson("quechua: {word}\ngloss: house-PL\ntranslation: houses\n") == CommandResult {
      exit_code: 1,
      stderr: "<stdin>:2: \"{word}\" has 1 part, but its gloss \"house-PL\" has 2\n",
    }
  })
}

test "swapped glosses get a warning, and the page is still saved" with scenarios {
  with_tool(() => {
    source = """
      quechua: wasi=m-pi
      gloss: house-LOC=DIR
      translation: in the house
      links: wasi > house
      """
    expect save_lesson(source) == CommandResult {
      stdout: "Saved 1 page with 1 line. Breaks cut 0 of 1 link.\n",
      stderr: "<stdin>:2: warning: the marks in \"wasi=m-pi\" and its gloss \"house-LOC=DIR\" differ\n",
    }

    page = saved_page("page-001")
    expect page.texts(:form) == ["wasi", "=m", "-pi"]
    expect page.texts(:gloss) == ["house", "-LOC", "=DIR"]
  })
}

test "a lesson with a mistake gets no warnings" with scenarios {
  (line, mistake) = each(
    ("translation: home\nlinks: pi > at", "4: there's no word \"at\""),
    (
      "translation: {"W".repeat(46)}",
      "1: \"{"W".repeat(46)}\" needs a page that's 13 pixels wider",
    ),
  )
  with_tool(() => {
    expect save_lesson("quechua: wasi=pi\ngloss: house-INE\n{line}")
      == CommandResult { exit_code: 1, stderr: "<stdin>:{mistake}\n" }
  })
}
