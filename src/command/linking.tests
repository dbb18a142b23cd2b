// Tests how the command looks up the names in a lesson's links.
import server/scenarios { CommandResult, run_command, write_file }
import ../main { save_lesson, saved_page, with_tool }

test "parts that are joined by pasted hyphens can be linked" with scenarios {
  with_tool(() => {
    source = """
      quechua: wasi\u{2011}kuna\u{2010}pi
      gloss: house-PL\u{2011}LOC
      translation: in the houses
      links: wasi \u{2011}kuna > houses; -pi > in
      """
    expect save_lesson(source)
      == CommandResult { stdout: "Saved 1 page with 1 line. Breaks cut 0 of 3 links.\n" }
  })
}

test "a translation keeps its pasted hyphen, which a link needn't repeat" with scenarios {
  with_tool(() => {
    source = """
      quechua: riqsi-sqa wasi-pi
      gloss: know-PTCP house-LOC
      translation: in the well\u{2011}known house
      links: riqsi sqa > well-known; wasi > house; pi > in
      """
    expect save_lesson(source)
      == CommandResult { stdout: "Saved 1 page with 1 line. Breaks cut 0 of 4 links.\n" }
    expect saved_page("page-001").texts(:translation).has("well\u{2011}known")
  })
}

test "a name with a hyphen counts the suffixes, and not a clitic that's written alike"
    with scenarios {
  source = """
    quechua: mana=n hamu-n=chu wasi-n-man
    gloss: not=DIR come-3=NEG house-3.POSS-ALL
    translation: she does not come to his house
    links: -n#1 > she; -n#2 > his
    """
  with_tool(() => {
    expect run_command("--hide translation --only POSS,DIR --answers", input: source)
      == CommandResult { stdout: "(1) [1] his\n" }
  })
}

test "a name needs no number if only one part has its mark" with scenarios {
  source = """
    quechua: Mana=n hamu-n=chu ni-ni.
    gloss: not=DIR come-3=NEG say-1SG
    translation: I say she surely does not come.
    links: =n > surely; \u{2011}n > she; n#2 > does; -chu > not; -ni > I; ni#1 > say
    """
  with_tool(() => {
    expect run_command("--hide translation --only 3,SG,NEG --answers", input: source)
      == CommandResult { stdout: "(1) [1] I [2] she [3] does [4] not\n" }
  })
}

test "a repeated name's advice counts just the parts with its mark" with scenarios {
  source = """
    quechua: mana=n hamu-n=chu wasi-n-man
    gloss: not=DIR come-3=NEG house-3.POSS-ALL
    translation: she does not come to his house
    links: -n > she
    """
  with_tool(() => {
    write_file("lesson.txt", source)
    expect run_command("lesson.txt") == CommandResult {
      exit_code: 1,
      stderr: "lesson.txt:4: the part \"-n\" is repeated, so say which, from -n#1 to -n#2\n",
    }
  })
}

test "a mark is ignored if no part of that name has it, and always on a word" with scenarios {
  source = """
    quechua: wasi-kuna-pi
    gloss: house-PL-LOC
    translation: in the houses
    links: =pi > -in; -wasi =kuna#1 > =houses
    """
  with_tool(() => {
    expect run_command("--hide translation --only LOC,PL --answers", input: source)
      == CommandResult { stdout: "(1) [1] in [2] houses\n" }
  })
}

test "a name that could be a word or a position is a mistake" with scenarios {
  source = "quechua: taki-y\ngloss: song-1.POSS\ntranslation: my #1 song\nlinks: y > #1\n"
  with_tool(() => {
    expect save_lesson(source) == CommandResult {
      exit_code: 1,
      stderr: "<stdin>:4: the word \"#1\" could be \"#1\" or \"my\", so name it in another way\n",
    }
  })
}

test "a mark tells a part that's written with # from a numbered one" with scenarios {
  source = """
    quechua: mana=n#1 hamu-n
    gloss: not=DIR come-3
    translation: she surely does not come
    links: -n#1 > she; =n#1 > surely
    """
  with_tool(() => {
    expect run_command("--hide translation --only DIR --answers", input: source)
      == CommandResult { stdout: "(1) [1] surely\n" }
  })
}
