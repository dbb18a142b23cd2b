// Tests the practice pages that --hide and --only make.
import server/scenarios { CommandResult, run_command }
import ../main { house, houses, with_tool }
import ../pictures

test "one long practice page is printed, with the usual warnings" with scenarios {
  with_tool(() => {
    source = house.replace("LOC", "INE").repeat(20)
    result = run_command("--hide translation,gloss,translation", input: source)
    expect result.exit_code == 0 and pictures.read(result.stdout).only(:blank).size == 80
    expect result.stderr.contains("INE") and result.stderr == run_command("", input: source).stderr
  })
}

test "lines are broken afresh for what's shown" with scenarios {
  herder = """
    quechua: michiq
    gloss: person.who.looks.after.the.llamas.on.the.high.pasture
    translation: herder
    links: michiq > herder
    """
  with_tool(() => {
    expect run_command("--hide gloss --width 300 --out pages", input: houses) == CommandResult {
      stdout: "Saved 1 page with 3 lines and 3 blanks. Breaks cut 2 of 3 links.\n",
    }

    expect run_command("--hide gloss --width 300 --out pages", input: herder)
      == CommandResult { stdout: "Saved 1 page with 1 line and 1 blank. Breaks cut 0 of 1 link.\n" }
  })
}

test "a drill's key lists only what can still be read" with scenarios {
  with_tool(() => {
    source = "quechua: puñu-nku ri-n-pi\ngloss: sleep-3PL go-3-LOC\ntranslation: w\n"
    page = pictures.read(run_command("--hide gloss --only PL,PL", input: source).stdout)
    expect page.only(:blank).size == 1 and page.texts(:abbreviation) == ["3", "LOC"]
  })
}

test "a drill finds an abbreviation, however its accent was typed" with scenarios {
  (typed, name) = each(("\u{c9}NF", "E\u{301}NF"), ("E\u{301}NF", "\u{c9}NF"))
  with_tool(() => {
    result = run_command("--hide gloss --only {name}", input: house.replace("LOC", typed))
    expect pictures.read(result.stdout).texts(:gloss) == ["house", "-"]
  })
}
