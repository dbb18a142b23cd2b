// Runs the real main on a simulated machine. The tests in command/ use these helpers too, and have
// a file for each subject.
import server/scenarios { CommandResult, read_file, run_command, write_file }
import ./pictures { Picture }

pub const house = "quechua: wasi-pi\ngloss: house-LOC\ntranslation: at home\nlinks: pi > at\n"

pub const houses = """
  quechua: wasi-kuna-pi
  gloss: house-PL-LOC
  translation: in the houses
  links: wasi kuna > houses; pi > in

  """

// The machine starts with `house` in the file "in".
pub fn with_tool(scene: fn()) {
  scenarios.run(main, autostart: false, files: [("in", house)], scene)
}

pub fn save_lesson(source: Str) -> CommandResult { run_command("--out pages", input: source) }

pub fn saved_page(name: Str) -> Picture {
  pictures.read(read_file("pages/{name}.svg") else panic("{name} wasn't saved"))
}

pub fn saved_names() -> List<Text> {
  ["page-001.svg", "page-002.svg", "practice-001.svg", "practice-002.svg"]
    .map(name => copy name)
    .filter(name => read_file("pages/{name}") is not none)
}

// The command has to exit with 2, and print and save nothing. This returns its message.
pub fn refusal_of(arguments: Str, source: Str) -> Text {
  result = run_command(arguments, input: source)
  expect result.exit_code == 2 and result.stdout == "" and saved_names().is_empty()
  result.stderr
}

test "a lesson is drawn from a file or from standard input" with scenarios {
  with_tool(() => {
    result = run_command("in")
    expect result.exit_code == 0 and result.stdout.starts_with("<svg ")
    expect result.stdout.contains(">-pi</text>") and result.stdout.contains(">-LOC</text>")
    expect run_command("", input: house) == result
  })
}

test "a missing file or a wrong option exits with 2" with scenarios {
  with_tool(() => {
    expect run_command("x")
      == CommandResult { exit_code: 2, stderr: "wordparts: \"x\": no such file or folder\n" }
    expect run_command("in --width 299").exit_code == 2
    expect run_command("in --height 500").stderr.contains("--height needs --out")
  })
}

test "--help prints the usage" with scenarios {
  with_tool(() => {
    result = run_command("--help")
    expect result.exit_code == 0 and result.stderr == ""
    expect result.stdout.starts_with("usage: wordparts [options] [FILE]\nDraws Quechua sentences")
    expect ["--hide TIERS", "--only NAMES", "--answers"].all(name => result.stdout.contains(name))
    expect result.stdout.contains("--spelling")
  })
}

test "lines are broken afresh for what's shown" with scenarios {
  herder = """
    quechua: michiq
    gloss: person.who.looks.after.the.llamas.on.the.high.pasture
    translation: herder
    links: michiq > herder
    """
  with_tool(() => {
    expect run_command("--hide gloss --width 300 --out pages", input: houses) == CommandResult {
      stdout: "Saved 1 page with 3 lines and 3 blanks. Breaks cut 2 of 3 links.\n",
    }

    expect run_command("--hide gloss --width 300 --out pages", input: herder)
      == CommandResult { stdout: "Saved 1 page with 1 line and 1 blank. Breaks cut 0 of 1 link.\n" }
  })
}

test "one long practice page is printed, with the usual warnings" with scenarios {
  with_tool(() => {
    source = house.replace("LOC", "INE").repeat(20)
    result = run_command("--hide translation,gloss,translation", input: source)
    expect result.exit_code == 0 and pictures.read(result.stdout).only(:blank).size == 80
    expect result.stderr.contains("INE") and result.stderr == run_command("", input: source).stderr
  })
}

test "an empty or unknown tier is refused, even before the lesson's mistakes" with scenarios {
  tiers = each("", "gloss,", ",gloss", "gloss,,quechua", "links", "gloss,Quechua")
  with_tool(() => {
    expect refusal_of("--hide={tiers} -o pages", each(houses, "nonsense"))
      .contains("takes quechua, gloss or translation")
  })
}

test "a run with no blank is refused, unless the lesson has a mistake" with scenarios {
  with_tool(() => {
    source = "quechua: wasi\ngloss: XYZ\ntranslation: —\n"
    expect refusal_of("--hide translation -o pages", source)
      == "wordparts: nothing would be hidden, so there are no blanks to fill in\n"
    expect run_command("--hide translation", input: "{source}links: wasi > home")
      == CommandResult { exit_code: 1, stderr: "<stdin>:4: there's no word \"home\"\n" }
    expect pictures.read(run_command("--hide translation", input: source + house).stdout)
        .texts(:form)
      == ["wasi", "wasi", "-pi"]
  })
}

test "a drill's key lists only what can still be read" with scenarios {
  with_tool(() => {
    source = "quechua: puñu-nku ri-n-pi\ngloss: sleep-3PL go-3-LOC\ntranslation: w\n"
    page = pictures.read(run_command("--hide gloss --only PL,PL", input: source).stdout)
    expect page.only(:blank).size == 1 and page.texts(:abbreviation) == ["3", "LOC"]
  })
}

test "a drill finds an abbreviation, however its accent was typed" with scenarios {
  (typed, name) = each(("\u{c9}NF", "E\u{301}NF"), ("E\u{301}NF", "\u{c9}NF"))
  with_tool(() => {
    result = run_command("--hide gloss --only {name}", input: house.replace("LOC", typed))
    expect pictures.read(result.stdout).texts(:gloss) == ["house", "-"]
  })
}

test "--only needs --hide, and can't have an empty name" with scenarios {
  with_tool(() => {
    source = each(houses, "nonsense")
    expect refusal_of("--only PL -o pages", source).contains("--only needs --hide")
    for names in ["", ",", "PL,", "PL,,LOC"] {
      expect refusal_of("--hide gloss --only={names} -o pages", source).contains("empty")
    }
  })
}

test "a name that no gloss uses as an abbreviation is quoted and refused" with scenarios {
  (names, quoted) = each(
    ("PL,LCO", `"LCO"`),
    ("house", `"house"`),
    ("pl", `"pl"`),
    ("ABL,LOC,XYZ,ABL", `"ABL" or "XYZ"`),
  )
  with_tool(() => {
    expect refusal_of("--hide quechua --only {names} --out pages", houses)
      == "wordparts: no gloss uses {quoted} as an abbreviation\n"
  })
}

test "a drill whose parts are linked to no word makes no blank in the translation" with scenarios {
  with_tool(() => {
    expect refusal_of("--hide translation --only PL -o pages", house.replace("house", "PL"))
      .contains("no blanks")
  })
}

test "answers are printed without the punctuation around them" with scenarios {
  source = """
    quechua: "P'unchaw-pi=chu?" ni-n.
    gloss: day-LOC=Q say-3
    translation: "In the daytime?" — she says.
    """
  with_tool(() => {
    expect run_command("--hide translation,quechua --answers", input: source) == CommandResult {
      stdout: "(1) [1] P'unchaw [2] pi [3] chu [4] ni [5] n [6] In [7] the [8] daytime [9] she [10] says\n",
    }
  })
}

test "only a sentence that has a blank gets a line of answers" with scenarios {
  source = """
    quechua: waranqa wasi-kuna
    gloss: 1,000 house-PL
    translation: a thousand houses

    quechua: pay puñu-n
    gloss: 3 sleep-3
    translation: she sleeps

    quechua: wasi-y-pi puñu-nku
    gloss: house-1.POSS-LOC sleep-3PL
    translation: they sleep in my house
    """
  with_tool(() => {
    expect run_command("--hide gloss --only PL,1 --answers", input: source)
      == CommandResult { stdout: "(1) [1] PL\n(3) [1] 1.POSS [2] 3PL\n" }
  })
}

test "a drill's answers include the linked words" with scenarios {
  source = """
    quechua: Wasi-n-ku-pi puñu-nku.
    gloss: house-3.POSS-PL-LOC sleep-3PL
    translation: They sleep in their house.
    links: wasi > house; n ku > their; pi > in; puñu > sleep; nku > they
    """
  with_tool(() => {
    expect run_command("--hide quechua,translation --only POSS,PL --answers", input: source)
      == CommandResult { stdout: "(1) [1] n [2] ku [3] nku [4] They [5] their\n" }
  })
}

test "answers come with the usual warnings, whatever the page's width" with scenarios {
  with_tool(() => {
    source = "quechua: wasi-pi\ngloss: house-INE\ntranslation: {"W".repeat(60)}\n"
    expect run_command("--hide gloss --answers --width 300", input: source) == CommandResult {
      stdout: "(1) [1] house [2] INE\n",
      stderr: "<stdin>:1: warning: INE isn't defined, so add \"abbreviation: INE = MEANING\"\n",
    }
  })
}

test "a lesson's mistakes come before an unused name" with scenarios {
  with_tool(() => {
    source = houses.replace("-PL", "")
    expect run_command("--hide gloss --only LCO --answers", input: source) == CommandResult {
      exit_code: 1,
      stderr: "<stdin>:2: \"wasi-kuna-pi\" has 3 parts, but its gloss \"house-LOC\" has 2\n",
    }
  })
}

test "--answers is refused without --hide, with --out or with no blank" with scenarios {
  with_tool(() => {
    expect refusal_of("--answers", houses).contains("--answers needs --hide")
    expect refusal_of("--hide gloss --answers -o pages", houses).contains("with --out")
    expect refusal_of("--hide gloss --answers", "quechua: a\ngloss: ?\ntranslation: w")
      .contains("no blanks")
  })
}

test "an answer has both brackets of a pair, or neither" with scenarios {
  source = """
    quechua: wasi-man ri-n
    gloss: house-ALL go-3(SG)
    translation: "(S)he goes (to) (the big) house[s]." ((s)he)
    """
  with_tool(() => {
    expect run_command("--hide gloss,translation --answers", input: source) == CommandResult {
      stdout: "(1) [1] house [2] ALL [3] go [4] 3(SG) [5] (S)he [6] goes [7] to [8] the [9] big"
        + " [10] house[s] [11] (s)he\n",
    }
  })
}
