// Tests the practice options that the command refuses, and what it reports first.
import server/scenarios { CommandResult, run_command }
import ../main { house, houses, saved_names, with_tool }
import ../pictures

// The command has to exit with 2, and print and save nothing. This returns its message.
fn refusal_of(arguments: Str, source: Str) -> Text {
  result = run_command(arguments, input: source)
  expect result.exit_code == 2 and result.stdout == "" and saved_names().is_empty()
  result.stderr
}

test "an empty or unknown tier is refused, even before the lesson's mistakes" with scenarios {
  tiers = each("", "gloss,", ",gloss", "gloss,,quechua", "links", "gloss,Quechua")
  with_tool(() => {
    expect refusal_of("--hide={tiers} -o pages", each(houses, "nonsense"))
      .contains("takes quechua, gloss or translation")
  })
}

test "--only needs --hide, and can't have an empty name" with scenarios {
  with_tool(() => {
    source = each(houses, "nonsense")
    expect refusal_of("--only PL -o pages", source).contains("--only needs --hide")
    for names in ["", ",", "PL,", "PL,,LOC"] {
      expect refusal_of("--hide gloss --only={names} -o pages", source).contains("empty")
    }
  })
}

test "--answers is refused without --hide, with --out or with no blank" with scenarios {
  with_tool(() => {
    expect refusal_of("--answers", houses).contains("--answers needs --hide")
    expect refusal_of("--hide gloss --answers -o pages", houses).contains("with --out")
    expect refusal_of("--hide gloss --answers", "quechua: a\ngloss: ?\ntranslation: w")
      .contains("no blanks")
  })
}

test "a name that no gloss uses as an abbreviation is quoted and refused" with scenarios {
  (names, quoted) = each(
    ("PL,LCO", `"LCO"`),
    ("house", `"house"`),
    ("pl", `"pl"`),
    ("ABL,LOC,XYZ,ABL", `"ABL" or "XYZ"`),
  )
  with_tool(() => {
    expect refusal_of("--hide quechua --only {names} {each("--out pages", "--answers")}", houses)
      == "wordparts: no gloss uses {quoted} as an abbreviation\n"
  })
}

test "a lesson's mistakes come before an unused name" with scenarios {
  with_tool(() => {
    source = houses.replace("-PL", "")
    expect run_command("--hide gloss --only LCO --answers", input: source) == CommandResult {
      exit_code: 1,
      stderr: "<stdin>:2: \"wasi-kuna-pi\" has 3 parts, but its gloss \"house-LOC\" has 2\n",
    }
  })
}

test "a run with no blank is refused, unless the lesson has a mistake" with scenarios {
  with_tool(() => {
    source = "quechua: wasi\ngloss: XYZ\ntranslation: —\n"
    expect refusal_of("--hide translation -o pages", source)
      == "wordparts: nothing would be hidden, so there are no blanks to fill in\n"
    expect run_command("--hide translation", input: "{source}links: wasi > home")
      == CommandResult { exit_code: 1, stderr: "<stdin>:4: there's no word \"home\"\n" }
    expect pictures.read(run_command("--hide translation", input: source + house).stdout)
        .texts(:form)
      == ["wasi", "wasi", "-pi"]
  })
}

test "a run with no blank is refused before any widths are measured" with scenarios {
  source = """
    quechua: michiq
    gloss: person.who.looks.after.the.llamas.on.the.high.pasture
    translation: —
    """
  with_tool(() => {
    expect refusal_of("--hide translation --width 300", source)
      == "wordparts: nothing would be hidden, so there are no blanks to fill in\n"
  })
}

test "a drill whose parts are linked to no word makes no blank in the translation" with scenarios {
  with_tool(() => {
    expect refusal_of("--hide translation --only PL -o pages", house.replace("house", "PL"))
      .contains("no blanks")
  })
}
