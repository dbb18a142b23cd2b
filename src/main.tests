// Runs the real main on a simulated machine. The tests in command/ use these helpers too, and have
// a file for each subject.
import server/scenarios { CommandResult, read_file, run_command, write_file }
import ./pictures { Picture }

pub const house = "quechua: wasi-pi\ngloss: house-LOC\ntranslation: at home\nlinks: pi > at\n"

pub const houses = """
  quechua: wasi-kuna-pi
  gloss: house-PL-LOC
  translation: in the houses
  links: wasi kuna > houses; pi > in

  """

// The machine starts with `house` in the file "in".
pub fn with_tool(scene: fn()) {
  scenarios.run(main, autostart: false, files: [("in", house)], scene)
}

pub fn save_lesson(source: Str) -> CommandResult { run_command("--out pages", input: source) }

pub fn saved_page(name: Str) -> Picture {
  pictures.read(read_file("pages/{name}.svg") else panic("{name} wasn't saved"))
}

pub fn saved_names() -> List<Text> {
  ["page-001.svg", "page-002.svg", "practice-001.svg", "practice-002.svg"]
    .map(name => copy name)
    .filter(name => read_file("pages/{name}") is not none)
}

// The command has to exit with 2, and print and save nothing. This returns its message.
pub fn refusal_of(arguments: Str, source: Str) -> Text {
  result = run_command(arguments, input: source)
  expect result.exit_code == 2 and result.stdout == "" and saved_names().is_empty()
  result.stderr
}

test "a lesson is drawn from a file or from standard input" with scenarios {
  with_tool(() => {
    result = run_command("in")
    expect result.exit_code == 0 and result.stdout.starts_with("<svg ")
    expect result.stdout.contains(">-pi</text>") and result.stdout.contains(">-LOC</text>")
    expect run_command("", input: house) == result
  })
}

test "a missing file or a wrong option exits with 2" with scenarios {
  with_tool(() => {
    expect run_command("x")
      == CommandResult { exit_code: 2, stderr: "wordparts: \"x\": no such file or folder\n" }
    expect run_command("in --width 299").exit_code == 2
    expect run_command("in --height 500").stderr.contains("--height needs --out")
  })
}

test "--help prints the usage" with scenarios {
  with_tool(() => {
    result = run_command("--help")
    expect result.exit_code == 0 and result.stderr == ""
    expect result.stdout.starts_with("usage: wordparts [options] [FILE]\nDraws Quechua sentences")
    expect ["--hide TIERS", "--only NAMES", "--answers"].all(name => result.stdout.contains(name))
    expect result.stdout.contains("--spelling")
  })
}

test "pages are saved in a new folder, and summed up" with scenarios {
  with_tool(() => {
    split = "quechua: mmmmmmmm-mmmmmmmm\ngloss: a-b\ntranslation: w\nlinks: #1 #2 > w\n"
    expect run_command("-o new/pages --width 300 --height 300", input: split + house)
      == CommandResult { stdout: "Saved 3 pages with 3 lines. Breaks cut 1 of 3 links.\n" }
    expect (read_file("new/pages/page-003.svg") else "").contains(">wasi</text>")
    expect read_file("new/pages/page-004.svg") is none
  })
}

test "a lesson with a mistake leaves the earlier pages as they were" with scenarios {
  with_tool(() => {
    expect run_command("in -o pages").exit_code == 0
    before = read_file("pages/page-001.svg")
    expect save_lesson("{house}quechua: kan").exit_code == 1
    expect before is not none and read_file("pages/page-001.svg") == before
  })
}

test "pages that are left from a longer lesson are kept, with a warning" with scenarios {
  with_tool(() => {
    expect save_lesson(house.repeat(9)).exit_code == 0
    expect run_command("in -o pages").stderr
      == "wordparts: warning: the pages from page-002.svg on are left from an earlier run\n"
    expect read_file("pages/page-002.svg") is not none
  })
}

test "an old page gets its warning even if the one before it was removed" with scenarios {
  with_tool(() => {
    write_file("page-003.svg", "old")
    expect run_command("in -o .").stderr
      == "wordparts: warning: the pages from page-003.svg on are left from an earlier run\n"
  })
}

test "whatever is in the folder, the warning names the first old page that's still there" (
  is_present: [Bool; 7],
  is_long: Bool,
) with scenarios {
  old_pages = ["001", "002", "003", "010", "999", "1000", "1001"].map(digits => "page-{digits}.svg")
  others = ["page-004.png", "page-5.svg", "page-notes.svg", "my-page-006.svg"]
  with_tool(() => {
    for name in others { write_file(name, "other") }
    for index, name in old_pages {
      if is_present[index] { write_file(name, "old") }
    }

    result = run_command("-o .", input: house.repeat(if is_long { 9 } else { 1 }))
    warning = match old_pages.first_where(name => read_file(name) == "old") {
      some(name) => "wordparts: warning: the pages from {name} on are left from an earlier run\n"
      none => ""
    }

    expect result.exit_code == 0 and result.stderr == warning
    expect others.all(name => read_file(name) == "other")
  })
}

test "the lesson is never overwritten" with scenarios {
  with_tool(() => {
    write_file("page-001.svg", house)
    expect run_command("page-001.svg -o .")
      == CommandResult { exit_code: 2, stderr: "wordparts: a page would overwrite the lesson\n" }
    expect read_file("page-001.svg") == house
  })
}

test "no page is saved if a later one would overwrite the lesson" with scenarios {
  with_tool(() => {
    write_file("page-002.svg", house.repeat(9))
    expect run_command("page-002.svg -o .").exit_code == 2
    expect read_file("page-002.svg") == house.repeat(9) and read_file("page-001.svg") is none
  })
}

test "a practice page is saved under its own name, and its blanks are counted" with scenarios {
  with_tool(() => {
    expect run_command("--hide gloss --out pages", input: houses) == CommandResult {
      stdout: "Saved 1 page with 1 line and 3 blanks. Breaks cut 0 of 3 links.\n",
    }

    expect saved_names() == ["practice-001.svg"]
    page = saved_page("practice-001")
    expect page.only(:blank).size == 3 and page.texts(:note) == ["(1)"]
  })
}

test "lines are broken afresh for what's shown" with scenarios {
  herder = """
    quechua: michiq
    gloss: person.who.looks.after.the.llamas.on.the.high.pasture
    translation: herder
    links: michiq > herder
    """
  with_tool(() => {
    expect run_command("--hide gloss --width 300 --out pages", input: houses) == CommandResult {
      stdout: "Saved 1 page with 3 lines and 3 blanks. Breaks cut 2 of 3 links.\n",
    }

    expect run_command("--hide gloss --width 300 --out pages", input: herder)
      == CommandResult { stdout: "Saved 1 page with 1 line and 1 blank. Breaks cut 0 of 1 link.\n" }
  })
}

test "one long practice page is printed, with the usual warnings" with scenarios {
  with_tool(() => {
    source = house.replace("LOC", "INE").repeat(20)
    result = run_command("--hide translation,gloss,translation", input: source)
    expect result.exit_code == 0 and pictures.read(result.stdout).only(:blank).size == 80
    expect result.stderr.contains("INE") and result.stderr == run_command("", input: source).stderr
  })
}

test "saving one kind of page never touches or warns about the other" with scenarios {
  (own, other, options) = each(("page", "practice", ""), ("practice", "page", " --hide gloss"))
  with_tool(() => {
    for number in 1..=2 { write_file("{other}-00{number}.svg", house) }
    result = run_command("{other}-001.svg -o .{options}")
    expect result.exit_code == 0 and result.stderr == ""
    expect [1, 2].all(number => read_file("{other}-00{number}.svg") == house)

    write_file("{own}-003.svg", "old")
    expect run_command("in -o .{options}").stderr
      == "wordparts: warning: the pages from {own}-003.svg on are left from an earlier run\n"

    write_file("{own}-001.svg", house)
    expect run_command("{own}-001.svg -o .{options}")
      == CommandResult { exit_code: 2, stderr: "wordparts: a page would overwrite the lesson\n" }
  })
}

test "an empty or unknown tier is refused, even before the lesson's mistakes" with scenarios {
  tiers = each("", "gloss,", ",gloss", "gloss,,quechua", "links", "gloss,Quechua")
  with_tool(() => {
    expect refusal_of("--hide={tiers} -o pages", each(houses, "nonsense"))
      .contains("takes quechua, gloss or translation")
  })
}

test "a run with no blank is refused, unless the lesson has a mistake" with scenarios {
  with_tool(() => {
    source = "quechua: wasi\ngloss: XYZ\ntranslation: —\n"
    expect refusal_of("--hide translation -o pages", source)
      == "wordparts: nothing would be hidden, so there are no blanks to fill in\n"
    expect run_command("--hide translation", input: "{source}links: wasi > home")
      == CommandResult { exit_code: 1, stderr: "<stdin>:4: there's no word \"home\"\n" }
    expect pictures.read(run_command("--hide translation", input: source + house).stdout)
        .texts(:form)
      == ["wasi", "wasi", "-pi"]
  })
}

test "a drill's key lists only what can still be read" with scenarios {
  with_tool(() => {
    source = "quechua: puñu-nku ri-n-pi\ngloss: sleep-3PL go-3-LOC\ntranslation: w\n"
    page = pictures.read(run_command("--hide gloss --only PL,PL", input: source).stdout)
    expect page.only(:blank).size == 1 and page.texts(:abbreviation) == ["3", "LOC"]
  })
}

test "a drill finds an abbreviation, however its accent was typed" with scenarios {
  (typed, name) = each(("\u{c9}NF", "E\u{301}NF"), ("E\u{301}NF", "\u{c9}NF"))
  with_tool(() => {
    result = run_command("--hide gloss --only {name}", input: house.replace("LOC", typed))
    expect pictures.read(result.stdout).texts(:gloss) == ["house", "-"]
  })
}

test "--only needs --hide, and can't have an empty name" with scenarios {
  with_tool(() => {
    source = each(houses, "nonsense")
    expect refusal_of("--only PL -o pages", source).contains("--only needs --hide")
    for names in ["", ",", "PL,", "PL,,LOC"] {
      expect refusal_of("--hide gloss --only={names} -o pages", source).contains("empty")
    }
  })
}

test "a name that no gloss uses as an abbreviation is quoted and refused" with scenarios {
  (names, quoted) = each(
    ("PL,LCO", `"LCO"`),
    ("house", `"house"`),
    ("pl", `"pl"`),
    ("ABL,LOC,XYZ,ABL", `"ABL" or "XYZ"`),
  )
  with_tool(() => {
    expect refusal_of("--hide quechua --only {names} --out pages", houses)
      == "wordparts: no gloss uses {quoted} as an abbreviation\n"
  })
}

test "a drill whose parts are linked to no word makes no blank in the translation" with scenarios {
  with_tool(() => {
    expect refusal_of("--hide translation --only PL -o pages", house.replace("house", "PL"))
      .contains("no blanks")
  })
}

test "answers are printed without the punctuation around them" with scenarios {
  source = """
    quechua: "P'unchaw-pi=chu?" ni-n.
    gloss: day-LOC=Q say-3
    translation: "In the daytime?" — she says.
    """
  with_tool(() => {
    expect run_command("--hide translation,quechua --answers", input: source) == CommandResult {
      stdout: "(1) [1] P'unchaw [2] pi [3] chu [4] ni [5] n [6] In [7] the [8] daytime [9] she [10] says\n",
    }
  })
}

test "only a sentence that has a blank gets a line of answers" with scenarios {
  source = """
    quechua: waranqa wasi-kuna
    gloss: 1,000 house-PL
    translation: a thousand houses

    quechua: pay puñu-n
    gloss: 3 sleep-3
    translation: she sleeps

    quechua: wasi-y-pi puñu-nku
    gloss: house-1.POSS-LOC sleep-3PL
    translation: they sleep in my house
    """
  with_tool(() => {
    expect run_command("--hide gloss --only PL,1 --answers", input: source)
      == CommandResult { stdout: "(1) [1] PL\n(3) [1] 1.POSS [2] 3PL\n" }
  })
}

test "a drill's answers include the linked words" with scenarios {
  source = """
    quechua: Wasi-n-ku-pi puñu-nku.
    gloss: house-3.POSS-PL-LOC sleep-3PL
    translation: They sleep in their house.
    links: wasi > house; n ku > their; pi > in; puñu > sleep; nku > they
    """
  with_tool(() => {
    expect run_command("--hide quechua,translation --only POSS,PL --answers", input: source)
      == CommandResult { stdout: "(1) [1] n [2] ku [3] nku [4] They [5] their\n" }
  })
}

test "answers come with the usual warnings, whatever the page's width" with scenarios {
  with_tool(() => {
    source = "quechua: wasi-pi\ngloss: house-INE\ntranslation: {"W".repeat(60)}\n"
    expect run_command("--hide gloss --answers --width 300", input: source) == CommandResult {
      stdout: "(1) [1] house [2] INE\n",
      stderr: "<stdin>:1: warning: INE isn't defined, so add \"abbreviation: INE = MEANING\"\n",
    }
  })
}

test "a lesson's mistakes come before an unused name" with scenarios {
  with_tool(() => {
    source = houses.replace("-PL", "")
    expect run_command("--hide gloss --only LCO --answers", input: source) == CommandResult {
      exit_code: 1,
      stderr: "<stdin>:2: \"wasi-kuna-pi\" has 3 parts, but its gloss \"house-LOC\" has 2\n",
    }
  })
}

test "--answers is refused without --hide, with --out or with no blank" with scenarios {
  with_tool(() => {
    expect refusal_of("--answers", houses).contains("--answers needs --hide")
    expect refusal_of("--hide gloss --answers -o pages", houses).contains("with --out")
    expect refusal_of("--hide gloss --answers", "quechua: a\ngloss: ?\ntranslation: w")
      .contains("no blanks")
  })
}

test "a sentence is spelled out once, on a saved or a printed page" with scenarios {
  source = """
    quechua: "Wasi-kuna\u{2010}pi=chu?"  ni-n.
    gloss: house-PL-LOC=Q say-3
    translation: "In the houses?" she says.
    links: wasi kuna > houses; pi > in; ni > says; n > she
    """
  with_tool(() => {
    expect run_command("--spelling --out pages", input: source)
      == CommandResult { stdout: "Saved 1 page with 1 line. Breaks cut 0 of 5 links.\n" }
    printed = pictures.read(run_command("--spelling", input: source).stdout)
    for page in [saved_page("page-001"), printed] {
      expect page.texts(:spelling) == [`"Wasikunapichu?" nin.`]
    }

    expect pictures.read(run_command("", input: source).stdout).only(:spelling).is_empty()
  })
}

test "a spelling's height can move its sentence to the next page" with scenarios {
  source = """
    quechua: Puñu-nku.
    gloss: sleep-3PL
    translation: They sleep.
    links: puñu > sleep; nku > they

    quechua: Wasi-kuna-pi.
    gloss: house-PL-LOC
    translation: In the houses.
    links: wasi kuna > houses; pi > in
    """
  with_tool(() => {
    expect run_command("--height 417 --out pages", input: source)
      == CommandResult { stdout: "Saved 1 page with 2 lines. Breaks cut 0 of 5 links.\n" }
    expect run_command("--spelling --height 417 --out pages", input: source)
      == CommandResult { stdout: "Saved 2 pages with 2 lines. Breaks cut 0 of 5 links.\n" }
    expect saved_page("page-001").texts(:spelling) == ["Puñunku."]
    expect saved_page("page-002").marks[..2].map(mark => mark.text) == ["(2)", "Wasikunapi."]
  })
}

test "a spelled word that's wider than a line is squeezed, and isn't a mistake" with scenarios {
  source = """
    quechua: Mikhu-chi-ku-naya-chka-rqa-yki-chik-taq=mi
    gloss: eat-CAUS-REFL-DESID-PROG-PST-1>2-PL-CONT=DIR
    translation: I was wanting to feed you
    links: mikhu chi > feed; naya > wanting
    """
  with_tool(() => {
    result = run_command("--spelling --width 300 --out pages", input: source)
    expect result.exit_code == 0
    expect result.stdout == "Saved 1 page with 4 lines. Breaks cut 1 of 3 links.\n"
    expect result == run_command("--width 300 --out plain", input: source)
    expect saved_page("page-001").only(:spelling).map(it => (it.text, it.area.left, it.area.right))
      == [("Mikhuchikunayachkarqaykichiktaqmi", 72.0, 260.0)]
  })
}

test "a practice page is spelled too" with scenarios {
  with_tool(() => {
    expect run_command("--spelling --hide gloss --out pages", input: houses) == CommandResult {
      stdout: "Saved 1 page with 1 line and 3 blanks. Breaks cut 0 of 3 links.\n",
    }

    expect saved_page("practice-001").texts(:spelling) == ["wasikunapi"]
  })
}

test "a sentence that has a blank in its Quechua isn't spelled, and the others are" with scenarios {
  with_tool(() => {
    source = houses + house
    expect run_command("--spelling --hide quechua", input: source)
      == run_command("--hide quechua", input: source)
    drill = run_command("--spelling --hide quechua --only PL", input: source)
    expect drill.stderr == "" and not drill.stdout.contains("kuna")
    expect pictures.read(drill.stdout).texts(:spelling) == ["wasipi"]
  })
}

test "--spelling changes no answer or mistake" with scenarios {
  with_tool(() => {
    expect run_command("--spelling --hide translation --answers", input: houses)
      == CommandResult { stdout: "(1) [1] in [2] the [3] houses\n" }
    source = houses.replace("-PL", "")
    expect run_command("--spelling", input: source) == CommandResult {
      exit_code: 1,
      stderr: "<stdin>:2: \"wasi-kuna-pi\" has 3 parts, but its gloss \"house-LOC\" has 2\n",
    }
  })
}

test "a zero suffix isn't spelled, but keeps its place in the tiers" with scenarios {
  source = """
    quechua: Ka-∅-n. "Hamu-rqa-Ø?" ri-0-n=ø 0 wasi-10.
    gloss: be-PRS-3 come-PST-3 go-PRS-3=DIR zero house-ten
    translation: There is. "Came?" goes zero house ten.
    """
  with_tool(() => {
    expect run_command("--spelling --out pages", input: source)
      == CommandResult { stdout: "Saved 1 page with 1 line. Breaks cut 0 of 0 links.\n" }
    expect saved_page("page-001").texts(:spelling) == [`Kan. "Hamurqa?" rin 0 wasi10.`]
    expect saved_page("page-001").texts(:form).join(" ")
      == `Ka -∅ -n. "Hamu -rqa -Ø?" ri -0 -n =ø 0 wasi -10.`
  })
}

test "an answer has both brackets of a pair, or neither" with scenarios {
  source = """
    quechua: wasi-man ri-n
    gloss: house-ALL go-3(SG)
    translation: "(S)he goes (to) (the big) house[s]." ((s)he)
    """
  with_tool(() => {
    expect run_command("--hide gloss,translation --answers", input: source) == CommandResult {
      stdout: "(1) [1] house [2] ALL [3] go [4] 3(SG) [5] (S)he [6] goes [7] to [8] the [9] big"
        + " [10] house[s] [11] (s)he\n",
    }
  })
}

test "both of the summary's counts of links are grouped in threes" with scenarios {
  (quechua, feeds) = (" mikhuchikunayay".repeat(33), " feed".repeat(33))
  all = List.filled_by(33, at => "#{at + 1}").join(" ")
  source = "quechua:{quechua}\ngloss:{feeds}\ntranslation:{feeds}\nlinks: {all} > {all}\n"
  with_tool(() => {
    expect run_command("--width 300 --height 10000 --out pages", input: source)
      == CommandResult { stdout: "Saved 1 page with 33 lines. Breaks cut 1,056 of 1,089 links.\n" }
  })
}
