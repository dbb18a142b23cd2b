// Tests --spelling.
import server/scenarios { CommandResult, run_command }
import ../main { house, houses, saved_page, with_tool }
import ../pictures

test "a sentence is spelled out once, on a saved or a printed page" with scenarios {
  source = """
    quechua: "Wasi-kuna\u{2010}pi=chu?"  ni-n.
    gloss: house-PL-LOC=Q say-3
    translation: "In the houses?" she says.
    links: wasi kuna > houses; pi > in; ni > says; n > she
    """
  with_tool(() => {
    expect run_command("--spelling --out pages", input: source)
      == CommandResult { stdout: "Saved 1 page with 1 line. Breaks cut 0 of 5 links.\n" }
    printed = pictures.read(run_command("--spelling", input: source).stdout)
    for page in [saved_page("page-001"), printed] {
      expect page.texts(:spelling) == [`"Wasikunapichu?" nin.`]
    }

    expect pictures.read(run_command("", input: source).stdout).only(:spelling).is_empty()
  })
}

test "a zero suffix isn't spelled, but keeps its place in the tiers" with scenarios {
  source = """
    quechua: Ka-∅-n. "Hamu-rqa-Ø?" ri-0-n=ø 0 wasi-10.
    gloss: be-PRS-3 come-PST-3 go-PRS-3=DIR zero house-ten
    translation: There is. "Came?" goes zero house ten.
    """
  with_tool(() => {
    expect run_command("--spelling --out pages", input: source)
      == CommandResult { stdout: "Saved 1 page with 1 line. Breaks cut 0 of 0 links.\n" }
    expect saved_page("page-001").texts(:spelling) == [`Kan. "Hamurqa?" rin 0 wasi10.`]
    expect saved_page("page-001").texts(:form).join(" ")
      == `Ka -∅ -n. "Hamu -rqa -Ø?" ri -0 -n =ø 0 wasi -10.`
  })
}

test "a spelling's height can move its sentence to the next page" with scenarios {
  source = """
    quechua: Puñu-nku.
    gloss: sleep-3PL
    translation: They sleep.
    links: puñu > sleep; nku > they

    quechua: Wasi-kuna-pi.
    gloss: house-PL-LOC
    translation: In the houses.
    links: wasi kuna > houses; pi > in
    """
  with_tool(() => {
    expect run_command("--height 417 --out pages", input: source)
      == CommandResult { stdout: "Saved 1 page with 2 lines. Breaks cut 0 of 5 links.\n" }
    expect run_command("--spelling --height 417 --out pages", input: source)
      == CommandResult { stdout: "Saved 2 pages with 2 lines. Breaks cut 0 of 5 links.\n" }
    expect saved_page("page-001").texts(:spelling) == ["Puñunku."]
    expect saved_page("page-002").marks[..2].map(mark => mark.text) == ["(2)", "Wasikunapi."]
  })
}

test "a spelled word that's wider than a line is squeezed, and isn't a mistake" with scenarios {
  source = """
    quechua: Mikhu-chi-ku-naya-chka-rqa-yki-chik-taq=mi
    gloss: eat-CAUS-REFL-DESID-PROG-PST-1>2-PL-CONT=DIR
    translation: I was wanting to feed you
    links: mikhu chi > feed; naya > wanting
    """
  with_tool(() => {
    result = run_command("--spelling --width 300 --out pages", input: source)
    expect result.exit_code == 0
    expect result.stdout == "Saved 1 page with 4 lines. Breaks cut 1 of 3 links.\n"
    expect result == run_command("--width 300 --out plain", input: source)
    expect saved_page("page-001").only(:spelling).map(it => (it.text, it.area.left, it.area.right))
      == [("Mikhuchikunayachkarqaykichiktaqmi", 72.0, 260.0)]
  })
}

test "a practice page is spelled too" with scenarios {
  with_tool(() => {
    expect run_command("--spelling --hide gloss --out pages", input: houses) == CommandResult {
      stdout: "Saved 1 page with 1 line and 3 blanks. Breaks cut 0 of 3 links.\n",
    }

    expect saved_page("practice-001").texts(:spelling) == ["wasikunapi"]
  })
}

test "a sentence that has a blank in its Quechua isn't spelled, and the others are" with scenarios {
  with_tool(() => {
    source = houses + house
    expect run_command("--spelling --hide quechua", input: source)
      == run_command("--hide quechua", input: source)
    drill = run_command("--spelling --hide quechua --only PL", input: source)
    expect drill.stderr == "" and not drill.stdout.contains("kuna")
    expect pictures.read(drill.stdout).texts(:spelling) == ["wasipi"]
  })
}

test "--spelling changes no answer or mistake" with scenarios {
  with_tool(() => {
    expect run_command("--spelling --hide translation --answers", input: houses)
      == CommandResult { stdout: "(1) [1] in [2] the [3] houses\n" }
    source = houses.replace("-PL", "")
    expect run_command("--spelling", input: source) == CommandResult {
      exit_code: 1,
      stderr: "<stdin>:2: \"wasi-kuna-pi\" has 3 parts, but its gloss \"house-LOC\" has 2\n",
    }
  })
}
