// Tests how the command fills lines and pages.
import server/scenarios { CommandResult, run_command }
import ../main { house, save_lesson, saved_page, with_tool }
import ../pictures

test "a line may fill the page up to its margin, and no further" with scenarios {
  with_tool(() => {
    // The first part takes 22 pixels and each suffix 30, which makes the 682 of an A4 line.
    word = "a{"-a".repeat(22)}"
    source = "quechua: {word}\ngloss: {word}\ntranslation: w"
    expect save_lesson(source).exit_code == 0
    for page in [pictures.read(run_command("", input: source).stdout), saved_page("page-001")] {
      expect page.width == 794.0 and page.rows().size == 1
      expect page.only(:cell).last()?.area.right == 754.0
    }

    expect pictures.read(run_command("--width 793", input: source).stdout).rows().size == 2
  })
}

test "one word is split twice before a second word is split" with scenarios {
  source = """
    quechua: Wasi-cha-yki-kuna-manta=m hamu-chka-ni.
    gloss: house-DIM-2SG.POSS-PL-ABL=DIR come-PROG-1SG
    translation: I am coming from your little houses.
    links: wasi kuna > houses; cha > little; yki > your; manta > from
    links: hamu > coming; chka > am coming; ni > I
    """
  with_tool(() => {
    expect run_command("--width 380 --out pages", input: source)
      == CommandResult { stdout: "Saved 1 page with 3 lines. Breaks cut 5 of 9 links.\n" }
    rows = saved_page("page-001").rows().map(row => row.texts(:form).join(" "))
    expect rows.any(row => row.contains("hamu -chka -ni."))
  })
}

test "saved pages are A4, and a printed page holds the whole lesson" with scenarios {
  with_tool(() => {
    expect run_command("in -o pages").exit_code == 0
    saved = saved_page("page-001")
    expect (saved.width, saved.height) == (794.0, 1123.0)
    expect pictures.read(run_command("", input: house.repeat(100)).stdout).rows().size == 100
  })
}

test "the learner's text can't become markup" with scenarios {
  with_tool(() => {
    expect run_command("", input: "title: <b>&\n{house}").stdout.contains(">&lt;b&gt;&amp;</text>")
  })
}
