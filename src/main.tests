// Runs the real main on a simulated machine. The tests in command/ use these helpers too, and have
// a file for each subject.
import server/scenarios { CommandResult, read_file, run_command }
import ./pictures { Picture }

pub const house = "quechua: wasi-pi\ngloss: house-LOC\ntranslation: at home\nlinks: pi > at\n"

pub const houses = """
  quechua: wasi-kuna-pi
  gloss: house-PL-LOC
  translation: in the houses
  links: wasi kuna > houses; pi > in

  """

// The machine starts with `house` in the file "in".
pub fn with_tool(scene: fn()) {
  scenarios.run(main, autostart: false, files: [("in", house)], scene)
}

pub fn save_lesson(source: Str) -> CommandResult { run_command("--out pages", input: source) }

pub fn saved_page(name: Str) -> Picture {
  pictures.read(read_file("pages/{name}.svg") else panic("{name} wasn't saved"))
}

pub fn saved_names() -> List<Text> {
  ["page-001.svg", "page-002.svg", "practice-001.svg", "practice-002.svg"]
    .map(name => copy name)
    .filter(name => read_file("pages/{name}") is not none)
}

test "a lesson is drawn from a file or from standard input" with scenarios {
  with_tool(() => {
    result = run_command("in")
    expect result.exit_code == 0 and result.stdout.starts_with("<svg ")
    expect result.stdout.contains(">-pi</text>") and result.stdout.contains(">-LOC</text>")
    expect run_command("", input: house) == result
  })
}

test "a missing file or a wrong option exits with 2" with scenarios {
  with_tool(() => {
    expect run_command("x")
      == CommandResult { exit_code: 2, stderr: "wordparts: \"x\": no such file or folder\n" }
    expect run_command("in --width 299").exit_code == 2
    expect run_command("in --height 500").stderr.contains("--height needs --out")
  })
}

test "--help prints the usage" with scenarios {
  with_tool(() => {
    result = run_command("--help")
    expect result.exit_code == 0 and result.stderr == ""
    expect result.stdout.starts_with("usage: wordparts [options] [FILE]\nDraws Quechua sentences")
    expect ["--hide TIERS", "--only NAMES", "--answers"].all(name => result.stdout.contains(name))
    expect result.stdout.contains("--spelling")
  })
}
