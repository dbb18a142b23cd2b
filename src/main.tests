// These tests run the real main on a simulated machine.
import server/scenarios { CommandResult, run_command, write_file }

const house = "quechua: wasi-pi\ngloss: house-LOC\ntranslation: at home\nlinks: pi > at\n"

fn with_tool(scene: fn()) {
  scenarios.run(main, autostart: false, files: [("in", house)], scene)
}

test "a lesson is drawn from a file or from standard input" with scenarios {
  with_tool(() => {
    result = run_command("in")
    expect result.exit_code == 0 and result.stdout.starts_with("<svg ")
    expect result.stdout.contains(">-pi</text>") and result.stdout.contains(">-LOC</text>")
    expect run_command("", input: house) == result
  })
}

test "mismatched counts are reported, and nothing is drawn" with scenarios {
  with_tool(() => {
    expect run_command("", input: house + house.replace("-LOC", "")) == CommandResult {
      exit_code: 1,
      stderr: "<stdin>:6: \"wasi-pi\" has 2 parts, but its gloss \"house\" has 1\n",
    }
  })
}

test "a file that isn't UTF-8 is reported by line" with scenarios {
  with_tool(() => {
    write_file("latin", concat([house, "quechua: ", [0xf1], "an\n"]))
    expect run_command("latin")
      == CommandResult { exit_code: 1, stderr: "latin:5: the file isn't in UTF-8\n" }
  })
}

test "a missing file or a wrong option exits with 2" with scenarios {
  with_tool(() => {
    expect run_command("x")
      == CommandResult { exit_code: 2, stderr: "wordparts: \"x\": no such file or folder\n" }
    expect run_command("in --width 299").exit_code == 2
  })
}

test "the learner's text can't become markup" with scenarios {
  with_tool(() => {
    expect run_command("", input: "title: <b>&\n{house}").stdout.contains(">&lt;b&gt;&amp;</text>")
  })
}

test "an undefined abbreviation gets one warning, and the page is still drawn" with scenarios {
  with_tool(() => {
    result = run_command("", input: house + house.replace("LOC", "INE").repeat(2))
    expect result.exit_code == 0 and result.stdout.contains(">INE</text>")
    expect result.stderr
      == "<stdin>:5: warning: INE isn't defined, so add \"abbreviation: INE = MEANING\"\n"
  })
}
