// Tests how the command saves pages in a folder, and sums them up.
import server/scenarios { CommandResult, read_file, run_command, write_file }
import ../main { house, houses, save_lesson, saved_names, saved_page, with_tool }

test "pages are saved in a new folder, and summed up" with scenarios {
  with_tool(() => {
    split = "quechua: mmmmmmmm-mmmmmmmm\ngloss: a-b\ntranslation: w\nlinks: #1 #2 > w\n"
    expect run_command("-o new/pages --width 300 --height 300", input: split + house)
      == CommandResult { stdout: "Saved 3 pages with 3 lines. Breaks cut 1 of 3 links.\n" }
    expect (read_file("new/pages/page-003.svg") else "").contains(">wasi</text>")
    expect read_file("new/pages/page-004.svg") is none
  })
}

test "both of the summary's counts of links are grouped in threes" with scenarios {
  (quechua, feeds) = (" mikhuchikunayay".repeat(33), " feed".repeat(33))
  all = List.filled_by(33, at => "#{at + 1}").join(" ")
  source = "quechua:{quechua}\ngloss:{feeds}\ntranslation:{feeds}\nlinks: {all} > {all}\n"
  with_tool(() => {
    expect run_command("--width 300 --height 10000 --out pages", input: source)
      == CommandResult { stdout: "Saved 1 page with 33 lines. Breaks cut 1,056 of 1,089 links.\n" }
  })
}

test "a lesson with a mistake leaves the earlier pages as they were" with scenarios {
  with_tool(() => {
    expect run_command("in -o pages").exit_code == 0
    before = read_file("pages/page-001.svg")
    expect save_lesson("{house}quechua: kan").exit_code == 1
    expect before is not none and read_file("pages/page-001.svg") == before
  })
}

test "pages that are left from a longer lesson are kept, with a warning" with scenarios {
  with_tool(() => {
    expect save_lesson(house.repeat(9)).exit_code == 0
    expect run_command("in -o pages").stderr
      == "wordparts: warning: the pages from page-002.svg on are left from an earlier run\n"
    expect read_file("pages/page-002.svg") is not none
  })
}

test "an old page gets its warning even if the one before it was removed" with scenarios {
  with_tool(() => {
    write_file("page-003.svg", "old")
    expect run_command("in -o .").stderr
      == "wordparts: warning: the pages from page-003.svg on are left from an earlier run\n"
  })
}

test "whatever is in the folder, the warning names the first old page that's still there" (
  is_present: [Bool; 7],
  is_long: Bool,
) with scenarios {
  old_pages = ["001", "002", "003", "010", "999", "1000", "1001"].map(digits => "page-{digits}.svg")
  others = ["page-004.png", "page-5.svg", "page-notes.svg", "my-page-006.svg"]
  with_tool(() => {
    for name in others { write_file(name, "other") }
    for index, name in old_pages {
      if is_present[index] { write_file(name, "old") }
    }

    result = run_command("-o .", input: house.repeat(if is_long { 9 } else { 1 }))
    warning = match old_pages.first_where(name => read_file(name) == "old") {
      some(name) => "wordparts: warning: the pages from {name} on are left from an earlier run\n"
      none => ""
    }

    expect result.exit_code == 0 and result.stderr == warning
    expect others.all(name => read_file(name) == "other")
  })
}

test "the lesson is never overwritten" with scenarios {
  with_tool(() => {
    write_file("page-001.svg", house)
    expect run_command("page-001.svg {each("-o", "--out")} .")
      == CommandResult { exit_code: 2, stderr: "wordparts: a page would overwrite the lesson\n" }
    expect read_file("page-001.svg") == house
  })
}

test "no page is saved if a later one would overwrite the lesson" with scenarios {
  with_tool(() => {
    write_file("page-002.svg", house.repeat(9))
    expect run_command("page-002.svg -o .").exit_code == 2
    expect read_file("page-002.svg") == house.repeat(9) and read_file("page-001.svg") is none
  })
}

test "a practice page is saved under its own name, and its blanks are counted" with scenarios {
  with_tool(() => {
    expect run_command("--hide gloss --out pages", input: houses) == CommandResult {
      stdout: "Saved 1 page with 1 line and 3 blanks. Breaks cut 0 of 3 links.\n",
    }

    expect saved_names() == ["practice-001.svg"]
    page = saved_page("practice-001")
    expect page.only(:blank).size == 3 and page.texts(:note) == ["(1)"]
  })
}

test "old pages of both kinds are kept, and only the same kind gets a warning" with scenarios {
  old_pages = ["pages/page-002.svg", "pages/practice-003.svg"]
  with_tool(() => {
    for path in old_pages { write_file(path, "old") }
    expect run_command("--hide gloss --out pages", input: house) == CommandResult {
      stdout: "Saved 1 page with 1 line and 2 blanks. Breaks cut 0 of 1 link.\n",
      stderr: "wordparts: warning: the pages from practice-003.svg on are left from an earlier run\n",
    }

    expect old_pages.all(path => read_file(path) == "old")
  })
}

test "saving one kind of page never touches or warns about the other" with scenarios {
  (own, other, options) = each(("page", "practice", ""), ("practice", "page", " --hide gloss"))
  with_tool(() => {
    for number in 1..=2 { write_file("{other}-00{number}.svg", house) }
    result = run_command("{other}-001.svg -o .{options}")
    expect result.exit_code == 0 and result.stderr == ""
    expect [1, 2].all(number => read_file("{other}-00{number}.svg") == house)

    write_file("{own}-003.svg", "old")
    expect run_command("in -o .{options}").stderr
      == "wordparts: warning: the pages from {own}-003.svg on are left from an earlier run\n"

    write_file("{own}-001.svg", house)
    expect run_command("{own}-001.svg -o .{options}")
      == CommandResult { exit_code: 2, stderr: "wordparts: a page would overwrite the lesson\n" }
  })
}
