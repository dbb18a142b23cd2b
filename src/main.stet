// The wordparts command. This is the only module that reads or writes anything.
import cli
import io
import unicode
import ./breaks
import ./lesson
import ./pages
import ./papers { Paper, Pixels }
import ./practice { Hiding, Tier }
import ./spacing { Spaced }
import ./worksheets

const a4_width = 794
const a4_height = 1123

// Draws Quechua sentences with their glosses and translations, as SVG study or practice pages.
data Options {
  file: cli.File?,           // the lesson, or standard input if it's left out
  out: cli.File?,            // save the pages in this folder, instead of printing one long page
  width: Pixels = a4_width,  // the width of a page
  height: Pixels?,           // the height of a saved page, which is A4's if it's left out
  // write each sentence out whole above its first line, unless its Quechua has a blank
  spelling: Bool,
  // make a practice page, with blanks for any of quechua,gloss,translation
  hide: Tiers?,
  // hide only the parts with these abbreviations, such as LOC,PL, and their glosses and words
  only: Names?,
  // print the answers to the blanks, and draw nothing
  answers: Bool,
}
  where height is none or out is not none, "--height needs --out",
    only is none or hide is not none, "--only needs --hide",
    not answers or hide is not none, "--answers needs --hide",
    not answers or out is none, "--answers can't be used with --out"

Options is cli.Cli {
  file as "FILE",
  out as "-o --out FOLDER",
  width as "--width PIXELS",
  height as "--height PIXELS",
  hide as "--hide TIERS",
  only as "--only NAMES"
}

type Tiers { all: List<Tier> }

Tiers is Shown {
  fn text(self) -> Text { @all.map(tier => copy tier.name).join(",") }
}

Tiers is FromText {
  misfit = "takes quechua, gloss or translation, with commas between them"

  fn read(text: Str) -> Tiers? {
    var all = List<Tier>()
    for name in text.split(',') { all.push(try Tier.from_name(name)) }
    Tiers { all }
  }
}

type Names { all: List<Text> }

Names is Shown {
  fn text(self) -> Text { @all.join(",") }
}

Names is FromText {
  misfit = "takes abbreviations, with commas between them, and none can be empty"

  fn read(text: Str) -> Names? {
    all = text.split(',').map(name => unicode.nfc(name))
    if all.any(name => name.is_empty()) { none } else { Names { all } }
  }
}

fn Options.hiding(self) -> Hiding { Hiding { tiers: @hide?.all else [], only: @only?.all } }

type WouldOverwriteLesson {}

// Each kind of page has its own names, so that both can share a folder.
table PageKind | prefix: Str {
  study        | "page-"
  practice     | "practice-"
}

fn PageKind.page_name(self, number: Int) -> Text { "{@prefix}{number.zero_pad(3)}.svg" }

// Returns none unless a page of this kind could have been saved as `name`.
fn PageKind.page_number(self, name: Str) -> Int? {
  number = try name.trim_prefix(@prefix).trim_suffix(".svg").parse_digits(10)
  if @page_name(number) == name { number } else { none }
}

fn save_pages(files: [Text], kind: PageKind, folder: Path, lesson_file: cli.File?) {
  if lesson_file is some(file) {
    for number in 1..=files.size {
      if io.is_same_file(file.path(), "{folder}/{kind.page_name(number)}") {
        fail WouldOverwriteLesson {}
      }
    }
  }

  io.make_folders(folder)
  for index, svg in files { io.save("{folder}/{kind.page_name(index + 1)}", svg) }

  // A later page may belong to another lesson, so it isn't ours to remove.
  numbers = io.list_names(folder).filter_map(name => kind.page_number(name))
  if numbers.filter(number => number > files.size).min() is some(first) {
    next = kind.page_name(first)
    io.print_error("wordparts: warning: the pages from {next} on are left from an earlier run")
  }
}

fn summary(source: lesson.Lesson, sentences: [Spaced], page_count: Int, blank_count: Int) -> Text {
  var cut = 0
  for index, sentence in source.sentences {
    cut += breaks.count_cut(sentence.links, sentences[index].rows.map(row => row.line))
  }

  links = source.sentences.sum(sentence => sentence.links.size).with_noun("link", "links")
  lines = sentences.sum(sentence => sentence.rows.size).with_noun("line", "lines")
  blanks = if blank_count > 0 { " and {blank_count.with_noun("blank", "blanks")}" } else { "" }
  saved = page_count.with_noun("page", "pages")
  "Saved {saved} with {lines}{blanks}. Breaks cut {cut.with_commas()} of {links}."
}

fn run(options: Options) {
  // What's drawn is the lesson that was read, with the blanks, width and spelling of the options.
  claim before pages.draw(source, sentences, paper, with_spelling) {
    paper.width == options.width
      and with_spelling == options.spelling
      and (any lesson.read(_) returned entered { identical(entered, source) })
      and any spacing.space_sentences(spaced_source, width, hiding) returned spaced {
        identical(spaced_source, source)
          and width == paper.width
          and spaced == sentences
          and identical(hiding, options.hiding())
      }
  }

  input = io.reader_or_stdin(options.file?.path()).read_all()
  source = lesson.read(lesson.decode(input))
  answers = if options.hide is none { [] } else { worksheets.answers(source, options.hiding()) }
  if options.answers {
    report(options, source.warnings())
    io.write_stdout(worksheets.answer_sheet(answers))
    return
  }

  sentences = spacing.space_sentences(source, options.width, options.hiding())
  report(options, source.warnings())
  if options.out is some(folder) {
    paper = Paper { width: options.width, height: options.height else a4_height }
    files = pages.draw(source, sentences, paper, options.spelling)
    kind: PageKind = if options.hide is none { :study } else { :practice }
    save_pages(files, kind, folder.path(), options.file)
    blank_count = answers.sum(of_sentence => of_sentence.size)
    io.write_stdout("{summary(source, sentences, files.size, blank_count)}\n")
  } else {
    paper = Paper { width: options.width, height: none }
    io.write_stdout(pages.draw(source, sentences, paper, options.spelling)[0])
  }
}

fn report(options: Options, mistakes: [lesson.Mistake]) {
  name = options.file?.text() else "<stdin>"
  for mistake in mistakes {
    io.print_error("{name}:{mistake.line_number}: {mistake.message}")
  }
}

fn print_help(lines: [LogLine]) -> u8 {
  io.write_stdout(lines.map(line => "{line.unquoted()}\n").join("")) catch e {
    return io.report(2, "wordparts: {e}")
  }

  0
}

fn main() -> u8 {
  // Output that's lost has to be a failure that we can report. Console would exit with 101.
  claim never uses Console except [io.write_stdout, cli.read, cli.report]

  options = cli.read<Options>("wordparts", prints_help: false) catch e {
    return if e.reason == :help { print_help(e.help) } else { cli.report(e) }
  }

  run(options) catch e {
    return match e {
      lesson.Mistakes(mistakes) => {
        report(options, mistakes.all)
        1
      }
      worksheets.Refusal(refusal) => {
        io.print_error("wordparts: {refusal.message}")
        2
      }
      WouldOverwriteLesson(_) => io.report(2, "wordparts: a page would overwrite the lesson")
      io.Error(reason) => io.report(2, "wordparts: {reason}")
    }
  }

  0
}
