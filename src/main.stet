// The wordparts command. Only this module and saving.stet read or write anything.
import cli
import io
import ./items { View }
import ./lesson { Lesson }
import ./options { Options }
import ./pages
import ./practice
import ./saving { PageKind, WouldOverwriteLesson }
import ./spacing
import ./summary
import ./worksheets

data Output { to_save: List<Text> = [], to_print: Text }

fn views_for(source: Lesson, options: Options) -> List<View> {
  match options.hiding() {
    some(hiding) => worksheets.views(source, hiding)
    none => source.sentences.map(sentence => View.as_typed(sentence))
  }
}

fn make_output(source: Lesson, options: Options) -> Output {
  if options.answers and options.hiding() is some(hiding) {
    return Output { to_print: worksheets.answer_sheet(worksheets.answers(source, hiding)) }
  }

  // `views_for` may refuse --hide or --only, which comes before anything is found to be too wide.
  sentences = spacing.space_sentences(source, views_for(source, options), options.width)
  var files = pages.draw(source, sentences, options.paper(), options.spelling)
  if options.out is none { return Output { to_print: files.remove(0) } }
  Output { to_print: "{summary.describe(source, sentences, files.size)}\n", to_save: files }
}

spec fn are_asked_for(views: [View], source: Lesson, options: Options) -> Bool {
  views.size == source.sentences.size and every at, sentence in source.sentences {
    views[at] == match options.hiding() {
      some(hiding) => practice.exercise(sentence, hiding, source.glossary).view
      none => View.as_typed(sentence)
    }
  }
}

fn run(options: Options) {
  // What's drawn is the lesson that was read, with the blanks, width and spelling of the options.
  claim before pages.draw(source, sentences, paper, with_spelling) {
    paper.width == options.width
      and with_spelling == options.spelling
      and (any lesson.read(_) returned entered { identical(entered, source) })
      and any spacing.space_sentences(spaced_source, views, width) returned spaced {
        identical(spaced_source, source)
          and width == paper.width
          and spaced == sentences
          and are_asked_for(views, source, options)
      }
  }

  input = io.reader_or_stdin(options.file?.path()).read_all()
  source = lesson.read(lesson.decode(input))

  // A run that fails here gets no warnings, and saves and prints nothing.
  output = make_output(source, options)
  report(options, source.warnings())
  if options.out is some(folder) {
    kind: PageKind = if options.hide is none { :study } else { :practice }
    saving.save_pages(output.to_save, kind, folder.path(), options.file)
  }

  io.write_stdout(output.to_print)
}

fn report(options: Options, mistakes: [lesson.Mistake]) {
  name = options.file?.text() else "<stdin>"
  for mistake in mistakes {
    io.print_error("{name}:{mistake.line_number}: {mistake.message}")
  }
}

fn print_help(lines: [LogLine]) -> u8 {
  io.write_stdout(lines.map(line => "{line.unquoted()}\n").join("")) catch e {
    return io.report(2, "wordparts: {e}")
  }

  0
}

fn main() -> u8 {
  // Output that's lost has to be a failure that we can report. Console would exit with 101.
  claim never uses Console except [io.write_stdout, cli.read, cli.report]

  options = cli.read<Options>("wordparts", prints_help: false) catch e {
    return if e.reason == :help { print_help(e.help) } else { cli.report(e) }
  }

  run(options) catch e {
    return match e {
      lesson.Mistakes(mistakes) => {
        report(options, mistakes.all)
        1
      }
      worksheets.Refusal(refusal) => {
        io.print_error("wordparts: {refusal.message}")
        2
      }
      WouldOverwriteLesson(_) => io.report(2, "wordparts: a page would overwrite the lesson")
      io.Error(reason) => io.report(2, "wordparts: {reason}")
    }
  }

  0
}
