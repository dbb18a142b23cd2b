// The wordparts command. Only this module and saving.stet read or write anything.
import cli
import io
import ./items { View }
import ./lesson { Lesson }
import ./options { Options }
import ./pages
import ./practice
import ./saving { PageKind, WouldOverwriteLesson }
import ./spacing
import ./summary
import ./worksheets

spec fn are_asked_for(views: [View], source: Lesson, options: Options) -> Bool {
  views.size == source.sentences.size and every at, sentence in source.sentences {
    views[at] == match options.hiding() {
      some(hiding) => practice.exercise(sentence, hiding, source.glossary).view
      none => View.as_typed(sentence)
    }
  }
}

fn run(options: Options) {
  // What's drawn is the lesson that was read, with the blanks, width and spelling of the options.
  claim before pages.draw(source, sentences, paper, with_spelling) {
    paper.width == options.width
      and with_spelling == options.spelling
      and (any lesson.read(_) returned entered { identical(entered, source) })
      and any spacing.space_sentences(spaced_source, views, width) returned spaced {
        identical(spaced_source, source)
          and width == paper.width
          and spaced == sentences
          and are_asked_for(views, source, options)
      }
  }

  input = io.reader_or_stdin(options.file?.path()).read_all()
  source = lesson.read(lesson.decode(input))
  sheet = if options.hiding() is some(hiding) { worksheets.make(source, hiding) } else { none }
  if options.answers and sheet is some(made) {
    report(options, source.warnings())
    io.write_stdout(made.answer_sheet())
    return
  }

  views = sheet?.views else source.sentences.map(sentence => View.as_typed(sentence))
  sentences = spacing.space_sentences(source, views, options.width)
  report(options, source.warnings())
  if options.out is some(folder) {
    files = pages.draw(source, sentences, options.paper(), options.spelling)
    kind: PageKind = if options.hide is none { :study } else { :practice }
    saving.save_pages(files, kind, folder.path(), options.file)
    io.write_stdout("{summary.describe(source, sentences, files.size)}\n")
  } else {
    io.write_stdout(pages.draw(source, sentences, options.paper(), options.spelling)[0])
  }
}

fn report(options: Options, mistakes: [lesson.Mistake]) {
  name = options.file?.text() else "<stdin>"
  for mistake in mistakes {
    io.print_error("{name}:{mistake.line_number}: {mistake.message}")
  }
}

fn print_help(lines: [LogLine]) -> u8 {
  io.write_stdout(lines.map(line => "{line.unquoted()}\n").join("")) catch e {
    return io.report(2, "wordparts: {e}")
  }

  0
}

fn main() -> u8 {
  // Output that's lost has to be a failure that we can report. Console would exit with 101.
  claim never uses Console except [io.write_stdout, cli.read, cli.report]

  options = cli.read<Options>("wordparts", prints_help: false) catch e {
    return if e.reason == :help { print_help(e.help) } else { cli.report(e) }
  }

  run(options) catch e {
    return match e {
      lesson.Mistakes(mistakes) => {
        report(options, mistakes.all)
        1
      }
      worksheets.Refusal(refusal) => {
        io.print_error("wordparts: {refusal.message}")
        2
      }
      WouldOverwriteLesson(_) => io.report(2, "wordparts: a page would overwrite the lesson")
      io.Error(reason) => io.report(2, "wordparts: {reason}")
    }
  }

  0
}
