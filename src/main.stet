// The wordparts command. Only this module and saving.stet read or write anything.
import cli
import io
import ./lesson
import ./options { Options }
import ./pages
import ./saving { PageKind, WouldOverwriteLesson }
import ./spacing
import ./summary
import ./worksheets

fn run(options: Options) {
  // What's drawn is the lesson that was read, with the blanks, width and spelling of the options.
  claim before pages.draw(source, sentences, paper, with_spelling) {
    paper.width == options.width
      and with_spelling == options.spelling
      and (any lesson.read(_) returned entered { identical(entered, source) })
      and any spacing.space_sentences(spaced_source, width, hiding) returned spaced {
        identical(spaced_source, source)
          and width == paper.width
          and spaced == sentences
          and identical(hiding, options.hiding())
      }
  }

  input = io.reader_or_stdin(options.file?.path()).read_all()
  source = lesson.read(lesson.decode(input))
  answers = if options.hide is none { [] } else { worksheets.answers(source, options.hiding()) }
  if options.answers {
    report(options, source.warnings())
    io.write_stdout(worksheets.answer_sheet(answers))
    return
  }

  sentences = spacing.space_sentences(source, options.width, options.hiding())
  report(options, source.warnings())
  if options.out is some(folder) {
    files = pages.draw(source, sentences, options.paper(), options.spelling)
    kind: PageKind = if options.hide is none { :study } else { :practice }
    saving.save_pages(files, kind, folder.path(), options.file)
    blank_count = answers.sum(of_sentence => of_sentence.size)
    io.write_stdout("{summary.describe(source, sentences, files.size, blank_count)}\n")
  } else {
    io.write_stdout(pages.draw(source, sentences, options.paper(), options.spelling)[0])
  }
}

fn report(options: Options, mistakes: [lesson.Mistake]) {
  name = options.file?.text() else "<stdin>"
  for mistake in mistakes {
    io.print_error("{name}:{mistake.line_number}: {mistake.message}")
  }
}

fn print_help(lines: [LogLine]) -> u8 {
  io.write_stdout(lines.map(line => "{line.unquoted()}\n").join("")) catch e {
    return io.report(2, "wordparts: {e}")
  }

  0
}

fn main() -> u8 {
  // Output that's lost has to be a failure that we can report. Console would exit with 101.
  claim never uses Console except [io.write_stdout, cli.read, cli.report]

  options = cli.read<Options>("wordparts", prints_help: false) catch e {
    return if e.reason == :help { print_help(e.help) } else { cli.report(e) }
  }

  run(options) catch e {
    return match e {
      lesson.Mistakes(mistakes) => {
        report(options, mistakes.all)
        1
      }
      worksheets.Refusal(refusal) => {
        io.print_error("wordparts: {refusal.message}")
        2
      }
      WouldOverwriteLesson(_) => io.report(2, "wordparts: a page would overwrite the lesson")
      io.Error(reason) => io.report(2, "wordparts: {reason}")
    }
  }

  0
}
