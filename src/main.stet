// The wordparts command. This is the only module that reads or writes anything.
import cli
import io
import ./lesson
import ./pages { Pixels }

// Draws Quechua sentences with their glosses and translations, as SVG study pages.
data Options {
  file: cli.File?,      // the lesson, or standard input if it's left out
  width: Pixels = 794,  // the width of a page
}

Options is cli.Cli { file as "FILE", width as "--width PIXELS" }

fn run(options: Options) {
  input = io.reader_or_stdin(options.file?.path()).read_all()
  source = lesson.read(lesson.decode(input))
  sentences = pages.space_sentences(source, options.width)
  report(options, source.warnings())
  paper = pages.Paper { width: options.width, height: none }
  io.write_stdout(pages.draw(source, sentences, paper)[0])
}

fn report(options: Options, mistakes: [lesson.Mistake]) {
  name = options.file?.text() else "<stdin>"
  for mistake in mistakes {
    io.print_error("{name}:{mistake.line_number}: {mistake.message}")
  }
}

fn main() -> u8 {
  options = cli.read<Options>("wordparts") catch e { return cli.report(e) }
  run(options) catch e {
    return match e {
      lesson.Mistakes(mistakes) => {
        report(options, mistakes.all)
        1
      }
      io.Error(reason) => io.report(2, "wordparts: {reason}")
    }
  }

  0
}
