// quadrants [--top N] [FILE...]
//
// Reads the team's charts and prints the comparison. Only this module touches files and streams.
import cli
import io
import system
import ./board
import ./report
import ./sections { Section }

// Compares hand-typed charts of effort against benefit. Each FILE has one person's chart, or
// several under headings such as "# Ann". With no FILE, it reads standard input.
data Options {
  files: List<cli.FileOrDash>,
  top: Size = 5,  // list this many disagreements
}

Options is cli.Cli { files as "FILE", top as "--top N" }

type Failure = bad_chart(Text) | read_failed(Text) | write_failed(Text)

fn read_charts(name: Str, path: Path?) -> List<Section> {
  bytes = io.reader_or_stdin(path).read_all() catch e { fail Failure.read_failed("{e}") }
  contents = bytes.utf8() else fail Failure.bad_chart("{name}: the text isn't UTF-8")
  sections.split(name, contents)
}

fn run(options: Options) {
  var charts = if options.files.is_empty() { read_charts("stdin", none) } else { List<Section>() }
  for file in options.files {
    charts += read_charts(if file.path() is none { "stdin" } else { file.text() }, file.path())
  }

  lined_up = board.line_up(charts) catch refusal { fail Failure.bad_chart(refusal.message) }
  for warning in lined_up.warnings { io.print_error("quadrants: warning: {warning}") }
  io.with_stdout(printer => printer(report.compose(lined_up, options.top))) catch e {
    fail Failure.write_failed("the output is incomplete: {e.text()}")
  }
}

// Prints the message on standard error, with any control characters escaped, and returns the code.
fn report_error(exit_code: u8, message: Str) -> u8 {
  io.report(exit_code, "quadrants: {system.unquoted_line(message)}")
}

fn main() -> u8 {
  options = cli.read<Options>("quadrants") catch e { return cli.report(e) }
  run(options) catch failure {
    return match failure {
      :bad_chart(message) => report_error(1, message)
      :read_failed(message) => report_error(2, message)
      :write_failed(message) => report_error(3, message)
    }
  }

  0
}
