// quadrants [--top N] [--ideas FILE] [FILE...]
//
// Reads the team's charts and prints the comparison. Only this module touches files and streams.
import cli
import io
import system
import ./board
import ./idea_list { IdeaList }
import ./report
import ./sections { Section }

// Compares hand-typed charts of effort against benefit. Each FILE has one person's chart, or
// several under headings such as "# Ann". With no FILE, it reads standard input.
data Options {
  files: List<cli.FileOrDash>,
  top: Size = 5,     // list this many disagreements
  ideas: cli.File?,  // read the team's list of ideas, with lines such as "Single sign-on = SSO"
}

Options is cli.Cli { files as "FILE", top as "--top N", ideas as "--ideas FILE" }

type Failure = bad_input(Text) | read_failed(Text) | write_failed(Text)

fn read_text(name: Str, path: Path?) -> Text {
  bytes = io.reader_or_stdin(path).read_all() catch e { fail Failure.read_failed("{e}") }
  bytes.utf8() else fail Failure.bad_input("{name}: the text isn't UTF-8")
}

fn read_charts(name: Str, path: Path?) -> List<Section> {
  sections.split(name, read_text(name, path))
}

fn read_list(file: cli.File) -> IdeaList {
  contents = read_text(file.text(), file.path())
  IdeaList(contents) catch remark { fail Failure.bad_input("{file.text()}:{remark.located()}") }
}

fn run(options: Options) {
  var charts = if options.files.is_empty() { read_charts("stdin", none) } else { List<Section>() }
  for file in options.files {
    charts += read_charts(if file.path() is none { "stdin" } else { file.text() }, file.path())
  }

  list = options.ideas.map(file => read_list(file))
  lined_up = board.line_up(charts, list) catch refusal { fail Failure.bad_input(refusal.message) }
  for warning in lined_up.warnings { io.print_error("quadrants: warning: {warning}") }
  io.with_stdout(printer => printer(report.compose(lined_up, options.top))) catch e {
    fail Failure.write_failed("the output is incomplete: {e.text()}")
  }
}

// Prints the message on standard error, with any control characters escaped, and returns the code.
fn report_error(exit_code: u8, message: Str) -> u8 {
  io.report(exit_code, "quadrants: {system.unquoted_line(message)}")
}

fn main() -> u8 {
  options = cli.read<Options>("quadrants") catch e { return cli.report(e) }
  run(options) catch failure {
    return match failure {
      :bad_input(message) => report_error(1, message)
      :read_failed(message) => report_error(2, message)
      :write_failed(message) => report_error(3, message)
    }
  }

  0
}
