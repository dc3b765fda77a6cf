// stable-gains [FILE]
//
// Reads a diagram from the named file, or from standard input, and prints a report on it.
import cli
import io
import system
import ./diagram
import ./reduction
import ./report

// Finds the ranges of a gain for which a control loop is stable.
data Options { file: cli.FileOrDash? }

Options is cli.Cli { file as "FILE" }

data NotText {}

NotText is Shown {
  fn text(self) -> Text { "the diagram isn't UTF-8 text" }
}

fn run(options: Options) -> Text {
  bytes = io.reader_or_stdin(options.file?.path()).read_all()
  drawn = diagram.parse(bytes.utf8() else fail NotText {})
  report.polynomial(reduction.reduce(drawn), drawn.gain)
}

// Prints the message on standard error, with any control characters escaped, and returns the code.
fn report_error(exit_code: u8, message: Str) -> u8 {
  io.report(exit_code, "stable-gains: {system.unquoted_line(message)}")
}

fn main() -> u8 {
  options = cli.read<Options>("stable-gains") catch e { return cli.report(e) }
  text = run(options) catch e { return report_error(2, "{e}") }
  io.with_stdout(add => add(text)) catch e {
    return report_error(3, "the output is incomplete: {e}")
  }

  0
}
