// stable-gains [FILE] [--table] [--width WIDTH] [--at GAIN]
//
// Reads a diagram from the named file, or from standard input, and prints a report on it.
import cli
import io
import system
import ./diagram
import ./hidden
import ./ranges
import ./ratio { Ratio }
import ./reduction
import ./report
import ./routh { Table }
import ./verdict

// Finds the ranges of a gain for which a control loop is stable.
data Options {
  file: cli.FileOrDash?,         // the diagram, which is otherwise read from standard input
  shows_table: Bool,             // print the Routh table too
  width: Width = default_width,  // the widest bracket for an irrational endpoint
  at: Ratio?,                    // run the exact test at this gain, and don't look for ranges
}

type Width = Ratio where it.sign() > 0, "must be above 0"

const default_width = Ratio.of_int(1).div(Ratio.of_int(1_000_000))

Options is cli.Cli {
  file as "FILE", shows_table as "--table", width as "--width WIDTH", at as "--at GAIN"
}

type Outcome { sections: List<Text>, is_stable: Bool }

data NotText {}

NotText is Shown {
  fn text(self) -> Text { "the diagram isn't UTF-8 text" }
}

fn run(options: Options) -> Outcome {
  bytes = io.reader_or_stdin(options.file?.path()).read_all()
  analyze(diagram.parse(bytes.utf8() else fail NotText {}), options)
}

fn analyze(drawn: diagram.Diagram, options: Options) -> Outcome {
  // The hidden factors are in the report whatever the options, and whatever the verdict.
  claim if succeeds and reduction.reduce(drawn) returns reduced {
    found = hidden.factors(drawn, reduced)
    found.is_empty() or result.sections.has(report.hidden_factors(found, drawn.gain))
  }

  claim if succeeds and reduction.reduce(drawn) returns reduced and options.at is some(gain) {
    result.is_stable == verdict.is_stable_at(reduced, gain)
  }

  reduced = reduction.reduce(drawn)
  var sections: List<Text> = [report.characteristic(reduced, drawn.gain)]
  factors = hidden.factors(drawn, reduced)
  if not factors.is_empty() { sections.push(report.hidden_factors(factors, drawn.gain)) }
  if options.shows_table {
    sections.push(report.routh_table(Table.of(reduced.polynomial), drawn.gain))
  }

  if options.at is some(value) {
    found = verdict.at(reduced, value)
    sections.push(report.exact_test(value, found, drawn.gain))
    return Outcome { sections, is_stable: found is :stable }
  }

  stable = ranges.stable(reduced, options.width)
  sections.append(report.stable_ranges(stable, drawn.gain))
  Outcome { sections, is_stable: not stable.is_empty() }
}

// Prints the message on standard error, with any control characters escaped, and returns the code.
fn report_error(exit_code: u8, message: Str) -> u8 {
  io.report(exit_code, "stable-gains: {system.unquoted_line(message)}")
}

fn main() -> u8 {
  options = cli.read<Options>("stable-gains") catch e { return cli.report(e) }
  outcome = run(options) catch e { return report_error(2, "{e}") }
  io.with_stdout(add => add(outcome.sections.join("\n"))) catch e {
    return report_error(3, "the output is incomplete: {e}")
  }

  if outcome.is_stable { 0 } else { 1 }
}
