// stable-gains [FILE] [--table] [--width WIDTH] [--at GAIN] [--decay RATE] [--damping RATIO]
//   [--places N]
//
// Reads a diagram from the named file, or from standard input, and prints a report on it.
import cli
import io
import system
import ./diagram
import ./goal { Damping, Limit, Rate }
import ./hidden
import ./ranges
import ./ratio { Ratio }
import ./reduction { Reduction }
import ./report
import ./routh { Table }
import ./verdict

// Finds the ranges of a gain for which a control loop is stable.
data Options {
  file: cli.FileOrDash?,         // the diagram, which is otherwise read from standard input
  shows_table: Bool,             // print the Routh table too
  width: Width = default_width,  // the widest bracket for an irrational endpoint
  at: Ratio?,                    // run the exact test at this gain, and don't look for ranges
  decay: Rate?,                  // a goal: every root's real part is below -RATE
  damping: Damping?,             // a goal: every root's damping is above RATIO
  places: Places?,               // repeat each range in decimals, rounded inward to N places
}

type Width = Ratio where it.sign() > 0, "must be above 0"
type Places = Int where 0 <= it <= 20

const default_width = Ratio.of_int(1).div(Ratio.of_int(1_000_000))

Options is cli.Cli {
  file as "FILE",
  shows_table as "--table",
  width as "--width WIDTH",
  at as "--at GAIN",
  decay as "--decay RATE",
  damping as "--damping RATIO",
  places as "--places N"
}

// It's empty if no goal was given.
fn Options.goal(self) -> List<Limit> {
  claim @decay is not some(rate) or result.first() == :decay(rate)
  claim @damping is not some(ratio) or result.last() == :damping(ratio)

  var limits = List<Limit>()
  if @decay is some(rate) { limits.push(:decay(rate)) }
  if @damping is some(ratio) { limits.push(:damping(ratio)) }
  limits
}

// A gain is good if it's stable and meets any goal.
type Outcome { sections: List<Text>, has_good_gain: Bool }

data NotText {}

NotText is Shown {
  fn text(self) -> Text { "the diagram isn't UTF-8 text" }
}

fn run(options: Options) -> Outcome {
  bytes = io.reader_or_stdin(options.file?.path()).read_all()
  analyze(diagram.parse(bytes.utf8() else fail NotText {}), options)
}

fn analyze(drawn: diagram.Diagram, options: Options) -> Outcome {
  // The hidden factors are in the report whatever the options, and whatever the verdict.
  claim if succeeds and reduction.reduce(drawn) returns reduced {
    found = hidden.factors(drawn, reduced, options.goal())
    found.is_empty() or result.sections.has(report.hidden_factors(found, drawn.gain))
  }

  claim if succeeds and reduction.reduce(drawn) returns reduced and options.at is some(gain) {
    result.has_good_gain == verdict.meets_goal_at(reduced, options.goal(), gain)
  }

  reduced = reduction.reduce(drawn)
  var sections: List<Text> = [report.characteristic(reduced, drawn.gain)]
  factors = hidden.factors(drawn, reduced, options.goal())
  if not factors.is_empty() { sections.push(report.hidden_factors(factors, drawn.gain)) }
  if options.shows_table {
    sections.push(report.routh_table(Table.of(reduced.polynomial), drawn.gain))
  }

  answer = match options.at {
    some(value) => test_one_gain(reduced, options.goal(), value, drawn.gain)
    none => find_ranges(reduced, options, drawn.gain)
  }

  Outcome { ..answer, sections: sections + answer.sections }
}

fn test_one_gain(reduced: Reduction, goal: [Limit], value: Ratio, gain: Str) -> Outcome {
  found = verdict.for_goal(reduced, goal, value)
  section = report.exact_test(value, found, goal, gain)
  Outcome { sections: [section], has_good_gain: found.meets_goal() }
}

fn find_ranges(reduced: Reduction, options: Options, gain: Str) -> Outcome {
  goal = options.goal()
  stable = ranges.stable(reduced, options.width, options.places)

  // With no goal, or no stable gain, there's nothing more to search for, and no limit is to blame.
  good = if goal.is_empty() or stable.is_empty() {
    ranges.GoalRanges { ranges: stable, hopeless: [] }
  } else {
    ranges.for_goal(reduced, goal, options.width, options.places)
  }

  var sections = report.stable_ranges(stable, gain)
  if not goal.is_empty() {
    sections.append(report.goal_ranges(goal, good, stable, gain))
  }

  Outcome { sections, has_good_gain: not good.ranges.is_empty() }
}

// Prints the message on standard error, with any control characters escaped, and returns the code.
fn report_error(exit_code: u8, message: Str) -> u8 {
  io.report(exit_code, "stable-gains: {system.unquoted_line(message)}")
}

fn main() -> u8 {
  options = cli.read<Options>("stable-gains") catch e { return cli.report(e) }
  outcome = run(options) catch e { return report_error(2, "{e}") }
  io.with_stdout(add => add(outcome.sections.join("\n"))) catch e {
    return report_error(3, "the output is incomplete: {e}")
  }

  if outcome.has_good_gain { 0 } else { 1 }
}
