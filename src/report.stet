// Puts what was found into words.
import unicode
import ./notation
import ./polynomial { Ring, Univariate }
import ./ratio { Ratio }
import ./reduction { Reduction }
import ./routh { Entry, Table }
import ./verdict { Verdict }

pub fn characteristic(reduction: Reduction, gain: Str) -> Text {
  section("Characteristic polynomial", [notation.in_s(reduction.polynomial, gain)])
}

pub fn routh_table(routh: Table, gain: Str) -> Text {
  var rows = List<List<Text>>()
  for at, entries in routh.entries() {
    label: List<Text> = ["s^{routh.order - at}"]
    rows.push(label + entries.map(entry => "| {describe_entry(entry, gain)}"))
  }

  var lines = unicode.format_table(rows, []).lines().map(line => Text(line))
  if routh.has_zero_pivot() { lines.push("That row starts with 0 whatever {gain} is.") }
  section("Routh table", lines)
}

fn describe_entry(entry: Entry, gain: Str) -> Text {
  if entry.denominator == Univariate.of_int(1) { return notation.in_gain(entry.numerator, gain) }
  below = notation.in_gain(entry.denominator, gain)
  above = notation.as_factor(entry.numerator, gain)
  if below.contains(" ") { "{above} / ({below})" } else { "{above} / {below}" }
}

pub fn exact_test(value: Ratio, verdict: Verdict, gain: Str) -> Text {
  section("Exact test at {gain} = {value}", [describe_verdict(verdict)])
}

table describe_verdict(verdict: Verdict) -> Str {
  :stable          => "stable"
  :unstable        => "not stable: some disturbance never dies away"
  :order_drops     => "not stable: the highest power of s drops out"
  :divides_by_zero => "not stable: a block divides by zero"
}

fn section(title: Str, lines: [Text]) -> Text {
  "{title}:\n" + lines.map(line => "  {line}\n").join("")
}
