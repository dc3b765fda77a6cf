// Puts what was found into words.
import ./notation
import ./ratio { Ratio }
import ./reduction { Reduction }
import ./verdict { Verdict }

pub fn polynomial(reduction: Reduction, gain: Str) -> Text {
  section("Characteristic polynomial", [notation.in_s(reduction.polynomial, gain)])
}

pub fn exact_test(value: Ratio, verdict: Verdict, gain: Str) -> Text {
  section("Exact test at {gain} = {value}", [describe_verdict(verdict)])
}

table describe_verdict(verdict: Verdict) -> Str {
  :stable          => "stable"
  :unstable        => "not stable: some disturbance never dies away"
  :order_drops     => "not stable: the highest power of s drops out"
  :divides_by_zero => "not stable: a block divides by zero"
}

fn section(title: Str, lines: [Text]) -> Text {
  "{title}:\n" + lines.map(line => "  {line}\n").join("")
}
