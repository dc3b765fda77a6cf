// Puts what was found into words.
import unicode
import ./goal { Limit }
import ./hidden { Factor, Warning }
import ./notation
import ./polynomial { Ring, Univariate }
import ./ranges { Cause, Endpoint, GoalRanges, Range, Rounded }
import ./ratio { Ratio }
import ./reduction { Reduction }
import ./routh { Entry, Table }
import ./verdict { Finding, Verdict }

pub fn characteristic(reduction: Reduction, gain: Str) -> Text {
  section("Characteristic polynomial", [notation.in_s(reduction.polynomial, gain)])
}

pub fn hidden_factors(factors: [Factor], gain: Str) -> Text {
  claim every factor in factors { result.contains(describe_factor(factor, gain)) }

  section("Hidden factors", factors.map(factor => describe_factor(factor, gain)))
}

fn describe_factor(factor: Factor, gain: Str) -> Text {
  claim factor.warning is none | :misses_goal_at_some_gains | :misses_goal
    or result.ends_with("is NOT STABLE")
    or result.ends_with("is NOT STABLE at some gains")
  claim factor.warning is not :misses_goal_at_some_gains | :misses_goal
    or result.ends_with("MISSES THE GOAL")
    or result.ends_with("MISSES THE GOAL at some gains")

  origin: Text = match factor.origin {
    :cancels(zero_of, pole_of) if zero_of == pole_of => "cancels inside {zero_of}"
    :cancels(zero_of, pole_of) => "cancels between {zero_of} and {pole_of}"
    :fixed => "is out of the gain's reach"
  }

  judgment = if factor.warning is some(warning) { describe_warning(warning) } else { "is stable" }
  "{notation.in_s(factor.polynomial, gain)} {origin}, and {judgment}"
}

table describe_warning(warning: Warning) -> Str {
  :unstable                  => "is NOT STABLE"
  :unstable_at_some_gains    => "is NOT STABLE at some gains"
  :misses_goal               => "is stable, but MISSES THE GOAL"
  :misses_goal_at_some_gains => "is stable, but MISSES THE GOAL at some gains"
}

pub fn routh_table(routh: Table, gain: Str) -> Text {
  var rows = List<List<Text>>()
  for at, entries in routh.entries() {
    label: List<Text> = ["s^{routh.order - at}"]
    rows.push(label + entries.map(entry => "| {describe_entry(entry, gain)}"))
  }

  var lines = unicode.format_table(rows, []).lines().map(line => Text(line))
  if routh.has_zero_pivot() { lines.push("That row starts with 0 whatever {gain} is.") }
  section("Routh table", lines)
}

fn describe_entry(entry: Entry, gain: Str) -> Text {
  if entry.denominator == Univariate.of_int(1) { return notation.in_gain(entry.numerator, gain) }
  below = notation.in_gain(entry.denominator, gain)
  above = notation.as_factor(entry.numerator, gain)
  if below.contains(" ") { "{above} / ({below})" } else { "{above} / {below}" }
}

pub fn stable_ranges(found: [Range], gain: Str) -> List<Text> {
  if found.is_empty() { return [section("Stable ranges", ["none"])] }
  range_sections("Stable ranges", "Endpoints", found, Names.new(found, gain, 1))
}

pub fn goal_ranges(goal: [Limit], met: GoalRanges, stable: [Range], gain: Str) -> List<Text> {
  limits = goal.map(limit => "{quantity(limit)} above {limit.value()}")
  title = "Ranges with {limits.join(" and ")}"
  if met.ranges.is_empty() {
    reasons = met.hopeless.map(limit => "no gain has enough {quantity(limit)}")
    return [section(title, [Text("none")] + reasons)]
  }

  first_number = Names.new(stable, gain, 1).irrational.size + 1
  range_sections(title, "Their endpoints", met.ranges, Names.new(met.ranges, gain, first_number))
}

table quantity(limit: Limit) -> Str {
  :decay(_)   => "decay"
  :damping(_) => "damping"
}

fn range_sections(title: Str, ends_title: Str, found: [Range], names: Names) -> List<Text> {
  ranges_section = section(title, found.flat_map(range => describe_range(range, names)))
  ends = endpoints(found).flat_map(end => describe_endpoint(end, names))
  if ends.is_empty() { [ranges_section] } else { [ranges_section, section(ends_title, ends)] }
}

fn endpoints(found: [Range]) -> List<Endpoint> {
  var all = List<Endpoint>()
  for range in found {
    for end in [range.low, range.high] {
      if end is some(endpoint) { all.push_unique(endpoint) }
    }
  }

  all
}

// An irrational endpoint goes by a name, so that a range's own line has no rounded number.
type Names { gain: Str, irrational: List<Endpoint>, first_number: Int }

fn Names.new(found: [Range], gain: Str, first_number: Int) -> Names {
  Names { gain, irrational: endpoints(found).filter(end => not end.root.is_exact()), first_number }
}

fn Names.of(self, endpoint: Endpoint) -> Text {
  at = @irrational.find(endpoint) else return "{endpoint.root.low}"
  "{@gain}_{@first_number + at}"
}

fn describe_range(range: Range, names: Names) -> List<Text> {
  exact = inequality(
    range.low.map(end => names.of(end)),
    names.gain,
    range.high.map(end => names.of(end)),
  )
  if range.rounded is some(rounded) and not range.is_everything() {
    return [exact, "  {describe_rounded(rounded, names.gain)}"]
  }

  [exact]
}

fn describe_rounded(rounded: Rounded, gain: Str) -> Text {
  places = rounded.places
  match rounded.gains {
    :between(ends) =>
      inequality(ends.low?.with_places(places), gain, ends.high?.with_places(places))
    :only(number) => "{gain} = {number.with_places(places)}"
    :too_narrow => "too narrow for --places {places}"
  }
}

fn inequality(low_end: Text?, gain: Str, high_end: Text?) -> Text {
  match (low_end, high_end) {
    (some(low), some(high)) => "{low} < {gain} < {high}"
    (some(low), none) => "{gain} > {low}"
    (none, some(high)) => "{gain} < {high}"
    (none, none) => "every {gain}"
  }
}

fn describe_endpoint(endpoint: Endpoint, names: Names) -> List<Text> {
  name = names.of(endpoint)
  (low, high) = (endpoint.root.low, endpoint.root.high)
  cause = describe_cause(endpoint.cause)
  if not endpoint.root.is_exact() {
    return [
      "at {names.gain} = {name}, {cause}",
      "  {low} < {name} < {high}",
      "  {low.decimal()} < {name} < {high.decimal()}",
    ]
  }

  decimal = low.decimal()
  value: Text = if decimal == name { name } else { "{name} ({decimal})" }
  ["at {names.gain} = {value}, {cause}"]
}

table describe_cause(cause: Cause) -> Str {
  :divides_by_zero => "a block divides by zero"
  :order_drops     => "the highest power of s drops out"
  :drifts          => "a root reaches s = 0, so an error never dies away"
  :oscillates      => "the loop oscillates forever"
  :decay_falls     => "the decay falls to the goal"
  :damping_falls   => "the damping falls to the goal"
}

pub fn exact_test(value: Ratio, found: Finding, goal: [Limit], gain: Str) -> Text {
  var lines: List<Text> = [describe_verdict(found.verdict)]
  if found.missed is some(limit) {
    lines.push("misses the goal: too little {quantity(limit)}")
  } else if found.meets_goal() and not goal.is_empty() {
    lines.push("meets the goal")
  }

  section("Exact test at {gain} = {value}", lines)
}

table describe_verdict(verdict: Verdict) -> Str {
  :stable          => "stable"
  :unstable        => "not stable: some disturbance never dies away"
  :order_drops     => "not stable: the highest power of s drops out"
  :divides_by_zero => "not stable: a block divides by zero"
}

fn section(title: Str, lines: [Text]) -> Text {
  claim every line in lines { result.contains(line) }

  var text = "{title}:\n"
  for line in lines { text.add("  {line}\n") }

  text
}
