import ./helpers {
  Bracket, Change, Changes, Order, Small, bivariate, diagram_of, fraction, gains_around,
  nearly_stable, ten_to, univariate,
}
import ./model { Wish }
import ./polynomial { Bivariate, Polynomial }

// Returns the ranges of a block in a unity feedback loop, as in "(0 drifts, 6 oscillates)".
fn ranges_of(formula: Str) -> Text {
  found = stable(reduction.reduce(diagram_of(["a = {formula} <- r - a"])), fraction(1, 100))
  found.map(range => "({describe(range.low)}, {describe(range.high)})").join(" ")
}

fn describe(end: Endpoint?) -> Text {
  endpoint = end else return "none"
  (low, high) = (endpoint.root.low, endpoint.root.high)
  place: Text = if low == high { "{low}" } else { "{low.decimal()}..{high.decimal()}" }
  "{place} {endpoint.cause.name}"
}

test "textbook loops" {
  expect ranges_of("K / (s (s + 1) (s + 2))") == "(0 drifts, 6 oscillates)"
  expect ranges_of("K / (s (s + 7) (s + 11))") == "(0 drifts, 1386 oscillates)"
  expect ranges_of("K / (s (s^2 + s + 1) (s + 2))") == "(0 drifts, 14/9 oscillates)"
  expect ranges_of("K / (s - 1)") == "(1 drifts, none)"
  expect ranges_of("K (s + 1) / (s (s - 1) (s^2 + 4 s + 16))")
    == "(23.31..23.32 oscillates, 35.68..35.69 oscillates)"
}

test "a loop that oscillates at every gain has no range" {
  expect ranges_of(each("K / s^2", "K / (s^4 + 3 s^2 + 1)", "K (s^2 + 2) / ((s^2 + 2) (s + 1))"))
    == ""
}

test "one gain that oscillates splits a range, though both sides are stable" {
  expect ranges_of("1 / (s^2 + (K - 1)^2 s)") == "(none, 1 oscillates) (1 oscillates, none)"
}

test "a gain at which the model breaks down is left out" {
  expect ranges_of("K (s + 2) / (s + 1)") == "(none, -1 order_drops) (-1/2 drifts, none)"
  expect ranges_of("(s + 2) / (K (s + 1))")
    == "(none, -2 drifts) (-1 order_drops, 0 divides_by_zero) (0 divides_by_zero, none)"
}

test "a loop with no dynamics, or no use for the gain" {
  expect ranges_of("K") == "(none, -1 order_drops) (-1 order_drops, none)"
  expect ranges_of("1 / s") == "(none, none)"
  expect ranges_of("-1 / s") == ""
}

test "a range that's narrower than the width asked for is still found" {
  expect ranges_of("(2 - K^2) (K^2 - 1.9999) / s")
    == "(-1.4143..-1.4142 drifts, -1.4142..-1.4141 drifts) (1.4141..1.4142 drifts, 1.4142..1.4143 drifts)"
}

test "a bracket doesn't depend on critical gains outside it" (other: Small) {
  // The loop drifts at a gain from 1.421 to 1.429 too.
  expect ranges_of("(2 - K^2) (1000 K - {1425 + other})^2 / s")
    == "(-1.42..-1.41 drifts, 1.41..1.42 drifts)"
}

// Says whether a gain is in a range, or returns none if it's inside a bracket.
fn is_inside(found: [Range], gain: Ratio) -> Bool? {
  for range in found {
    (above_low, below_high) = (try side_of(range.low, gain, 1), try side_of(range.high, gain, -1))
    if above_low == 1 and below_high == -1 { return true }
  }

  false
}

fn side_of(end: Endpoint?, gain: Ratio, if_infinite: Int) -> Int? {
  root = (end else return if_infinite).root
  if root.is_exact() { return gain.sub(root.low).sign() }
  if not root.low.is_below(gain) { -1 } else if not gain.is_below(root.high) { 1 } else { none }
}

fn brackets_of(found: [Range]) -> List<Bracket> {
  roots = found.flat_map(range => [range.low, range.high].filter_map(end => end?.root))
  roots.map(root => Bracket { low: root.low, high: root.high })
}

test "the ranges hold exactly the gains that pass the exact test" (order: Order, changes: Changes) {
  polynomial = nearly_stable(1, order, changes)
  if polynomial.is_zero() { return }
  reduced = Reduction.alone(polynomial)
  found = stable(reduced, fraction(1, 1000))

  var gains = List.filled_by(97, at => fraction(at - 48, 12))
  gains.extend([fraction(-1_000_000, 1), fraction(1_000_000, 1)])
  gains.append(gains_around(brackets_of(found), ten_to(-30)))

  for gain in gains {
    if is_inside(found, gain) is some(inside) {
      expect (gain, inside) == (gain, verdict.at(reduced, gain) is :stable)
    }
  }
}

// A nearly stable polynomial that's small enough to multiply by others.
data SmallGroup { order: LowOrder, changes: LowChanges }
type LowOrder = Int where 0 <= it <= 3
type LowChanges = List<Change> where it.size <= 3

fn side_by_side(drawn: [SmallGroup]) -> Reduction? {
  polynomials = drawn.map(group => nearly_stable(2, group.order, group.changes))
  if polynomials.any(polynomial => polynomial.is_zero()) { return none }
  groups = polynomials.map(polynomial => reduction.Group { blocks: [], polynomial })
  Reduction.of(groups, univariate([1]))
}

test "groups give the ranges, causes and brackets of their product" (drawn: [SmallGroup; 3]) {
  reduced = side_by_side(drawn) else return
  width = fraction(1, each(1, 1000))
  (found, expected) = (stable(reduced, width), stable(Reduction.alone(reduced.polynomial), width))
  expect found.size == expected.size
  for at, range in found {
    expect_same_end(range.low, expected[at].low, width)
    expect_same_end(range.high, expected[at].high, width)
  }
}

// The product has more critical gains, where two groups' roots add up to zero. So its bracket may
// be tighter than was asked for.
fn expect_same_end(found: Endpoint?, of_product: Endpoint?, width: Ratio) {
  expect found?.cause == of_product?.cause
  (root, expected) = (found?.root else return, of_product?.root else return)
  if expected.is_exact() or expected.high.sub(expected.low) == width {
    expect (root.low, root.high) == (expected.low, expected.high)
  } else {
    expect not expected.low.is_below(root.low) and not root.high.is_below(expected.high)
  }
}

test "a bracket leaves out another group's limit that's very near" {
  drawn = diagram_of(["a = (2 - K^2) / s <- r - a", "b = (K - 1.41421) / s <- r - b"])
  found = stable(reduction.reduce(drawn), fraction(1, 100))
  expect found.map(range => "{describe(range.low)}, {describe(range.high)}")
    == ["141421/100000 drifts, 1.414213..1.414214 drifts"]
}

fn decay(top: Int, bottom: Int = 1) -> Limit { :decay(fraction(top, bottom)) }

fn damping(top: Int, bottom: Int) -> Limit { :damping(fraction(top, bottom)) }

fn search_of(formula: Str, goal: [Limit]) -> GoalRanges {
  for_goal(reduction.reduce(diagram_of(["a = {formula} <- r - a"])), goal, fraction(1, 100))
}

fn goal_ranges_of(formula: Str, goal: [Limit]) -> Text {
  search_of(formula, goal).ranges
    .map(range => "({describe(range.low)}, {describe(range.high)})")
    .join(" ")
}

test "a second-order loop has the textbook's decay and damping" {
  formula = "K / (s (s + 4))"
  expect goal_ranges_of(formula, [decay(1)]) == "(3 decay_falls, none)"
  expect goal_ranges_of(formula, [damping(1, 2)]) == "(0 drifts, 16 damping_falls)"
  expect goal_ranges_of(formula, [decay(1), damping(1, 2)]) == "(3 decay_falls, 16 damping_falls)"
}

test "a root that's on a limit at every gain leaves no range" {
  expect goal_ranges_of("K / (s (s + 4))", [decay(2)]) == ""
  expect goal_ranges_of("K^2 / (s (s + K))", [damping(1, 2)]) == ""
}

test "one gain that only touches a limit splits a range" {
  expect goal_ranges_of("(1 + (K^2 - 2)^2) / s", [decay(1)])
    == "(none, -1.42..-1.41 decay_falls) (-1.42..-1.41 decay_falls, 1.41..1.42 decay_falls) (1.41..1.42 decay_falls, none)"
  expect goal_ranges_of("1 / (s (s + 1 + K^2))", [damping(1, 2)])
    == "(none, 0 damping_falls) (0 damping_falls, none)"
}

test "an end of a goal's range has the first cause that's true there" {
  both = [decay(1), damping(1, 2)]
  expect goal_ranges_of("4 / (s (s + K))", both) == "(2 decay_falls, 5 decay_falls)"
  expect goal_ranges_of("4 / (s (s + K)) * (K - 2) / (K - 2)", both)
    == "(2 divides_by_zero, 5 decay_falls)"
  expect goal_ranges_of("K (s + 2) / (s + 1)", both)
    == "(none, -1 order_drops) (0 decay_falls, none)"
  expect goal_ranges_of("K^2 / (s (s + 2 K))", [damping(1, 2)]) == "(0 drifts, none)"
}

test "a goal's bracket isn't tightened for a limit of stability that's very near" {
  expect goal_ranges_of("(2 - K^2) / s", [decay(1, 1_000_000)])
    == "(-1.42..-1.41 decay_falls, 1.41..1.42 decay_falls)"
  expect goal_ranges_of("K (s + 1) / (s (s - 1) (s^2 + 4 s + 16))", [decay(1, 1_000_000)])
    == "(23.31..23.32 decay_falls, 35.68..35.69 decay_falls)"
}

test "a limit is hopeless only if no gain meets it alone" {
  (slow, fast, damped) = (decay(1, 2), decay(3), damping(1, 2))
  expect search_of("K / (s (s + 4))", [fast, damped]).hopeless == [fast]
  expect search_of("(100 + K^2) / (s (s + 4))", [slow, damped]).hopeless == [damped]
  expect search_of("(100 + K^2) / (s (s + 4))", [fast, damped]).hopeless == [fast, damped]

  // The decay is enough only above K = 1, and the damping only below it.
  expect search_of("K^4 / (s (s + K))", [slow, damped]) == GoalRanges { ranges: [], hopeless: [] }
}

test "a goal's ranges hold exactly the gains that the model says meet it" (
  drawn: [SmallGroup; 2],
  wish: Wish,
) {
  reduced = side_by_side(drawn) else return
  found = for_goal(reduced, wish.goal(), fraction(1, 1000))

  var gains = List.filled_by(25, at => fraction(at - 12, 4))
  gains.append(gains_around(brackets_of(found.ranges), ten_to(-12)))

  for gain in gains {
    inside = is_inside(found.ranges, gain) else continue
    is_stable = verdict.at(reduced, gain) is :stable
    polynomial = model.with_gain(reduced.polynomial, gain)
    met = wish.goal().filter(limit => is_stable and model.is_within(polynomial, limit))
    expect (gain, inside) == (gain, is_stable and met == wish.goal())
    expect not met.any(limit => found.hopeless.has(limit))
  }
}
