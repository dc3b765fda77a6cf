import ./helpers {
  NumberedDrives, Small, bivariate, diagram_of, drive_block, drive_settles, fraction,
}
import ./model { Link, Part, Piece, Sketch, Source, Wish, ordinary_gain }

fn factors_of(blocks: [Str], goal: [Limit] = []) -> List<Factor> {
  drawn = diagram_of(blocks)
  factors(drawn, reduction.reduce(drawn), goal)
}

fn cancels(text: Str, zero_of: Str, pole_of: Str, warning: Warning?) -> Factor {
  Factor { polynomial: bivariate(text), origin: :cancels(zero_of, pole_of), warning }
}

fn fixed(text: Str) -> Factor {
  Factor { polynomial: bivariate(text), origin: :fixed, warning: :unstable }
}

test "a cancelled factor is reported, and no gain is stable unless it is" (b: Small, c: Small) {
  factor = each("s + {c}", "s^2 + {b} * s + {c}")
  decays = c > 0 and (b > 0 or not factor.contains("^"))
  (zero, pole) = ("3 ({factor}) / (s + 9)^2", "K / (0.5 ({factor}) (s + 7))")
  (first, second, zero_of, pole_of) = each((zero, pole, "a", "c"), (pole, zero, "c", "a"))
  feedback = each("- c", "")
  drawn = diagram_of(["a = {first} <- r {feedback}", "b = 2 <- a", "c = {second} <- b"])
  reduced = reduction.reduce(drawn)
  expect factors(drawn, reduced)
    == [cancels(factor, zero_of, pole_of, if decays { none } else { :unstable })]
  expect ranges.stable(reduced, Ratio.of_int(1)).is_empty() == not decays
}

test "a factor may cancel inside one block, or hold the gain" {
  expect factors_of(["a = K s / (s (s + 1)) <- r - a"]) == [cancels("s", "a", "a", :unstable)]
  expect factors_of(["a = (s - K) / (s + 1) <- r - b", "b = 1 / (s - K) <- a"])
    == [cancels("s - K", "a", "b", :unstable_at_some_gains)]
}

test "a factor that no pair of blocks explains is still reported" {
  parallel = ["a = 1 / (s - 1) <- c", "b = 1 / (s - 1) <- c", "c = K / (s + 1) <- r - a + b"]

  // The paths leave c with no feedback.
  expect factors_of(parallel) == [fixed("(s - 1)^2 (s + 1)")]
  inner_loop = ["a = K (s - 2) / (s + 1) <- r - b", "b = 3 / (s + 1) <- a + b"]
  expect factors_of(inner_loop) == [fixed("s - 2")]
  unconnected = ["a = K (s - 1) / (s + 1) <- r - a", "b = 1 / (s - 1) <- r"]
  expect factors_of(unconnected) == [fixed("s - 1")]
}

test "a pole that feedback moves, or that a zero only comes near, isn't cancelled" {
  expect factors_of(["a = (s - 1) / (s + 1) <- r", "b = K / (s - 1) <- a - b"]) == []
  expect factors_of(["a = K (s - 1.0001) / (s + 1) <- r - b", "b = 1 / (s - 1) <- a"]) == []
}

// A piece to multiply into one block's numerator and into another's denominator, or the same one's.
data Match { piece: Piece, zero_at: Source, pole_at: Source }

fn with_match(sketch: Sketch, planted: Match) -> List<Part> {
  var parts = sketch.parts()
  edit above = parts[planted.zero_at % parts.size].above
  above = [planted.piece] + above.first_items(1)
  edit below = parts[planted.pole_at % parts.size].below
  below = [planted.piece] + below.first_items(1)

  // Wires that are drawn at random seldom lead from the zero to a loop that moves the pole.
  if each(false, true) {
    added: List<Link> = [
      Link { source: planted.zero_at, adds: true },
      Link { source: planted.pole_at, adds: false },
    ]
    edit links = parts[planted.pole_at % parts.size].links
    links = added + links.first_items(2)
  }

  parts
}

test "the cancellations in any diagram are the model's" (sketch: Sketch, planted: Match) {
  parts = with_match(sketch, planted)
  if model.is_ill_posed(parts) { return }

  drawn = diagram.parse(model.text_of(parts))
  found = factors(drawn, reduction.reduce(drawn))
  characteristic = model.characteristic(parts, ordinary_gain)
  for piece in Piece.all {
    factor = piece.at(ordinary_gain)
    if factor.size < 2 { continue }
    is_mode = model.divides(factor, characteristic)
    listed = found.filter(each => {
      model.divides(factor, model.with_gain(each.polynomial, ordinary_gain))
    })

    for zero_at, zero in parts {
      for pole_at, pole in parts {
        cancels = zero.above.has(piece)
          and pole.below.has(piece)
          and model.divides(factor, model.group_polynomial(parts, pole_at, ordinary_gain))
          and (model.reaches(parts, zero_at, pole_at) or model.reaches(parts, pole_at, zero_at))
        origin = Origin.cancels("b{zero_at}", "b{pole_at}")
        expect (piece, origin, listed.any(each => each.origin == origin))
          == (piece, origin, cancels)
      }
    }

    // However it cancels, a mode that never dies away is named.
    if is_mode and piece is :integrator | :grows | :rings {
      expect listed.any(each => each.warning is :unstable)
    }
  }

  for factor in found {
    if factor.origin is :fixed { continue }
    pieces = Piece.all.filter(piece => {
      model.divides(piece.at(ordinary_gain), model.with_gain(factor.polynomial, ordinary_gain))
    })

    expect factor.warning == warning_of(pieces)
  }
}

fn warning_of(pieces: [Piece]) -> Warning? {
  if pieces.any(piece => piece is :integrator | :grows | :rings) { return :unstable }
  if pieces.any(piece => piece is :tuned_lag | :moving) { :unstable_at_some_gains } else { none }
}

fn cancellations_in(text: Str) -> List<Factor> {
  drawn = diagram.parse(text)
  factors(drawn, reduction.reduce(drawn)).filter(factor => factor.origin is not :fixed)
}

// This needs no model of what cancels, and so can't share a mistake with one.
test "a block that feeds no other never changes what cancels between them" (
  sketch: Sketch,
  planted: Match,
  feed: Link,
) {
  parts = with_match(sketch, planted)
  if model.is_ill_posed(parts) { return }

  // The meter has every pole that another block could have, twice.
  poles = Piece.all.map(piece => "({piece.formula})^2").join(" ")
  input = each("r0", "b{feed.source % parts.size}", "b{feed.source % parts.size} - meter")
  meter = "block meter = ({planted.piece.formula}) / ({poles}) <- {input}\n"
  between_others = cancellations_in(model.text_of(parts) + meter).filter(factor => {
    factor.origin is not :cancels("meter", _) | :cancels(_, "meter")
  })

  expect between_others == cancellations_in(model.text_of(parts))
}

type Repeats = Int where 0 <= it <= 3

test "a repeated factor is listed only as often as the pole's own group keeps it" (
  zeros: Repeats,
  poles: Repeats,
  kept: Repeats,
  elsewhere: Repeats,
) {
  found = factors_of([
    "filter = (s - 1)^{zeros} / (s + 4) <- r",
    "drive = K / (s - 1)^{poles} <- filter - sensor",
    "sensor = (s - 1)^{kept} / (s + 5)^3 <- drive",
    "meter = 1 / (s - 1)^{elsewhere} <- r",
  ])
  times = min(zeros, min(poles, kept))
  expect found.first_where(factor => factor.origin == :cancels("filter", "drive"))?.polynomial
    == if times == 0 { none } else { bivariate("(s - 1)^{times}") }
}

test "a pole that's listed with two zeros explains two roots" {
  blocks = ["a = s / (s + 3) <- r", "b = s / (s + 4) <- a", "c = K / s <- b", "meter = 1 / s <- r"]
  expect factors_of(blocks)
    == [cancels("s", "a", "c", :unstable), cancels("s", "b", "c", :unstable)]
}

test "one cancellation doesn't explain the same root in two groups" {
  (zero, pole, meter) = ("a = s / (s + K) <- r", "b = 1 / s <- a", "meter = 1 / s <- r")
  expect factors_of(each([zero, pole, meter], [meter, zero, pole]))
    == [cancels("s", "a", "b", :unstable), fixed("s")]
}

test "a stable factor that cancels is judged by the whole goal" {
  goal: List<Limit> = [:decay(fraction(1, 1)), :damping(fraction(1, 2))]
  (factor, expected): (Str, Warning?) = each(
    ("s + 2", none),
    ("s + K^2 + 2", none),
    ("s + 1", :misses_goal),
    ("s^2 + 4 s + 16", :misses_goal),
    ("s + K^2 + 1", :misses_goal_at_some_gains),
    ("s^2 + 4 s + K^2 + 4", :misses_goal_at_some_gains),
    ("s^2 + (K^2 + 1) s + (K^2 + 1)^3", :misses_goal),
    ("s + K", :unstable_at_some_gains),
    ("s - 1", :unstable),
  )
  blocks = ["a = ({factor}) / (s + 9) <- r - b", "b = K / ({factor}) <- a"]
  expect factors_of(blocks, goal) == [cancels(factor, "a", "b", expected)]
}

test "the factor that no gain moves is listed whole if any of its roots misses the goal" {
  blocks = ["a = K / s <- r - a", "b = 1 / (s + 5) <- r", "c = 1 / (s^2 + 6 s + 25) <- a"]
  expect factors_of(blocks, [:decay(fraction(2, 1)), :damping(fraction(1, 2))]) == []
  goal = [each(Limit.decay(fraction(3, 1)), Limit.damping(fraction(3, 5)))]
  expect factors_of(blocks, goal)
    == [Factor { ..fixed("(s + 5) (s^2 + 6 s + 25)"), warning: :misses_goal }]
  expect factors_of(blocks + ["d = 1 / s <- r"], goal) == [fixed("s (s + 5) (s^2 + 6 s + 25)")]
}

type TunedDrives = List<u8> where it.size <= 3

// It's the limit on a test's steps that fails a slow answer.
test "the set drives of a field are judged quickly, and listed just if one isn't stable" (
  drives: NumberedDrives,
  tuned: TunedDrives,
  odd_one: u8,
  halves: Small,
) {
  numbers = drives.numbers()
  var blocks = List<Text>(), set_count = 0, all_settle = true
  for at, number in numbers {
    if tuned.any(other => Int(other) % numbers.size == at) {
      blocks.push(drive_block(number, "K"))
      continue
    }

    // One drive's gain is a number of halves of its limit.
    gain = if Int(odd_one) % numbers.size == at {
      fraction(5500 * halves, number)
    } else {
      fraction(2345, 1000)
    }

    blocks.push(drive_block(number, "{gain}"))
    set_count += 1
    all_settle = all_settle and drive_settles(number, gain)
  }

  found = factors_of(blocks.map(block => block[..]))
  expect found.size == if all_settle { 0 } else { 1 }
  for factor in found {
    expect factor.origin is :fixed and factor.warning is :unstable
    expect factor.polynomial.degree() == 3 * set_count
  }
}

test "a goal adds just the model's warnings, and a factor that misses it leaves no range" (
  sketch: Sketch,
  planted: Match,
  wish: Wish,
) {
  parts = with_match(sketch, planted)
  if model.is_ill_posed(parts) { return }

  drawn = diagram.parse(model.text_of(parts))
  (reduced, goal) = (reduction.reduce(drawn), wish.goal())
  (before, found) = (factors(drawn, reduced), factors(drawn, reduced, goal))

  // No piece that holds the gain is always stable, so one gain decides for those that are.
  expected = before.map(factor => {
    is_missed = factor.warning is none and misses(factor.polynomial, goal)
    if is_missed { Factor { ..factor, warning: :misses_goal } } else { factor }
  })

  expect found.first_items(before.size) == expected
  for added in found[before.size..] {
    expect added.origin is :fixed and added.warning is :misses_goal
    expect misses(added.polynomial, goal)
  }

  // However it cancels, a mode that misses the goal is named, and counts.
  for piece in [Piece.lag, Piece.damped] {
    mode = piece.at(ordinary_gain)
    if not model.divides(mode, model.characteristic(parts, ordinary_gain)) { continue }
    if goal.all(limit => model.is_within(mode, limit)) { continue }
    expect ranges.for_goal(reduced, goal, Ratio.of_int(1)).ranges.is_empty()
    expect found.any(factor => {
      factor.warning is not none
        and model.divides(mode, model.with_gain(factor.polynomial, ordinary_gain))
    })
  }
}

fn misses(factor: Bivariate, goal: [Limit]) -> Bool {
  goal.any(limit => not model.is_within(model.with_gain(factor, ordinary_gain), limit))
}
