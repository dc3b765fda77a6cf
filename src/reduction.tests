import ./diagram { Block, Sign, Wire }
import ./helpers { Smalls, bivariate, diagram_of, fraction, small_bivariate, univariate }
import ./model
import ./transfer { Transfer }

fn polynomial_of(blocks: [Str]) -> Bivariate { reduce(diagram_of(blocks)).polynomial }

test "a single loop gives denominator plus numerator, in whole numbers" {
  expect polynomial_of(["a = K / (s (s + 1)) <- r - b", "b = 1 / (0.5 s + 1) <- a"])
    == bivariate("s (s + 1) (s + 2) + 2 K")
  expect polynomial_of(["a = K / (s + 1) <- r + a"]) == bivariate("s + 1 - K")
}

test "nested loops and parallel paths" {
  expect polynomial_of(["a = K <- r - c", "b = 2 / (s + 1) <- a - b", "c = 1 / s <- b"])
    == bivariate("s (s + 3) + 2 K")
  expect polynomial_of(["p = K <- r - g", "i = 3 / s <- r - g", "g = 1 / (s + 1) <- p + i"])
    == bivariate("s (s + 1) + K s + 3")
}

test "two wires from one block add up" {
  expect polynomial_of(["a = K / (s (s + 1) (s + 2)) <- r - a - a"])
    == bivariate("s (s + 1) (s + 2) + 2 K")
  expect polynomial_of(["a = K / s <- b - b - b", "b = 1 <- a + a + a"]) == bivariate("s + 3 K")
}

test "a factor that cancels, or is outside every loop, stays in the polynomial" {
  expect polynomial_of(["a = K (s - 1) / (s + 2) <- r - b", "b = 1 / (s - 1) <- a"])
    == bivariate("(s - 1) (s + 2 + K)")
  expect polynomial_of(["a = K / s <- r - a", "b = 1 / (s - 5) <- a"])
    == bivariate("(s + K) (s - 5)")
}

test "a diagram that's ill-posed at every gain is refused" {
  block = each("a = 1 <- r + a", "a = (s + K) / (s + 1) <- r + a")
  expect polynomial_of([block]) fails IllPosed {}
}

test "an ideal PD block in another loop doesn't excuse an ill-posed one" {
  expect polynomial_of([
    "a = (s + 2) / (s + 1) <- r + a",
    "b = K (s + 1) <- a - b",
  ]) fails IllPosed {}
}

expect reduce(diagram_of(["a = 1 / ((2 K - 6) s) <- r - a"])).divisor == univariate([-3, 1])

test "every block's divisor is kept" {
  blocks = ["a = (s + 2) / (K (s + 1)) <- r - c", "b = 1 / (K - 3) <- a", "c = 1 <- b"]
  expect reduce(diagram_of(blocks)).divisor == univariate([0, -3, 1])
}

test "the polynomial is the one that Mason's rule gives" (sketch: model.Sketch) {
  parts = sketch.parts()
  drawn = diagram.parse(model.text_of(parts))
  if model.is_ill_posed(parts) {
    expect reduce(drawn) fails IllPosed {}
    return
  }

  // They may differ by a constant, but it's the same at every gain.
  found = reduce(drawn).polynomial
  found_top = model.with_gain(found, model.ordinary_gain).last_items(1)[0]
  top = model.characteristic(parts, model.ordinary_gain).last_items(1)[0]
  for gain in [model.ordinary_gain, fraction(0, 1), fraction(1, 1), fraction(-7, 2)] {
    expect model.times(model.with_gain(found, gain), [top])
      == model.times(model.characteristic(parts, gain), [found_top])
  }
}

fn is_refused(text: Str) -> Bool {
  _ = reduce(diagram.parse(text)) catch IllPosed {} { return true }
  false
}

// This needs no model of what's ill-posed, and so can't share a mistake with one.
test "two diagrams in series are ill-posed just if one of them is" (
  first: model.Sketch,
  second: model.Sketch,
) {
  (before, after) = (model.text_of(first.parts()), model.text_of(second.parts()))
  renamed = after.trim_prefix("gain K\n").replace(" b", " c").replace(" r", " q")
  joined = before + renamed.replace("<- q0", "<- b0")
  expect is_refused(joined) == (is_refused(before) or is_refused(after))
}

data Sketch { numerator: Grid, denominator: Grid, wires: List<(u8, Bool)> }
type Grid = List<Smalls> where it.size <= 2
type Sketches = List<Sketch> where it.size <= 4

fn by_minors(rows: [List<Bivariate>]) -> Bivariate {
  var total = Bivariate.of_int(if rows.is_empty() { 1 } else { 0 })
  for at, row in rows {
    others = (copy rows[..at]) + (copy rows[at + 1..])
    term = row[0].mul(by_minors(others.map(other => copy other[1..])))
    total = if at % 2 == 0 { total.add(term) } else { total.sub(term) }
  }

  total
}

test "elimination agrees with expansion by minors, however blocks are wired" (sketches: Sketches) {
  blocks = sketches.map(sketch => {
    denominator = small_bivariate(sketch.denominator)
    transfer = Transfer {
      numerator: small_bivariate(sketch.numerator),
      denominator: if denominator.is_zero() { Bivariate.of_int(1) } else { denominator },
      divisor: univariate([1]),
    }

    wires = sketch.wires.map(((source, adds)) => {
      Wire { source: Int(source) % sketches.size, sign: if adds { 1 } else { -1 } }
    })

    Block { name: "any", transfer, wires }
  })

  rows = equations(Diagram { gain: "K", blocks })
  found = determinant_up_to_sign(rows)
  expect found == by_minors(rows) or found.neg() == by_minors(rows)
}

test "a zero on the diagonal is stepped around" {
  expect polynomial_of(["a = 1 <- a + b", "b = K <- a"]) == bivariate("K")
}
