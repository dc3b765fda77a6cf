import random
import ./diagram { Block, Sign, Wire }
import ./helpers { Smalls, bivariate, diagram_of, fraction, small_bivariate, univariate }
import ./model
import ./transfer { Transfer }

fn polynomial_of(blocks: [Str]) -> Bivariate { reduce(diagram_of(blocks)).polynomial }

test "a single loop gives denominator plus numerator, in whole numbers" {
  expect polynomial_of(["a = K / (s (s + 1)) <- r - b", "b = 1 / (0.5 s + 1) <- a"])
    == bivariate("s (s + 1) (s + 2) + 2 K")
  expect polynomial_of(["a = K / (s + 1) <- r + a"]) == bivariate("s + 1 - K")
}

test "nested loops and parallel paths" {
  expect polynomial_of(["a = K <- r - c", "b = 2 / (s + 1) <- a - b", "c = 1 / s <- b"])
    == bivariate("s (s + 3) + 2 K")
  expect polynomial_of(["p = K <- r - g", "i = 3 / s <- r - g", "g = 1 / (s + 1) <- p + i"])
    == bivariate("s (s + 1) + K s + 3")
}

test "two wires from one block add up" {
  expect polynomial_of(["a = K / (s (s + 1) (s + 2)) <- r - a - a"])
    == bivariate("s (s + 1) (s + 2) + 2 K")
  expect polynomial_of(["a = K / s <- b - b - b", "b = 1 <- a + a + a"]) == bivariate("s + 3 K")
}

test "a factor that cancels, or is outside every loop, stays in the polynomial" {
  expect polynomial_of(["a = K (s - 1) / (s + 2) <- r - b", "b = 1 / (s - 1) <- a"])
    == bivariate("(s - 1) (s + 2 + K)")
  expect polynomial_of(["a = K / s <- r - a", "b = 1 / (s - 5) <- a"])
    == bivariate("(s + K) (s - 5)")
}

test "a diagram that's ill-posed at every gain is refused" {
  block = each("a = 1 <- r + a", "a = (s + K) / (s + 1) <- r + a")
  expect polynomial_of([block]) fails IllPosed {}
}

test "an ideal PD block in another loop doesn't excuse an ill-posed one" {
  expect polynomial_of([
    "a = (s + 2) / (s + 1) <- r + a",
    "b = K (s + 1) <- a - b",
  ]) fails IllPosed {}
}

expect reduce(diagram_of(["a = 1 / ((2 K - 6) s) <- r - a"])).divisor == univariate([-3, 1])

test "every block's divisor is kept" {
  blocks = ["a = (s + 2) / (K (s + 1)) <- r - c", "b = 1 / (K - 3) <- a", "c = 1 <- b"]
  expect reduce(diagram_of(blocks)).divisor == univariate([0, -3, 1])
}

test "the polynomial is the one that Mason's rule gives" (sketch: model.Sketch) {
  parts = sketch.parts()
  drawn = diagram.parse(model.text_of(parts))
  if model.is_ill_posed(parts) {
    expect reduce(drawn) fails IllPosed {}
    return
  }

  // They may differ by a constant, but it's the same at every gain.
  found = reduce(drawn).polynomial
  found_top = model.with_gain(found, model.ordinary_gain).last_items(1)[0]
  top = model.characteristic(parts, model.ordinary_gain).last_items(1)[0]
  for gain in [model.ordinary_gain, fraction(0, 1), fraction(1, 1), fraction(-7, 2)] {
    expect model.times(model.with_gain(found, gain), [top])
      == model.times(model.characteristic(parts, gain), [found_top])
  }
}

fn is_refused(text: Str) -> Bool {
  _ = reduce(diagram.parse(text)) catch IllPosed {} { return true }
  false
}

// This needs no model of what's ill-posed, and so can't share a mistake with one.
test "two diagrams in series are ill-posed just if one of them is" (
  first: model.Sketch,
  second: model.Sketch,
) {
  (before, after) = (model.text_of(first.parts()), model.text_of(second.parts()))
  renamed = after.trim_prefix("gain K\n").replace(" b", " c").replace(" r", " q")
  joined = before + renamed.replace("<- q0", "<- b0")
  expect is_refused(joined) == (is_refused(before) or is_refused(after))
}

// Unlike the model's blocks, this has any small polynomials, and is never written as text.
data RawBlock { numerator: Grid, denominator: Grid, wires: List<(u8, Bool)> }
type Grid = List<Smalls> where it.size <= 2
type RawBlocks = List<RawBlock> where it.size <= 4

test "elimination agrees with expansion by minors, however blocks are wired" (drawn: RawBlocks) {
  blocks = drawn.map(raw => {
    denominator = small_bivariate(raw.denominator)
    transfer = Transfer {
      numerator: small_bivariate(raw.numerator),
      denominator: if denominator.is_zero() { Bivariate.of_int(1) } else { denominator },
      divisor: univariate([1]),
    }

    wires = raw.wires.map(((source, adds)) => {
      Wire { source: Int(source) % drawn.size, sign: if adds { 1 } else { -1 } }
    })

    Block { name: "any", transfer, wires }
  })

  matrix.expect_agrees_with_minors(equations(Diagram { gain: "K", blocks }))
}

test "a zero on the diagonal is stepped around" {
  expect polynomial_of(["a = 1 <- a + b", "b = K <- a"]) == bivariate("K")
}

test "blocks that are just numbers may make a loop of their own" {
  expect polynomial_of(["a = 0.5 <- b", "b = 3 <- a"]) == bivariate("1")
  expect polynomial_of(["a = 0.5 <- b", "b = 2 <- a"]) fails IllPosed {}
  expect polynomial_of(["a = 0.5 <- b - c", "b = 3 <- a", "c = K / s <- b"]) == bivariate("s - 3 K")
  expect polynomial_of(["a = 0.5 <- b - c", "b = 2 <- a", "c = K / s <- b"]) fails IllPosed {}
}

// A plant in state-space form, with a block for each entry of its matrices. A state is one lag, or
// a summing junction and then an integrator.
data Plant { missing: MissingStates, tuned: TunedBlock, has_junctions: Bool, seed: u16 }

// Generated numbers lean toward 0, and it's the largest plants that show up slow code. So the order
// is counted down from the largest.
type MissingStates = Int where 0 <= it < most_states
type TunedBlock = amplifier | entry | state

const most_states = 16

fn Plant.order(self) -> Int { most_states - @missing }

// Returns its blocks in a random order.
fn Plant.diagram(self) -> Diagram {
  order = @order()
  var rng = random.new(@seed), blocks = List<Text>(), output = "r"
  for i in 0..order {
    var sum = "b{i}"
    for j in 0..order {
      gain = if @tuned is :entry and i + j == 0 { "K *" } else { "" }
      blocks.push("a{i}_{j} = {gain} {decimal(edit rng)} <- x{j}")
      sum.add(" - a{i}_{j}")
    }

    pole: Text = if @tuned is :state and i == 0 {
      "K"
    } else if @has_junctions {
      "0"
    } else {
      decimal(edit rng)
    }

    if @has_junctions { blocks.push("sum{i} = 1 <- {replace(edit sum, "sum{i}")}") }
    blocks.push("x{i} = 1 / (s + {pole}) <- {sum}")
    blocks.push("b{i} = {decimal(edit rng)} <- amp")
    blocks.push("c{i} = {decimal(edit rng)} <- x{i}")
    output.add(" - c{i}")
  }

  blocks.push("amp = {if @tuned is :amplifier { "K" } else { "1" }} <- {output}")
  rng.shuffle(edit blocks)
  diagram_of(blocks.map(block => block[..]))
}

fn decimal(edit rng: random.Rng) -> Text { "0.{rng.below(1000).zero_pad(3)}" }

// Works out the determinant at one s and one gain, as one would simplify a signal-flow graph: each
// block in turn gives way to direct wires, from those that feed it to those that it feeds.
fn determinant_at(drawn: Diagram, s: Ratio, gain: Ratio) -> Ratio {
  var total = fraction(1, 1), weights = List<Map<Size, Ratio>>()
  for block in drawn.blocks {
    below = model.value_of(block.transfer.denominator, s, gain)
    ratio = model.value_of(block.transfer.numerator, s, gain).div(below)
    var feeds = Map<Size, Ratio>()
    for wire in block.wires {
      add_weight(edit feeds, wire.source, ratio.mul(fraction(wire.sign, 1)))
    }

    weights.push(feeds)
    total = total.mul(below)
  }

  for gone in List.filled_by(weights.size, at => at).sorted_by(at => drawn.blocks[at].name[..]) {
    var feeds = replace(edit weights[gone], Map())
    own_loop = fraction(1, 1).sub(feeds.swap_remove(gone) else fraction(0, 1))
    total = total.mul(own_loop)
    for edit fed in weights {
      through = (fed.swap_remove(gone) else continue).div(own_loop)
      for source, weight in feeds { add_weight(edit fed, source, weight.mul(through)) }
    }
  }

  total
}

fn add_weight(edit feeds: Map<Size, Ratio>, source: Size, weight: Ratio) {
  feeds[source] = weight.add(feeds.get(source) else fraction(0, 1))
}

// It's the limit on a test's steps that fails a slow answer.
test "a plant in state-space form is reduced quickly, however it's drawn and listed" (
  plant: Plant,
) {
  drawn = plant.diagram()
  found = reduce(drawn).polynomial

  // They may differ by a constant. Each s is so large that no loop's gain comes near 1.
  multiples = [(fraction(101, 1), fraction(2, 1)), (fraction(997, 1), fraction(-3, 1))].map(
    ((s, gain)) => model.value_of(found, s, gain).div(determinant_at(drawn, s, gain))
  )
  expect found.degree() == plant.order()
  expect multiples[0] == multiples[1]
}
