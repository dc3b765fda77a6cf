import ./helpers { bivariate, fraction }
import ./model

// Other tests rely on the model, so it has to give the same answers for these known roots.
fn is_within(limit: Limit, polynomial: Bivariate) -> Bool {
  passes = limit.is_met(polynomial, fraction(0, 1))
  expect model.is_within(model.with_gain(polynomial, fraction(0, 1)), limit) == passes
  passes
}

expect shifted(bivariate("s + K"), fraction(1, 2)) == bivariate("s + 2 K - 1")

test "a root on the limit of decay misses, and a hair inside it doesn't" {
  limit = Limit.decay(fraction(1, 2))
  expect not is_within(limit, bivariate(each("2 s + 1", "s^2 + s + 7", "(2 s + 1)^2 (s + 3)")))
  expect is_within(limit, bivariate(each("2e40 s + 1e40 + 1", "1e40 (s^2 + s + 7) + s", "-3")))
}

// A real root, or a pair that are each other's conjugates.
data Mode { real: RealPart, imaginary: ImaginaryPart }
type RealPart = Int where -8 <= it <= 1
type ImaginaryPart = Int where 0 <= it <= 6
type Modes = List<Mode> where it.size <= 4

fn with_roots(modes: [Mode]) -> Bivariate {
  var product = bivariate(each("1", "-3"))
  for mode in modes {
    line = "(s - ({mode.real}))"
    factor: Text = if mode.imaginary == 0 { line } else { "{line}^2 + {mode.imaginary}^2" }
    product = product.mul(bivariate(factor))
  }

  product
}

test "the decay is enough just when each root's real part is below -rate" (modes: Modes) {
  polynomial = with_roots(modes)
  for halves in 1..=16 {
    expect (halves, is_within(:decay(fraction(halves, 2)), polynomial))
      == (halves, modes.all(mode => 2 * mode.real < -halves))
  }
}

test "a root on the limit of damping misses, and a hair inside it doesn't" {
  limit = Limit.damping(fraction(1, 2))
  expect not is_within(limit, bivariate(each("s^2 + s + 1", "(s^2 + 2 s + 4)^2 (s + 3)", "s")))
  expect is_within(limit, bivariate(each("1e40 (s^2 + s + 1) + s", "1e40 s + 1", "-3")))
}

test "the damping is enough just when each root's is above the ratio" (modes: Modes) {
  polynomial = with_roots(modes)

  // The roots -3 ± 4j and -4 ± 3j are on two of these limits.
  for tenths in 1..=9 {
    is_damped = modes.all(mode => {
      (x, y) = (mode.real, mode.imaginary)
      x < 0 and 100 * x * x > tenths * tenths * (x * x + y * y)
    })

    expect (tenths, is_within(:damping(fraction(tenths, 10)), polynomial)) == (tenths, is_damped)
  }
}
