// Finds the ranges of the gain for which a loop is stable.
//
// The roots in s move continuously with the gain. So the verdict can only change at a *critical*
// gain, where a root touches the imaginary axis or passes through infinity, or where a block has no
// meaning. No critical gain is stable, and between two of them, one exact test decides for all.
import ./isolation
import ./polynomial { Ring, Univariate }
import ./ratio { Ratio, spans_at_most }
import ./reduction { Reduction }
import ./root { Root }
import ./routh { Table }
import ./verdict

// A range never includes its ends. An end that's none is at infinity.
pub data Range { low: Endpoint?, high: Endpoint? }
pub data Endpoint { root: Root, cause: Cause }

// If a gain is critical for several reasons, the first of these is given.
pub type Cause = divides_by_zero | order_drops | drifts | oscillates

// The polynomial's roots are the gains that are critical for this cause.
type Boundary { cause: Cause, polynomial: Univariate }

// Returns the ranges from the lowest up, with no bracket wider than `width`.
pub fn stable(reduction: Reduction, width: Ratio) -> List<Range> {
  require width.sign() > 0
  claim every range in result { is_tight(range.low, width) and is_tight(range.high, width) }

  routh = Table.of(reduction.polynomial)
  if routh.has_zero_pivot() { return [] }
  critical = critical_gains(boundaries(reduction, routh))

  var ranges = List<Range>()
  for gap in 0..=critical.size {
    if verdict.at(reduction, sample(critical, gap)) is not :stable { continue }
    ranges.push(Range {
      low: tighten(critical, gap - 1, width),
      high: tighten(critical, gap, width),
    })
  }

  ranges
}

pub spec fn is_tight(end: Endpoint?, width: Ratio) -> Bool {
  if end is some(endpoint) {
    spans_at_most(endpoint.root.low, endpoint.root.high, width)
  } else {
    true
  }
}

// No root is repeated, either within one of the results or between two.
fn boundaries(reduction: Reduction, routh: Table) -> List<Boundary> {
  var found = List<Boundary>()
  for cause in Cause.all {
    zero_there = match cause {
      :divides_by_zero => reduction.divisor
      :order_drops => reduction.polynomial.leading()
      :drifts => reduction.polynomial.coefficient(0)
      :oscillates => routh.oscillation()
    }

    var polynomial = zero_there.square_free()
    for earlier in found {
      polynomial = polynomial.div_exact(polynomial.common_factor(earlier.polynomial))
    }

    found.push(Boundary { cause, polynomial })
  }

  found
}

// Isolating the roots of the product puts them in order, and keeps their brackets apart.
fn critical_gains(all: [Boundary]) -> List<Endpoint> {
  var product = Univariate.of_int(1)
  for boundary in all { product = product.mul(boundary.polynomial) }
  isolation.real_roots(product).map(root => with_cause(root, all))
}

fn with_cause(shared: Root, all: [Boundary]) -> Endpoint {
  for boundary in all {
    if Root.between(boundary.polynomial, shared.low, shared.high) is some(root) {
      return Endpoint { root, cause: boundary.cause }
    }
  }

  panic("a root of a product is a root of one of its factors")
}

// Returns a gain that has exactly `gap` critical gains below it, and isn't one itself.
fn sample(critical: [Endpoint], gap: Size) -> Ratio {
  if gap > 0 { return critical[gap - 1].root.high }
  if critical.first() is some(lowest) { lowest.root.low } else { Ratio.of_int(0) }
}

fn tighten(critical: [Endpoint], at: Int, width: Ratio) -> Endpoint? {
  require width.sign() > 0
  claim is_tight(result, width)

  endpoint = try critical.get(at)
  Endpoint { root: endpoint.root.to_width(width), cause: endpoint.cause }
}
