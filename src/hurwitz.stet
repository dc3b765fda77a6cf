// Decides whether every root of a polynomial in s, with no gain in it, has a negative real part.
// verdict.stet asks this of each group, as one step of the exact test.
//
// It has its own Routh table, of plain integers, and so doesn't depend on the symbolic one.
part proofs/hurwitz

import big { Integer }
import ./algebra
import ./criterion {
  cross_term, has_decaying_roots, follows, has_positive_pivots, passes, times, top_row,
}
import ./evaluation { scaled_value, term, values, vanishes }
import ./integers { exact_quotient, integer }

// Says that s = jω is a root, where ω² = u/v. That's when the even and the odd terms both add up
// to zero, and each of those is a polynomial in s² = -ω².
pub spec fn oscillates(terms: [Int], u: Int, v: Int) -> Bool {
  u > 0 and v > 0 and vanishes(alternate(terms, 0), -u, v) and vanishes(alternate(terms, 1), -u, v)
}

pub spec fn alternate(terms: [Int], first: Int) -> [Int] {
  range_list(0, (terms.size - first + 1) / 2).map(at => term(terms, first + 2 * at))
}

pub proof fn passing_means_no_oscillation(terms: [Int]) {
  require passes(terms)
  claim every u: Int, v: Int { not oscillates(terms, u, v) } by { oscillation_fails(terms, u, v) }
}

// The constant term comes first. A zero at the top fails the test.
pub fn is_stable(coefficients: [Integer]) -> Bool {
  spec terms = values(coefficients)
  claim result == passes(terms)

  // A loop that grows, drifts or oscillates forever isn't stable.
  claim if result { has_decaying_roots(terms) and term(terms, 0) != 0 } by {
    criterion.passing_means_decay(terms)
  }

  claim if result {
    every u: Int, v: Int { not oscillates(terms, u, v) }
  } by {
    passing_means_no_oscillation(terms)
  }

  top = coefficients.last() else return false
  if top.is_zero() { return false }
  sign = top.sign()
  order = coefficients.size - 1
  var upper = every_other(coefficients, order), lower = every_other(coefficients, order - 1)

  // Dividing by the pivot from two steps before keeps the numbers small, and is always exact. The
  // first two divisors have the sign that every pivot has to have.
  var divisor = integer(sign), next_divisor = integer(sign)
  while lower.size > 0 {
    invariant upper.size > 0, lower.size <= upper.size <= lower.size + 1, upper[0].value() != 0
    invariant divisor.value() * sign > 0, next_divisor.value() * sign > 0
    invariant passes(terms)
      == has_positive_pivots(times(values(upper), sign), times(values(lower), sign))

    if lower[0].sign() != sign { return false }
    next = following_row(upper, lower, divisor)
    proof criterion.division_keeps_verdict(
      values(upper),
      values(lower),
      values(next),
      divisor.value(),
      sign,
      sign,
      sign,
    )
    divisor = replace(edit next_divisor, lower[0])
    upper = replace(edit lower, next)
  }

  true
}

fn every_other(coefficients: [Integer], power: Int) -> List<Integer> {
  require -1 <= power < coefficients.size
  claim values(result) == top_row(values(coefficients), power)

  List.filled_by((power + 2) / 2, column => coefficients[power - 2 * column])
}

fn following_row(upper: [Integer], lower: [Integer], divisor: Integer) -> List<Integer> {
  require 0 < lower.size <= upper.size
  claim follows(values(result), values(upper), values(lower), divisor.value())

  var next = List<Integer>()
  for column in 1..upper.size {
    invariant next.size == column - 1
    invariant every at in 0..next.size {
      next[at].value() * divisor.value() == cross_term(values(upper), values(lower), at + 1)
    }

    var cross = lower[0].mul(upper[column])
    if column < lower.size { cross = cross.sub(upper[0].mul(lower[column])) }
    next.push(exact_quotient(cross, divisor))
  }

  next
}
