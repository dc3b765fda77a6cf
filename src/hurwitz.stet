// The exact test: whether every root of a polynomial in s has a negative real part.
//
// It has its own Routh table, of plain integers, and so doesn't depend on the symbolic one. This
// table starts from the constant term, which tests p(1/s). That has the same verdict, since a
// number and its reciprocal lie on the same side of the imaginary axis.
part proofs/hurwitz

import big { Integer }
import ./evaluation { scaled_value, term, values, vanishes }
import ./integers { exact_quotient, integer }

// Says that s = jω is a root, where ω² = u/v. That's when the even and the odd terms both add up
// to zero, and each of those is a polynomial in s² = -ω².
pub spec fn oscillates(terms: [Int], u: Int, v: Int) -> Bool {
  u > 0 and v > 0 and vanishes(alternate(terms, 0), -u, v) and vanishes(alternate(terms, 1), -u, v)
}

pub spec fn alternate(terms: [Int], first: Int) -> [Int] {
  range_list(0, (terms.size - first + 1) / 2).map(at => term(terms, first + 2 * at))
}

// The constant term comes first. A zero at the top fails the test.
pub fn is_stable(coefficients: [Integer]) -> Bool {
  // A loop that drifts or oscillates forever isn't stable.
  claim if result { term(values(coefficients), 0) != 0 }
  claim if result {
    every u: Int, v: Int { not oscillates(values(coefficients), u, v) }
  }

  first = coefficients.first() else return false
  if first.is_zero() { return false }
  var upper = every_other(coefficients, 0), lower = every_other(coefficients, 1)

  // Dividing by the pivot from two steps before keeps the numbers small, and is always exact. The
  // first two divisors have the sign that every pivot has to have.
  var divisor = integer(first.sign()), next_divisor = integer(first.sign())
  while lower.size > 0 {
    invariant upper.size > 0, lower.size <= upper.size <= lower.size + 1, upper[0].value() != 0
    invariant every u: Int, v: Int {
      if oscillates(values(coefficients), u, v) {
        vanishes(values(upper), -u, v) and vanishes(values(lower), -u, v)
      }
    }

    if lower[0].sign() != first.sign() { return false }
    next = eliminate(upper, lower, divisor)
    divisor = replace(edit next_divisor, lower[0])
    upper = replace(edit lower, next)
  }

  true
}

fn every_other(coefficients: [Integer], first: Size) -> List<Integer> {
  require first <= 1
  claim values(result) == alternate(values(coefficients), first)

  List.filled_by((coefficients.size - first + 1) / 2, at => coefficients[first + 2 * at])
}

// Returns the row that follows these two.
fn eliminate(upper: [Integer], lower: [Integer], divisor: Integer) -> List<Integer> {
  require 0 < lower.size <= upper.size
  claim result.size == upper.size - 1
  claim every u: Int, v: Int {
    if u != 0 and vanishes(values(upper), u, v) and vanishes(values(lower), u, v) {
      vanishes(values(result), u, v)
    }
  } by {
    root_is_kept(values(upper), values(lower), values(result), divisor.value(), u, v)
  }

  var next = List<Integer>()
  for column in 1..upper.size {
    invariant next.size == column - 1
    invariant every at in 0..next.size {
      next[at].value() * divisor.value() == cross_term(values(upper), values(lower), at + 1)
    }

    var cross = lower[0].mul(upper[column])
    if column < lower.size { cross = cross.sub(upper[0].mul(lower[column])) }
    next.push(exact_quotient(cross, divisor))
  }

  next
}
