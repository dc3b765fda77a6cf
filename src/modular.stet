// Arithmetic modulo a prime, where numbers can't grow. It's a quick way to rule out a common
// factor.
import big { Integer }

const prime = 2_147_483_647

pub type Residue = Int where 0 <= it < prime

pub fn residue(n: Integer) -> Residue {
  division = n.div_rem_floor(Integer.from_int(prime)) else panic("a prime isn't zero")
  division.remainder.to_int() else panic("a remainder is below the prime")
}

// Returns a polynomial's value at one fixed point. Any point would do, but people's polynomials
// often have small roots, so it's a large one.
pub fn value_at_fixed_point(coefficients: [Residue]) -> Residue {
  var total: Residue = 0
  for coefficient in reverse coefficients { total = (total * 1_234_567_891 + coefficient) % prime }
  total
}

// Takes the residues of two polynomials' coefficients, constant term first. If this returns true,
// the polynomials have no common root. If it returns false, they may or may not.
pub fn are_surely_coprime(first: [Residue], second: [Residue]) -> Bool {
  // A common factor is sure to keep its degree modulo the prime only if the polynomials do.
  if first.last() is none | some(0) or second.last() is none | some(0) { return false }

  var a = copy first, b = copy second
  while not b.is_empty() {
    while a.size >= b.size { cancel_leading_term(edit a, b) }
    swap(edit a, edit b)
  }

  a.size == 1
}

fn cancel_leading_term(edit a: List<Residue>, b: [Residue]) {
  require 0 < b.size <= a.size

  (a_leading, b_leading, shift) = (a[a.size - 1], b[b.size - 1], a.size - b.size)
  for power in 0..a.size {
    removed = if power < shift { 0 } else { b[power - shift] * a_leading }
    a[power] = (a[power] * b_leading - removed).floor_mod(prime)
  }

  while a.last() == 0 { _ = a.pop() }
}

expect residue(Integer.from_int(-1)) == prime - 1
expect are_surely_coprime([1, 0, 1], [2, 1])
expect not are_surely_coprime([2, 3, 1], [2, 1])
