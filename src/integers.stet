// The operations on integers of any size that the library doesn't have in this form.
import big { Integer }

pub fn integer(n: Int) -> Integer { Integer.from_int(n) }

// Divides by a number that is known to be a factor. A remainder means a bug in the caller's
// algebra, so it panics rather than round.
pub fn exact_quotient(dividend: Integer, divisor: Integer) -> Integer {
  claim divisor.value() != 0 and result.value() * divisor.value() == dividend.value()

  division = dividend.div_rem_floor(divisor) else panic("a factor is never zero")
  if not division.remainder.is_zero() { panic("a factor leaves no remainder") }
  division.quotient
}

// The result is never negative.
pub fn gcd(a: Integer, b: Integer) -> Integer { a.magnitude.gcd(b.magnitude).to_integer() }

expect exact_quotient(integer(-12), integer(4)) == integer(-3)
expect gcd(integer(-12), integer(18)) == integer(6)
