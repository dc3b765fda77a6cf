// The value of a polynomial at a fraction.
import big { Integer }

// The value at x = u/v of the first `count` terms, times v^(count - 1) to keep it whole. The
// constant term comes first.
pub spec fn scaled_value(terms: [Int], count: Int, u: Int, v: Int) -> Int {
  if count <= 0 { return 0 }
  scaled_value(terms, count - 1, u, v) * v + term(terms, count - 1) * u.power(count - 1)
}

pub spec fn term(terms: [Int], power: Int) -> Int { terms.get(power) else 0 }

pub spec fn values(numbers: [Integer]) -> [Int] { numbers.map(number => number.value()) }

// Says that the polynomial is zero at u/v.
pub spec fn vanishes(terms: [Int], u: Int, v: Int) -> Bool {
  scaled_value(terms, terms.size, u, v) == 0
}
