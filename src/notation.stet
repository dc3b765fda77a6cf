// Writes polynomials, highest power first, in the notation that formulas are read in.
import ./polynomial { Bivariate, Ring, Univariate }

type Term { is_negative: Bool, factors: List<Text> }

pub fn in_gain(polynomial: Univariate, gain: Str) -> Text { join(gain_terms(polynomial, gain)) }

// Like `in_gain`, but puts a sum in parentheses.
pub fn as_factor(polynomial: Univariate, gain: Str) -> Text {
  terms = gain_terms(polynomial, gain)
  if terms.size > 1 { "({join(terms)})" } else { join(terms) }
}

pub fn in_s(polynomial: Bivariate, gain: Str) -> Text {
  var terms = List<Term>()
  for exponent, coefficient in reverse polynomial.coefficients {
    var inner = gain_terms(coefficient, gain)
    if exponent > 0 and inner.size > 1 {
      is_negative = coefficient.is_negative()
      sum = as_factor(if is_negative { coefficient.neg() } else { coefficient }, gain)
      inner = [Term { is_negative, factors: [sum] }]
    }

    for edit term in inner { term.factors.append(power("s", exponent)) }
    terms.append(inner)
  }

  join(terms)
}

fn gain_terms(polynomial: Univariate, gain: Str) -> List<Term> {
  var terms = List<Term>()
  for exponent, coefficient in reverse polynomial.coefficients {
    if coefficient.is_zero() { continue }
    var factors = power(gain, exponent)
    if coefficient.magnitude.to_u64() != 1 { factors.insert(0, "{coefficient.magnitude}") }
    terms.push(Term { is_negative: coefficient.negative, factors })
  }

  terms
}

fn power(variable: Str, exponent: Size) -> List<Text> {
  match exponent {
    0 => []
    1 => [variable]
    else => ["{variable}^{exponent}"]
  }
}

fn join(terms: [Term]) -> Text {
  if terms.is_empty() { return "0" }
  var text = ""
  for at, term in terms {
    if at > 0 {
      text.add(if term.is_negative { " - " } else { " + " })
    } else if term.is_negative {
      text.add("-")
    }

    text.add(if term.factors.is_empty() { "1" } else { term.factors.join(" ") })
  }

  text
}
