// The exact test of a whole loop at one gain.
import ./criterion { has_decaying_roots, passes }
import ./evaluation { at_gain, sign_at, term, terms_at, value_at }
import ./hurwitz { oscillates }
import ./ratio { Ratio }
import ./reduction { Reduction }

pub type Verdict = stable | unstable | order_drops | divides_by_zero

pub fn at(reduction: Reduction, gain: Ratio) -> Verdict {
  claim (result is :stable) == is_stable_at(reduction, gain)
  claim if result is :stable { has_decaying_roots(terms_at(reduction.polynomial, gain)) }
  claim if result is :stable { never_lingers(reduction, gain) }
  claim if result is :stable { value_at(reduction.divisor, gain) != 0 }

  if sign_at(reduction.divisor, gain) == 0 { return :divides_by_zero }
  proof evaluation.padding_keeps_sign(
    reduction.polynomial.leading(),
    evaluation.most_terms(reduction.polynomial),
    gain,
  )
  if sign_at(reduction.polynomial.leading(), gain) == 0 { return :order_drops }
  if hurwitz.is_stable(at_gain(reduction.polynomial, gain)) { :stable } else { :unstable }
}

// What it means for a gain to pass the exact test.
pub spec fn is_stable_at(reduction: Reduction, gain: Ratio) -> Bool {
  value_at(reduction.divisor, gain) != 0 and passes(terms_at(reduction.polynomial, gain))
}

// Says that at this gain there's no root at s = 0, and none at s = jω for a rational ω².
pub spec fn never_lingers(reduction: Reduction, gain: Ratio) -> Bool {
  terms = terms_at(reduction.polynomial, gain)
  term(terms, 0) != 0 and every u: Int, v: Int { not oscillates(terms, u, v) }
}
