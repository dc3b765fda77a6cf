// The exact test of a whole loop at one gain.
import ./criterion { has_decaying_roots, passes }
import ./evaluation { at_gain, sign_at, term, terms_at, value_at }
import ./goal { Limit }
import ./hurwitz { oscillates }
import ./ratio { Ratio }
import ./reduction { Reduction }

pub type Verdict = stable | unstable | order_drops | divides_by_zero

pub fn at(reduction: Reduction, gain: Ratio) -> Verdict {
  claim (result is :stable) == is_stable_at(reduction, gain)
  claim if result is :stable { has_decaying_roots(terms_at(reduction.polynomial, gain)) }
  claim if result is :stable { never_lingers(reduction, gain) }
  claim if result is :stable { value_at(reduction.divisor, gain) != 0 }

  if sign_at(reduction.divisor, gain) == 0 { return :divides_by_zero }
  proof evaluation.padding_keeps_sign(
    reduction.polynomial.leading(),
    evaluation.most_terms(reduction.polynomial),
    gain,
  )
  if sign_at(reduction.polynomial.leading(), gain) == 0 { return :order_drops }

  // The whole diagram passes just if each group does, and one table for them all could take
  // minutes.
  for group in reduction.groups {
    if not hurwitz.is_stable(at_gain(group.polynomial, gain)) { return :unstable }
  }

  proof criterion.passing_means_decay(terms_at(reduction.polynomial, gain))
  proof hurwitz.passing_means_no_oscillation(terms_at(reduction.polynomial, gain))
  :stable
}

// What it means for a gain to pass the exact test.
pub spec fn is_stable_at(reduction: Reduction, gain: Ratio) -> Bool {
  value_at(reduction.divisor, gain) != 0 and passes(terms_at(reduction.polynomial, gain))
}

// Says that at this gain there's no root at s = 0, and none at s = jω for a rational ω².
pub spec fn never_lingers(reduction: Reduction, gain: Ratio) -> Bool {
  terms = terms_at(reduction.polynomial, gain)
  term(terms, 0) != 0 and every u: Int, v: Int { not oscillates(terms, u, v) }
}

// Only a stable gain is tested against the goal, so no other has a `missed` limit.
pub data Finding { verdict: Verdict, missed: Limit? }

pub fn Finding.meets_goal(self) -> Bool { @verdict is :stable and @missed is none }

// The goal may be empty.
pub fn for_goal(reduction: Reduction, goal: [Limit], gain: Ratio) -> Finding {
  claim (result.verdict is :stable) == is_stable_at(reduction, gain)
  claim result.meets_goal() == meets_goal_at(reduction, goal, gain)

  verdict = at(reduction, gain)
  missed = if verdict is :stable { missed_limit(reduction, goal, gain) } else { none }
  Finding { verdict, missed }
}

// Returns the first of the goal's limits that some root isn't within.
fn missed_limit(reduction: Reduction, goal: [Limit], gain: Ratio) -> Limit? {
  claim (result is none) == every limit in goal { is_within_at(reduction, limit, gain) }
  claim if result is some(limit) { goal.has(limit) and not is_within_at(reduction, limit, gain) }

  // The whole diagram's roots are its groups' roots, and one test of them all would be slow.
  for limit in goal {
    for group in reduction.groups {
      if not limit.is_met(group.polynomial, gain) { return limit }
    }
  }

  none
}

// What it means for a gain to meet a goal. Any stable gain meets an empty one.
pub spec fn meets_goal_at(reduction: Reduction, goal: [Limit], gain: Ratio) -> Bool {
  is_stable_at(reduction, gain) and every limit in goal { is_within_at(reduction, limit, gain) }
}

pub spec fn is_within_at(reduction: Reduction, limit: Limit, gain: Ratio) -> Bool {
  every group in reduction.groups { limit.holds_at(group.polynomial, gain) }
}

// At a gain that meets the goal, no root of any group is too slow or rings too much.
pub proof fn meeting_bounds_roots(reduction: Reduction, goal: [Limit], gain: Ratio) {
  require meets_goal_at(reduction, goal, gain)
  claim every limit in goal {
    every group in reduction.groups { limit.bounds_roots(group.polynomial, gain) }
  } by {
    limit.passing_bounds_roots(group.polynomial, gain)
  }
}
