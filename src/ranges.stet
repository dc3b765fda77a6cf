// Finds the ranges of the gain for which a loop is stable, or meets a goal.
//
// Each limit of a goal becomes a *trial*. The search then proposes ranges, which are rounded if
// that's asked for. The search isn't proved, so each range has to pass a check that is.
part ranges/trial, ranges/search, ranges/rounding, ranges/check

import big
import ./criterion { has_decaying_roots }
import ./evaluation { are_positive_at, sign_at, terms_at, value_at }
import ./goal { Limit }
import ./integers { integer }
import ./interval { Interval }
import ./isolation
import ./polynomial { Ring, Univariate }
import ./ratio { Ratio, lies_below, spans_at_most }
import ./reduction { Reduction }
import ./root { Root }
import ./routh { Table, pivot_sign }
import ./verdict { is_stable_at, is_within_at, meets_goal_at }

// A range never includes its ends. An end that's none is at infinity.
pub data Range { low: Endpoint?, high: Endpoint?, rounded: Rounded? = none }
pub data Endpoint { root: Root, cause: Cause }

pub fn Range.is_everything(self) -> Bool { @low is none and @high is none }

// If a gain is critical for several reasons, the first of these is given.
pub type Cause = divides_by_zero | order_drops | drifts | oscillates | decay_falls | damping_falls

// Returns the ranges from the lowest up, with no bracket wider than `width`. If `places` is given,
// each is rounded too.
pub fn stable(reduction: Reduction, width: Ratio, places: Size? = none) -> List<Range> {
  require width.sign() > 0
  claim every range in result { is_tight(range.low, width) and is_tight(range.high, width) }
  claim every range in result { range.is_rounded_to(places) }

  // Every gain inside a range passes the exact test, and so nothing grows or oscillates there.
  claim every range in result { is_stable_across(reduction, range) }
  claim every range in result {
    every gain: Ratio {
      if range.offers(gain) { has_decaying_roots(terms_at(reduction.polynomial, gain)) }
    }
  } by {
    criterion.passing_means_decay(terms_at(reduction.polynomial, gain))
  }

  passing(reduction, [], width, places)
}

// The width only changes the brackets, and never which ranges there are. So where no endpoint is
// printed any width will do, and a wide one takes the least work.
const any_width = Ratio.of_int(1)

// If there's no range, `hopeless` has the limits that no gain meets even alone.
pub data GoalRanges { ranges: List<Range>, hopeless: List<Limit> }

pub fn for_goal(
  reduction: Reduction,
  goal: [Limit],
  width: Ratio,
  places: Size? = none,
) -> GoalRanges {
  require width.sign() > 0
  claim every range in result.ranges { is_tight(range.low, width) and is_tight(range.high, width) }
  claim every range in result.ranges { range.is_rounded_to(places) }
  claim every range in result.ranges {
    every gain: Ratio {
      if range.offers(gain) { meets_goal_at(reduction, goal, gain) }
    }
  }

  // Whatever the goal's own tests say, nothing grows or oscillates in a range.
  claim every range in result.ranges { is_stable_across(reduction, range) }

  trials = goal.map(limit => Trial.of(reduction, limit))
  ranges = passing(reduction, trials, width, places)
  if not ranges.is_empty() { return GoalRanges { ranges, hopeless: [] } }
  hopeless = trials.filter(trial => passing(reduction, [trial], any_width, none).is_empty())
  GoalRanges { ranges, hopeless: hopeless.map(trial => trial.limit) }
}

pub type Extent = no_gain | some_gains | every_gain

// Returns how many gains are stable and meet the goal, which may be empty.
pub fn extent(reduction: Reduction, goal: [Limit]) -> Extent {
  claim if result is :every_gain {
    every gain: Ratio { meets_goal_at(reduction, goal, gain) }
  }

  trials = goal.map(limit => Trial.of(reduction, limit))
  lowest = passing(reduction, trials, any_width, none).first() else return :no_gain
  if lowest.is_everything() { :every_gain } else { :some_gains }
}

// Returns the ranges that are stable, and pass every trial.
fn passing(reduction: Reduction, trials: [Trial], width: Ratio, places: Size?) -> List<Range> {
  require width.sign() > 0
  claim every range in result { is_tight(range.low, width) and is_tight(range.high, width) }
  claim every range in result { range.is_rounded_to(places) }
  claim every range in result { is_stable_across(reduction, range) }
  claim every range in result {
    every trial in trials { is_positive_across(trial.margins, range) }
  }

  // The whole diagram's roots are its groups' roots, so each group gets a Routh table of its own.
  // One table for them all would take minutes.
  tables = reduction.groups.map(group => Table.of(group.polynomial))
  var ranges = List<Range>()
  for proposed in search(reduction, tables, trials, width) {
    (range, reach) = proposed.round_to(places)
    if not reach.is_safe(reduction, tables, trials) { panic("no critical gain is inside a range") }
    ranges.push(range)
  }

  ranges
}

// Says that the endpoints show this gain to be in the range. That leaves out an exact end, and
// takes in the inner end of a bracket.
pub spec fn Range.holds(self, gain: Ratio) -> Bool {
  (@low is not some(end) or end.root.is_below(gain))
    and (@high is not some(end) or end.root.is_above(gain))
}

// Says that the report shows this gain to be in the range, on its own line or on the rounded one.
pub spec fn Range.offers(self, gain: Ratio) -> Bool {
  @holds(gain) or (@rounded is some(rounded) and rounded.holds(gain))
}

pub spec fn is_stable_across(reduction: Reduction, range: Range) -> Bool {
  every gain: Ratio {
    if range.offers(gain) { is_stable_at(reduction, gain) }
  }
}

spec fn is_positive_across(margins: [Univariate], range: Range) -> Bool {
  every gain: Ratio {
    if range.offers(gain) { are_positive_at(margins, gain) }
  }
}

pub spec fn is_tight(end: Endpoint?, width: Ratio) -> Bool {
  if end is some(endpoint) {
    spans_at_most(endpoint.root.low, endpoint.root.high, width)
  } else {
    true
  }
}
