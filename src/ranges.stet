// Finds the ranges of the gain for which a loop is stable, or meets a goal.
//
// The roots in s move continuously with the gain. So the verdict can only change at a *critical*
// gain, where a root touches the imaginary axis or passes through infinity, or where a block has no
// meaning. No critical gain is stable, and between two of them, one gain decides for all.
//
// The whole diagram's roots are its groups' roots, so each group gets a Routh table of its own. One
// table for them all would take minutes.
//
// Each limit of a goal adds polynomials that have to stay positive, and the gains where a root
// touches the limit.
//
// The search isn't proved, so each range that it finds has to pass a check that is.
part ranges/rounding, ranges/check

import big
import ./criterion { has_decaying_roots }
import ./evaluation { are_positive_at, sign_at, terms_at, value_at }
import ./goal { Limit }
import ./integers { integer }
import ./interval { Interval }
import ./isolation
import ./polynomial { Ring, Univariate }
import ./ratio { Ratio, lies_below, spans_at_most }
import ./reduction { Reduction }
import ./root { Root }
import ./routh { Table, pivot_sign }
import ./verdict { is_stable_at, is_within_at, meets_goal_at }

// A range never includes its ends. An end that's none is at infinity.
pub data Range { low: Endpoint?, high: Endpoint?, rounded: Rounded? = none }
pub data Endpoint { root: Root, cause: Cause }

// If a gain is critical for several reasons, the first of these is given.
pub type Cause = divides_by_zero | order_drops | drifts | oscillates | decay_falls | damping_falls

// The polynomial's roots are the gains that are critical for this cause.
type Boundary { cause: Cause, polynomial: Univariate }

// Returns the ranges from the lowest up, with no bracket wider than `width`. If `places` is given,
// each is rounded too.
pub fn stable(reduction: Reduction, width: Ratio, places: Size? = none) -> List<Range> {
  require width.sign() > 0
  claim every range in result { is_tight(range.low, width) and is_tight(range.high, width) }
  claim every range in result { range.is_rounded_to(places) }

  // Every gain inside a range passes the exact test, and so nothing grows or oscillates there.
  claim every range in result { is_stable_across(reduction, range) }
  claim every range in result {
    every gain: Ratio {
      if range.offers(gain) { has_decaying_roots(terms_at(reduction.polynomial, gain)) }
    }
  } by {
    criterion.passing_means_decay(terms_at(reduction.polynomial, gain))
  }

  passing(reduction, [], width, places)
}

// If there's no range, `hopeless` has the limits that no gain meets even alone.
pub data GoalRanges { ranges: List<Range>, hopeless: List<Limit> }

pub fn for_goal(
  reduction: Reduction,
  goal: [Limit],
  width: Ratio,
  places: Size? = none,
) -> GoalRanges {
  require width.sign() > 0
  claim every range in result.ranges { is_tight(range.low, width) and is_tight(range.high, width) }
  claim every range in result.ranges { range.is_rounded_to(places) }
  claim every range in result.ranges {
    every gain: Ratio {
      if range.offers(gain) { meets_goal_at(reduction, goal, gain) }
    }
  }

  // Whatever the goal's own tests say, nothing grows or oscillates in a range.
  claim every range in result.ranges { is_stable_across(reduction, range) }

  trials = goal.map(limit => Trial.of(reduction, limit))
  ranges = passing(reduction, trials, width, places)
  if not ranges.is_empty() { return GoalRanges { ranges, hopeless: [] } }
  hopeless = trials.filter(trial => passing(reduction, [trial], Ratio.of_int(1), none).is_empty())
  GoalRanges { ranges, hopeless: hopeless.map(trial => trial.limit) }
}

// Every group is within the limit wherever all the margins are positive. The edges are the margins
// that are zero where a root is on the limit.
type Trial { limit: Limit, margins: List<Univariate>, edges: List<Univariate> }

fn Trial.of(reduction: Reduction, limit: Limit) -> Trial {
  claim every gain: Ratio {
    if are_positive_at(result.margins, gain) { is_within_at(reduction, limit, gain) }
  }

  var margins = List<Univariate>(), edges = List<Univariate>()
  for done, group in reduction.groups {
    invariant every gain: Ratio {
      if are_positive_at(margins, gain) {
        every at in 0..done { limit.holds_at(reduction.groups[at].polynomial, gain) }
      }
    }

    own = limit.margins(group.polynomial)
    edges.push(own[own.size - 1])
    margins.append(own)
  }

  Trial { limit, margins, edges }
}

fn Trial.has_zero_margin(self) -> Bool { @margins.any(margin => margin.is_zero()) }

fn Trial.passes_at(self, gain: Ratio) -> Bool { @margins.all(margin => sign_at(margin, gain) > 0) }

fn Trial.cause(self) -> Cause {
  match @limit {
    :decay(_) => :decay_falls
    :damping(_) => :damping_falls
  }
}

// Returns the ranges that are stable, and pass every trial.
fn passing(reduction: Reduction, trials: [Trial], width: Ratio, places: Size?) -> List<Range> {
  require width.sign() > 0
  claim every range in result { is_tight(range.low, width) and is_tight(range.high, width) }
  claim every range in result { range.is_rounded_to(places) }
  claim every range in result { is_stable_across(reduction, range) }
  claim every range in result {
    every trial in trials { is_positive_across(trial.margins, range) }
  }

  tables = reduction.groups.map(group => Table.of(group.polynomial))
  if tables.any(routh => routh.has_zero_pivot()) or trials.any(trial => trial.has_zero_margin()) {
    return []
  }

  critical = critical_gains(boundaries(reduction, tables, trials))

  var ranges = List<Range>()
  for gap in 0..=critical.size {
    inside = sample(critical, gap)
    if not tables.all(routh => routh.passes_at(inside)) { continue }
    if not trials.all(trial => trial.passes_at(inside)) { continue }
    range = Range { low: tighten(critical, gap - 1, width), high: tighten(critical, gap, width) }

    // A rounded end may lie inside a printed bracket, so the check has to reach that far.
    fine = if places is some(count) { range.to_cells(count) } else { range }
    if not fine.is_clear(reduction.divisor, tables)
        or not trials.all(trial => fine.keeps_positive(trial.margins)) {
      panic("no critical gain is inside a range")
    }

    prove every gain: Ratio {
      if fine.holds(gain) { is_stable_at(reduction, gain) }
    }

    found = Range { ..range, rounded: places.map(count => fine.round_inward(count)) }
    prove found.is_rounded_to(places)
    ranges.push(found)
  }

  ranges
}

pub fn Range.is_everything(self) -> Bool { @low is none and @high is none }

// Says that the endpoints show this gain to be in the range. That leaves out an exact end, and
// takes in the inner end of a bracket.
pub spec fn Range.holds(self, gain: Ratio) -> Bool {
  (@low is not some(end) or end.root.is_below(gain))
    and (@high is not some(end) or end.root.is_above(gain))
}

// Says that the report shows this gain to be in the range, on its own line or on the rounded one.
pub spec fn Range.offers(self, gain: Ratio) -> Bool {
  @holds(gain) or (@rounded is some(rounded) and rounded.holds(gain))
}

pub spec fn is_stable_across(reduction: Reduction, range: Range) -> Bool {
  every gain: Ratio {
    if range.offers(gain) { is_stable_at(reduction, gain) }
  }
}

spec fn is_positive_across(margins: [Univariate], range: Range) -> Bool {
  every gain: Ratio {
    if range.offers(gain) { are_positive_at(margins, gain) }
  }
}

pub spec fn is_tight(end: Endpoint?, width: Ratio) -> Bool {
  if end is some(endpoint) {
    spans_at_most(endpoint.root.low, endpoint.root.high, width)
  } else {
    true
  }
}

// No root is repeated, either within one of the results or between two.
fn boundaries(reduction: Reduction, tables: [Table], trials: [Trial]) -> List<Boundary> {
  var found = List<Boundary>()
  for cause in Cause.all {
    zero_there: List<Univariate> = match cause {
      :divides_by_zero => [copy reduction.divisor]
      :order_drops => reduction.groups.map(group => group.polynomial.leading())
      :drifts => reduction.groups.map(group => group.polynomial.coefficient(0))
      :oscillates => tables.map(routh => routh.oscillation())
      :decay_falls | :damping_falls =>
        trials.filter(trial => trial.cause() == cause).flat_map(trial => trial.edges)
    }

    for each in zero_there {
      var polynomial = each.square_free()
      for earlier in found {
        polynomial = polynomial.div_exact(polynomial.common_factor(earlier.polynomial))
      }

      found.push(Boundary { cause, polynomial })
    }
  }

  found.filter(boundary => trials.all(trial => can_end_range(boundary.cause, trial.limit)))
}

// A root has to cross the limit before it can reach the imaginary axis, except where that limit is
// the damping's, whose two edges meet at s = 0.
table can_end_range(cause: Cause, limit: Limit) -> Bool {
  :oscillates | _         => false
  :drifts     | :decay(_) => false
  _           | _         => true
}

// Returns them from the lowest up, with a space between each bracket and the next.
fn critical_gains(all: [Boundary]) -> List<Endpoint> {
  var found = List<Endpoint>()
  for boundary in all {
    for isolated in take isolation.real_roots(boundary.polynomial) {
      var root = isolated
      for edit earlier in found { root.separate_from(edit earlier.root) }
      found.push(Endpoint { root, cause: boundary.cause })
    }
  }

  found.sort_with((a, b) => a.root.low.is_below(b.root.low))
  found
}

// Returns a gain that has exactly `gap` critical gains below it, and isn't one itself.
fn sample(critical: [Endpoint], gap: Size) -> Ratio {
  Interval { low: critical.get(gap - 1)?.root.high, high: critical.get(gap)?.root.low }.middle()
}

fn tighten(critical: [Endpoint], at: Int, width: Ratio) -> Endpoint? {
  require width.sign() > 0
  claim is_tight(result, width)

  endpoint = try critical.get(at)
  neighbors = [at - 1, at + 1].filter_map(next => critical.get(next)?.root)
  Endpoint { root: endpoint.root.to_width(width, neighbors), cause: endpoint.cause }
}
