// Names the factors of the characteristic polynomial that simplifying a diagram by hand would lose.
//
// This only explains. The ranges come from the whole polynomial, which has these factors whether or
// not they're found here.
part proofs/hidden

import graph
import ./criterion { passes }
import ./diagram { Block, Diagram }
import ./evaluation { at_gain, most_terms, terms_at }
import ./goal { Limit }
import ./hurwitz
import ./polynomial { Bivariate, Polynomial, Ring, Univariate }
import ./ranges
import ./ratio { Ratio }
import ./reduction { Group, Reduction }

// There's no warning if the factor is stable, and meets any goal, at every gain.
pub data Factor { polynomial: Bivariate, origin: Origin, warning: Warning? }

// A factor is `fixed` if no gain moves its roots, and no one pair of blocks explains it. It may be
// a block that's outside every loop, or cancel across parallel paths or against an inner loop.
pub type Origin = cancels(zero_of: Text, pole_of: Text) | fixed

// Only a factor that's stable at every gain is judged by the goal.
pub type Warning = unstable | unstable_at_some_gains | misses_goal | misses_goal_at_some_gains

// Returns every cancellation, and then what's left of the fixed factor if that's not stable, or
// misses the goal.
pub fn factors(drawn: Diagram, reduced: Reduction, goal: [Limit] = []) -> List<Factor> {
  claim lists_cancellations(result, drawn, reduced)
  claim every factor in result { is_fairly_judged(factor.polynomial, factor.warning, goal) }

  var found = cancellations(drawn, reduced, goal)
  if fixed_at_fault(unexplained_shares(reduced, found), goal) is some(fixed) { found.push(fixed) }
  found
}

// Blocks, each of which feeds the one before it.
pub spec data Route { blocks: List<Int> }

pub spec fn Route.leads(self, drawn: Diagram, from: Int, to: Int) -> Bool {
  @blocks.first() == to
    and @blocks.last() == from
    and every at in 1..@blocks.size { feeds(drawn, @blocks[at], @blocks[at - 1]) }
}

spec fn feeds(drawn: Diagram, from: Int, to: Int) -> Bool {
  drawn.blocks.get(to) is some(block) and any wire in block.wires { wire.source == from }
}

// Says that whatever cancels between two blocks is listed, however far one is from the other.
pub spec fn lists_cancellations(found: [Factor], drawn: Diagram, reduced: Reduction) -> Bool {
  every zero_at, zero in drawn.blocks {
    every pole_at, pole in drawn.blocks {
      every route: Route {
        if route.leads(drawn, zero_at, pole_at) or route.leads(drawn, pole_at, zero_at) {
          lists_pair(found, zero, pole, reduced.group_of(pole_at))
        }
      }
    }
  }
}

spec fn lists_pair(found: [Factor], zero: Block, pole: Block, pole_group: Group) -> Bool {
  cancelled(zero, pole, pole_group) is not some(polynomial) or any factor in found {
    factor.polynomial == polynomial and factor.origin == :cancels(zero.name, pole.name)
  }
}

// Says that a factor is only called stable if it passes Routh's criterion at every gain, and only
// escapes a warning if it meets the goal at every gain too.
pub spec fn is_fairly_judged(factor: Bivariate, warning: Warning?, goal: [Limit]) -> Bool {
  warning is :unstable_at_some_gains | :unstable or every gain: Ratio {
    passes(terms_at(factor, gain))
      and (warning is not none or every limit in goal { limit.holds_at(factor, gain) })
  }
}

fn cancellations(drawn: Diagram, reduced: Reduction, goal: [Limit]) -> List<Factor> {
  claim lists_cancellations(result, drawn, reduced)
  claim every factor in result { is_fairly_judged(factor.polynomial, factor.warning, goal) }

  upstream = List.filled_by(drawn.blocks.size, at => upstream_of(drawn, at))
  var found = List<Factor>()
  for zero_at, zero in drawn.blocks {
    invariant every factor in found { is_fairly_judged(factor.polynomial, factor.warning, goal) }
    invariant every i in 0..zero_at {
      every j in 0..drawn.blocks.size {
        if upstream[i].has(j) or upstream[j].has(i) {
          lists_pair(found, drawn.blocks[i], drawn.blocks[j], reduced.group_of(j))
        }
      }
    }

    spec earlier = found
    for pole_at, pole in drawn.blocks {
      invariant earlier.is_prefix_of(found)
      invariant every factor in found { is_fairly_judged(factor.polynomial, factor.warning, goal) }

      invariant every j in 0..pole_at {
        if upstream[zero_at].has(j) or upstream[j].has(zero_at) {
          lists_pair(found, zero, drawn.blocks[j], reduced.group_of(j))
        }
      }

      if not upstream[zero_at].has(pole_at) and not upstream[pole_at].has(zero_at) { continue }
      factor = cancelled(zero, pole, reduced.group_of(pole_at)) else continue
      origin = Origin.cancels(zero.name, pole.name)
      found.push(Factor { polynomial: factor, origin, warning: warning_for(factor, goal) })
    }
  }

  found
}

// Returns a block, and all whose outputs come to it.
fn upstream_of(drawn: Diagram, block: Size) -> Set<Size> {
  claim every from in 0..drawn.blocks.size {
    every route: Route {
      if route.leads(drawn, from, block) { result.has(from) }
    }
  } by {
    route_stays_inside(drawn, result, route, route.blocks.size - 1)
  }

  sources = drawn.blocks.map(each => each.wires.map(wire => wire.source))
  found = graph.reachable<Size>([block], at => sources.get(at) else [])
  found
}

// Returns what one block's zeros share with another's poles and with the polynomial of its group.
fn cancelled(zero: Block, pole: Block, pole_group: Group) -> Bivariate? {
  if zero.transfer.numerator.degree() < 1 { return none }
  shared = zero.transfer.numerator.common_factor(pole.transfer.denominator)
  if shared.degree() < 1 { return none }

  // A pole that some other path moves isn't cancelled, even if it matches a zero, and even if
  // another group has the same root.
  factor = pole_group.polynomial.common_factor(shared)
  if factor.degree() < 1 { none } else { factor }
}

// A cancelled factor may hold the gain, so it takes a search to judge it.
fn warning_for(factor: Bivariate, goal: [Limit]) -> Warning? {
  claim is_fairly_judged(factor, result, goal)

  alone = Reduction.alone(factor)
  match ranges.extent(alone, []) {
    :no_gain => return :unstable
    :some_gains => return :unstable_at_some_gains
    :every_gain => if goal.is_empty() { return none }
  }

  match ranges.extent(alone, goal) {
    :no_gain => :misses_goal
    :some_gains => :misses_goal_at_some_gains
    :every_gain => none
  }
}

// Returns each group's share of the fixed factor, less the roots that these cancellations explain.
fn unexplained_shares(reduced: Reduction, found: [Factor]) -> List<Bivariate> {
  var shares = reduced.groups.map(group => fixed_factor(group.polynomial))

  // Thousands of pairs may list one factor, so it's skipped once no share has any of it left.
  var spent = List<Bivariate>()
  for factor in found {
    if spent.has(factor.polynomial) { continue }
    var left = factor.polynomial
    for edit share in shares {
      if left.degree() < 1 or share.degree() < 1 { continue }
      common = share.common_factor(left)
      share = share.div_exact(common)
      left = left.div_exact(common)
    }

    if left == factor.polynomial { spent.push(left) }
  }

  shares
}

// Returns the largest factor that doesn't hold the gain.
fn fixed_factor(characteristic: Bivariate) -> Bivariate {
  var common = Univariate.of_int(0)
  for power in 0..most_terms(characteristic) {
    in_s = Polynomial.of(characteristic.coefficients.map(in_gain => in_gain.coefficient(power)))
    common = common.common_factor(in_s)
  }

  Polynomial.of(common.coefficients.map(coefficient => Polynomial.constant(coefficient)))
}

// Returns the shares as one factor, unless it needs no warning. Each is tested by itself, since one
// table for them all could take minutes.
fn fixed_at_fault(shares: [Bivariate], goal: [Limit]) -> Factor? {
  require shares.all(share => not holds_gain(share))
  claim if result is some(factor) { is_fairly_judged(factor.polynomial, factor.warning, goal) }

  // A share is the same at every gain, so the test at any one gain decides for all.
  any_gain = Ratio.of_int(0)
  if not shares.all(share => hurwitz.is_stable(at_gain(share, any_gain))) {
    return Factor { polynomial: reduction.product_of(shares), origin: :fixed, warning: :unstable }
  }

  prove every share in shares {
    every gain: Ratio { passes(terms_at(share, gain)) }
  } by {
    gain_makes_no_difference(share, gain, any_gain)
  }

  if goal.all(limit => shares.all(share => limit.is_met(share, any_gain))) { return none }
  Factor { polynomial: reduction.product_of(shares), origin: :fixed, warning: :misses_goal }
}

fn holds_gain(polynomial: Bivariate) -> Bool { most_terms(polynomial) > 1 }
