// Looks for the ranges. That it finds them all is only tested.
//
// The roots in s move continuously with the gain. So the verdict can only change at a *critical*
// gain, where a root touches the imaginary axis or passes through infinity, or where a block has no
// meaning. No critical gain is stable, and between two of them, one gain decides for all.
part of ranges

// Returns the gaps between critical gains where every table and trial passes, from the lowest up.
fn search(reduction: Reduction, tables: [Table], trials: [Trial], width: Ratio) -> List<Range> {
  require width.sign() > 0
  claim every range in result { is_tight(range.low, width) and is_tight(range.high, width) }

  if tables.any(routh => routh.has_zero_pivot()) or trials.any(trial => trial.has_zero_margin()) {
    return []
  }

  critical = critical_gains(boundaries(reduction, tables, trials))

  var found = List<Range>()
  for gap in 0..=critical.size {
    inside = sample(critical, gap)
    if not tables.all(routh => routh.passes_at(inside)) { continue }
    if not trials.all(trial => trial.passes_at(inside)) { continue }
    range = Range { low: tighten(critical, gap - 1, width), high: tighten(critical, gap, width) }
    found.push(range)
  }

  found
}

// The polynomial's roots are the gains that are critical for this cause.
type Boundary { cause: Cause, polynomial: Univariate }

// No root is repeated, either within one of the results or between two.
fn boundaries(reduction: Reduction, tables: [Table], trials: [Trial]) -> List<Boundary> {
  var found = List<Boundary>()
  for cause in Cause.all {
    zero_there: List<Univariate> = match cause {
      :divides_by_zero => [copy reduction.divisor]
      :order_drops => reduction.groups.map(group => group.polynomial.leading())
      :drifts => reduction.groups.map(group => group.polynomial.coefficient(0))
      :oscillates => tables.map(routh => routh.oscillation())
      :decay_falls | :damping_falls =>
        trials.filter(trial => trial.cause() == cause).flat_map(trial => trial.edges)
    }

    for each in zero_there {
      var polynomial = each.square_free()
      for earlier in found {
        polynomial = polynomial.div_exact(polynomial.common_factor(earlier.polynomial))
      }

      found.push(Boundary { cause, polynomial })
    }
  }

  found.filter(boundary => trials.all(trial => can_end_range(boundary.cause, trial.limit)))
}

// A root has to cross the limit before it can reach the imaginary axis, except where that limit is
// the damping's, whose two edges meet at s = 0.
table can_end_range(cause: Cause, limit: Limit) -> Bool {
  :oscillates | _         => false
  :drifts     | :decay(_) => false
  _           | _         => true
}

// Returns them from the lowest up, with a space between each bracket and the next.
fn critical_gains(all: [Boundary]) -> List<Endpoint> {
  var found = List<Endpoint>()
  for boundary in all {
    for isolated in take isolation.real_roots(boundary.polynomial) {
      var root = isolated
      for edit earlier in found { root.separate_from(edit earlier.root) }
      found.push(Endpoint { root, cause: boundary.cause })
    }
  }

  found.sort_with((a, b) => a.root.low.is_below(b.root.low))
  found
}

// Returns a gain that has exactly `gap` critical gains below it, and isn't one itself.
fn sample(critical: [Endpoint], gap: Size) -> Ratio {
  Interval { low: critical.get(gap - 1)?.root.high, high: critical.get(gap)?.root.low }.middle()
}

fn tighten(critical: [Endpoint], at: Int, width: Ratio) -> Endpoint? {
  require width.sign() > 0
  claim is_tight(result, width)

  endpoint = try critical.get(at)
  neighbors = [at - 1, at + 1].filter_map(next => critical.get(next)?.root)
  Endpoint { root: endpoint.root.to_width(width, neighbors), cause: endpoint.cause }
}
