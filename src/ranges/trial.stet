// What each limit of a goal adds: polynomials that have to stay positive, and the gains where a
// root touches the limit.
part of ranges

// Every group is within the limit wherever all the margins are positive. The edges are the margins
// that are zero where a root is on the limit.
type Trial { limit: Limit, margins: List<Univariate>, edges: List<Univariate> }

fn Trial.of(reduction: Reduction, limit: Limit) -> Trial {
  claim every gain: Ratio {
    if are_positive_at(result.margins, gain) { is_within_at(reduction, limit, gain) }
  }

  var margins = List<Univariate>(), edges = List<Univariate>()
  for done, group in reduction.groups {
    invariant every gain: Ratio {
      if are_positive_at(margins, gain) {
        every at in 0..done { limit.holds_at(reduction.groups[at].polynomial, gain) }
      }
    }

    own = limit.margins(group.polynomial)
    edges.push(own[own.size - 1])
    margins.append(own)
  }

  Trial { limit, margins, edges }
}

fn Trial.has_zero_margin(self) -> Bool { @margins.any(margin => margin.is_zero()) }

fn Trial.passes_at(self, gain: Ratio) -> Bool { @margins.all(margin => sign_at(margin, gain) > 0) }

fn Trial.cause(self) -> Cause {
  match @limit {
    :decay(_) => :decay_falls
    :damping(_) => :damping_falls
  }
}
