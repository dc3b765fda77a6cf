// Rounds a range's ends to plain decimals, for --places.
part of ranges

pub data Rounded { gains: Decimals, places: Size }

// A range's ends are rounded inward, so that they take in no bad gain. If they then meet or cross,
// it has `only` one gain with so few places, or is `too_narrow` to have any.
pub type Decimals = between(Interval) | only(Ratio) | too_narrow

// Returns the range with its rounded line, if `places` is given, and its *reach*, which holds every
// gain that either line offers. A rounded end may lie inside a printed bracket, so it's the reach
// that has to be checked.
fn Range.round_to(self, places: Size?) -> (Range, Range) {
  claim result.0.low == @low and result.0.high == @high and result.0.is_rounded_to(places)
  claim every gain: Ratio {
    if result.0.offers(gain) { result.1.holds(gain) }
  }

  reach = if places is some(count) { @to_cells(count) } else { self }
  (Range { ..self, rounded: places.map(count => reach.round_inward(count)) }, reach)
}

// Returns the same range, with brackets that are tight enough to settle this many places.
fn Range.to_cells(self, places: Size) -> Range {
  claim every gain: Ratio {
    if @holds(gain) { result.holds(gain) }
  }

  claim result.settles(self, last_place(places))

  step = last_place(places)
  Range {
    low: @low.map(end => Endpoint { ..end, root: end.root.to_cell(step) }),
    high: @high.map(end => Endpoint { ..end, root: end.root.to_cell(step) }),
  }
}

fn Range.round_inward(self, places: Size) -> Rounded {
  claim every gain: Ratio {
    if result.holds(gain) { @holds(gain) }
  }

  claim every wide: Range {
    if @settles(wide, last_place(places)) { result.stands_for(wide.low, wide.high) }
  }

  step = last_place(places)
  if @low is some(from) and @high is some(to) {
    (low, high) = (from.root.round_up(step), to.root.round_down(step))
    if not low.is_below(high) {
      proof root.cells_coincide(from.root, to.root, low, high, step)
      is_inside = from.root.is_surely_below(low) and to.root.is_surely_above(low)
      return Rounded { gains: if is_inside { :only(low) } else { :too_narrow }, places }
    }
  }

  ends = Interval { low: @low?.root.round_up(step), high: @high?.root.round_down(step) }
  Rounded { gains: :between(ends), places }
}

// Returns one unit in the last of this many decimal places.
fn last_place(places: Size) -> Ratio {
  claim is_last_place(result, places)

  Ratio.of(integer(1), integer(10).pow(places))
}

// Says that this is the other range, with brackets that have no multiple of `step` inside them.
spec fn Range.settles(self, wide: Range, step: Ratio) -> Bool {
  settles_end(@low, wide.low, step) and settles_end(@high, wide.high, step)
}

spec fn settles_end(fine: Endpoint?, wide: Endpoint?, step: Ratio) -> Bool {
  match (fine, wide) {
    (some(inner), some(outer)) => inner.root.narrows(outer.root) and inner.root.fits_cell(step)
    else => fine is none and wide is none
  }
}

spec fn Rounded.holds(self, gain: Ratio) -> Bool {
  match @gains {
    :between(ends) => ends.holds(gain)
    :only(number) => gain == number
    :too_narrow => false
  }
}

// Says that the range is rounded just if `places` is given.
pub spec fn Range.is_rounded_to(self, places: Size?) -> Bool {
  rounded = @rounded else return places is none
  places == rounded.places and rounded.stands_for(@low, @high)
}

// Says that each rounded end is less than one unit in its last place from the true end, that the
// two don't meet or cross, and that a range is only called too narrow if it is.
spec fn Rounded.stands_for(self, low: Endpoint?, high: Endpoint?) -> Bool {
  match @gains {
    :between(ends) =>
      ends.has_room() and is_near(ends.low, low, @places) and is_near(ends.high, high, @places)
    :only(gain) => is_near(gain, low, @places) and is_near(gain, high, @places)
    :too_narrow =>
      low is some(from) and high is some(to) and has_no_decimal(from.root, to.root, @places)
  }
}

// Says that no number with this many places is strictly between the two roots.
spec fn has_no_decimal(low: Root, high: Root, places: Size) -> Bool {
  any from: Root, to: Root, unit: Ratio {
    is_last_place(unit, places)
      and from.narrows(low)
      and to.narrows(high)
      and ratio.shares_cell(from.low, to.high, unit)
  }
}

spec fn is_near(number: Ratio?, end: Endpoint?, places: Size) -> Bool {
  match (number, end) {
    (some(x), some(endpoint)) => any fine: Root, unit: Ratio {
      is_last_place(unit, places) and fine.narrows(endpoint.root) and fine.is_near(x, unit)
    }
    else => number is none and end is none
  }
}

spec fn is_last_place(unit: Ratio, places: Size) -> Bool {
  unit.numerator.value() * big.power(10, places) == unit.denominator.value()
}
