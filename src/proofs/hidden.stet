// Why the search for upstream blocks misses no route, and why one gain decides for a fixed factor.
part of hidden

spec fn is_closed(drawn: Diagram, blocks: Set<Size>) -> Bool {
  every at in 0..drawn.blocks.size {
    if blocks.has(at) {
      every wire in drawn.blocks[at].wires { blocks.has(wire.source) }
    }
  }
}

proof fn route_stays_inside(drawn: Diagram, blocks: Set<Size>, route: Route, step: Int) {
  require 0 <= step < route.blocks.size, is_closed(drawn, blocks), blocks.has(route.blocks[0])
  require every at in 1..route.blocks.size { feeds(drawn, route.blocks[at], route.blocks[at - 1]) }
  decreases step
  claim blocks.has(route.blocks[step])

  if step > 0 { route_stays_inside(drawn, blocks, route, step - 1) }
}

proof fn gain_makes_no_difference(polynomial: Bivariate, gain: Ratio, other: Ratio) {
  require not holds_gain(polynomial)
  claim terms_at(polynomial, gain) == terms_at(polynomial, other)
}
