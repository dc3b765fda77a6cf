// Why a product meets Hermite's criterion if its factors do: its energy is a sum of theirs.
part of criterion

proof fn product_holds_energy(product: [Int], a: [Int], b: [Int], motion: [Int], now: Int) {
  require is_product(product, a, b), product.size == a.size + b.size - 1
  require passes(a), passes(b), is_motion(motion, now), now >= product.size
  claim energy(product, motion, now) > 0 or is_at_rest(motion, now, product.size - 1)

  energies_add(product, a, b, motion, now)
  passing_means_energy(a, apply(b, motion), now)
  passing_means_energy(a, apply(mirror(b), motion), now)
  passing_means_energy(b, apply(a, motion), now)
  passing_means_energy(b, apply(mirror(a), motion), now)
  if energy(product, motion, now) <= 0 {
    // All four energies are then zero. The factor of lower order has enough equations to stop the
    // motion.
    if a.size <= b.size {
      only_rest_suits_both(a, motion, now, b.size - 1)
    } else {
      only_rest_suits_both(b, motion, now, a.size - 1)
    }
  }
}

proof fn energies_add(product: [Int], a: [Int], b: [Int], motion: [Int], now: Int) {
  require is_product(product, a, b), product.size == a.size + b.size - 1
  claim energy(product, motion, now)
    == energy(a, apply(b, motion), now) + energy(b, apply(mirror(a), motion), now)
  claim energy(product, motion, now)
    == energy(b, apply(a, motion), now) + energy(a, apply(mirror(b), motion), now)

  // Each sum telescopes, as the factors and their mirror images may be applied in any order.
  series.mirrors_multiply(product, a, b)
  series.product_applies_both(product, a, b, motion)
  series.product_applies_both(mirror(product), mirror(a), mirror(b), motion)
  series.order_is_free(a, b, motion)
  series.order_is_free(a, mirror(b), motion)
  series.order_is_free(mirror(a), b, motion)
  series.order_is_free(mirror(a), mirror(b), motion)
}

// A polynomial that passes shares no root with its mirror image, so no motion is free in both.
proof fn only_rest_suits_both(terms: [Int], motion: [Int], now: Int, count: Int) {
  require passes(terms), is_motion(motion, now), terms.size - 1 <= count <= now
  require is_at_rest(apply(terms, motion), now, count)
  require is_at_rest(apply(mirror(terms), motion), now, count)
  claim is_at_rest(motion, now, terms.size - 1 + count)

  rows = top_rows(terms)
  prove every at in now + 1 - count..now + 1 {
    term(rows.upper_times(motion), at) == 0 and term(rows.lower_times(motion), at) == 0
  } by {
    rows_split(terms, motion, at)
  }

  only_rest_suits_rows(rows, motion, now, count)
}

proof fn only_rest_suits_rows(rows: Rows, motion: [Int], now: Int, count: Int) {
  require rows.are_well_formed(), rows.pass(), is_motion(motion, now), rows.power <= count <= now
  require is_at_rest(rows.upper_times(motion), now, count)
  require is_at_rest(rows.lower_times(motion), now, count)
  decreases rows.power
  claim is_at_rest(motion, now, rows.power + count)

  if rows.power > 0 {
    prove every at in now + 2 - count..now + 1 {
      term(rows.next().lower_times(motion), at) == 0
    } by {
      rows_step(rows, motion, at)
    }

    only_rest_suits_rows(rows.next(), motion, now, count - 1)
    rest_extends(rows.lower, rows.power - 1, motion, now, count)
  }

  rest_extends(rows.upper, rows.power, motion, now, count)
}
