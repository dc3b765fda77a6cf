// Generated diagrams, and a slow, plain model of what they do at one gain.
//
// The program is given a diagram's text, and the model works from its sketch. They share nothing
// but fractions: the model has no matrix, no symbolic gain and no common factors.
import ./goal { Limit }
import ./helpers { fraction }
import ./polynomial { Bivariate }
import ./ratio { Ratio }

// A factor of a numerator or a denominator. There are few, so that they often match.
pub table Piece | formula: Str {
  lag           | "s + 1"
  gain          | "K"
  fast_lag      | "0.5 s + 1"
  integrator    | "s"
  damped        | "s^2 + s + 1"
  three         | "3"
  offset_gain   | "K - 1"
  squared_gain  | "K^2 - 2"
  tuned_lag     | "K s + 1"
  moving        | "s + K"
  grows         | "s - 1"
  rings         | "s^2 + 2"
}

// A polynomial in s, with the constant term first and no zeros at the top.
pub type InS = List<Ratio>

pub fn Piece.at(self, gain: Ratio) -> InS {
  (zero, one) = (Ratio.of_int(0), Ratio.of_int(1))
  trimmed(match self {
    :lag => [one, one]
    :gain => [gain]
    :fast_lag => [one, fraction(1, 2)]
    :integrator => [zero, one]
    :damped => [one, one, one]
    :three => [Ratio.of_int(3)]
    :offset_gain => [gain.sub(one)]
    :squared_gain => [gain.mul(gain).sub(Ratio.of_int(2))]
    :tuned_lag => [one, gain]
    :moving => [gain, one]
    :grows => [one.neg(), one]
    :rings => [Ratio.of_int(2), zero, one]
  })
}

// A source that's past the last block wraps around.
pub data Link { source: Source, adds: Bool }
pub data Part { above: Pieces, below: Pieces, links: Links }
pub data Sketch { first: Part, others: Parts, has_outer_loop: Bool }

pub type Source = Int where 0 <= it <= 5
pub type Pieces = List<Piece> where it.size <= 2
pub type Links = List<Link> where it.size <= 4
type Parts = List<Part> where it.size <= 3

// Wires that are drawn at random seldom make a long loop, so one may be added around all blocks.
pub fn Sketch.parts(self) -> List<Part> {
  var parts = [@first] + @others
  if not @has_outer_loop { return parts }
  for at in 0..parts.size {
    link = Link { source: if at == 0 { @others.size } else { at - 1 }, adds: at > 0 }
    parts[at].links = [link] + parts[at].links.first_items(3)
  }

  parts
}

// The blocks are named b0, b1 and so on. Each has an input from outside too.
pub fn text_of(parts: [Part]) -> Text {
  var text = "gain K\n"
  for at, part in parts {
    text.add("input r{at}\n")
    text.add("block b{at} = {written(part.above)} / ({written(part.below)}) <- r{at}")
    for link in part.links {
      text.add(" {if link.adds { "+" } else { "-" }} b{link.source % parts.size}")
    }

    text.add("\n")
  }

  text
}

fn written(pieces: [Piece]) -> Text { "1" + pieces.map(piece => " ({piece.formula})").join("") }

// It's no root of anything that pieces can make, so nothing special happens there.
pub const ordinary_gain = fraction(1009, 1013)

// Returns the characteristic polynomial by Mason's rule, with its denominators cleared.
pub fn characteristic(parts: [Part], gain: Ratio) -> InS {
  over_loops(parts, List.filled_by(parts.size, at => at), gain)
}

// Adds up every way to pick loops that don't touch from the `free` blocks. A block gives its
// numerator if it's in one of the loops, and otherwise its denominator.
fn over_loops(parts: [Part], free: [Int], gain: Ratio) -> InS {
  start = free.first() else return [Ratio.of_int(1)]
  outside = times(product(parts[start].below, gain), over_loops(parts, free[1..], gain))
  plus(outside, negated(closing(parts, start, start, free[1..], gain)))
}

// Follows each wire back from `block`, until a loop closes at `start`.
fn closing(parts: [Part], start: Int, block: Int, free: [Int], gain: Ratio) -> InS {
  var total = List<Ratio>()
  for link in parts[block].links {
    source = link.source % parts.size
    if source != start and not free.has(source) { continue }
    rest = if source == start {
      over_loops(parts, free, gain)
    } else {
      closing(parts, start, source, free.filter(other => other != source), gain)
    }

    total = plus(total, if link.adds { rest } else { negated(rest) })
  }

  times(product(parts[block].above, gain), total)
}

// Returns a block, and those that share a loop with it.
fn group_of(parts: [Part], block: Int) -> List<Int> {
  all = List.filled_by(parts.size, at => at)
  all.filter(other => reaches(parts, block, other) and reaches(parts, other, block))
}

// Returns the polynomial that a block's group would have by itself.
pub fn group_polynomial(parts: [Part], block: Int, gain: Ratio) -> InS {
  over_loops(parts, group_of(parts, block), gain)
}

pub fn is_ill_posed(parts: [Part]) -> Bool {
  List.filled_by(parts.size, at => at).any(block => {
    poles = group_of(parts, block).sum(at => product(parts[at].below, ordinary_gain).size - 1)
    group_polynomial(parts, block, ordinary_gain).size - 1 < poles
  })
}

pub fn divides_by_zero(parts: [Part], gain: Ratio) -> Bool {
  parts.any(part => product(part.below, gain).is_empty())
}

pub fn settles(parts: [Part], gain: Ratio) -> Bool {
  if divides_by_zero(parts, gain) { return false }
  polynomial = characteristic(parts, gain)
  polynomial.size == characteristic(parts, ordinary_gain).size
    and has_only_decaying_roots(polynomial)
}

// Routh's rule in its shortest form: take away the top term with a multiple of the terms of the
// other parity, and see that the multiple is positive each time.
pub fn has_only_decaying_roots(polynomial: [Ratio]) -> Bool {
  var rest = copy polynomial
  while rest.size > 1 {
    top = rest.size - 1
    if rest[top].sign() * rest[top - 1].sign() != 1 { return false }
    multiple = rest[top].div(rest[top - 1])
    for power in 1..top {
      if (top - power) % 2 == 0 { rest[power] = rest[power].sub(multiple.mul(rest[power - 1])) }
    }

    _ = rest.pop()
  }

  true
}

// A goal's numbers are eighths, which pieces' roots often lie exactly on.
pub data Wish { decay: Eighths?, damping: Eighths? }
pub type Eighths = Int where 1 <= it <= 7

pub fn Wish.goal(self) -> List<Limit> {
  var limits = List<Limit>()
  if @decay is some(eighths) { limits.push(:decay(fraction(eighths, 8))) }
  if @damping is some(eighths) { limits.push(:damping(fraction(eighths, 8))) }
  limits
}

// Returns the options that ask for this goal, each after a space.
pub fn Wish.options(self) -> Text {
  var options = ""
  if @decay is some(eighths) { options.add(" --decay {eighths}/8") }
  if @damping is some(eighths) { options.add(" --damping {eighths}/8") }
  options
}

pub fn meets(parts: [Part], limits: [Limit], gain: Ratio) -> Bool {
  settles(parts, gain) and limits.all(limit => is_within(characteristic(parts, gain), limit))
}

pub fn is_within(polynomial: [Ratio], limit: Limit) -> Bool {
  match limit {
    :decay(rate) => {
      var moved = List<Ratio>()
      for term in reverse polynomial {
        moved = plus(times(moved, [rate.neg(), Ratio.of_int(1)]), [term])
      }

      has_only_decaying_roots(moved)
    }
    :damping(ratio) => has_only_damped_roots(polynomial, ratio)
  }
}

// Turn each root both ways, by the angle whose sine is the ratio. It's damped enough if it stays on
// the left each time. Multiplying by c² + j·c·ratio, where c is the cosine, turns it one way. That
// gives the polynomial re + j·c·ratio·im, and the other way gives its conjugate.
fn has_only_damped_roots(polynomial: [Ratio], ratio: Ratio) -> Bool {
  cosine_squared = Ratio.of_int(1).sub(ratio.mul(ratio))
  square = cosine_squared.mul(ratio).mul(ratio)
  var re = List<Ratio>(), im = List<Ratio>()
  for power, term in polynomial {
    turned = plus(times(re, [cosine_squared]), negated(times(im, [square])))
    im = plus(times(im, [cosine_squared]), re)
    re = plus(turned, List.filled(power, Ratio.of_int(0)) + [term])
  }

  has_only_decaying_roots(plus(times(re, re), times(times(im, im), [square])))
}

// Says whether the output of one block comes to another, or they're the same block.
pub fn reaches(parts: [Part], from: Int, to: Int) -> Bool {
  var fed: List<Int> = [from]
  for _ in parts {
    for at, part in parts {
      if part.links.any(link => fed.has(link.source % parts.size)) { fed.push_unique(at) }
    }
  }

  fed.has(to)
}

pub fn divides(factor: [Ratio], polynomial: [Ratio]) -> Bool {
  var rest = copy polynomial
  while rest.size >= factor.size {
    multiple = rest[rest.size - 1].div(factor[factor.size - 1])
    term = List.filled(rest.size - factor.size, Ratio.of_int(0)) + [multiple.neg()]
    rest = plus(rest, times(factor, term))
  }

  rest.is_empty()
}

pub fn product(pieces: [Piece], gain: Ratio) -> InS {
  var total: InS = [Ratio.of_int(1)]
  for piece in pieces { total = times(total, piece.at(gain)) }
  total
}

pub fn times(a: [Ratio], b: [Ratio]) -> InS {
  var total = List.filled(a.size + b.size, Ratio.of_int(0))
  for i, x in a {
    for j, y in b { total[i + j] = total[i + j].add(x.mul(y)) }
  }

  trimmed(total)
}

fn plus(a: [Ratio], b: [Ratio]) -> InS {
  zero = Ratio.of_int(0)
  trimmed(List.filled_by(max(a.size, b.size), at => (a.get(at) else zero).add(b.get(at) else zero)))
}

fn negated(a: [Ratio]) -> InS { a.map(x => x.neg()) }

fn trimmed(take terms: List<Ratio>) -> InS {
  while terms.last() is some(last) and last.sign() == 0 { _ = terms.pop() }
  terms
}

// Puts a gain into one of the program's polynomials.
pub fn with_gain(polynomial: Bivariate, gain: Ratio) -> InS {
  trimmed(polynomial.coefficients.map(in_gain => {
    var total = Ratio.of_int(0)
    for coefficient in reverse in_gain.coefficients {
      total = total.mul(gain).add(Ratio.whole(coefficient))
    }

    total
  }))
}

// Puts in a value for s too.
pub fn value_of(polynomial: Bivariate, s: Ratio, gain: Ratio) -> Ratio {
  var total = fraction(0, 1)
  for coefficient in reverse with_gain(polynomial, gain) { total = total.mul(s).add(coefficient) }

  total
}
