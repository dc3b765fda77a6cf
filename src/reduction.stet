// Reduces a diagram to its characteristic polynomial, whose roots are the modes of the whole loop.
part proofs/reduction, proofs/groups

import graph
import ./algebra { Whole, is_product, product_term }
import ./criterion { passes }
import ./diagram { Block, Diagram }
import ./evaluation { most_terms, numbers, scaled_value, term, terms_at, value_at }
import ./matrix
import ./polynomial { Bivariate, Place, Polynomial, Ring, Univariate }
import ./ratio { Ratio }
import ./transfer

// The positions of blocks that feed each other, and the polynomial that they'd have by themselves.
pub data Group { blocks: List<Size>, polynomial: Bivariate }
  where not polynomial.leading().leading().is_zero()

pub type Reduction {
  pub readonly groups: List<Group>,
  // No loop passes through two groups, so this is the product of theirs.
  pub readonly polynomial: Bivariate,
  // This is zero at the gains that make some block divide by zero.
  pub readonly divisor: Univariate,
} where not polynomial.is_zero() and not divisor.is_zero()
  claim passes_with(@polynomial, @groups)

// Says that the polynomial passes Routh's criterion at just those gains where all the groups do.
pub spec fn passes_with(polynomial: Bivariate, groups: [Group]) -> Bool {
  every gain: Ratio {
    passes(terms_at(polynomial, gain))
      == every group in groups { passes(terms_at(group.polynomial, gain)) }
  }
}

pub fn Reduction.of(take groups: List<Group>, take divisor: Univariate) -> Reduction {
  require not groups.is_empty()
  claim result.groups == groups and result.divisor == divisor

  polynomial = product_of(groups.map(group => group.polynomial))
  Reduction { groups, polynomial, divisor }
}

// The product passes Routh's criterion at just those gains where all its factors do.
pub fn product_of(factors: [Bivariate]) -> Bivariate {
  require not factors.is_empty(), factors.all(factor => not factor.leading().leading().is_zero())
  claim every gain: Ratio {
    passes(terms_at(result, gain)) == every factor in factors { passes(terms_at(factor, gain)) }
  }

  var product = factors[0]
  proof top_term_stays(factors[0])
  for at in 1..factors.size {
    // The claim already holds for the factors that have been multiplied in.
    invariant every gain: Ratio {
      passes(terms_at(product, gain))
        == every done in 0..at { passes(terms_at(factors[done], gain)) }
    }

    spec before = product
    product = product.mul(factors[at])
    proof orders_add(product, before, factors[at])
    prove every gain: Ratio {
      passes(terms_at(product, gain))
        == (passes(terms_at(before, gain)) and passes(terms_at(factors[at], gain)))
    } by {
      product_passes_at(product, before, factors[at], gain)
    }
  }

  product
}

// Treats a polynomial as a loop of its own.
pub fn Reduction.alone(polynomial: Bivariate) -> Reduction {
  claim result.polynomial == polynomial
  claim result.groups.size == 1 and result.groups[0].polynomial == polynomial

  Reduction {
    groups: [Group { blocks: [], polynomial }],
    polynomial,
    divisor: Univariate.of_int(1),
  }
}

pub fn Reduction.group_of(self, block: Size) -> read Group {
  claim result.blocks.has(block)

  @groups.first_where(group => group.blocks.has(block)) else panic("every block is in a group")
}

pub data IllPosed {}

pub IllPosed is Shown {
  fn text(self) -> Text {
    "the diagram is ill-posed: at every gain, a loop feeds fast signals back unchanged"
  }
}

// Each block says that denominator · output = numerator · input, and the polynomial is the
// determinant of those equations. Multiplying transfer functions together and simplifying would
// give the same polynomial, less any factor that cancels. This way there's no ratio to simplify.
pub fn reduce(diagram: Diagram) -> Reduction {
  // The divisor is zero at the gains that make any of the blocks divide by zero, and at no others.
  claim if succeeds {
    every gain: Ratio {
      (value_at(result.divisor, gain) == 0)
        == any block in diagram.blocks { block.transfer.divides_by_zero_at(gain) }
    }
  }

  // Each group is judged by itself. Otherwise one with more zeros than poles could make up for the
  // power of s that another has lost.
  rows = equations(diagram)
  var groups = List<Group>()
  for blocks in feedback_groups(diagram) {
    order = blocks.sum(at => diagram.blocks[at].transfer.denominator.degree())
    factor = matrix.scaled_determinant(matrix.among(rows, blocks))
    if factor.degree() < order { fail IllPosed {} }
    groups.push(Group { blocks, polynomial: factor })
  }

  Reduction.of(groups, shared_divisor(diagram.blocks))
}

// Puts blocks together if each one's output comes to the other.
fn feedback_groups(diagram: Diagram) -> List<List<Size>> {
  var wires = List<(Size, Size)>()
  for at, block in diagram.blocks {
    for wire in block.wires { wires.push((wire.source, at)) }
  }

  graph.strongly_connected_components<Size>(List.filled_by(diagram.blocks.size, at => at), wires)
}

fn shared_divisor(blocks: [Block]) -> Univariate {
  claim every gain: Ratio {
    (value_at(result, gain) == 0) == any block in blocks { block.transfer.divides_by_zero_at(gain) }
  }

  var product = Univariate.of_int(1)
  prove every gain: Ratio { value_at(product, gain) != 0 }

  for done, block in blocks {
    invariant every gain: Ratio {
      (value_at(product, gain) == 0)
        == any at in 0..done { blocks[at].transfer.divides_by_zero_at(gain) }
    }

    product = transfer.join_divisors(product, block.transfer.divisor)
  }

  product
}

// Values for s and the gain, and an output for each block.
spec data Signals { place: Place, outputs: List<Int> }

// How far the signals are from what a block says: denominator · output = numerator · input.
spec fn imbalance(block: Block, at: Int, signals: Signals) -> Int {
  input = block.wires.sum(wire => wire.sign * term(signals.outputs, wire.source))
  block.transfer.denominator.at(signals.place) * term(signals.outputs, at)
    - block.transfer.numerator.at(signals.place) * input
}

// The sum of a row's first `count` entries, each times the output of its column's block.
spec fn row_total(row: [Bivariate], count: Int, signals: Signals) -> Int {
  if count <= 0 or count > row.size { return 0 }
  row_total(row, count - 1, signals)
    + row[count - 1].at(signals.place) * term(signals.outputs, count - 1)
}

fn equations(diagram: Diagram) -> List<List<Bivariate>> {
  spec count = diagram.blocks.size
  claim result.size == count and every row in result { row.size == count }

  // Each row says what its block says, with every wire counted.
  claim every at, block in diagram.blocks {
    every signals: Signals {
      row_total(result[at], count, signals) == imbalance(block, at, signals)
    }
  }

  List.filled_by(diagram.blocks.size, at => equation(diagram.blocks[at], at, diagram.blocks.size))
}

fn equation(block: Block, at: Size, count: Size) -> List<Bivariate> {
  claim result.size == count
  claim every signals: Signals {
    row_total(result, count, signals) == imbalance(block, at, signals)
  }

  var row = List.filled(count, Bivariate.of_int(0))
  spec zeros = row
  row[at] = block.transfer.denominator
  prove every signals: Signals {
    row_total(row, count, signals)
      == block.transfer.denominator.at(signals.place) * term(signals.outputs, at)
  } by {
    zeros_total_nothing(zeros, count, signals)
    one_entry_changes(zeros, row, at, count, signals)
  }

  for done, wire in block.wires {
    invariant every signals: Signals {
      row_total(row, count, signals)
        == imbalance(Block { ..block, wires: block.wires[..done] }, at, signals)
    }

    spec before = row
    fed = block.transfer.numerator.scale(Univariate.of_int(wire.sign))
    row[wire.source] = row[wire.source].sub(fed)
    prove every signals: Signals {
      row_total(row, count, signals)
        == row_total(before, count, signals) - block.transfer.numerator.at(signals.place) * (
          wire.sign * term(signals.outputs, wire.source)
        )
    } by {
      one_entry_changes(before, row, wire.source, count, signals)
    }
  }

  row
}
