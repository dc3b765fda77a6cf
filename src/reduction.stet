// Reduces a diagram to its characteristic polynomial, whose roots are the modes of the whole loop.
import ./diagram { Diagram }
import ./polynomial { Bivariate, Polynomial, Ring, Univariate }

pub data Reduction {
  polynomial: Bivariate,
  // This is zero at the gains that make some block divide by zero.
  divisor: Univariate,
} where not polynomial.is_zero() and not divisor.is_zero()

pub data IllPosed {}

pub IllPosed is Shown {
  fn text(self) -> Text {
    "the diagram is ill-posed: at every gain, a loop feeds fast signals back unchanged"
  }
}

// Each block says that denominator · output = numerator · input, and the polynomial is the
// determinant of those equations. Multiplying transfer functions together and simplifying would
// give the same polynomial, less any factor that cancels. This way there's no ratio to simplify.
pub fn reduce(diagram: Diagram) -> Reduction {
  var order = 0, divisor = Univariate.of_int(1)
  for block in diagram.blocks {
    order += block.transfer.denominator.degree()
    divisor = divisor.mul(block.transfer.denominator.content().primitive())
  }

  polynomial = determinant_up_to_sign(equations(diagram))
  if polynomial.degree() < order { fail IllPosed {} }
  Reduction { polynomial: in_lowest_terms(polynomial), divisor }
}

fn equations(diagram: Diagram) -> List<List<Bivariate>> {
  var rows = List<List<Bivariate>>()
  for at, block in diagram.blocks {
    var row = List.filled(diagram.blocks.size, Bivariate.of_int(0))
    row[at] = block.transfer.denominator
    for wire in block.wires {
      term = block.transfer.numerator.scale(Univariate.of_int(wire.sign))
      row[wire.source] = row[wire.source].sub(term)
    }

    rows.push(row)
  }

  rows
}

// This is Bareiss's elimination, in which every division is exact.
fn determinant_up_to_sign(take rows: List<List<Bivariate>>) -> Bivariate {
  var last_pivot = Bivariate.of_int(1)
  for step in 0..rows.size {
    found = rows.find_where(row => not row[step].is_zero()) else return Bivariate.of_int(0)
    pivot_row = rows.remove(found)
    for edit row in rows {
      for column in step + 1..row.size {
        cross = row[column].mul(pivot_row[step]).sub(row[step].mul(pivot_row[column]))
        row[column] = cross.div_exact(last_pivot)
      }
    }

    last_pivot = pivot_row[step]
  }

  last_pivot
}

// Divides out only a whole number. A common factor that holds the gain is kept, since it's zero at
// some gain.
fn in_lowest_terms(polynomial: Bivariate) -> Bivariate {
  common = Polynomial.of(polynomial.coefficients.map(in_gain => in_gain.content())).content()
  divisor = if polynomial.is_negative() { common.neg() } else { common }
  polynomial.div_exact(Polynomial.constant(Polynomial.constant(divisor)))
}
