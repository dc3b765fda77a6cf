// Exact arithmetic on polynomials. A coefficient may be a polynomial itself, which is how one
// implementation serves both for polynomials in the gain and for those in s and the gain.
import big { Integer }
import ./integers
import ./modular { Residue }

// What a polynomial needs of its coefficients.
pub trait Ring: Copy + Equal + Owned {
  of_int(n: Int) -> Self uses nothing
  is_zero(self) -> Bool uses nothing

  // A polynomial is negative if its leading coefficient is.
  is_negative(self) -> Bool uses nothing

  add(self, other: Self) -> Self uses nothing
  neg(self) -> Self uses nothing
  mul(self, other: Self) -> Self uses nothing

  // Divides by a known factor, and panics if it isn't one.
  div_exact(self, divisor: Self) -> Self uses nothing

  // Returns the greatest common divisor, which is never negative.
  gcd(self, other: Self) -> Self uses nothing

  // Returns an image modulo a prime that respects sums and products.
  residue(self) -> Residue uses nothing
}

pub Integer is Ring {
  fn of_int(n: Int) -> Integer { Integer.from_int(n) }
  fn is_zero(self) -> Bool { @is_zero() }
  fn is_negative(self) -> Bool { @negative }
  fn add(self, other: Integer) -> Integer { @add(other) }
  fn neg(self) -> Integer { @neg() }
  fn mul(self, other: Integer) -> Integer { @mul(other) }
  fn div_exact(self, divisor: Integer) -> Integer { integers.exact_quotient(self, divisor) }
  fn gcd(self, other: Integer) -> Integer { integers.gcd(self, other) }
  fn residue(self) -> Residue { modular.residue(self) }
}

// The constant term comes first. The last coefficient is never zero, so the zero polynomial has
// none, and `==` compares values.
pub type Polynomial<T> { pub readonly coefficients: List<T> }

// A polynomial in one variable.
pub type Univariate = Polynomial<Integer>

// A polynomial in s, whose coefficients are polynomials in the gain.
pub type Bivariate = Polynomial<Univariate>

pub Polynomial<T: Ring> is Ring {
  fn of_int(n: Int) -> Polynomial<T> { Polynomial.constant(T.of_int(n)) }

  fn is_zero(self) -> Bool { @coefficients.is_empty() }

  fn is_negative(self) -> Bool { @leading().is_negative() }

  fn add(self, other: Polynomial<T>) -> Polynomial<T> {
    size = max(@coefficients.size, other.coefficients.size)
    Polynomial.of(List.filled_by(size, power => @coefficient(power).add(other.coefficient(power))))
  }

  fn neg(self) -> Polynomial<T> {
    Polynomial { coefficients: @coefficients.map(coefficient => coefficient.neg()) }
  }

  fn mul(self, other: Polynomial<T>) -> Polynomial<T> {
    var product = List.filled(@coefficients.size + other.coefficients.size, T.of_int(0))
    for power, coefficient in @coefficients {
      add_multiple(edit product[power..], other, coefficient)
    }

    Polynomial.of(product)
  }

  fn div_exact(self, divisor: Polynomial<T>) -> Polynomial<T> {
    if divisor.is_zero() { panic("a factor is never zero") }

    var rest = copy @coefficients, quotient = List<T>()
    for power in reverse 0..=@degree() - divisor.degree() {
      term = rest[power + divisor.degree()].div_exact(divisor.leading())
      add_multiple(edit rest[power..], divisor, term.neg())
      quotient.push(term)
    }

    if not rest.all(coefficient => coefficient.is_zero()) { panic("a factor leaves no remainder") }
    Polynomial.of(quotient.reversed())
  }

  fn gcd(self, other: Polynomial<T>) -> Polynomial<T> {
    @common_factor(other).scale(@content().gcd(other.content()))
  }

  fn residue(self) -> Residue { modular.value_at_fixed_point(@residues()) }
}

pub fn Polynomial.of<T: Ring>(take coefficients: List<T>) -> Polynomial<T> {
  while coefficients.last() is some(last) and last.is_zero() { _ = coefficients.pop() }
  Polynomial { coefficients }
}

pub fn Polynomial.constant<T: Ring>(take value: T) -> Polynomial<T> { Polynomial.of([value]) }

pub fn Polynomial.variable<T: Ring>() -> Polynomial<T> { Polynomial.of([T.of_int(0), T.of_int(1)]) }

// The degree of the zero polynomial is -1.
pub fn Polynomial.degree<T>(self) -> Int { @coefficients.size - 1 }

pub fn Polynomial.coefficient<T: Ring>(self, power: Int) -> T {
  @coefficients.get(power) else T.of_int(0)
}

pub fn Polynomial.leading<T: Ring>(self) -> T { @coefficient(@degree()) }

pub fn Polynomial.sub<T: Ring>(self, other: Polynomial<T>) -> Polynomial<T> { @add(other.neg()) }

pub fn Polynomial.scale<T: Ring>(self, factor: T) -> Polynomial<T> {
  Polynomial.of(@coefficients.map(coefficient => coefficient.mul(factor)))
}

pub fn Polynomial.pow<T: Ring>(self, exponent: Size) -> Polynomial<T> {
  if exponent == 0 { return Polynomial<T>.of_int(1) }
  half = @pow(exponent / 2)
  square = half.mul(half)
  if exponent % 2 == 1 { square.mul(self) } else { square }
}

pub fn Polynomial.derivative<T: Ring>(self) -> Polynomial<T> {
  Polynomial.of(List.filled_by(max(@degree(), 0), power => {
    @coefficients[power + 1].mul(T.of_int(power + 1))
  }))
}

// Returns the greatest common divisor of the coefficients.
pub fn Polynomial.content<T: Ring>(self) -> T {
  var common = T.of_int(0)
  for coefficient in @coefficients { common = common.gcd(coefficient) }
  common
}

// Divides out the content, and makes the leading coefficient positive.
pub fn Polynomial.primitive<T: Ring>(self) -> Polynomial<T> {
  divisor = if @is_negative() { @content().neg() } else { @content() }
  Polynomial.of(@coefficients.map(coefficient => coefficient.div_exact(divisor)))
}

// Returns the largest primitive polynomial that divides both, by Euclid's algorithm.
pub fn Polynomial.common_factor<T: Ring>(self, other: Polynomial<T>) -> Polynomial<T> {
  // Most pairs have no common factor, which is the slowest case, since the numbers grow at each
  // step.
  if modular.are_surely_coprime(@residues(), other.residues()) { return Polynomial<T>.of_int(1) }

  var a = @primitive(), b = other.primitive()
  while not b.is_zero() {
    remainder = a.scaled_remainder(b).primitive()
    a = replace(edit b, remainder)
  }

  a
}

// Returns a primitive polynomial with the same roots, none of which is repeated.
pub fn Polynomial.square_free<T: Ring>(self) -> Polynomial<T> {
  require not @is_zero()

  @primitive().div_exact(@common_factor(@derivative()))
}

fn Polynomial.residues<T: Ring>(self) -> List<Residue> {
  @coefficients.map(coefficient => coefficient.residue())
}

// Returns the remainder of a division, times a constant that keeps fractions out of it.
fn Polynomial.scaled_remainder<T: Ring>(self, divisor: Polynomial<T>) -> Polynomial<T> {
  var rest = copy self
  while rest.degree() >= divisor.degree() {
    var scaled = copy rest.scale(divisor.leading()).coefficients
    add_multiple(edit scaled[rest.degree() - divisor.degree()..], divisor, rest.leading().neg())
    rest = Polynomial.of(scaled)
  }

  rest
}

// Adds `polynomial` times `factor` to the start of `sum`.
fn add_multiple<T: Ring>(edit sum: [T], polynomial: Polynomial<T>, factor: T) {
  if factor.is_zero() { return }
  for power, coefficient in polynomial.coefficients {
    sum[power] = sum[power].add(coefficient.mul(factor))
  }
}
