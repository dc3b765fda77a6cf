// Exact arithmetic on polynomials. A coefficient may be a polynomial itself, which is how one
// implementation serves both for polynomials in the gain and for those in s and the gain.
import big { Integer }
import ./algebra { is_multiple, is_product, is_sum, product_term, whole_value }
import ./evaluation { scaled_value, term }
import ./integers
import ./modular { Residue }

// A whole number for each variable, from the outermost in. For a Bivariate that's s and the gain.
pub spec data Place { numbers: List<Int> }

pub spec fn Place.first(self) -> Int { term(@numbers, 0) }

pub spec fn Place.rest(self) -> Place { Place { numbers: @numbers[min(1, @numbers.size)..] } }

// What a polynomial needs of its coefficients.
pub trait Ring: Copy + Equal + Owned {
  // The value when each variable is given a number, which is what the claims below are about.
  spec at(self, place: Place) -> Int

  of_int(n: Int) -> Self uses nothing
    claim every place: Place { result.at(place) == n }

  is_zero(self) -> Bool uses nothing
    claim every place: Place { not result or @at(place) == 0 }

  // A polynomial is negative if its leading coefficient is.
  is_negative(self) -> Bool uses nothing

  add(self, other: Self) -> Self uses nothing
    claim every place: Place { result.at(place) == @at(place) + other.at(place) }

  neg(self) -> Self uses nothing
    claim every place: Place { result.at(place) == -@at(place) }

  mul(self, other: Self) -> Self uses nothing
    claim every place: Place { result.at(place) == @at(place) * other.at(place) }

  // Divides by a known factor, and panics if it isn't one.
  div_exact(self, divisor: Self) -> Self uses nothing

  // Returns the greatest common divisor, which is never negative.
  gcd(self, other: Self) -> Self uses nothing

  // Returns an image modulo a prime that respects sums and products.
  residue(self) -> Residue uses nothing

  // Returns true if there's no variable in it.
  is_number(self) -> Bool uses nothing

  // Returns how many bits the largest number in it takes.
  bit_length(self) -> Size uses nothing

  // Multiplies by 2^bits.
  shift_up(self, bits: Size) -> Self uses nothing

  // Divides each number in it by 2^bits, and rounds to the nearest whole one.
  shift_down(self, bits: Size) -> Self uses nothing
}

pub Integer is Ring {
  spec fn at(self, _place: Place) -> Int { @value() }
  fn of_int(n: Int) -> Integer { Integer.from_int(n) }
  fn is_zero(self) -> Bool { @is_zero() }
  fn is_negative(self) -> Bool { @negative }
  fn add(self, other: Integer) -> Integer { @add(other) }
  fn neg(self) -> Integer { @neg() }
  fn mul(self, other: Integer) -> Integer { @mul(other) }
  fn div_exact(self, divisor: Integer) -> Integer { integers.exact_quotient(self, divisor) }
  fn gcd(self, other: Integer) -> Integer { integers.gcd(self, other) }
  fn residue(self) -> Residue { modular.residue(self) }
  fn is_number(self) -> Bool { true }
  fn bit_length(self) -> Size { @magnitude.bit_length() }
  fn shift_up(self, bits: Size) -> Integer { @shl(bits) }
  fn shift_down(self, bits: Size) -> Integer { @shl(1).shr(bits).add_int(1).shr(1) }
}

// The constant term comes first. The last coefficient is never zero, so the zero polynomial has
// none, and `==` compares values.
pub type Polynomial<T> { pub readonly coefficients: List<T> }

// A polynomial in one variable.
pub type Univariate = Polynomial<Integer>

// A polynomial in s, whose coefficients are polynomials in the gain.
pub type Bivariate = Polynomial<Univariate>

// The coefficients' values at a place.
pub spec fn Polynomial.terms<T: Ring>(self, place: Place) -> [Int] {
  terms_of(@coefficients, place)
}

spec fn terms_of<T: Ring>(coefficients: [T], place: Place) -> [Int] {
  coefficients.map(coefficient => coefficient.at(place))
}

pub Polynomial<T: Ring> is Ring {
  spec fn at(self, place: Place) -> Int { whole_value(@terms(place.rest()), place.first()) }

  fn of_int(n: Int) -> Polynomial<T> { Polynomial.constant(T.of_int(n)) }

  fn is_zero(self) -> Bool { @coefficients.is_empty() }

  fn is_negative(self) -> Bool { @leading().is_negative() }

  fn add(self, other: Polynomial<T>) -> Polynomial<T> {
    claim every place: Place {
      is_sum(result.terms(place), @terms(place), other.terms(place))
    }

    claim result.coefficients.size <= max(@coefficients.size, other.coefficients.size)
    claim every place: Place { result.at(place) == @at(place) + other.at(place) } by {
      inner = place.rest()
      algebra.whole_values_add(
        result.terms(inner),
        @terms(inner),
        other.terms(inner),
        place.first(),
      )
    }

    size = max(@coefficients.size, other.coefficients.size)
    Polynomial.of(List.filled_by(size, power => @coefficient(power).add(other.coefficient(power))))
  }

  fn neg(self) -> Polynomial<T> {
    claim every place: Place { is_multiple(result.terms(place), @terms(place), -1) }
    claim every place: Place { result.at(place) == -@at(place) } by {
      algebra.whole_values_scale(
        result.terms(place.rest()),
        @terms(place.rest()),
        -1,
        place.first(),
      )
    }

    Polynomial { coefficients: @coefficients.map(coefficient => coefficient.neg()) }
  }

  fn mul(self, other: Polynomial<T>) -> Polynomial<T> {
    claim every place: Place {
      is_product(result.terms(place), @terms(place), other.terms(place))
    }

    claim result.coefficients.size <= max(@coefficients.size + other.coefficients.size - 1, 0)
    claim every place: Place { result.at(place) == @at(place) * other.at(place) } by {
      inner = place.rest()
      algebra.whole_values_multiply(
        result.terms(inner),
        @terms(inner),
        other.terms(inner),
        place.first(),
      )
    }

    size = max(@coefficients.size + other.coefficients.size - 1, 0)
    var product = List.filled(size, T.of_int(0))
    for power, coefficient in @coefficients {
      invariant every place: Place {
        every at in 0..size {
          product[at].at(place) == product_term(@terms(place), 0, power, other.terms(place), at)
        }
      }

      add_multiple(edit product, power, other, coefficient)
    }

    prove every place: Place {
      is_product(terms_of(product, place), @terms(place), other.terms(place))
    } by {
      algebra.product_is_whole(terms_of(product, place), @terms(place), other.terms(place))
    }

    Polynomial.of(product)
  }

  fn div_exact(self, divisor: Polynomial<T>) -> Polynomial<T> {
    claim every place: Place {
      is_product(@terms(place), result.terms(place), divisor.terms(place))
    }

    if divisor.is_zero() { panic("a factor is never zero") }

    size = max(@degree() - divisor.degree() + 1, 0)
    var rest = copy @coefficients, quotient = List.filled(size, T.of_int(0))
    for power in reverse 0..size {
      invariant every place: Place {
        every at in 0..rest.size {
          @coefficients[at].at(place) - rest[at].at(place)
            == product_term(terms_of(quotient, place), power, size, divisor.terms(place), at)
        }
      }

      spec before = quotient
      quotient[power] = rest[power + divisor.degree()].div_exact(divisor.leading())
      add_multiple(edit rest, power, divisor, quotient[power].neg())
      prove every place: Place {
        every at in 0..rest.size {
          product_term(terms_of(quotient, place), power, size, divisor.terms(place), at)
            == product_term(terms_of(before, place), power + 1, size, divisor.terms(place), at)
              + quotient[power].at(place) * term(divisor.terms(place), at - power)
        }
      } by {
        algebra.lowest_term_joins(
          terms_of(quotient, place),
          terms_of(before, place),
          power,
          size,
          divisor.terms(place),
          at,
        )
      }
    }

    if not rest.all(coefficient => coefficient.is_zero()) { panic("a factor leaves no remainder") }
    spec untrimmed = quotient
    trimmed = Polynomial.of(quotient)
    prove every place: Place {
      is_product(@terms(place), trimmed.terms(place), divisor.terms(place))
    } by {
      algebra.product_is_whole(@terms(place), terms_of(untrimmed, place), divisor.terms(place))
      algebra.trimming_keeps_product(
        @terms(place),
        terms_of(untrimmed, place),
        trimmed.terms(place),
        divisor.terms(place),
      )
    }

    trimmed
  }

  fn gcd(self, other: Polynomial<T>) -> Polynomial<T> {
    @common_factor(other).scale(@content().gcd(other.content()))
  }

  fn residue(self) -> Residue { modular.value_at_fixed_point(@residues()) }

  fn is_number(self) -> Bool { @degree() < 1 and @leading().is_number() }

  fn bit_length(self) -> Size {
    @coefficients.map(coefficient => coefficient.bit_length()).max() else 0
  }

  fn shift_up(self, bits: Size) -> Polynomial<T> {
    Polynomial.of(@coefficients.map(coefficient => coefficient.shift_up(bits)))
  }

  fn shift_down(self, bits: Size) -> Polynomial<T> {
    Polynomial.of(@coefficients.map(coefficient => coefficient.shift_down(bits)))
  }
}

pub fn Polynomial.of<T: Ring>(take coefficients: List<T>) -> Polynomial<T> {
  claim result.coefficients.size <= coefficients.size
  claim every place: Place {
    is_multiple(result.terms(place), terms_of(coefficients, place), 1)
  }

  while coefficients.last() is some(last) and last.is_zero() { _ = coefficients.pop() }

  Polynomial { coefficients }
}

pub fn Polynomial.constant<T: Ring>(take value: T) -> Polynomial<T> {
  claim result.coefficients.size <= 1
  claim every place: Place { term(result.terms(place), 0) == value.at(place) }

  Polynomial.of([value])
}

pub fn Polynomial.variable<T: Ring>() -> Polynomial<T> {
  claim every place: Place { result.at(place) == place.first() } by {
    terms = result.terms(place.rest())
    algebra.padding_keeps_whole_value(terms, 2, place.first())
  }

  Polynomial.of([T.of_int(0), T.of_int(1)])
}

// The degree of the zero polynomial is -1.
pub fn Polynomial.degree<T>(self) -> Int { @coefficients.size - 1 }

pub fn Polynomial.coefficient<T: Ring>(self, power: Int) -> T {
  claim every place: Place { result.at(place) == term(@terms(place), power) }

  @coefficients.get(power) else T.of_int(0)
}

pub fn Polynomial.leading<T: Ring>(self) -> T { @coefficient(@degree()) }

pub fn Polynomial.sub<T: Ring>(self, other: Polynomial<T>) -> Polynomial<T> {
  claim every place: Place {
    is_sum(@terms(place), result.terms(place), other.terms(place))
  }

  claim every place: Place { result.at(place) == @at(place) - other.at(place) }

  @add(other.neg())
}

pub fn Polynomial.scale<T: Ring>(self, factor: T) -> Polynomial<T> {
  claim every place: Place {
    is_multiple(result.terms(place), @terms(place), factor.at(place))
  }

  claim result.coefficients.size <= @coefficients.size
  claim every place: Place { result.at(place) == @at(place) * factor.at(place.rest()) } by {
    inner = place.rest()
    algebra.whole_values_scale(result.terms(inner), @terms(inner), factor.at(inner), place.first())
  }

  Polynomial.of(@coefficients.map(coefficient => coefficient.mul(factor)))
}

pub fn Polynomial.pow<T: Ring>(self, exponent: Size) -> Polynomial<T> {
  if exponent == 0 { return Polynomial<T>.of_int(1) }
  half = @pow(exponent / 2)
  square = half.mul(half)
  if exponent % 2 == 1 { square.mul(self) } else { square }
}

pub fn Polynomial.derivative<T: Ring>(self) -> Polynomial<T> {
  Polynomial.of(List.filled_by(max(@degree(), 0), power => {
    @coefficients[power + 1].mul(T.of_int(power + 1))
  }))
}

// Returns the greatest common divisor of the coefficients.
pub fn Polynomial.content<T: Ring>(self) -> T {
  var common = T.of_int(0)
  for coefficient in @coefficients { common = common.gcd(coefficient) }
  common
}

// Divides out the content, and makes the leading coefficient positive.
pub fn Polynomial.primitive<T: Ring>(self) -> Polynomial<T> {
  divisor = if @is_negative() { @content().neg() } else { @content() }
  Polynomial.of(@coefficients.map(coefficient => coefficient.div_exact(divisor)))
}

// Returns the largest primitive polynomial that divides both.
//
// Euclid's algorithm takes minutes on a large Routh table, as its numbers grow at every step. So
// this puts a large power of two in for the variable, and reads the factor from the digits of the
// two values' greatest common divisor (the method of Char, Geddes and Gonnet).
pub fn Polynomial.common_factor<T: Ring>(self, other: Polynomial<T>) -> Polynomial<T> {
  // Most pairs have no common factor, and this is far quicker at showing it.
  if modular.are_surely_coprime(@residues(), other.residues()) { return Polynomial<T>.of_int(1) }

  (a, b) = (@primitive(), other.primitive())
  if a.is_zero() { return b }
  if b.is_zero() { return a }

  // The values may share more than the polynomials do, but by less than a large enough power.
  var bits: Size = max(a.bit_length(), b.bit_length()) + 2
  loop {
    guess = Polynomial.of_digits(a.at_power_of_two(bits).gcd(b.at_power_of_two(bits)), bits)
    factor = guess.primitive()

    // The value of a missed factor would divide the guess's content. A number that fits in one
    // digit is too small for that, since the power is over twice the size of any root.
    if guess.content().is_number()
        and factor.surely_divides(a, bits)
        and factor.surely_divides(b, bits) {
      return factor
    }

    bits *= 2
  }
}

// Returns the value at 2^bits.
fn Polynomial.at_power_of_two<T: Ring>(self, bits: Size) -> T {
  var total = T.of_int(0)
  for coefficient in reverse @coefficients { total = total.shift_up(bits).add(coefficient) }
  total
}

// Undoes `at_power_of_two`, if every number in the polynomial is less than half of 2^bits in size.
fn Polynomial.of_digits<T: Ring>(take value: T, bits: Size) -> Polynomial<T> {
  var digits = List<T>()
  while not value.is_zero() {
    higher = value.shift_down(bits)
    digits.push(value.add(higher.shift_up(bits).neg()))
    value = higher
  }

  Polynomial.of(digits)
}

// Takes a polynomial whose value at 2^bits is a multiple of this one's. It may return false for a
// true multiple, if the quotient's numbers are too large for that many bits.
fn Polynomial.surely_divides<T: Ring>(self, multiple: Polynomial<T>, bits: Size) -> Bool {
  quotient = multiple.at_power_of_two(bits).div_exact(@at_power_of_two(bits))
  @mul(Polynomial.of_digits(quotient, bits)) == multiple
}

// Returns a primitive polynomial with the same roots, none of which is repeated.
pub fn Polynomial.square_free<T: Ring>(self) -> Polynomial<T> {
  require not @is_zero()

  @primitive().div_exact(@common_factor(@derivative()))
}

fn Polynomial.residues<T: Ring>(self) -> List<Residue> {
  @coefficients.map(coefficient => coefficient.residue())
}

// Adds `polynomial` times `factor` to `sum`, from the power `shift` up.
fn add_multiple<T: Ring>(edit sum: [T], shift: Size, polynomial: Polynomial<T>, factor: T) {
  claim every place: Place {
    every at in 0..sum.size {
      sum[at].at(place)
        == (old sum)[at].at(place) + factor.at(place) * term(polynomial.terms(place), at - shift)
    }
  }

  if factor.is_zero() { return }
  for power, coefficient in polynomial.coefficients {
    invariant every at in 0..sum.size { shift <= at < shift + power or sum[at] == (old sum)[at] }
    invariant every place: Place {
      every at in shift..min(shift + power, sum.size) {
        sum[at].at(place)
          == (old sum)[at].at(place)
            + factor.at(place) * polynomial.coefficients[at - shift].at(place)
      }
    }

    sum[shift + power] = sum[shift + power].add(coefficient.mul(factor))
  }
}
