// Short ways for tests to write values.
import scan
import ./diagram { Diagram }
import ./formula
import ./integers { integer }
import ./polynomial { Bivariate, Polynomial, Univariate }
import ./ratio { Ratio }

// Small numbers make zeros, ties and common factors likely.
pub type Small = Int where -4 <= it <= 4
pub type Smalls = List<Small> where it.size <= 5
pub type SmallGrid = List<Smalls> where it.size <= 4

// The constant term comes first.
pub fn univariate(coefficients: [Int]) -> Univariate {
  Polynomial.of(coefficients.map(n => integer(n)))
}

pub fn small_univariate(coefficients: [Small]) -> Univariate {
  Polynomial.of(coefficients.map(n => integer(n)))
}

pub fn small_bivariate(grid: [Smalls]) -> Bivariate {
  Polynomial.of(grid.map(row => small_univariate(row)))
}

pub fn fraction(numerator: Int, denominator: Int) -> Ratio {
  Ratio.of(integer(numerator), integer(denominator))
}

pub fn ten_to(power: Int) -> Ratio {
  size = Ratio.whole(integer(10).pow(power.abs()))
  if power < 0 { Ratio.of_int(1).div(size) } else { size }
}

// What's known of a range's end. It's exact if `low` and `high` are the same.
pub data Bracket { low: Ratio, high: Ratio }

// Returns the gains at which a range is likeliest to be wrong: the ends of each bracket, and a hair
// outside them.
pub fn gains_around(ends: [Bracket], hair: Ratio) -> List<Ratio> {
  ends.flat_map(end => [end.low.sub(hair), end.low, end.high, end.high.add(hair)])
}

// Reads a polynomial in s and K that has whole coefficients.
pub fn bivariate(text: Str) -> Bivariate {
  var input = scan.new(text)
  transfer = formula.read(edit input, "K")
  input.expect_end()
  transfer.numerator
}

// What to add to one coefficient, as a polynomial in the gain.
pub type Change = [Small; 3]
pub type Changes = List<Change> where it.size <= 7
pub type Order = Int where 0 <= it <= 6

// Returns (s + rate)^order, with a change to each of its lowest terms. Starting from a stable
// polynomial makes it likely that some gains are stable.
pub fn nearly_stable(rate: Int, order: Size, changes: [Change]) -> Bivariate {
  change = Polynomial.of(changes.map(in_gain => small_univariate(in_gain)))
  bivariate("s + {rate}").pow(order).add(change)
}

// The gain is K, the input is r, and each block is written without the word `block`.
pub fn diagram_text(blocks: [Str]) -> Text {
  "gain K\ninput r\n" + blocks.map(block => "block {block}\n").join("")
}

pub fn diagram_of(blocks: [Str]) -> Diagram { diagram.parse(diagram_text(blocks)) }

// Up to 120 separate drives, each of which is stable for 0 < gain < 11000 / its number.
//
// Generated numbers lean toward 0, and it's the largest fields that show up slow code. So the size
// is counted down from the largest.
pub data NumberedDrives { missing: MissingDrives }
pub type MissingDrives = Int where 0 <= it < most_drives

const most_drives = 120

pub fn NumberedDrives.numbers(self) -> List<Int> {
  List.filled_by(most_drives - @missing, at => 101 + at)
}

pub fn drive_block(number: Int, gain: Str) -> Text {
  "d{number} = ({gain}) / (s (0.{number} s + 1) (0.0{number} s + 1)) <- r - d{number}"
}

pub fn drive_settles(number: Int, gain: Ratio) -> Bool {
  gain.sign() > 0 and gain.is_below(fraction(11_000, number))
}
