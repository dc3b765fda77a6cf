import ./helpers { Small, fraction }

expect fraction(6, -4) == fraction(-3, 2)
expect fraction(-7, 3).round_down(fraction(1, 2)) == fraction(-5, 2)
expect fraction(5, 2).round_down(fraction(1, 2)) == fraction(5, 2)
expect fraction(-7, 3).round_up(fraction(1, 2)) == fraction(-2, 1)
expect fraction(5, 2).round_up(fraction(1, 2)) == fraction(5, 2)

test "arithmetic agrees with the school rules" (a: Small, b: Small, c: Small, d: Small) {
  if b == 0 or d == 0 { return }
  (x, y) = (fraction(a, b), fraction(c, d))
  expect x.add(y) == fraction(a * d + c * b, b * d)
  expect x.sub(y) == fraction(a * d - c * b, b * d)
  expect x.mul(y) == fraction(a * c, b * d)
  expect x.is_below(y) == (F64(a) / F64(b) < F64(c) / F64(d))
  if c != 0 { expect x.div(y) == fraction(a * d, b * c) }
  expect Ratio.read("{x}") == x
}

test "decimals are read exactly" {
  expect Ratio.read("0.1") == fraction(1, 10)
  expect Ratio.read("-4.7e-3") == fraction(-47, 10_000)
  expect Ratio.read("2.5E+3") == fraction(2500, 1)
  expect Ratio.read(".5/1.5") == fraction(1, 3)
  expect Ratio.read("1e-40") == Ratio.of(integer(1), integer(10).pow(40))
}

test "what isn't a number is refused" {
  text = each("", ".", "1,5", "1/0", "--1", "1/-2", "1.2.3", "1e", "e5", "1e99999999999", "1 ")
  expect Ratio.read(text) is none
}

test "a decimal is exact, or says that it goes on" {
  expect fraction(0, 1).decimal() == "0"
  expect fraction(600, 1).decimal() == "600"
  expect fraction(-1, 1024).decimal() == "-0.0009765625"
  expect fraction(-20, 3).decimal() == "-6.666666..."
  expect fraction(1, 30_000).decimal() == "0.00003333333..."
  expect fraction(100_000_000, 3).decimal() == "33333333.3..."
}

test "a number is written with just the places that were asked for" {
  expect fraction(7, 20).with_places(3) == "0.350"
  expect fraction(-1, 500).with_places(4) == "-0.0020"
  expect fraction(-600, 1).with_places(0) == "-600"
  expect fraction(600, 1).with_places(20) == "600.{"0".repeat(20)}"
  expect fraction(0, 1).with_places(0) == "0"
  expect fraction(-1, 1000).round_up(fraction(1, 100)).with_places(2) == "0.00"
}
