type Top = Int where -100 <= it <= 100
type Bottom = Int where 1 <= it <= 16

test "a sum is exact, and in lowest terms" (terms: List<(Top, Bottom)>) {
  whole = 720_720  // Every Bottom divides this.
  var sum = Fraction.zero(), parts = 0
  for (top, bottom) in terms {
    sum = sum.plus(top, bottom)
    parts += top * (whole / bottom)
    expect sum.numerator.to_int() == parts / parts.gcd(whole)
    expect sum.denominator.to_int() == whole / parts.gcd(whole)
  }
}

test "a sum that outgrows an Int shrinks again as its terms are taken away" {
  var sum = Fraction.zero()
  for n in 1..=200 { sum = sum.plus(1, n) }
  expect sum.denominator.to_int() is none
  expect (sum.divide_to_float(1) - 5.878030948121444).abs() < 1e-14
  for n in 1..=200 { sum = sum.plus(-1, n) }
  expect sum == Fraction.zero()
}

// The expected floats come from Python's exact fractions.
test "a sum is rounded once, even if its parts are too large for floats" {
  var sum = Fraction.zero()
  for n in 1..=1000 { sum = sum.plus(1, n) }
  expect sum.denominator.divide_to_float(Integer.from_int(1)) is none
  expect sum.divide_to_float(1) == 7.485470860550345
  expect sum.divide_to_float(19) == 0.3939721505552813
  expect sum.divide_to_float(19) != sum.divide_to_float(1) / 19.0
}

test "comparisons see through rounding" {
  three_tenths = Fraction.zero().plus(3, 10)
  same = Fraction.zero().plus(1, 10).plus(2, 10)
  expect not same.exceeds(three_tenths) and not three_tenths.exceeds(same)
  expect same.plus(1, Int.max_value()).exceeds(three_tenths)
}
