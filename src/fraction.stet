// Exact sums of small fractions. A running total of floats would drift, and rounding would then
// decide between levels that are equally dense.
import big { Integer }

// It's kept in lowest terms, so that its size depends only on its value.
pub type Fraction { pub readonly numerator: Integer, pub readonly denominator: Integer }

pub fn Fraction.zero() -> Fraction {
  Fraction { numerator: Integer.from_int(0), denominator: Integer.from_int(1) }
}

// Returns this plus top / bottom. Only small numbers' common factors are ever needed, as in Knuth's
// method (The Art of Computer Programming, 4.5.1).
pub fn Fraction.plus(self, top: Int, bottom: Int) -> Fraction {
  require top > Int.min_value(), bottom > 0

  common = top.gcd(bottom)
  @plus_reduced(top / common, bottom / common)
}

fn Fraction.plus_reduced(self, top: Int, bottom: Int) -> Fraction {
  (own_rest, other_rest, common) = cancel(@denominator, bottom)
  sum = @numerator.mul_int(other_rest).add(own_rest.mul_int(top))
  (numerator, common_rest, _) = cancel(sum, common)
  Fraction { numerator, denominator: own_rest.mul_int(other_rest * common_rest) }
}

// Divides two numbers by their greatest common divisor, and returns both quotients and the divisor.
fn cancel(large: Integer, small: Int) -> (Integer, Int, Int) {
  require small > 0

  remainder = divide(large, small).remainder.to_int() else panic("it's less than an Int")
  common = remainder.gcd(small)
  (divide(large, common).quotient, small / common, common)
}

fn divide(large: Integer, small: Int) -> big.Division {
  require small > 0

  large.div_rem_floor(Integer.from_int(small)) else never
}

pub fn Fraction.exceeds(self, other: Fraction) -> Bool {
  @numerator.mul(other.denominator).compare(other.numerator.mul(@denominator)) > 0
}

// Returns the float that's nearest to this divided by `divisor`. It's rounded just once, so a
// larger fraction never gives a smaller float.
pub fn Fraction.divide_to_float(self, divisor: Int) -> F64 {
  require divisor > 0

  @numerator.divide_to_float(@denominator.mul_int(divisor)) else panic("it's within F64's range")
}
