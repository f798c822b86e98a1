// Exact sums of small fractions. A running total of floats would drift, and rounding would then
// decide between levels that are equally dense.
part proofs/fraction

import big { Integer }

// It's kept in lowest terms, so that its size depends only on its value.
pub type Fraction { pub readonly numerator: Integer, pub readonly denominator: Integer }
  claim @denominator.value() > 0

pub fn Fraction.zero() -> Fraction {
  claim result.numerator.value() == 0

  Fraction { numerator: Integer.from_int(0), denominator: Integer.from_int(1) }
}

// Returns this plus top / bottom. Only small numbers' common factors are ever needed, as in Knuth's
// method (The Art of Computer Programming, 4.5.1).
pub fn Fraction.plus(self, top: i128, bottom: Int) -> Fraction {
  require bottom > 0
  claim is_sum(result, self, top, bottom)

  common = Int(top % bottom).gcd(bottom)
  prove top == top / bottom * (bottom / common) * common + top % bottom / common * common
  prove top / common * common == top and bottom / common * common == bottom
  @plus_reduced(top / common, bottom / common)
}

fn Fraction.plus_reduced(self, top: i128, bottom: Int) -> Fraction {
  require bottom > 0
  claim is_sum(result, self, top, bottom)

  (own_rest, other_rest, common) = cancel(@denominator, bottom)
  sum = @numerator.mul_int(other_rest).add(own_rest.mul(Integer.from_i128(top)))
  (numerator, common_rest, _) = cancel(sum, common)
  Fraction { numerator, denominator: own_rest.mul_int(other_rest * common_rest) }
}

// Divides two numbers by their greatest common divisor, and returns both quotients and the divisor.
fn cancel(large: Integer, small: Int) -> (Integer, Int, Int) {
  require small > 0
  claim result.0.value() * result.2 == large.value() and result.1 * result.2 == small
  claim result.1 > 0 and result.2 > 0

  division = large.div_rem_floor(Integer.from_int(small)) else never
  remainder = division.remainder.to_int() else never
  common = remainder.gcd(small)
  reduced = small / common
  (division.quotient.mul_int(reduced).add_int(remainder / common), reduced, common)
}

pub fn Fraction.exceeds(self, other: Fraction) -> Bool {
  claim result == is_greater(self, other)

  @numerator.mul(other.denominator).compare(other.numerator.mul(@denominator)) > 0
}

// Returns the float that's nearest to this divided by `divisor`. It's rounded just once, so a
// larger fraction never gives a smaller float.
pub fn Fraction.divide_to_float(self, divisor: Int) -> F64 {
  require divisor > 0

  @numerator.divide_to_float(@denominator.mul_int(divisor)) else panic("it's within F64's range")
}

pub spec fn is_greater(a: Fraction, b: Fraction) -> Bool {
  a.numerator.value() * b.denominator.value() > b.numerator.value() * a.denominator.value()
}

// Whether sum is a + top / bottom.
pub spec fn is_sum(sum: Fraction, a: Fraction, top: Int, bottom: Int) -> Bool {
  sum.numerator.value() * a.denominator.value() * bottom
    == (a.numerator.value() * bottom + top * a.denominator.value()) * sum.denominator.value()
}

// Proofs add fractions as whole numbers of parts. This many parts make 1, and every denominator
// that a graph can have divides it. It's never worked out.
pub spec fn whole() -> Int {
  opaque

  claim result > 0

  factorial(max_denominator())
}

pub spec fn max_denominator() -> Int { 1 << 128 }

pub spec fn Fraction.is_parts(self, parts: Int) -> Bool {
  @numerator.value() * whole() == parts * @denominator.value()
}
