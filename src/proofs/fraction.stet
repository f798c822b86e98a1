// Lemmas for the claims in fraction.stet.
part of fraction

spec fn factorial(n: Int) -> Int {
  opaque

  claim result > 0

  if n <= 0 { 1 } else { n * factorial(n - 1) }
}

pub proof fn whole_is_divisible(bottom: Int) {
  require 0 < bottom <= max_denominator()
  claim whole() / bottom * bottom == whole()

  factorial_is_divisible(max_denominator(), bottom)
}

proof fn factorial_is_divisible(n: Int, bottom: Int) {
  require 0 < bottom <= n
  decreases n
  claim factorial(n) / bottom * bottom == factorial(n)

  if bottom < n { factorial_is_divisible(n - 1, bottom) }
}

pub proof fn parts_add(sum: Fraction, a: Fraction, parts: Int, top: Int, bottom: Int) {
  require 0 < bottom <= max_denominator(), is_sum(sum, a, top, bottom), a.is_parts(parts)
  claim sum.is_parts(parts + top * (whole() / bottom))

  whole_is_divisible(bottom)
  ratios_add(
    sum.numerator.value(),
    sum.denominator.value(),
    a.numerator.value(),
    a.denominator.value(),
    top,
    bottom,
    parts,
    whole() / bottom,
  )
}

// If s/t is n/d + top/bottom, and each of those two is some parts, then s/t is their total.
proof fn ratios_add(s: Int, t: Int, n: Int, d: Int, top: Int, bottom: Int, parts: Int, unit: Int) {
  require d > 0,
    bottom > 0,
    s * d * bottom == (n * bottom + top * d) * t,
    n * (unit * bottom) == parts * d
  claim s * (unit * bottom) == (parts + top * unit) * t
}
