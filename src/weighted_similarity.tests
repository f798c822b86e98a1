// The same value as top / bottom, with numbers that are too large to be small.
fn enlarged(top: Int, bottom: Int) -> WeightedSimilarity {
  factor = Integer.from_int(3).pow(90)
  WeightedSimilarity.of(factor.mul_int(top), factor.mul_int(bottom))
}

test "small and large similarities compare and round alike" (a: u8, b: u8, c: u8, d: u8) {
  (top, bottom, other_top, other_bottom) = (Int(a), Int(b) + 1, Int(c), Int(d) + 1)
  for first in [WeightedSimilarity.small(top, bottom), enlarged(top, bottom)] {
    expect first.to_float() == F64(top) / F64(bottom)
    expect not first.exceeds(enlarged(top, bottom)) and not first.exceeds(:small(top, bottom))
    for second in [
      WeightedSimilarity.small(other_top, other_bottom),
      enlarged(other_top, other_bottom),
    ] {
      expect first.exceeds(second) == (top * other_bottom > other_top * bottom)
    }
  }
}

test "similarities that round to the same float are still told apart" {
  most = Int.max_value()
  for smaller in [WeightedSimilarity.small(most - 2, most - 1), enlarged(most - 2, most - 1)] {
    for larger in [WeightedSimilarity.small(most - 1, most), enlarged(most - 1, most)] {
      expect larger.to_float() == smaller.to_float()
      expect larger.exceeds(smaller) and not smaller.exceeds(larger)
    }
  }
}

test "a similarity is rounded once" {
  (top, bottom) = ((1 << 53) + 1, 3 * ((1 << 53) + 1))
  expect WeightedSimilarity.small(top, bottom).to_float() == 1.0 / 3.0
  expect F64(top) / F64(bottom) != 1.0 / 3.0
}

fn small(high: u64, low: u64) -> Small { (i128(high >> 1) << 63) + (low >> 1) }

test "long multiplication agrees with big integers" (digits: [u64; 8]) {
  (a, b) = (small(digits[0], digits[1]), small(digits[2], digits[3]))
  (c, d) = (small(digits[4], digits[5]), small(digits[6], digits[7]))
  first = Integer.from_i128(a).mul(Integer.from_i128(b))
  second = Integer.from_i128(c).mul(Integer.from_i128(d))
  expect is_smaller_product(a, b, c, d) == (first.compare(second) < 0)
}

test "the largest products are told apart by their last digit" {
  most: Small = (1 << 126) - 1
  expect is_smaller_product(most - 2, most, most - 1, most - 1)
  expect not is_smaller_product(most - 1, most - 1, most - 2, most)
  expect not is_smaller_product(most, most, most, most)
  expect is_smaller_product(0, 0, most, most) and not is_smaller_product(most, most, 0, 0)
}
