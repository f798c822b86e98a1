// An exact similarity for a graph with weights, whose top and bottom can each have over 200 bits.
import big { Integer }
import ./definition { Score }
import ./rounding { is_rounding, nearest_float, nearest_float_of_large }
import ./scoring { Scored }

// The limits of a graph keep each number within 256 bits, so comparing can't run out of room.
data LargeSimilarity { top: Integer, bottom: Integer }
  where bottom.sign() > 0 and top.magnitude.limbs.size <= 4 and bottom.magnitude.limbs.size <= 4

// A number that can be split into two digits of 63 bits.
pub type Small = i128 where 0 <= it < 1 << 126

type Positive = Small where it > 0

// It isn't reduced, so compare with `exceeds` and not `==`. Most are small, and need no allocation.
pub type WeightedSimilarity = small(Small, Positive) | large(Frozen<LargeSimilarity>)

pub fn WeightedSimilarity.of(take top: Integer, take bottom: Integer) -> WeightedSimilarity {
  claim result.score() == Score { top: (old top).value(), bottom: (old bottom).value() }

  :large(Frozen.of(LargeSimilarity { top, bottom }))
}

fn WeightedSimilarity.enlarged(self) -> Frozen<LargeSimilarity> {
  claim @score() == Score { top: result.top.value(), bottom: result.bottom.value() }

  match self {
    :small(top, bottom) =>
      Frozen.of(LargeSimilarity { top: Integer.from_i128(top), bottom: Integer.from_i128(bottom) })
    :large(large) => large
  }
}

pub WeightedSimilarity is Scored {
  fn unrelated() -> WeightedSimilarity { :small(0, 1) }

  fn exceeds(self, other: WeightedSimilarity) -> Bool {
    if self is :small(top, bottom) and other is :small(other_top, other_bottom) {
      return is_smaller_product(other_top, bottom, top, other_bottom)
    }

    (a, b) = (@enlarged(), other.enlarged())
    a.top.mul(b.bottom).compare(b.top.mul(a.bottom)) > 0
  }

  fn to_float(self) -> F64 {
    match self {
      :small(top, bottom) => nearest_float(top, bottom)
      :large(large) => nearest_float_of_large(large.top, large.bottom)
    }
  }

  spec fn score(self) -> Score {
    match self {
      :small(top, bottom) => Score { top, bottom }
      :large(large) => Score { top: large.top.value(), bottom: large.bottom.value() }
    }
  }

  spec fn is_rounded(exact: Score, rounded: F64) -> Bool {
    is_rounding(rounded, exact.top, exact.bottom)
  }
}

// Works out a * b - c * d by long multiplication, and keeps only its sign.
fn is_smaller_product(a: Small, b: Small, c: Small, d: Small) -> Bool {
  claim result == (a * b < c * d)

  ((a1, a0), (b1, b0), (c1, c0), (d1, d0)) = (digits(a), digits(b), digits(c), digits(d))
  low = a0 * b0 - c0 * d0
  middle = (a1 * b0 + a0 * b1) - (c1 * d0 + c0 * d1) + (low >> 63)
  a1 * b1 - c1 * d1 + (middle >> 63) < 0
}

inline fn digits(number: Small) -> (i128, i128) { (number >> 63, number & ((1 << 63) - 1)) }
