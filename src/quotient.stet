// An exact similarity for a graph with weights, where its two parts can have over 200 bits each.
import big { Integer }
import ./definition { Score }
import ./scoring { Scored }

// The limits of a graph keep each part within 256 bits, so comparing can't run out of room.
data Parts { top: Integer, bottom: Integer }
  where bottom.sign() > 0 and top.magnitude.limbs.size <= 4 and bottom.magnitude.limbs.size <= 4

// A number that can be split into two digits of 63 bits.
pub type Small = i128 where 0 <= it < 1 << 126

type Positive = Small where it > 0

// It isn't reduced, so compare with `exceeds` and not `==`. Most are small, and need no allocation.
pub type Quotient = small(Small, Positive) | large(Frozen<Parts>)

pub fn Quotient.of(take top: Integer, take bottom: Integer) -> Quotient {
  claim result.score() == Score { top: (old top).value(), bottom: (old bottom).value() }

  :large(Frozen.of(Parts { top, bottom }))
}

fn Quotient.parts(self) -> Frozen<Parts> {
  claim @score() == Score { top: result.top.value(), bottom: result.bottom.value() }

  match self {
    :small(top, bottom) =>
      Frozen.of(Parts { top: Integer.from_i128(top), bottom: Integer.from_i128(bottom) })
    :large(parts) => parts
  }
}

pub Quotient is Scored {
  fn unrelated() -> Quotient { :small(0, 1) }

  fn exceeds(self, other: Quotient) -> Bool {
    if self is :small(top, bottom) and other is :small(other_top, other_bottom) {
      return is_smaller_product(other_top, bottom, top, other_bottom)
    }

    (a, b) = (@parts(), other.parts())
    a.top.mul(b.bottom).compare(b.top.mul(a.bottom)) > 0
  }

  fn to_float(self) -> F64 {
    // Larger parts would each be rounded before they were divided.
    if self is :small(top, bottom) and top <= 1 << 53 and bottom <= 1 << 53 {
      return F64(Int(top)) / F64(Int(bottom))
    }

    parts = @parts()
    parts.top.divide_to_float(parts.bottom) else panic("it's within F64's range")
  }

  spec fn score(self) -> Score {
    match self {
      :small(top, bottom) => Score { top, bottom }
      :large(parts) => Score { top: parts.top.value(), bottom: parts.bottom.value() }
    }
  }

  spec fn is_rounded(exact: Score, rounded: F64) -> Bool {
    is_rounding(rounded, exact.top, exact.bottom)
  }
}

// Works out a * b - c * d by long multiplication, and keeps only its sign.
fn is_smaller_product(a: Small, b: Small, c: Small, d: Small) -> Bool {
  claim result == (a * b < c * d)

  ((a1, a0), (b1, b0), (c1, c0), (d1, d0)) = (digits(a), digits(b), digits(c), digits(d))
  low = a0 * b0 - c0 * d0
  middle = (a1 * b0 + a0 * b1) - (c1 * d0 + c0 * d1) + (low >> 63)
  a1 * b1 - c1 * d1 + (middle >> 63) < 0
}

inline fn digits(number: Small) -> (i128, i128) { (number >> 63, number & ((1 << 63) - 1)) }

// Whether a float is top / bottom, as floats divide those exactly or else as `big` does.
pub spec fn is_rounding(rounded: F64, top: Int, bottom: Int) -> Bool {
  opaque
  (0 <= top <= 1 << 53 and 0 < bottom <= 1 << 53 and identical(rounded, F64(top) / F64(bottom)))
    or any parts: Parts {
      parts.top.value() == top
        and parts.bottom.value() == bottom
        and parts.top.divide_to_float(parts.bottom) returns _
        and parts.top.divide_to_float(parts.bottom) is some(nearest)
        and identical(rounded, nearest)
    }
}
