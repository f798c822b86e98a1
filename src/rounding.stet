// Turns the exact ratio of two whole numbers into the nearest float, rounding just once.
import big { Integer }

pub fn nearest_float(top: i128, bottom: i128) -> F64 {
  require top >= 0, bottom > 0
  claim is_rounding(result, top, bottom)

  // Larger numbers would each be rounded before they were divided.
  if top <= 1 << 53 and bottom <= 1 << 53 { return F64(Int(top)) / F64(Int(bottom)) }
  nearest_float_of_large(Integer.from_i128(top), Integer.from_i128(bottom))
}

pub fn nearest_float_of_large(top: Integer, bottom: Integer) -> F64 {
  claim is_rounding(result, top.value(), bottom.value())

  top.divide_to_float(bottom) else panic("it's within F64's range")
}

// Whether a float is top / bottom, as floats divide those exactly or else as `big` does.
pub spec fn is_rounding(rounded: F64, top: Int, bottom: Int) -> Bool {
  opaque
  (0 <= top <= 1 << 53 and 0 < bottom <= 1 << 53 and identical(rounded, F64(top) / F64(bottom)))
    or any large: (Integer, Integer) {
      large.0.value() == top
        and large.1.value() == bottom
        and large.0.divide_to_float(large.1) returns _
        and large.0.divide_to_float(large.1) is some(nearest)
        and identical(rounded, nearest)
    }
}
