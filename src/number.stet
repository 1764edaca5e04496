// Exact numbers. Scaling only moves the decimal point, so there's nothing to round or overflow.
import big { Integer, Nat }

// The number `coefficient` × 10^`exponent`.
pub data Number { coefficient: Integer, exponent: Int = 0 }

pub fn Number.scaled(self, exponent: Int) -> Number {
  proved require Int.min_value() <= @exponent + exponent <= Int.max_value()

  claim result.coefficient == @coefficient and result.exponent == @exponent + exponent

  Number { coefficient: @coefficient, exponent: @exponent + exponent }
}

// Trailing zeros are kept, since they show the meter's resolution.
pub Number is Shown {
  fn text(self) -> Text {
    sign = if @coefficient.negative { "-" } else { "" }
    "{sign}{move_point(@coefficient.magnitude.decimal(), @exponent)}"
  }
}

// Writes a whole number's digits times 10^exponent.
fn move_point(digits: Str, exponent: Int) -> Text {
  require not digits.is_empty(), digits.bytes.all(byte => byte.is_digit())

  // Every digit moves by exactly that many places, and all other places are zero.
  claim every place: Int {
    digit_at(result, place + exponent) == digit_at(digits, place)
  }

  if exponent >= 0 {
    return if digits == "0" { "0" } else { digits + "0".repeat(exponent) }
  }

  point = digits.size + exponent
  if point > 0 {
    digits[..point] + "." + digits[point..]
  } else {
    "0." + "0".repeat(-point) + digits
  }
}

// The digit of a written number that's worth 10^place.
spec fn digit_at(text: [u8], place: Int) -> u8 {
  point = text.find('.') else text.size
  index = if place >= 0 { point - 1 - place } else { point - place }
  if 0 <= index < text.size { text[index] } else { '0' }
}

// All the encodings below are sent lowest byte first.

pub fn unsigned(bytes: [u8]) -> Number {
  Number { coefficient: Nat.from_bytes(bytes.reversed()).to_integer() }
}

// Two's complement, of any width.
pub fn signed(bytes: [u8]) -> Number {
  number = unsigned(bytes)
  is_negative = bytes.last() is some(highest) and highest >= 0x80
  if not is_negative { return number }
  Number { coefficient: number.coefficient.sub(Integer.from_int(1).shl(8 * bytes.size)) }
}

// Binary-coded decimal, where a highest digit of F is a minus sign. Returns none for any other
// digit above 9, which is how a meter shows that it has no value.
pub fn signed_bcd(bytes: [u8]) -> Number? {
  if bytes.last() is some(highest) and highest >> 4 == 0x0f {
    return bcd(bytes[..bytes.size - 1] + [highest & 0x0f], is_negative: true)
  }

  bcd(bytes, is_negative: false)
}

// Binary-coded decimal whose sign was sent separately.
pub fn bcd(bytes: [u8], is_negative: Bool) -> Number? {
  var magnitude = Integer.from_int(0)
  for byte in reverse bytes {
    (tens, ones) = (Int(byte >> 4), Int(byte & 0x0f))
    if tens > 9 or ones > 9 { return none }
    magnitude = magnitude.mul_int(100).add_int(tens * 10 + ones)
  }

  Number { coefficient: if is_negative { magnitude.neg() } else { magnitude } }
}

// The exact value of an IEEE 754 single, or none for an infinity or a NaN.
pub fn real(bits: u32) -> Number? {
  biased_power = Int((bits >> 23) & 0xff)
  if biased_power == 0xff { return none }

  // The value is mantissa × 2^power. Subnormal numbers have no hidden bit.
  var mantissa = Int(bits & 0x7f_ffff), power = -149
  if biased_power > 0 {
    mantissa += 1 << 23
    power = biased_power - 150
  }

  while power < 0 and mantissa % 2 == 0 {
    mantissa /= 2
    power += 1
  }

  coefficient = Integer.from_int(if bits >> 31 == 1 { -mantissa } else { mantissa })
  if power >= 0 { return Number { coefficient: coefficient.shl(power) } }

  // Halving is multiplying by five and moving the point.
  Number { coefficient: coefficient.mul(Integer.from_int(5).pow(-power)), exponent: power }
}
