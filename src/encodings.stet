// The numbers in a meter's bytes: integers, BCD and reals. All are sent lowest byte first.
import big { Integer, Nat }
import ./number { Number }

pub fn unsigned(bytes: [u8]) -> Number {
  claim result.is_exactly(little_endian(bytes), 0)

  proof reversed_is_little_endian(bytes)
  Number { coefficient: Nat.from_bytes(bytes.reversed()).to_integer() }
}

// Two's complement, of any width.
pub fn signed(bytes: [u8]) -> Number {
  claim result.is_exactly(twos_complement(bytes), 0)

  proof big.pow256_is_power_of_two(bytes.size)
  proof highest_bit_is_sign(bytes)
  sent = unsigned(bytes)
  is_negative = bytes.last() is some(highest) and highest >= 0x80
  if not is_negative { return sent }
  Number { coefficient: sent.coefficient.sub(Integer.from_int(1).shl(8 * bytes.size)) }
}

// Whether only the sign bit is set.
pub fn is_lowest_signed(bytes: [u8]) -> Bool {
  claim result == (2 * twos_complement(bytes) == -pow256(bytes.size))

  proof sign_bit_alone_is_half(bytes)
  bytes.last() == 0x80 and bytes[..bytes.size - 1].all(byte => byte == 0)
}

// Binary-coded decimal, where a highest digit of F is a minus sign. Returns none for any other
// digit above 9, which is how a meter shows that it has no value.
pub fn signed_bcd(bytes: [u8]) -> Number? {
  claim (result is not none) == (signed_bcd_value(bytes) is not none)
  claim if result is some(sent) and signed_bcd_value(bytes) is some(n) { sent.is_exactly(n, 0) }

  if bytes.last() is some(highest) and highest >> 4 == 0x0f {
    return bcd(bytes[..bytes.size - 1] + [highest & 0x0f], is_negative: true)
  }

  bcd(bytes, is_negative: false)
}

// Binary-coded decimal whose sign was sent separately.
pub fn bcd(bytes: [u8], is_negative: Bool) -> Number? {
  claim (result is not none) == is_bcd(bytes)
  claim if result is some(sent) {
    sent.is_exactly(if is_negative { -bcd_value(bytes) } else { bcd_value(bytes) }, 0)
  }

  var magnitude = Integer.from_int(0)
  for byte in reverse bytes {
    (tens, ones) = (Int(byte >> 4), Int(byte & 0x0f))
    if tens > 9 or ones > 9 { return none }
    magnitude = magnitude.mul_int(100).add_int(tens * 10 + ones)
  }

  Number { coefficient: if is_negative { magnitude.neg() } else { magnitude } }
}

// The exact value of an IEEE 754 single, or none for an infinity or a NaN.
pub fn real(bits: u32) -> Number? {
  claim (result is not none) == is_finite(bits)
  claim if result is some(sent) { is_real(sent, bits, 0) }

  biased_power = Int((bits >> 23) & 0xff)
  if biased_power == 0xff { return none }

  // The value is mantissa × 2^power. Subnormal numbers have no hidden bit.
  var mantissa = Int(bits & 0x7f_ffff), power = -149
  if biased_power > 0 {
    mantissa += 1 << 23
    power = biased_power - 150
  }

  spec magnitude = mantissa * big.power(2, power + 149)
  prove magnitude == real_magnitude(bits)
  while power < 0 and mantissa % 2 == 0 {
    invariant -149 <= power and magnitude == mantissa * big.power(2, power + 149)

    mantissa /= 2
    power += 1
  }

  coefficient = Integer.from_int(if bits >> 31 == 1 { -mantissa } else { mantissa })
  proof real_keeps_value(coefficient.value(), power)
  if power >= 0 { return Number { coefficient: coefficient.shl(power) } }

  // Halving is multiplying by five and moving the point.
  Number { coefficient: coefficient.mul(Integer.from_int(5).pow(-power)), exponent: power }
}

// What the encodings mean.

// The upper half of the range stands for the negative numbers.
pub spec fn twos_complement(bytes: [u8]) -> Int {
  n = little_endian(bytes)
  if 2 * n < pow256(bytes.size) { n } else { n - pow256(bytes.size) }
}

pub spec fn is_bcd(bytes: [u8]) -> Bool {
  every byte in bytes { byte / 16 <= 9 and byte % 16 <= 9 }
}

pub spec fn bcd_value(bytes: [u8]) -> Int {
  lowest = bytes.first() else return 0
  Int(lowest % 16) + 10 * Int(lowest / 16) + 100 * bcd_value(bytes[1..])
}

pub spec fn signed_bcd_value(bytes: [u8]) -> Int? {
  if is_bcd(bytes) { return bcd_value(bytes) }
  highest = bytes[bytes.size - 1]
  digits = bytes[..bytes.size - 1] + [highest % 16]
  if highest / 16 == 15 and is_bcd(digits) { -bcd_value(digits) } else { none }
}

// A single has a sign bit, eight bits of exponent and 23 of fraction.
pub spec fn is_finite(bits: u32) -> Bool { bits / (1 << 23) % 256 != 255 }

// A finite single's magnitude, as a multiple of the smallest one, which is 2^-149.
pub spec fn real_magnitude(bits: u32) -> Int {
  (exponent, fraction) = (Int(bits) / (1 << 23) % 256, Int(bits) % (1 << 23))
  if exponent == 0 { fraction } else { ((1 << 23) + fraction) * big.power(2, exponent - 1) }
}

// Whether it's exactly the single times 10^scale. Both sides are multiplied up to whole numbers.
pub spec fn is_real(sent: Number, bits: u32, scale: Int) -> Bool {
  multiple = if bits >= 1 << 31 { -real_magnitude(bits) } else { real_magnitude(bits) }
  0 <= scale - sent.exponent <= 149
    and sent.coefficient.value() * big.power(2, 149)
      == multiple * big.power(10, scale - sent.exponent)
}

proof fn reversed_is_little_endian(bytes: [u8]) {
  claim big_endian(bytes.reversed()) == little_endian(bytes)
}

proof fn highest_bit_is_sign(bytes: [u8]) {
  claim (2 * little_endian(bytes) >= pow256(bytes.size))
    == (bytes.last() is some(highest) and highest >= 0x80)

  if bytes.size > 1 { highest_bit_is_sign(bytes[1..]) }
}

proof fn sign_bit_alone_is_half(bytes: [u8]) {
  claim (2 * little_endian(bytes) == pow256(bytes.size))
    == (bytes.last() == 0x80 and every n in 0..bytes.size - 1 { bytes[n] == 0 })

  if bytes.size > 1 { sign_bit_alone_is_half(bytes[1..]) }
}

// Each way of finishing `real` keeps the value mantissa × 2^power.
proof fn real_keeps_value(mantissa: Int, power: Int) {
  require -149 <= power

  claim if power >= 0 {
    mantissa * big.power(2, power) * big.power(2, 149) == mantissa * big.power(2, power + 149)
  } else {
    mantissa * big.power(5, -power) * big.power(2, 149)
      == mantissa * big.power(2, power + 149) * big.power(10, -power)
  }

  if power < 0 {
    big.exponents_add(2, power + 149, -power)
    powers_of_ten(-power)
  }
}

proof fn powers_of_ten(n: Int) { claim big.power(10, n) == big.power(2, n) * big.power(5, n) }
