// Exact numbers. Scaling only moves the decimal point, so there's nothing to round or overflow.
import big { Integer, Nat }

// The number `coefficient` × 10^`exponent`.
pub data Number { coefficient: Integer, exponent: Int = 0 }

pub fn Number.scaled(self, exponent: Int) -> Number {
  proved require Int.min_value() <= @exponent + exponent <= Int.max_value()

  claim result.coefficient == @coefficient and result.exponent == @exponent + exponent

  Number { coefficient: @coefficient, exponent: @exponent + exponent }
}

// The same value, with just the places after the point that it needs. Simplified numbers are `==`
// if their values are.
pub fn Number.simplified(self) -> Number {
  claim result.is_simplest() and result.is_scaled_from(self, 0)

  var exponent = min(@exponent, 0)
  var coefficient = @coefficient_for(exponent)
  spec lowest = exponent
  while exponent < 0 {
    // Dropping a zero and raising the exponent keeps the value.
    invariant coefficient.value() * big.power(10, exponent - lowest) == @in_steps_of(lowest)

    tenth = coefficient.div_rem_truncated(Integer.from_int(10)) else panic("ten isn't zero")
    if not tenth.remainder.is_zero() { break }
    coefficient = tenth.quotient
    exponent += 1
  }

  Number { coefficient, exponent }
}

pub fn Number.minus(self, other: Number) -> Number {
  claim result.is_difference(self, other) and result.exponent == min(@exponent, other.exponent)

  exponent = min(@exponent, other.exponent)
  Number { coefficient: @coefficient_for(exponent).sub(other.coefficient_for(exponent)), exponent }
}

pub fn Number.is_less_than(self, other: Number) -> Bool {
  claim result == @is_below(other)

  exponent = min(@exponent, other.exponent)
  @coefficient_for(exponent).compare(other.coefficient_for(exponent)) < 0
}

// Returns none if the quotient would need more places than this number has.
pub fn Number.times_fraction(self, numerator: Int, denominator: Int) -> Number? {
  require denominator > 0

  claim (result is not none) == (@coefficient.value() * numerator % denominator == 0)
  claim if result is some(product) {
    product.exponent == @exponent
      and product.coefficient.value() * denominator == @coefficient.value() * numerator
  }

  division = @coefficient.mul_int(numerator).div_rem_truncated(Integer.from_int(denominator))
    else panic("the denominator isn't zero")
  if not division.remainder.is_zero() { return none }
  Number { coefficient: division.quotient, exponent: @exponent }
}

// The coefficient that gives the same value with a lower exponent.
fn Number.coefficient_for(self, exponent: Int) -> Integer {
  proved require exponent <= @exponent

  claim result.value() == @in_steps_of(exponent)

  zeros = Size.of(i128(@exponent) - exponent) else panic("a meter's exponents are small")
  @coefficient.mul(Integer.from_int(10).pow(zeros))
}

// Trailing zeros are kept, since they show the meter's resolution.
pub Number is Shown {
  fn text(self) -> Text {
    claim spells(result, self)

    sign = if @coefficient.negative { "-" } else { "" }
    "{sign}{move_point(@coefficient.magnitude.decimal(), @exponent)}"
  }
}

// Writes a whole number's digits times 10^exponent.
fn move_point(digits: Str, exponent: Int) -> Text {
  proved require not digits.is_empty(), digits.bytes.all(byte => byte.is_digit())

  claim is_shifted(result, digits, exponent)

  if exponent >= 0 {
    return if digits == "0" { "0" } else { digits + "0".repeat(exponent) }
  }

  point = digits.size + exponent
  if point > 0 {
    digits[..point] + "." + digits[point..]
  } else {
    "0." + "0".repeat(-point) + digits
  }
}

// Whether the text is exactly the number, with its sign.
pub spec fn spells(text: [u8], number: Number) -> Bool {
  n = number.coefficient.value()
  if n < 0 {
    text.first() == '-' and is_shifted(text[1..], decimal(-n), number.exponent)
  } else {
    is_shifted(text, decimal(n), number.exponent)
  }
}

// Every digit has moved by just that many places, and all other places are zero. There's a digit
// before the point, and after it as many as the exponent calls for.
spec fn is_shifted(text: [u8], digits: [u8], exponent: Int) -> Bool {
  text.size > 0
    and text[0] != '.'
    and text.find('.') == (if exponent < 0 { some(text.size - 1 + exponent) } else { none })
    and every place: Int { digit_at(text, place + exponent) == digit_at(digits, place) }
}

// The digit of a written number that's worth 10^place.
spec fn digit_at(text: [u8], place: Int) -> u8 {
  point = text.find('.') else text.size
  index = if place >= 0 { point - 1 - place } else { point - place }
  if 0 <= index < text.size { text[index] } else { '0' }
}

// What the arithmetic means. Numbers are compared as whole multiples of a small enough power of
// ten.

spec fn Number.in_steps_of(self, exponent: Int) -> Int {
  @coefficient.value() * big.power(10, @exponent - exponent)
}

// Whether this is exactly the other number times 10^power.
pub spec fn Number.is_scaled_from(self, other: Number, power: Int) -> Bool {
  step = min(@exponent, other.exponent + power)
  @in_steps_of(step) == other.in_steps_of(step - power)
}

pub spec fn Number.is_difference(self, end: Number, start: Number) -> Bool {
  step = min(@exponent, min(end.exponent, start.exponent))
  @in_steps_of(step) == end.in_steps_of(step) - start.in_steps_of(step)
}

pub spec fn Number.is_below(self, other: Number) -> Bool {
  step = min(@exponent, other.exponent)
  @in_steps_of(step) < other.in_steps_of(step)
}

// Whether this is exactly the other number times numerator / denominator.
pub spec fn Number.is_fraction_of(self, other: Number, numerator: Int, denominator: Int) -> Bool {
  step = min(@exponent, other.exponent)
  @in_steps_of(step) * denominator == other.in_steps_of(step) * numerator
}

// Whether it's written with no trailing zero after the point.
pub spec fn Number.is_simplest(self) -> Bool {
  @exponent == 0 or (@exponent < 0 and @coefficient.value() % 10 != 0)
}

pub proof fn simplifying_keeps_difference(
  simple: Number,
  exact: Number,
  end: Number,
  start: Number,
) {
  require exact.is_difference(end, start), exact.exponent == min(end.exponent, start.exponent)
  require simple.is_scaled_from(exact, 0)

  claim simple.is_difference(end, start)
  claim (simple.coefficient.value() < 0) == end.is_below(start)

  step = min(simple.exponent, exact.exponent)
  big.exponents_add(10, end.exponent - exact.exponent, exact.exponent - step)
  big.exponents_add(10, start.exponent - exact.exponent, exact.exponent - step)
  prove exact.coefficient.value()
    == end.in_steps_of(exact.exponent) - start.in_steps_of(exact.exponent)
}

pub proof fn simplest_numbers_compare_by_value(a: Number, b: Number) {
  require a.is_simplest(), b.is_simplest()

  claim (a == b) == a.is_scaled_from(b, 0)

  a.coefficient.equals_by_value(b.coefficient)
}

proof fn smaller_steps(number: Number, step: Int, smaller: Int) {
  require smaller <= step <= number.exponent

  claim number.in_steps_of(smaller) == number.in_steps_of(step) * big.power(10, step - smaller)

  big.exponents_add(10, number.exponent - step, step - smaller)
}

// If a is below c, any number is above a or below c.
pub proof fn below_is_an_order(a: Number, b: Number, c: Number) {
  claim if a.is_below(c) { a.is_below(b) or b.is_below(c) }

  step = min(a.exponent, min(b.exponent, c.exponent))

  // At a step that's small enough for all three, each comparison is of whole numbers.
  below_at_any_step(a, b, step)
  below_at_any_step(b, c, step)
  below_at_any_step(a, c, step)
}

proof fn below_at_any_step(a: Number, b: Number, step: Int) {
  require step <= a.exponent, step <= b.exponent

  claim a.is_below(b) == (a.in_steps_of(step) < b.in_steps_of(step))

  smaller_steps(a, min(a.exponent, b.exponent), step)
  smaller_steps(b, min(a.exponent, b.exponent), step)
}

proof fn fraction_at_any_step(a: Number, b: Number, numerator: Int, denominator: Int, step: Int) {
  require step <= a.exponent, step <= b.exponent

  claim a.is_fraction_of(b, numerator, denominator)
    == (a.in_steps_of(step) * denominator == b.in_steps_of(step) * numerator)

  smaller_steps(a, min(a.exponent, b.exponent), step)
  smaller_steps(b, min(a.exponent, b.exponent), step)
}

pub proof fn simplifying_keeps_fraction(
  simple: Number,
  exact: Number,
  other: Number,
  numerator: Int,
  denominator: Int,
) {
  require exact.is_fraction_of(other, numerator, denominator), simple.is_scaled_from(exact, 0)

  claim simple.is_fraction_of(other, numerator, denominator)

  step = min(simple.exponent, min(exact.exponent, other.exponent))

  // At a step that's small enough for all three, both facts and the claim are about whole numbers.
  fraction_at_any_step(exact, other, numerator, denominator, step)
  fraction_at_any_step(simple, exact, 1, 1, step)
  fraction_at_any_step(simple, other, numerator, denominator, step)
}

proof fn difference_at_any_step(difference: Number, end: Number, start: Number, step: Int) {
  require step <= difference.exponent, step <= end.exponent, step <= start.exponent

  claim difference.is_difference(end, start)
    == (difference.in_steps_of(step) == end.in_steps_of(step) - start.in_steps_of(step))

  own = min(difference.exponent, min(end.exponent, start.exponent))
  smaller_steps(difference, own, step)
  smaller_steps(end, own, step)
  smaller_steps(start, own, step)
}

proof fn fraction_keeps_sign(a: Number, b: Number, numerator: Int, denominator: Int) {
  require numerator > 0, denominator > 0, a.is_fraction_of(b, numerator, denominator)

  claim if b.coefficient.value() >= 0 { a.coefficient.value() >= 0 }
}

// The first three numbers are each the same fraction of the last three.
pub proof fn fraction_keeps_difference(
  used: Number,
  end: Number,
  start: Number,
  old_used: Number,
  old_end: Number,
  old_start: Number,
  numerator: Int,
  denominator: Int,
) {
  require numerator > 0, denominator > 0, old_used.is_difference(old_end, old_start)
  require used.is_fraction_of(old_used, numerator, denominator)
  require end.is_fraction_of(old_end, numerator, denominator)
  require start.is_fraction_of(old_start, numerator, denominator)

  claim used.is_difference(end, start)
  claim if old_used.coefficient.value() >= 0 { used.coefficient.value() >= 0 } by {
    fraction_keeps_sign(used, old_used, numerator, denominator)
  }

  step = min(
    min(used.exponent, min(end.exponent, start.exponent)),
    min(old_used.exponent, min(old_end.exponent, old_start.exponent)),
  )

  fraction_at_any_step(used, old_used, numerator, denominator, step)
  fraction_at_any_step(end, old_end, numerator, denominator, step)
  fraction_at_any_step(start, old_start, numerator, denominator, step)
  difference_at_any_step(old_used, old_end, old_start, step)
  difference_at_any_step(used, end, start, step)
}

// No number of places makes up for a remainder of ninths.
pub proof fn ninths_never_end(a: Number, b: Number, numerator: Int, denominator: Int) {
  require denominator % 9 == 0, b.coefficient.value() * numerator % 9 != 0

  claim not a.is_fraction_of(b, numerator, denominator)

  step = min(a.exponent, b.exponent)
  tens_keep_ninths(b.coefficient.value() * numerator, b.exponent - step)
}

proof fn tens_keep_ninths(n: Int, zeros: Int) {
  require n % 9 != 0

  claim n * big.power(10, zeros) % 9 != 0

  if zeros > 0 { tens_keep_ninths(n, zeros - 1) }
}

// All the encodings below are sent lowest byte first.

pub fn unsigned(bytes: [u8]) -> Number {
  claim result.is_exactly(little_endian(bytes), 0)

  proof reversed_is_little_endian(bytes)
  Number { coefficient: Nat.from_bytes(bytes.reversed()).to_integer() }
}

// Two's complement, of any width.
pub fn signed(bytes: [u8]) -> Number {
  claim result.is_exactly(twos_complement(bytes), 0)

  proof big.pow256_is_power_of_two(bytes.size)
  proof highest_bit_is_sign(bytes)
  number = unsigned(bytes)
  is_negative = bytes.last() is some(highest) and highest >= 0x80
  if not is_negative { return number }
  Number { coefficient: number.coefficient.sub(Integer.from_int(1).shl(8 * bytes.size)) }
}

// Whether only the sign bit is set.
pub fn is_lowest_signed(bytes: [u8]) -> Bool {
  claim result == (2 * twos_complement(bytes) == -pow256(bytes.size))

  proof sign_bit_alone_is_half(bytes)
  bytes.last() == 0x80 and bytes[..bytes.size - 1].all(byte => byte == 0)
}

// Binary-coded decimal, where a highest digit of F is a minus sign. Returns none for any other
// digit above 9, which is how a meter shows that it has no value.
pub fn signed_bcd(bytes: [u8]) -> Number? {
  claim (result is not none) == (signed_bcd_value(bytes) is not none)
  claim if result is some(number) and signed_bcd_value(bytes) is some(n) { number.is_exactly(n, 0) }

  if bytes.last() is some(highest) and highest >> 4 == 0x0f {
    return bcd(bytes[..bytes.size - 1] + [highest & 0x0f], is_negative: true)
  }

  bcd(bytes, is_negative: false)
}

// Binary-coded decimal whose sign was sent separately.
pub fn bcd(bytes: [u8], is_negative: Bool) -> Number? {
  claim (result is not none) == is_bcd(bytes)
  claim if result is some(number) {
    number.is_exactly(if is_negative { -bcd_value(bytes) } else { bcd_value(bytes) }, 0)
  }

  var magnitude = Integer.from_int(0)
  for byte in reverse bytes {
    (tens, ones) = (Int(byte >> 4), Int(byte & 0x0f))
    if tens > 9 or ones > 9 { return none }
    magnitude = magnitude.mul_int(100).add_int(tens * 10 + ones)
  }

  Number { coefficient: if is_negative { magnitude.neg() } else { magnitude } }
}

// The exact value of an IEEE 754 single, or none for an infinity or a NaN.
pub fn real(bits: u32) -> Number? {
  claim (result is not none) == is_finite(bits)
  claim if result is some(number) { number.is_real(bits, 0) }

  biased_power = Int((bits >> 23) & 0xff)
  if biased_power == 0xff { return none }

  // The value is mantissa × 2^power. Subnormal numbers have no hidden bit.
  var mantissa = Int(bits & 0x7f_ffff), power = -149
  if biased_power > 0 {
    mantissa += 1 << 23
    power = biased_power - 150
  }

  spec magnitude = mantissa * big.power(2, power + 149)
  prove magnitude == real_magnitude(bits)
  while power < 0 and mantissa % 2 == 0 {
    invariant -149 <= power and magnitude == mantissa * big.power(2, power + 149)

    mantissa /= 2
    power += 1
  }

  coefficient = Integer.from_int(if bits >> 31 == 1 { -mantissa } else { mantissa })
  proof real_keeps_value(coefficient.value(), power)
  if power >= 0 { return Number { coefficient: coefficient.shl(power) } }

  // Halving is multiplying by five and moving the point.
  Number { coefficient: coefficient.mul(Integer.from_int(5).pow(-power)), exponent: power }
}

// What the encodings mean.

pub spec fn Number.is_exactly(self, coefficient: Int, exponent: Int) -> Bool {
  @coefficient.value() == coefficient and @exponent == exponent
}

// The upper half of the range stands for the negative numbers.
pub spec fn twos_complement(bytes: [u8]) -> Int {
  n = little_endian(bytes)
  if 2 * n < pow256(bytes.size) { n } else { n - pow256(bytes.size) }
}

pub spec fn is_bcd(bytes: [u8]) -> Bool {
  every byte in bytes { byte / 16 <= 9 and byte % 16 <= 9 }
}

pub spec fn bcd_value(bytes: [u8]) -> Int {
  lowest = bytes.first() else return 0
  Int(lowest % 16) + 10 * Int(lowest / 16) + 100 * bcd_value(bytes[1..])
}

pub spec fn signed_bcd_value(bytes: [u8]) -> Int? {
  if is_bcd(bytes) { return bcd_value(bytes) }
  highest = bytes[bytes.size - 1]
  digits = bytes[..bytes.size - 1] + [highest % 16]
  if highest / 16 == 15 and is_bcd(digits) { -bcd_value(digits) } else { none }
}

// A single has a sign bit, eight bits of exponent and 23 of fraction.
pub spec fn is_finite(bits: u32) -> Bool { bits / (1 << 23) % 256 != 255 }

// A finite single's magnitude, as a multiple of the smallest one, which is 2^-149.
pub spec fn real_magnitude(bits: u32) -> Int {
  (exponent, fraction) = (Int(bits) / (1 << 23) % 256, Int(bits) % (1 << 23))
  if exponent == 0 { fraction } else { ((1 << 23) + fraction) * big.power(2, exponent - 1) }
}

// Whether this is exactly the single times 10^scale. Both sides are multiplied up to whole numbers.
pub spec fn Number.is_real(self, bits: u32, scale: Int) -> Bool {
  multiple = if bits >= 1 << 31 { -real_magnitude(bits) } else { real_magnitude(bits) }
  0 <= scale - @exponent <= 149
    and @coefficient.value() * big.power(2, 149) == multiple * big.power(10, scale - @exponent)
}

proof fn reversed_is_little_endian(bytes: [u8]) {
  claim big_endian(bytes.reversed()) == little_endian(bytes)
}

proof fn highest_bit_is_sign(bytes: [u8]) {
  claim (2 * little_endian(bytes) >= pow256(bytes.size))
    == (bytes.last() is some(highest) and highest >= 0x80)

  if bytes.size > 1 { highest_bit_is_sign(bytes[1..]) }
}

proof fn sign_bit_alone_is_half(bytes: [u8]) {
  claim (2 * little_endian(bytes) == pow256(bytes.size))
    == (bytes.last() == 0x80 and every n in 0..bytes.size - 1 { bytes[n] == 0 })

  if bytes.size > 1 { sign_bit_alone_is_half(bytes[1..]) }
}

// Each way of finishing `real` keeps the value mantissa × 2^power.
proof fn real_keeps_value(mantissa: Int, power: Int) {
  require -149 <= power

  claim if power >= 0 {
    mantissa * big.power(2, power) * big.power(2, 149) == mantissa * big.power(2, power + 149)
  } else {
    mantissa * big.power(5, -power) * big.power(2, 149)
      == mantissa * big.power(2, power + 149) * big.power(10, -power)
  }

  if power < 0 {
    big.exponents_add(2, power + 149, -power)
    powers_of_ten(-power)
  }
}

proof fn powers_of_ten(n: Int) { claim big.power(10, n) == big.power(2, n) * big.power(5, n) }
