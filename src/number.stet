// Exact numbers. Scaling only moves the decimal point, so there's nothing to round or overflow.
import big { Integer }

// The number `coefficient` × 10^`exponent`.
pub data Number { coefficient: Integer, exponent: Int = 0 }

// Multiplies by 10^`exponent`, and keeps the trailing zeros.
pub fn Number.scaled(self, exponent: Int) -> Number {
  proved require Int.min_value() <= @exponent + exponent <= Int.max_value()

  claim result.coefficient == @coefficient and result.exponent == @exponent + exponent

  Number { coefficient: @coefficient, exponent: @exponent + exponent }
}

// For a change of unit. Here the exponents' range is checked as the program runs, while a caller of
// `scaled` has to prove it.
pub fn Number.scaled_and_simplified(self, exponent: Int) -> Number {
  claim result.is_simplest() and result.is_scaled_from(self, exponent)

  if @exponent.checked_add(exponent) is none { panic("a meter's exponents are small") }
  @scaled(exponent).simplified()
}

// The same value, with just the places after the point that it needs. Simplified numbers are `==`
// just if their values are, as `simplest_numbers_compare_by_value` proves.
pub fn Number.simplified(self) -> Number {
  claim result.is_simplest() and result.is_scaled_from(self, 0)

  var exponent = min(@exponent, 0)
  var coefficient = @coefficient_for(exponent)
  spec lowest = exponent
  while exponent < 0 {
    // Dropping a zero and raising the exponent keeps the value.
    invariant coefficient.value() * big.power(10, exponent - lowest) == @in_steps_of(lowest)

    tenth = coefficient.div_rem_truncated(Integer.from_int(10)) else panic("ten isn't zero")
    if not tenth.remainder.is_zero() { break }
    coefficient = tenth.quotient
    exponent += 1
  }

  Number { coefficient, exponent }
}

pub fn Number.minus(self, other: Number) -> Number {
  claim result.is_difference(self, other) and result.exponent == min(@exponent, other.exponent)

  exponent = min(@exponent, other.exponent)
  Number { coefficient: @coefficient_for(exponent).sub(other.coefficient_for(exponent)), exponent }
}

pub fn Number.is_less_than(self, other: Number) -> Bool {
  claim result == @is_below(other)

  exponent = min(@exponent, other.exponent)
  @coefficient_for(exponent).compare(other.coefficient_for(exponent)) < 0
}

// Returns none if the quotient would need more places than this number has.
pub fn Number.times_fraction(self, numerator: Int, denominator: Int) -> Number? {
  require denominator > 0

  claim (result is not none) == (@coefficient.value() * numerator % denominator == 0)
  claim if result is some(product) {
    product.exponent == @exponent
      and product.coefficient.value() * denominator == @coefficient.value() * numerator
  }

  division = @coefficient.mul_int(numerator).div_rem_truncated(Integer.from_int(denominator))
    else panic("the denominator isn't zero")
  if not division.remainder.is_zero() { return none }
  Number { coefficient: division.quotient, exponent: @exponent }
}

// The coefficient that gives the same value with a lower exponent.
fn Number.coefficient_for(self, exponent: Int) -> Integer {
  proved require exponent <= @exponent

  claim result.value() == @in_steps_of(exponent)

  zeros = Size.of(i128(@exponent) - exponent) else panic("a meter's exponents are small")
  @coefficient.mul(Integer.from_int(10).pow(zeros))
}

// Trailing zeros are kept, since they show the meter's resolution.
pub Number is Shown {
  fn text(self) -> Text {
    claim spells(result, self)

    sign = if @coefficient.negative { "-" } else { "" }
    "{sign}{move_point(@coefficient.magnitude.decimal(), @exponent)}"
  }
}

// Writes a whole number's digits times 10^exponent.
fn move_point(digits: Str, exponent: Int) -> Text {
  proved require not digits.is_empty(), digits.bytes.all(byte => byte.is_digit())

  claim is_shifted(result, digits, exponent)

  if exponent >= 0 {
    return if digits == "0" { "0" } else { digits + "0".repeat(exponent) }
  }

  point = digits.size + exponent
  if point > 0 {
    digits[..point] + "." + digits[point..]
  } else {
    "0." + "0".repeat(-point) + digits
  }
}

// Whether the text is exactly the number, with its sign.
pub spec fn spells(text: [u8], number: Number) -> Bool {
  n = number.coefficient.value()
  if n < 0 {
    text.first() == '-' and is_shifted(text[1..], decimal(-n), number.exponent)
  } else {
    is_shifted(text, decimal(n), number.exponent)
  }
}

// Every digit has moved by just that many places, and all other places are zero. There's a digit
// before the point, and after it as many as the exponent calls for.
spec fn is_shifted(text: [u8], digits: [u8], exponent: Int) -> Bool {
  text.size > 0
    and text[0] != '.'
    and text.find('.') == (if exponent < 0 { some(text.size - 1 + exponent) } else { none })
    and every place: Int { digit_at(text, place + exponent) == digit_at(digits, place) }
}

// The digit of a written number that's worth 10^place.
spec fn digit_at(text: [u8], place: Int) -> u8 {
  point = text.find('.') else text.size
  index = if place >= 0 { point - 1 - place } else { point - place }
  if 0 <= index < text.size { text[index] } else { '0' }
}

// What the arithmetic means. Numbers are compared as whole multiples of a small enough power of
// ten.

pub spec fn Number.in_steps_of(self, exponent: Int) -> Int {
  @coefficient.value() * big.power(10, @exponent - exponent)
}

pub spec fn Number.is_exactly(self, coefficient: Int, exponent: Int) -> Bool {
  @coefficient.value() == coefficient and @exponent == exponent
}

// Whether this is exactly the other number times 10^power.
pub spec fn Number.is_scaled_from(self, other: Number, power: Int) -> Bool {
  step = min(@exponent, other.exponent + power)
  @in_steps_of(step) == other.in_steps_of(step - power)
}

pub spec fn Number.is_difference(self, end: Number, start: Number) -> Bool {
  step = min(@exponent, min(end.exponent, start.exponent))
  @in_steps_of(step) == end.in_steps_of(step) - start.in_steps_of(step)
}

pub spec fn Number.is_below(self, other: Number) -> Bool {
  step = min(@exponent, other.exponent)
  @in_steps_of(step) < other.in_steps_of(step)
}

// Whether this is exactly the other number times numerator / denominator.
pub spec fn Number.is_fraction_of(self, other: Number, numerator: Int, denominator: Int) -> Bool {
  step = min(@exponent, other.exponent)
  @in_steps_of(step) * denominator == other.in_steps_of(step) * numerator
}

// Whether it's written with no trailing zero after the point.
pub spec fn Number.is_simplest(self) -> Bool {
  @exponent == 0 or (@exponent < 0 and @coefficient.value() % 10 != 0)
}

pub proof fn simplifying_keeps_difference(
  simple: Number,
  exact: Number,
  end: Number,
  start: Number,
) {
  require exact.is_difference(end, start), exact.exponent == min(end.exponent, start.exponent)
  require simple.is_scaled_from(exact, 0)

  claim simple.is_difference(end, start)
  claim (simple.coefficient.value() < 0) == end.is_below(start)

  step = min(simple.exponent, exact.exponent)
  big.exponents_add(10, end.exponent - exact.exponent, exact.exponent - step)
  big.exponents_add(10, start.exponent - exact.exponent, exact.exponent - step)
  prove exact.coefficient.value()
    == end.in_steps_of(exact.exponent) - start.in_steps_of(exact.exponent)
}

// No proof calls this one. It's why History can compare two Amounts with `==`.
pub proof fn simplest_numbers_compare_by_value(a: Number, b: Number) {
  require a.is_simplest(), b.is_simplest()

  claim (a == b) == a.is_scaled_from(b, 0)

  a.coefficient.equals_by_value(b.coefficient)
}

pub proof fn smaller_steps(number: Number, step: Int, smaller: Int) {
  require smaller <= step <= number.exponent

  claim number.in_steps_of(smaller) == number.in_steps_of(step) * big.power(10, step - smaller)

  big.exponents_add(10, number.exponent - step, step - smaller)
}

// If a is below c, any number is above a or below c.
pub proof fn below_is_an_order(a: Number, b: Number, c: Number) {
  claim if a.is_below(c) { a.is_below(b) or b.is_below(c) }

  step = min(a.exponent, min(b.exponent, c.exponent))

  // At a step that's small enough for all three, each comparison is of whole numbers.
  below_at_any_step(a, b, step)
  below_at_any_step(b, c, step)

  // So is the one that's given.
  below_at_any_step(a, c, step)
}

proof fn below_at_any_step(a: Number, b: Number, step: Int) {
  require step <= a.exponent, step <= b.exponent

  claim a.is_below(b) == (a.in_steps_of(step) < b.in_steps_of(step))

  smaller_steps(a, min(a.exponent, b.exponent), step)
  smaller_steps(b, min(a.exponent, b.exponent), step)
}
