// Facts about fractions of exact numbers, for the proofs in energy.stet. None of this is ever run.
import big
import ./number { Number, smaller_steps }

proof fn fraction_at_any_step(a: Number, b: Number, numerator: Int, denominator: Int, step: Int) {
  require step <= a.exponent, step <= b.exponent

  claim a.is_fraction_of(b, numerator, denominator)
    == (a.in_steps_of(step) * denominator == b.in_steps_of(step) * numerator)

  smaller_steps(a, min(a.exponent, b.exponent), step)
  smaller_steps(b, min(a.exponent, b.exponent), step)
}

pub proof fn simplifying_keeps_fraction(
  simple: Number,
  exact: Number,
  other: Number,
  numerator: Int,
  denominator: Int,
) {
  require exact.is_fraction_of(other, numerator, denominator), simple.is_scaled_from(exact, 0)

  claim simple.is_fraction_of(other, numerator, denominator)

  step = min(simple.exponent, min(exact.exponent, other.exponent))

  // At a step that's small enough for all three, both facts and the claim are about whole numbers.
  fraction_at_any_step(exact, other, numerator, denominator, step)
  fraction_at_any_step(simple, exact, 1, 1, step)
  fraction_at_any_step(simple, other, numerator, denominator, step)
}

proof fn difference_at_any_step(difference: Number, end: Number, start: Number, step: Int) {
  require step <= difference.exponent, step <= end.exponent, step <= start.exponent

  claim difference.is_difference(end, start)
    == (difference.in_steps_of(step) == end.in_steps_of(step) - start.in_steps_of(step))

  own = min(difference.exponent, min(end.exponent, start.exponent))
  smaller_steps(difference, own, step)
  smaller_steps(end, own, step)
  smaller_steps(start, own, step)
}

proof fn fraction_keeps_sign(a: Number, b: Number, numerator: Int, denominator: Int) {
  require numerator > 0, denominator > 0, a.is_fraction_of(b, numerator, denominator)

  claim if b.coefficient.value() >= 0 { a.coefficient.value() >= 0 }
}

// The first three numbers are each the same fraction of the last three.
pub proof fn fraction_keeps_difference(
  used: Number,
  end: Number,
  start: Number,
  old_used: Number,
  old_end: Number,
  old_start: Number,
  numerator: Int,
  denominator: Int,
) {
  require numerator > 0, denominator > 0, old_used.is_difference(old_end, old_start)
  require used.is_fraction_of(old_used, numerator, denominator)
  require end.is_fraction_of(old_end, numerator, denominator)
  require start.is_fraction_of(old_start, numerator, denominator)

  claim used.is_difference(end, start)
  claim if old_used.coefficient.value() >= 0 { used.coefficient.value() >= 0 } by {
    fraction_keeps_sign(used, old_used, numerator, denominator)
  }

  step = min(
    min(used.exponent, min(end.exponent, start.exponent)),
    min(old_used.exponent, min(old_end.exponent, old_start.exponent)),
  )

  fraction_at_any_step(used, old_used, numerator, denominator, step)
  fraction_at_any_step(end, old_end, numerator, denominator, step)
  fraction_at_any_step(start, old_start, numerator, denominator, step)
  difference_at_any_step(old_used, old_end, old_start, step)
  difference_at_any_step(used, end, start, step)
}

// No number of places makes up for a remainder of ninths.
pub proof fn ninths_never_end(a: Number, b: Number, numerator: Int, denominator: Int) {
  require denominator % 9 == 0, b.coefficient.value() * numerator % 9 != 0

  claim not a.is_fraction_of(b, numerator, denominator)

  step = min(a.exponent, b.exponent)
  tens_keep_ninths(b.coefficient.value() * numerator, b.exponent - step)
}

proof fn tens_keep_ninths(n: Int, zeros: Int) {
  require n % 9 != 0

  claim n * big.power(10, zeros) % 9 != 0

  if zeros > 0 { tens_keep_ninths(n, zeros - 1) }
}
