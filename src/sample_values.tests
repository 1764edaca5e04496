// Numbers, amounts and days for the tests of several modules, written as a bill shows them.
import big { Integer }
import time { Date }
import ./amounts { Amount }
import ./billing_period { BillingPeriod }
import ./number { Number }

// Keeps every digit as it's written, so "12.00" is 1200 × 10^-2. "3e2" is 3 × 10^2.
pub fn exact(text: Str) -> Number {
  (digits, written_power) = text.cut('e')
  power = (written_power else "0").to_int() else panic("a test's exponents are whole")
  (whole, fraction) = digits.cut('.')
  places = fraction else ""
  coefficient = Integer.parse_decimal("{whole}{places}") else panic("a test's numbers are real")
  Number { coefficient, exponent: power - places.size }
}

// Takes a number and its unit, as in "1.5 kWh".
pub fn amount(text: Str) -> Amount {
  (digits, some(unit)) = text.cut(' ') else panic("a test's amounts have a unit")
  Amount { number: exact(digits), unit }
}

pub fn day(text: Str) -> Date { Date.parse(text) else panic("a test's dates are real") }

pub const first_day = "2025-12-31"
pub const last_day = "2026-12-31"
pub const year = BillingPeriod { from: day(first_day), to: day(last_day) }
