// A total's number in the unit that a bill gives it in.
import ./number { Number }

// The number is simplified, so `==` compares values. `number.simplest_numbers_compare_by_value`
// proves that.
pub data Amount { number: Number, unit: Text }

pub fn in_billed_unit(number: Number, unit: Str) -> Amount {
  claim is_in_billed_unit(result, number, unit)

  (billed_unit, power) = conversion(unit)
  Amount { number: number.scaled_and_simplified(power), unit: billed_unit }
}

// The unit that a total is given in, and the power of ten that takes it there. The units on the
// left are spelled as in units.stet.
table conversion(unit: Str) -> (Str, Int) {
  "Wh"  => ("kWh", -3)
  "MWh" => ("kWh", 3)
  "J"   => ("GJ", -9)
  else  => (unit, 0)
}

pub spec fn is_in_billed_unit(amount: Amount, number: Number, unit: Str) -> Bool {
  amount.number.is_simplest() and match unit {
    "Wh" => amount.unit == "kWh" and amount.number.is_scaled_from(number, -3)
    "MWh" => amount.unit == "kWh" and amount.number.is_scaled_from(number, 3)
    "J" => amount.unit == "GJ" and amount.number.is_scaled_from(number, -9)
    else => amount.unit == unit and amount.number.is_scaled_from(number, 0)
  }
}
