// Gives a meter's balance in the unit of energy that the user chose.
import ./consumption { Balance, Outcome }
import ./number { Number }
import ./totals { Amount }

pub table Unit   | symbol: Str {
  kilowatt_hours | "kWh"
  megawatt_hours | "MWh"
  gigajoules     | "GJ"
}

pub Unit is Shown {
  fn text(self) -> Text { @symbol }
}

pub Unit is FromText {
  misfit = "must be kWh, MWh or GJ"
  fn read(text: Str) -> Unit? { Unit.all.first_where(unit => unit.symbol == text) }
}

// The number `numerator` / `denominator` × 10^`exponent`.
data Factor { numerator: Int = 1, denominator: Int = 1, exponent: Int = 0 } where denominator > 0

// These follow from 1 MWh = 1000 kWh = 3.6 GJ and 1 Mcal = 1.163 kWh. The only denominator is 9,
// which shares no factor with ten, so if it leaves a remainder, more places wouldn't help.
table factor_between(from: Str, to: Unit) -> Factor? {
  "kWh"  | :kilowatt_hours => Factor {}
  "kWh"  | :megawatt_hours => Factor { exponent: -3 }
  "kWh"  | :gigajoules     => Factor { numerator: 36, exponent: -4 }
  "Mcal" | :kilowatt_hours => Factor { numerator: 1163, exponent: -3 }
  "Mcal" | :megawatt_hours => Factor { numerator: 1163, exponent: -6 }
  "Mcal" | :gigajoules     => Factor { numerator: 41868, exponent: -7 }
  "GJ"   | :kilowatt_hours => Factor { numerator: 2500, denominator: 9 }
  "GJ"   | :megawatt_hours => Factor { numerator: 25, denominator: 9, exponent: -1 }
  "GJ"   | :gigajoules     => Factor {}
  _      | _               => none
}

// Returns none if one of the numbers would never end, as 1 GJ is 277.777... kWh. A balance that has
// no energy in it comes back as it is.
pub fn convert(balance: Balance, unit: Unit) -> Balance? {
  from = balance.unit() else return balance
  factor = factor_between(from, unit) else return balance

  var start: Amount? = none, end: Amount? = none
  if balance.start is some(total) {
    start = Amount { number: try factor.apply(total.number), unit: unit.symbol }
  }

  if balance.end is some(total) {
    end = Amount { number: try factor.apply(total.number), unit: unit.symbol }
  }

  outcome: Outcome = match balance.outcome {
    :consumed(used) => :consumed(try factor.apply(used))
    :unknown(problem) => :unknown(problem)
  }

  Balance { start, end, outcome }
}

fn Factor.apply(self, number: Number) -> Number? {
  product = try number.times_fraction(@numerator, @denominator)
  exponent = product.exponent.checked_add(@exponent) else panic("a meter's exponents are small")
  Number { ..product, exponent }.simplified()
}
