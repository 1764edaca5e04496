// Gives a meter's balance in the unit of energy that the user chose.
import big
import ./amounts { Amount }
import ./billing { Balance, Outcome }
import ./energy_lemmas
import ./number { Number }

pub table Unit   | symbol: Str {
  kilowatt_hours | "kWh"
  megawatt_hours | "MWh"
  gigajoules     | "GJ"
}

pub Unit is Shown {
  fn text(self) -> Text { @symbol }
}

pub Unit is FromText {
  misfit = "must be kWh, MWh or GJ"
  fn read(text: Str) -> Unit? { Unit.all.first_where(unit => unit.symbol == text) }
}

// The number `numerator` / `denominator` × 10^`exponent`.
data Factor { numerator: Int = 1, denominator: Int = 1, exponent: Int = 0 } where denominator > 0

// These follow from 1 MWh = 1000 kWh = 3.6 GJ and 1 Mcal = 1.163 kWh. The only denominator is 9,
// which shares no factor with ten, so if it leaves a remainder, more places wouldn't help.
table factor_between(from: Str, to: Unit) -> Factor? {
  "kWh"  | :kilowatt_hours => Factor {}
  "kWh"  | :megawatt_hours => Factor { exponent: -3 }
  "kWh"  | :gigajoules     => Factor { numerator: 36, exponent: -4 }
  "Mcal" | :kilowatt_hours => Factor { numerator: 1163, exponent: -3 }
  "Mcal" | :megawatt_hours => Factor { numerator: 1163, exponent: -6 }
  "Mcal" | :gigajoules     => Factor { numerator: 41868, exponent: -7 }
  "GJ"   | :kilowatt_hours => Factor { numerator: 2500, denominator: 9 }
  "GJ"   | :megawatt_hours => Factor { numerator: 25, denominator: 9, exponent: -1 }
  "GJ"   | :gigajoules     => Factor {}
  _      | _               => none
}

// Returns none if one of the numbers would never end, as 1 GJ is 277.777... kWh. A balance that has
// no energy in it comes back as it is.
pub fn convert(balance: Balance, unit: Unit) -> Balance? {
  claim if balance.unit() is some(from) and is_energy(from) {
    if result is some(converted) {
      is_converted(converted, balance, from, unit.symbol)
    } else {
      from == "GJ" and unit.symbol != "GJ"
    }
  } else {
    result == balance
  }

  from = balance.unit() else return balance
  factor = factor_between(from, unit) else return balance
  prove factor.is_ratio(joules(from), joules(unit.symbol))

  var start: Amount? = none, end: Amount? = none
  if balance.start is some(total) {
    start = Amount { number: try factor.apply(total.number), unit: unit.symbol }
  }

  if balance.end is some(total) {
    end = Amount { number: try factor.apply(total.number), unit: unit.symbol }
  }

  outcome: Outcome = match balance.outcome {
    :consumed(used) => :consumed(try factor.apply(used))
    :unknown(problem) => :unknown(problem)
  }

  Balance { start, end, outcome }
}

fn Factor.apply(self, sent: Number) -> Number? {
  claim (result is not none) == (sent.coefficient.value() * @numerator % @denominator == 0)
  claim every from: Int, to: Int {
    if result is some(converted) and @is_ratio(from, to) {
      converted.is_simplest() and converted.is_fraction_of(sent, from, to)
    }
  }

  product = try sent.times_fraction(@numerator, @denominator)
  simple = product.scaled_and_simplified(@exponent)
  spec exact = product.scaled(@exponent)
  prove every from: Int, to: Int {
    if @is_ratio(from, to) { simple.is_fraction_of(sent, from, to) }
  } by {
    if @is_ratio(from, to) {
      prove exact.is_fraction_of(sent, from, to)
      energy_lemmas.simplifying_keeps_fraction(simple, exact, sent, from, to)
    }
  }

  simple
}

// A balance is only left unconverted if one of its numbers has no exact form in the chosen unit.
pub proof fn converts_whenever_exact(balance: Balance, unit: Unit, exact: Balance) {
  require balance.unit() is some(from) and is_converted(exact, balance, from, unit.symbol)

  claim if convert(balance, unit) returns converted { converted is not none }

  if balance.unit() == "GJ" and unit is not :gigajoules {
    if (exact.start, balance.start) is (some(shown), some(sent)) {
      exact_gigajoules_divide_by_nine(shown.number, sent.number, unit)
    }

    if (exact.end, balance.end) is (some(shown), some(sent)) {
      exact_gigajoules_divide_by_nine(shown.number, sent.number, unit)
    }

    if (exact.outcome, balance.outcome) is (:consumed(shown), :consumed(sent)) {
      exact_gigajoules_divide_by_nine(shown, sent, unit)
    }
  }
}

proof fn exact_gigajoules_divide_by_nine(shown: Number, sent: Number, unit: Unit) {
  require unit is not :gigajoules, is_same_energy(shown, sent, "GJ", unit.symbol)

  claim sent.coefficient.value() % 9 == 0

  if sent.coefficient.value() % 9 != 0 {
    energy_lemmas.ninths_never_end(shown, sent, joules("GJ"), joules(unit.symbol))
  }
}

// A bill can still be checked: the consumption is the end minus the start, and isn't negative.
pub proof fn converted_balance_adds_up(balance: Balance, unit: Unit) {
  require adds_up(balance)

  claim if convert(balance, unit) returns some(converted) { adds_up(converted) }

  if convert(balance, unit) returns some(converted)
      and (balance.start, balance.end, balance.outcome) is (some(start), some(end), :consumed(used))
      and (converted.start, converted.end, converted.outcome)
        is (some(first), some(last), :consumed(shown))
      and is_energy(start.unit) {
    energy_lemmas.fraction_keeps_difference(
      shown,
      last.number,
      first.number,
      used,
      end.number,
      start.number,
      joules(start.unit),
      joules(unit.symbol),
    )
  }
}

spec fn adds_up(balance: Balance) -> Bool {
  :consumed(used) = balance.outcome else return true
  (balance.start, balance.end) is (some(start), some(end))
    and used.is_difference(end.number, start.number)
    and used.coefficient.value() >= 0
}

// A total in Wh, MWh or J is already in kWh or GJ.
spec fn is_energy(unit: Str) -> Bool { unit is "kWh" | "GJ" | "Mcal" }

spec fn joules(unit: Str) -> Int {
  megawatt_hour = 3_600_000_000
  kilowatt_hour = megawatt_hour / 1000
  match unit {
    "kWh" => kilowatt_hour
    "MWh" => megawatt_hour
    "Mcal" => kilowatt_hour * 1163 / 1000
    "GJ" => 1_000_000_000
    else => 0
  }
}

spec fn Factor.is_ratio(self, from: Int, to: Int) -> Bool {
  @exponent <= 0 and @numerator * to == @denominator * from * big.power(10, -@exponent)
}

// Whether it's exactly the same energy in the other unit, with no trailing zeros.
spec fn is_same_energy(converted: Number, sent: Number, from: Str, to: Str) -> Bool {
  converted.is_simplest() and converted.is_fraction_of(sent, joules(from), joules(to))
}

spec fn is_same_total(converted: Amount?, sent: Amount?, to: Str) -> Bool {
  total = sent else return converted is none
  converted is some(shown)
    and shown.unit == to
    and is_same_energy(shown.number, total.number, total.unit, to)
}

spec fn is_converted(converted: Balance, sent: Balance, from: Str, to: Str) -> Bool {
  is_same_total(converted.start, sent.start, to)
    and is_same_total(converted.end, sent.end, to)
    and match sent.outcome {
      :consumed(used) =>
        converted.outcome is :consumed(shown) and is_same_energy(shown, used, from, to)
      :unknown(_) => converted.outcome == sent.outcome
    }
}
