import ./sample_values { amount, exact, year }

fn consumed(start: Str, end: Str, used: Str, unit: Str) -> Balance {
  Balance {
    start: amount("{start} {unit}"),
    end: amount("{end} {unit}"),
    outcome: :consumed(exact(used)),
  }
}

const no_total = Outcome.unknown(:no_total(year.from))

test "every unit of a total converts to every unit that can be chosen" {
  from = each(
    consumed("10467", "31401", "20934", "kWh"),
    consumed("9000", "27000", "18000", "Mcal"),
    consumed("37.6812", "113.0436", "75.3624", "GJ"),
  )

  expect convert(from, :kilowatt_hours) == consumed("10467", "31401", "20934", "kWh")
  expect convert(from, :megawatt_hours) == consumed("10.467", "31.401", "20.934", "MWh")
  expect convert(from, :gigajoules) == consumed("37.6812", "113.0436", "75.3624", "GJ")
}

test "a converted number keeps every digit, and no trailing zero" {
  expect convert(consumed("0", "2500", "2500", "kWh"), :gigajoules) == consumed("0", "9", "9", "GJ")
  expect convert(
    consumed("0.000000009", "9223372036.854775809", "9223372036.8547758", "Mcal"),
    :megawatt_hours,
  ) == consumed("0.000000000010467", "10726781.678862104265867", "10726781.6788621042554", "MWh")
}

test "nothing is converted if one of the numbers would never end" {
  balance = each(
    consumed("42.25", "53", "10.75", "GJ"),
    consumed("3.6", "4", "0.4", "GJ"),
    consumed("1", "3.6", "2.6", "GJ"),
    consumed("1", "4.6", "3.6", "GJ"),
    Balance { start: none, end: amount("3 GJ"), outcome: no_total },
    Balance { start: amount("3.6 GJ"), end: amount("1 GJ"), outcome: :unknown(:went_down) },
  )

  expect convert(balance, each(Unit.kilowatt_hours, :megawatt_hours)) is none
  expect convert(balance, :gigajoules) == balance
}

test "a balance with no consumption keeps its reason, and its total is converted" {
  (sent, shown) = (amount("0.9 GJ"), amount("250 kWh"))
  expect convert(Balance { start: sent, end: none, outcome: no_total }, :kilowatt_hours)
    == Balance { start: shown, end: none, outcome: no_total }
  expect convert(Balance { start: none, end: sent, outcome: no_total }, :kilowatt_hours)
    == Balance { start: none, end: shown, outcome: no_total }
}

test "a volume, or a balance with no numbers, stays as it is" {
  balance = each(consumed("1.5", "2.75", "1.25", "m3"), Balance {
    start: none,
    end: none,
    outcome: :unknown(:units_differ),
  })

  expect convert(balance, each(Unit.all)) == balance
}

// No bill has a negative total, since totals.stet leaves those out. But a Balance can hold one, and
// the claims of `convert` are about every Balance, so that it doesn't depend on that rule.
test "a negative number is converted like any other" {
  from = each(
    consumed("-10467", "20934", "31401", "kWh"),
    consumed("-9000", "18000", "27000", "Mcal"),
    consumed("-37.6812", "75.3624", "113.0436", "GJ"),
  )

  expect convert(from, :kilowatt_hours) == consumed("-10467", "20934", "31401", "kWh")
  expect convert(from, :megawatt_hours) == consumed("-10.467", "20.934", "31.401", "MWh")
  expect convert(from, :gigajoules) == consumed("-37.6812", "75.3624", "113.0436", "GJ")

  inexact = Balance { start: amount("3.6 GJ"), end: amount("-1 GJ"), outcome: :unknown(:went_down) }
  expect convert(inexact, each(Unit.kilowatt_hours, :megawatt_hours)) is none
  expect convert(inexact, :gigajoules) == inexact
}
