// The tests of billing.stet show which totals are chosen, and use these helpers too.
import ./dating { Stamp }
import ./sample_values { amount, day, exact, last_day }

pub fn current(date: Str, second: Int, digits: Str, unit: Str = "kWh") -> Total {
  Total {
    amount: Amount { number: exact(digits), unit },
    stamp: Stamp { day: day(date), second },
    is_saved: false,
  }
}

pub fn saved(date: Str, digits: Str, unit: Str = "kWh", second: Int = 0) -> Total {
  Total { ..current(date, second, digits, unit), is_saved: true }
}

pub fn history_of(totals: [Total]) -> History {
  var history = History()
  for total in totals { history.add(total) }
  history
}

test "a day's repeated and outranked totals aren't kept" {
  totals = [
    current(last_day, 1, "1"),
    current(last_day, 2, "2"),
    saved(last_day, "3"),
    saved(last_day, "3"),
  ]
  expect history_of(totals).choices.values().map(choice => choice.total)
    == [:found(amount("3 kWh"))]
}
