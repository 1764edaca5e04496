import big { Integer }
import ./totals { Stamp }

fn day(text: Str) -> Date { Date.parse(text) else panic("a test's dates are real") }

const first = "2025-12-31"
const last = "2026-12-31"

fn current(date: Str, second: Int, tenths: Int, unit: Str = "kWh") -> Total {
  number = Number { coefficient: Integer.from_int(tenths), exponent: -1 }.simplified()
  Total {
    amount: Amount { number, unit },
    stamp: Stamp { day: day(date), second },
    is_saved: false,
  }
}

fn saved(date: Str, tenths: Int, unit: Str = "kWh", second: Int = 0) -> Total {
  Total { ..current(date, second, tenths, unit), is_saved: true }
}

fn shown(amount: Amount?) -> Text {
  if amount is some(known) { "{known.number} {known.unit}" } else { "?" }
}

fn history_of(totals: [Total]) -> History {
  var history = History()
  for total in totals { history.add(total) }
  history
}

fn expect_balance(totals: [Total], expected: Str) {
  period = BillingPeriod { from: day(first), to: day(last) }
  result = balance(history_of(totals), period)
  outcome = match result.outcome {
    :consumed(amount) => "{amount}"
    :unknown(problem) => "{problem}"
  }

  expect "{shown(result.start)} to {shown(result.end)}: {outcome}" == expected
  expect balance(history_of(totals.reversed() + totals), period) == result
}

test "the consumption is the end minus the start, with no trailing zeros" {
  expect_balance([saved(first, 15), saved(last, 115)], "1.5 kWh to 11.5 kWh: 10")
  expect_balance([saved(first, 15), saved(last, 15)], "1.5 kWh to 1.5 kWh: 0")
  expect_balance([saved(first, 0), saved(last, 3)], "0 kWh to 0.3 kWh: 0.3")
}

test "a saved total is used before a current one, however late that is" {
  expect_balance(
    [saved(first, 10), current(first, 86399, 20), current(first, 86399, 21), current(last, 0, 50)],
    "1 kWh to 5 kWh: 4",
  )
}

test "only the latest current totals have to agree" {
  early = [saved(first, 10), current(last, 5, 70), current(last, 5, 80), current(last, 6, 30)]
  expect_balance(early, "1 kWh to 3 kWh: 2")
  expect_balance(early + [current(last, 6, 31)], "1 kWh to ?: totals for 2026-12-31 disagree")
}

test "saved totals have to agree whatever their times, and no current one settles it" {
  other = each(saved(first, 11, second: 60), saved(first, 10, "GJ"))
  expect_balance(
    [saved(first, 10), other, current(first, 0, 10), saved(last, 50)],
    "? to 5 kWh: totals for 2025-12-31 disagree",
  )
}

test "another day's total is never taken" {
  near = [current("2025-12-30", 86399, 10), saved("2026-01-01", 10), saved("2027-01-01", 50)]
  expect_balance(near + [saved(last, 50)], "? to 5 kWh: no total for 2025-12-31")
  expect_balance(near + [saved(first, 10)], "1 kWh to ?: no total for 2026-12-31")
}

test "the first problem that applies is given" {
  expect_balance([], "? to ?: no total for 2025-12-31")
  expect_balance([saved(last, 1), saved(last, 2)], "? to ?: no total for 2025-12-31")
  expect_balance([saved(first, 1), saved(first, 2)], "? to ?: totals for 2025-12-31 disagree")
  expect_balance([saved(first, 20), saved(last, 10, "GJ")], "? to ?: the units differ")
  expect_balance([saved(first, 20), saved(last, 19)], "2 kWh to 1.9 kWh: the total went down")
}

test "a fall is seen across days that are passed over, and however small it is" {
  ends: List<Total> = [saved(first, 10), saved("2026-01-01", 30), saved(last, 50)]
  passed_over = [saved("2026-02-01", 1, "GJ"), saved("2026-03-01", 1), saved("2026-03-01", 2)]
  var almost_three = saved("2026-04-01", 0)
  almost_three.amount.number = Number {
    coefficient: Integer.from_int(10).pow(40).mul_int(3).sub_int(1),
    exponent: -40,
  }

  expect_balance(ends + passed_over, "1 kWh to 5 kWh: 4")
  expect_balance(
    ends + passed_over + [almost_three],
    "1 kWh to 5 kWh: the total went down on 2026-04-01",
  )
}

test "a day's repeated and outranked totals aren't kept" {
  totals = [current(last, 1, 10), current(last, 2, 20), saved(last, 30), saved(last, 30)]
  expect history_of(totals).choices.values().map(choice => shown(choice.amount)) == ["3 kWh"]
}
