import ./history { current, history_of, saved }
import ./sample_values { first_day, last_day, year }

fn shown(amount: Amount?) -> Text {
  if amount is some(known) { "{known.number} {known.unit}" } else { "?" }
}

fn expect_balance(totals: [Total], expected: Str) {
  result = balance(history_of(totals), year)
  outcome = match result.outcome {
    :consumed(amount) => "{amount}"
    :unknown(problem) => "{problem}"
  }

  expect "{shown(result.start)} to {shown(result.end)}: {outcome}" == expected
  expect balance(history_of(totals.reversed() + totals), year) == result
}

test "the consumption is the end minus the start, with no trailing zeros" {
  expect_balance([saved(first_day, "1.5"), saved(last_day, "11.5")], "1.5 kWh to 11.5 kWh: 10")
  expect_balance([saved(first_day, "1.5"), saved(last_day, "1.5")], "1.5 kWh to 1.5 kWh: 0")
  expect_balance([saved(first_day, "0"), saved(last_day, "0.3")], "0 kWh to 0.3 kWh: 0.3")
}

test "a saved total is used before a current one, however late that is" {
  expect_balance(
    [
      saved(first_day, "1"),
      current(first_day, 86399, "2"),
      current(first_day, 86399, "2.1"),
      current(last_day, 0, "5"),
    ],
    "1 kWh to 5 kWh: 4",
  )
}

test "only the latest current totals have to agree" {
  early = [
    saved(first_day, "1"),
    current(last_day, 5, "7"),
    current(last_day, 5, "8"),
    current(last_day, 6, "3"),
  ]
  expect_balance(early, "1 kWh to 3 kWh: 2")
  expect_balance(
    early + [current(last_day, 6, "3.1")],
    "1 kWh to ?: totals for 2026-12-31 disagree",
  )
}

test "saved totals have to agree whatever their times, and no current one settles it" {
  other = each(saved(first_day, "1.1", second: 60), saved(first_day, "1", "GJ"))
  expect_balance(
    [saved(first_day, "1"), other, current(first_day, 0, "1"), saved(last_day, "5")],
    "? to 5 kWh: totals for 2025-12-31 disagree",
  )
}

test "another day's total is never taken" {
  near = [current("2025-12-30", 86399, "1"), saved("2026-01-01", "1"), saved("2027-01-01", "5")]
  expect_balance(near + [saved(last_day, "5")], "? to 5 kWh: no total for 2025-12-31")
  expect_balance(near + [saved(first_day, "1")], "1 kWh to ?: no total for 2026-12-31")
}

test "the first problem that applies is given" {
  expect_balance([], "? to ?: no total for 2025-12-31")
  expect_balance(
    [saved(last_day, "0.1"), saved(last_day, "0.2")],
    "? to ?: no total for 2025-12-31",
  )
  expect_balance(
    [saved(first_day, "0.1"), saved(first_day, "0.2")],
    "? to ?: totals for 2025-12-31 disagree",
  )
  expect_balance([saved(first_day, "2"), saved(last_day, "1", "GJ")], "? to ?: the units differ")
  expect_balance(
    [saved(first_day, "2"), saved(last_day, "1.9")],
    "2 kWh to 1.9 kWh: the total went down",
  )
}

test "a fall is seen across days that are passed over, and however small it is" {
  ends: List<Total> = [saved(first_day, "1"), saved("2026-01-01", "3"), saved(last_day, "5")]
  passed_over = [
    saved("2026-02-01", "0.1", "GJ"),
    saved("2026-03-01", "0.1"),
    saved("2026-03-01", "0.2"),
  ]
  almost_three = saved("2026-04-01", "2.{"9".repeat(40)}")
  expect_balance(ends + passed_over, "1 kWh to 5 kWh: 4")
  expect_balance(
    ends + passed_over + [almost_three],
    "1 kWh to 5 kWh: the total went down on 2026-04-01",
  )
}
