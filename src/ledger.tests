import ./sample_values { day, year }
import ./samples { answer_from, cooling, heat }

fn ledger_of(lines: [Text]) -> Ledger {
  var ledger = Ledger(year)
  for line in lines {
    expect ledger.add_line(line, UnitTable.standard()) is :decoded
  }

  ledger
}

fn outcomes(lines: [Text]) -> List<Text> {
  ledger_of(lines).bills().map(bill => match bill.balance.outcome {
    :consumed(amount) => "{amount}"
    :unknown(problem) => "{problem}"
  })
}

const start = "41 06 0A 42 6C 3F 3C"  // 10 kWh on 2025-12-31
const end = "41 06 19 42 6C 5F 3C"    // 25 kWh on 2026-12-31

test "a meter's telegrams are brought together, whatever their version and address" {
  later = answer_from(1, end, version: 7, address: 9, access_number: 43)
  expect outcomes([later, answer_from(1, start)]) == ["15"]
}

test "a total never comes from a meter with another number, manufacturer or medium" {
  other = each(
    answer_from(2, end),
    answer_from(1, end, manufacturer: :lug),
    answer_from(1, end, medium: 0x0c),
  )

  expect outcomes([answer_from(1, start), other]).sorted()
    == ["no total for 2025-12-31", "no total for 2026-12-31"]
}

test "meters are sorted as text by number, then manufacturer, then medium" {
  bills = ledger_of([
    answer_from(10, "", medium: cooling),
    answer_from(9, "", medium: cooling, manufacturer: :lug),
    answer_from(9, "", medium: heat),
    answer_from(9, "", medium: cooling),
  ]).bills()

  expect bills.map(bill => "{bill.meter.id} {bill.meter.manufacturer} {bill.meter.medium}") == [
    "00000009 KAM cooling (outlet)",
    "00000009 KAM heat (outlet)",
    "00000009 LUG cooling (outlet)",
    "00000010 KAM cooling (outlet)",
  ]
}

test "any status but ok marks its own meter, even in a telegram with no total" {
  status = u8(1) << each(0..8)
  lines = [answer_from(1, "", status: status), answer_from(1, start), answer_from(2, start)]
  expect ledger_of(lines).bills().map(bill => bill.has_bad_status) == [true, false]
}

test "the totals of days outside the period aren't kept" {
  ledger = ledger_of([answer_from(1, "41 06 0A 42 6C 3E 3C 01 06 0C 02 6C 61 31")])
  wider = BillingPeriod { from: day("2025-12-30"), to: day("2027-01-01") }
  balance = billing.balance(ledger.accounts.values()[0].history, wider)
  expect balance.start is none and balance.end is none
}
