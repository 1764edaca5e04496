import ./billing { Balance, Meter }
import ./sample_values { amount, exact, year }

// Every meter has a bad status, which is only noted if nothing else is.
fn sample() -> List<Bill> {
  meter = Meter { id: "00000001", manufacturer: "KAM", medium: "water" }
  [
    Balance {
      start: amount("1.5 m3"),
      end: amount("102.1 m3"),
      outcome: :consumed(exact("100.6")),
    },
    Balance { start: none, end: amount("0.5 m3"), outcome: :unknown(:no_total(year.from)) },
    Balance { start: none, end: none, outcome: :unknown(:units_differ) },
  ].map(balance => Bill { meter, balance, has_bad_status: true })
}

test "the table has its numbers to the right" {
  expect render(sample(), year, :table) == """
    meter     manufacturer  medium  from        to          start    end  consumption  unit  note
    00000001  KAM           water   2025-12-31  2026-12-31    1.5  102.1        100.6  m3    check the meter's status
    00000001  KAM           water   2025-12-31  2026-12-31           0.5               m3    no total for 2025-12-31
    00000001  KAM           water   2025-12-31  2026-12-31                                   the units differ

    """
}

test "the CSV has a cell for every column" {
  expect render(sample(), year, :csv) == """
    meter,manufacturer,medium,from,to,start,end,consumption,unit,note
    00000001,KAM,water,2025-12-31,2026-12-31,1.5,102.1,100.6,m3,check the meter's status
    00000001,KAM,water,2025-12-31,2026-12-31,,0.5,,m3,no total for 2025-12-31
    00000001,KAM,water,2025-12-31,2026-12-31,,,,,the units differ

    """
}

test "JSON leaves out empty fields" {
  meter = `{"meter":"00000001","manufacturer":"KAM","medium":"water",`
    + `"from":"2025-12-31","to":"2026-12-31",`

  expect render(sample(), year, :json).lines() == [
    meter
      + `"start":"1.5","end":"102.1","consumption":"100.6","unit":"m3",`
      + `"note":"check the meter's status"}`,
    meter + `"end":"0.5","unit":"m3","note":"no total for 2025-12-31"}`,
    meter + `"note":"the units differ"}`,
  ]
}

test "with no rows, the table and the CSV still have their heading" {
  expect render([], year, :table)
    == "meter  manufacturer  medium  from  to  start  end  consumption  unit  note\n"
  expect render([], year, :csv)
    == "meter,manufacturer,medium,from,to,start,end,consumption,unit,note\n"
  expect render([], year, :json) == ""
}
