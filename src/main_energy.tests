// The command's bills with --energy.
import server/scenarios { CommandResult, run_command }
import ./main { with_tool }
import ./main_bills { end_records, expect_year, start_records, year }
import ./sample_records { Step, current, fabrication_number, saved, total }
import ./sample_values { first_day, last_day }
import ./samples { answer, answer_from, cooling, power_low, warm_water, water }

// A meter keeps its latest saved total in storage 1, and the one before in storage 2.
fn both_days(start: i32, end: i32, step: Step) -> Text {
  saved(last_day, end, step) + saved(first_day, start, step, storage: 2)
}

test "--energy needs a billing period, and one of its three units spelled just so" with scenarios {
  options = each(
    "{year} --energy Mcal",
    "{year} --energy mWh",
    "{year} --energy kwh",
    "{year} --energy kilowatt_hours",
    "{year} --energy=",
    "{year} --energy kWh --energy m3",
    "--energy kWh",
    "-f csv --energy GJ",
  )

  with_tool(() => {
    input = answer(both_days(33361, 37102, :kilowatt_hours))
    result = run_command(options, input)
    expect result.exit_code == 2 and result.stdout == ""
    expect result.stderr.lines()[0].contains("--energy")
  })
}

test "the last --energy is used" with scenarios {
  expect_year(
    [([both_days(33361, 37102, :kilowatt_hours)], "33.361,37.102,3.741,MWh,")],
    options: "--energy GJ --energy MWh",
  )
}

test "--energy gives every energy in one unit, and leaves a volume alone" with scenarios {
  input = [
    answer_from(6855817, both_days(33361, 37102, :kilowatt_hours)),
    answer_from(
      12345678,
      both_days(36000, 46800, :megajoules),
      status: power_low,
      manufacturer: :lug,
    ),
    answer_from(20000001, both_days(10000, 12500, :megacalories)),
    answer_from(412007, both_days(87125, 118250, :liters), medium: warm_water),
  ].join("\n")

  with_tool(() => {
    expect run_command("{year} --energy kWh", input) == CommandResult {
      stdout: """
        meter     manufacturer  medium         from        to           start      end  consumption  unit  note
        00412007  KAM           warm water     2025-12-31  2026-12-31  87.125   118.25       31.125  m3
        06855817  KAM           heat (outlet)  2025-12-31  2026-12-31   33361    37102         3741  kWh
        12345678  LUG           heat (outlet)  2025-12-31  2026-12-31   10000    13000         3000  kWh   check the meter's status
        20000001  KAM           heat (outlet)  2025-12-31  2026-12-31   11630  14537.5       2907.5  kWh

        """,
    }
  })
}

test "energies are converted to GJ with every digit" with scenarios {
  expect_year(
    [
      ([both_days(33361, 37102, :kilowatt_hours)], "120.0996,133.5672,13.4676,GJ,"),
      ([both_days(42250, 53000, :megajoules)], "42.25,53,10.75,GJ,"),
      ([both_days(10000, 12501, :megacalories)], "41.868,52.3391868,10.4711868,GJ,"),
      ([both_days(1, 2_000_000_001, :milliwatt_hours)], "0.0000000036,7.2000000036,7.2,GJ,"),
    ],
    options: "--energy GJ",
  )
}

test "JSON follows --energy" with scenarios {
  input = [
    answer_from(6855817, both_days(33361, 37102, :kilowatt_hours)),
    answer_from(12345678, both_days(72, 180, :tenths_of_gj)),
    answer_from(20000001, both_days(0, 1000, :megacalories), medium: cooling),
    answer_from(30000001, both_days(125, 125, :tenths_of_mwh)),
    answer_from(40000001, both_days(1500, 2750, :liters), medium: water),
  ].join("\n")

  with_tool(() => {
    expect run_command("{year} -f json --energy MWh", input) == CommandResult {
      stdout: """
        \{"meter":"06855817","manufacturer":"KAM","medium":"heat (outlet)","from":"2025-12-31","to":"2026-12-31","start":"33.361","end":"37.102","consumption":"3.741","unit":"MWh"}
        \{"meter":"12345678","manufacturer":"KAM","medium":"heat (outlet)","from":"2025-12-31","to":"2026-12-31","start":"2","end":"5","consumption":"3","unit":"MWh"}
        \{"meter":"20000001","manufacturer":"KAM","medium":"cooling (outlet)","from":"2025-12-31","to":"2026-12-31","start":"0","end":"1.163","consumption":"1.163","unit":"MWh"}
        \{"meter":"30000001","manufacturer":"KAM","medium":"heat (outlet)","from":"2025-12-31","to":"2026-12-31","start":"12.5","end":"12.5","consumption":"0","unit":"MWh"}
        \{"meter":"40000001","manufacturer":"KAM","medium":"water","from":"2025-12-31","to":"2026-12-31","start":"1.5","end":"2.75","consumption":"1.25","unit":"m3"}

        """,
    }
  })
}

test "a row that would have to be rounded stays in GJ, with a warning" with scenarios {
  // The second meter's consumption alone would be exact.
  input = [
    answer_from(1, saved(first_day, 3600, :megajoules) + current(last_day, 4000, :megajoules)),
    answer_from(
      2,
      saved(first_day, 1000, :megajoules) + current(last_day, 4600, :megajoules),
      status: power_low,
    ),
    answer_from(3, saved(first_day, 3600, :megajoules) + current(last_day, 9000, :megajoules)),
  ].join("\n")

  with_tool(() => {
    expect run_command("-f csv {year} --energy kWh", input) == CommandResult {
      stdout: """
        meter,manufacturer,medium,from,to,start,end,consumption,unit,note
        00000001,KAM,heat (outlet),2025-12-31,2026-12-31,3.6,4,0.4,GJ,
        00000002,KAM,heat (outlet),2025-12-31,2026-12-31,1,4.6,3.6,GJ,check the meter's status
        00000003,KAM,heat (outlet),2025-12-31,2026-12-31,1000,2500,1500,kWh,

        """,
      stderr: """
        mbus: meter 00000001, KAM, heat (outlet): not converted: it would have to be rounded in kWh
        mbus: meter 00000002, KAM, heat (outlet): not converted: it would have to be rounded in kWh

        """,
    }
  })
}

test "a row can stay in GJ beside others in MWh" with scenarios {
  input = [
    answer_from(1, saved(first_day, 1000, :megajoules)),
    answer_from(1, saved(last_day, 4600, :megajoules)),
    answer_from(2, saved(first_day, 3600, :megajoules)),
    answer_from(2, saved(last_day, 9000, :megajoules)),
    answer_from(3, start_records),
    answer_from(3, end_records),
  ].join("\n")

  with_tool(() => {
    expect run_command("-f csv {year} --energy MWh", input) == CommandResult {
      stdout: """
        meter,manufacturer,medium,from,to,start,end,consumption,unit,note
        00000001,KAM,heat (outlet),2025-12-31,2026-12-31,1,4.6,3.6,GJ,
        00000002,KAM,heat (outlet),2025-12-31,2026-12-31,1,2.5,1.5,MWh,
        00000003,KAM,heat (outlet),2025-12-31,2026-12-31,1,5,4,MWh,

        """,
      stderr: "mbus: meter 00000001, KAM, heat (outlet): not converted: "
        + "it would have to be rounded in MWh\n",
    }
  })
}

test "a row with no consumption is converted after its note is decided" with scenarios {
  expect_year(
    [
      ([end_records], ",18,,GJ,no total for 2025-12-31"),
      ([saved(first_day, 2500, :megacalories, storage: 2)], "10.467,,,GJ,no total for 2026-12-31"),
      ([both_days(9000, 250, :kilowatt_hours)], "32.4,0.9,,GJ,the total went down"),
      (
        [saved(last_day, 7200, :megajoules) + saved(first_day, 1000, storage: 2)],
        ",,,,the units differ",
      ),
      ([total(5)], ",,,,no total for 2025-12-31"),
    ],
    options: "--energy GJ",
  )
}

test "JSON and --energy keep the notes of a reset and of a shared number" with scenarios {
  input = [
    answer_from(1, start_records),
    answer_from(1, saved("2026-06-30", 5), status: power_low),
    answer_from(1, saved(last_day, 1500)),
    answer_from(2, start_records + fabrication_number("11111111")),
    answer_from(2, end_records + fabrication_number("22222222")),
  ].join("\n")

  with_tool(() => {
    expect run_command("-f json {year} --energy GJ", input) == CommandResult {
      exit_code: 1,
      stdout: """
        \{"meter":"00000001","manufacturer":"KAM","medium":"heat (outlet)","from":"2025-12-31","to":"2026-12-31","start":"3.6","end":"5.4","unit":"GJ","note":"the total went down on 2026-06-30"}
        \{"meter":"00000002","manufacturer":"KAM","medium":"heat (outlet)","from":"2025-12-31","to":"2026-12-31","note":"the fabrication numbers differ"}

        """,
      stderr: """
        mbus: meter 00000001, KAM, heat (outlet): no consumption: the total went down on 2026-06-30
        mbus: meter 00000002, KAM, heat (outlet): no consumption: the fabrication numbers differ

        """,
    }
  })
}
