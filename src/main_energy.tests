// The command's bills with --energy.
import server/scenarios { CommandResult, run_command }
import ./main { with_tool }
import ./main_bills { end_records, last_day, start_records, year }
import ./sample_records { saved }
import ./samples { answer, answer_from }

test "the last --energy is used" with scenarios {
  input = """
    68 25 25 68 08 05 72 17 58 85 06 2D 2C 08 04 2A 00 00 00 44 06 EE 90 00 00 42 6C 5F 3C 84 01 06 51 82 00 00 82 01 6C 3F 3C E1 16

    """

  with_tool(() => {
    expect run_command("{year} -f csv --energy GJ --energy MWh", input) == CommandResult {
      stdout: """
        meter,manufacturer,medium,from,to,start,end,consumption,unit,note
        06855817,KAM,heat (outlet),2025-12-31,2026-12-31,33.361,37.102,3.741,MWh,

        """,
    }
  })
}

test "--energy needs a billing period, and one of its three units spelled just so" with scenarios {
  options = each(
    "{year} --energy Mcal",
    "{year} --energy mWh",
    "{year} --energy kwh",
    "{year} --energy kilowatt_hours",
    "{year} --energy=",
    "{year} --energy kWh --energy m3",
    "--energy kWh",
    "-f csv --energy GJ",
  )

  with_tool(() => {
    input = answer("44 06 EE 90 00 00 42 6C 5F 3C 84 01 06 51 82 00 00 82 01 6C 3F 3C")
    result = run_command(options, input)
    expect result.exit_code == 2 and result.stdout == ""
    expect result.stderr.lines()[0].contains("--energy")
  })
}

test "--energy gives every energy in one unit, and leaves a volume alone" with scenarios {
  input = """
    68 25 25 68 08 05 72 17 58 85 06 2D 2C 08 04 2A 00 00 00 44 06 EE 90 00 00 42 6C 5F 3C 84 01 06 51 82 00 00 82 01 6C 3F 3C E1 16
    68 25 25 68 08 05 72 78 56 34 12 A7 32 08 04 2A 04 00 00 44 0E D0 B6 00 00 42 6C 5F 3C 84 01 0E A0 8C 00 00 82 01 6C 3F 3C F0 16
    68 27 27 68 08 05 72 01 00 00 20 2D 2C 08 04 2A 00 00 00 44 FB 0D D4 30 00 00 42 6C 5F 3C 84 01 FB 0D 10 27 00 00 82 01 6C 3F 3C F6 16
    68 25 25 68 08 05 72 07 20 41 00 2D 2C 08 06 2A 00 00 00 44 13 EA CD 01 00 42 6C 5F 3C 84 01 13 55 54 01 00 82 01 6C 3F 3C 7C 16

    """

  with_tool(() => {
    expect run_command("{year} --energy kWh", input) == CommandResult {
      stdout: """
        meter     manufacturer  medium         from        to           start      end  consumption  unit  note
        00412007  KAM           warm water     2025-12-31  2026-12-31  87.125   118.25       31.125  m3
        06855817  KAM           heat (outlet)  2025-12-31  2026-12-31   33361    37102         3741  kWh
        12345678  LUG           heat (outlet)  2025-12-31  2026-12-31   10000    13000         3000  kWh   check the meter's status
        20000001  KAM           heat (outlet)  2025-12-31  2026-12-31   11630  14537.5       2907.5  kWh

        """,
    }
  })
}

test "energies are converted to GJ with every digit" with scenarios {
  input = """
    68 25 25 68 08 05 72 17 58 85 06 2D 2C 08 04 2A 00 00 00 44 06 EE 90 00 00 42 6C 5F 3C 84 01 06 51 82 00 00 82 01 6C 3F 3C E1 16
    68 25 25 68 08 05 72 78 56 34 12 2D 2C 08 04 2A 00 00 00 44 0E 08 CF 00 00 42 6C 5F 3C 84 01 0E 0A A5 00 00 82 01 6C 3F 3C 40 16
    68 27 27 68 08 05 72 01 00 00 20 2D 2C 08 04 2A 00 00 00 44 FB 0D D5 30 00 00 42 6C 5F 3C 84 01 FB 0D 10 27 00 00 82 01 6C 3F 3C F7 16
    68 25 25 68 08 05 72 01 00 00 30 2D 2C 08 0A 2A 00 00 00 44 00 01 94 35 77 42 6C 5F 3C 84 01 00 01 00 00 00 82 01 6C 3F 3C 03 16

    """

  with_tool(() => {
    expect run_command("{year} -f csv --energy GJ", input) == CommandResult {
      stdout: """
        meter,manufacturer,medium,from,to,start,end,consumption,unit,note
        06855817,KAM,heat (outlet),2025-12-31,2026-12-31,120.0996,133.5672,13.4676,GJ,
        12345678,KAM,heat (outlet),2025-12-31,2026-12-31,42.25,53,10.75,GJ,
        20000001,KAM,heat (outlet),2025-12-31,2026-12-31,41.868,52.3391868,10.4711868,GJ,
        30000001,KAM,cooling (outlet),2025-12-31,2026-12-31,0.0000000036,7.2000000036,7.2,GJ,

        """,
    }
  })
}

test "JSON follows --energy" with scenarios {
  input = """
    68 25 25 68 08 05 72 17 58 85 06 2D 2C 08 04 2A 00 00 00 44 06 EE 90 00 00 42 6C 5F 3C 84 01 06 51 82 00 00 82 01 6C 3F 3C E1 16
    68 27 27 68 08 05 72 78 56 34 12 2D 2C 08 04 2A 00 00 00 44 FB 08 B4 00 00 00 42 6C 5F 3C 84 01 FB 08 48 00 00 00 82 01 6C 3F 3C A0 16
    68 27 27 68 08 05 72 01 00 00 20 2D 2C 08 04 2A 00 00 00 44 FB 0D E8 03 00 00 42 6C 5F 3C 84 01 FB 0D 00 00 00 00 82 01 6C 3F 3C A6 16
    68 27 27 68 08 05 72 01 00 00 30 2D 2C 08 04 2A 00 00 00 44 FB 00 7D 00 00 00 42 6C 5F 3C 84 01 FB 00 7D 00 00 00 82 01 6C 3F 3C AB 16
    68 25 25 68 08 05 72 01 00 00 40 2D 2C 08 07 2A 00 00 00 44 13 BE 0A 00 00 42 6C 5F 3C 84 01 13 DC 05 00 00 82 01 6C 3F 3C 9D 16

    """

  with_tool(() => {
    expect run_command("{year} -f json --energy MWh", input) == CommandResult {
      stdout: """
        \{"meter":"06855817","manufacturer":"KAM","medium":"heat (outlet)","from":"2025-12-31","to":"2026-12-31","start":"33.361","end":"37.102","consumption":"3.741","unit":"MWh"}
        \{"meter":"12345678","manufacturer":"KAM","medium":"heat (outlet)","from":"2025-12-31","to":"2026-12-31","start":"2","end":"5","consumption":"3","unit":"MWh"}
        \{"meter":"20000001","manufacturer":"KAM","medium":"heat (outlet)","from":"2025-12-31","to":"2026-12-31","start":"0","end":"1.163","consumption":"1.163","unit":"MWh"}
        \{"meter":"30000001","manufacturer":"KAM","medium":"heat (outlet)","from":"2025-12-31","to":"2026-12-31","start":"12.5","end":"12.5","consumption":"0","unit":"MWh"}
        \{"meter":"40000001","manufacturer":"KAM","medium":"water","from":"2025-12-31","to":"2026-12-31","start":"1.5","end":"2.75","consumption":"1.25","unit":"m3"}

        """,
    }
  })
}

test "a row that would have to be rounded stays in GJ, with a warning" with scenarios {
  // The totals are in MJ. The second meter's consumption alone would be exact.
  input = [
    answer_from(1, "42 0E 10 0E 42 6C 3F 3C 02 0E A0 0F 02 6C 5F 3C"),
    answer_from(2, "42 0E E8 03 42 6C 3F 3C 02 0E F8 11 02 6C 5F 3C", status: 4),
    answer_from(3, "42 0E 10 0E 42 6C 3F 3C 02 0E 28 23 02 6C 5F 3C"),
  ].join("\n")

  with_tool(() => {
    expect run_command("-f csv {year} --energy kWh", input) == CommandResult {
      stdout: """
        meter,manufacturer,medium,from,to,start,end,consumption,unit,note
        00000001,KAM,heat (outlet),2025-12-31,2026-12-31,3.6,4,0.4,GJ,
        00000002,KAM,heat (outlet),2025-12-31,2026-12-31,1,4.6,3.6,GJ,check the meter's status
        00000003,KAM,heat (outlet),2025-12-31,2026-12-31,1000,2500,1500,kWh,

        """,
      stderr: """
        mbus: meter 00000001, KAM, heat (outlet): not converted: it would have to be rounded in kWh
        mbus: meter 00000002, KAM, heat (outlet): not converted: it would have to be rounded in kWh

        """,
    }
  })
}

test "a row with no consumption is converted after its note is decided" with scenarios {
  input = """
    68 19 19 68 08 05 72 01 00 00 10 2D 2C 08 04 2A 00 00 00 44 06 88 13 00 00 42 6C 5F 3C 4D 16
    68 1C 1C 68 08 05 72 02 00 00 10 2D 2C 08 04 2A 00 00 00 84 01 FB 0D C4 09 00 00 82 01 6C 3F 3C E4 16
    68 25 25 68 08 05 72 03 00 00 10 2D 2C 08 04 2A 00 00 00 44 06 FA 00 00 00 42 6C 5F 3C 84 01 06 28 23 00 00 82 01 6C 3F 3C EE 16
    68 25 25 68 08 05 72 04 00 00 10 2D 2C 08 04 2A 00 00 00 44 0E 20 1C 00 00 42 6C 5F 3C 84 01 06 E8 03 00 00 82 01 6C 3F 3C D9 16
    68 15 15 68 08 05 72 05 00 00 10 2D 2C 08 04 2A 00 00 00 04 06 05 00 00 00 32 16

    """

  with_tool(() => {
    expect run_command("{year} -f csv --energy GJ", input) == CommandResult {
      exit_code: 1,
      stdout: """
        meter,manufacturer,medium,from,to,start,end,consumption,unit,note
        10000001,KAM,heat (outlet),2025-12-31,2026-12-31,,18,,GJ,no total for 2025-12-31
        10000002,KAM,heat (outlet),2025-12-31,2026-12-31,10.467,,,GJ,no total for 2026-12-31
        10000003,KAM,heat (outlet),2025-12-31,2026-12-31,32.4,0.9,,GJ,the total went down
        10000004,KAM,heat (outlet),2025-12-31,2026-12-31,,,,,the units differ
        10000005,KAM,heat (outlet),2025-12-31,2026-12-31,,,,,no total for 2025-12-31

        """,
      stderr: """
        mbus: meter 10000001, KAM, heat (outlet): no consumption: no total for 2025-12-31
        mbus: meter 10000002, KAM, heat (outlet): no consumption: no total for 2026-12-31
        mbus: meter 10000003, KAM, heat (outlet): no consumption: the total went down
        mbus: meter 10000004, KAM, heat (outlet): no consumption: the units differ
        mbus: meter 10000005, KAM, heat (outlet): no consumption: no total for 2025-12-31

        """,
    }
  })
}

test "JSON and --energy keep the notes of a reset and of a shared number" with scenarios {
  input = [
    answer_from(1, start_records),
    answer_from(1, saved("2026-06-30", 5), status: 4),
    answer_from(1, saved(last_day, 1500)),
    answer_from(2, "{start_records} 0C 78 11 11 11 11"),
    answer_from(2, "{end_records} 0C 78 22 22 22 22"),
  ].join("\n")

  with_tool(() => {
    expect run_command("-f json {year} --energy GJ", input) == CommandResult {
      exit_code: 1,
      stdout: """
        \{"meter":"00000001","manufacturer":"KAM","medium":"heat (outlet)","from":"2025-12-31","to":"2026-12-31","start":"3.6","end":"5.4","unit":"GJ","note":"the total went down on 2026-06-30"}
        \{"meter":"00000002","manufacturer":"KAM","medium":"heat (outlet)","from":"2025-12-31","to":"2026-12-31","note":"the fabrication numbers differ"}

        """,
      stderr: """
        mbus: meter 00000001, KAM, heat (outlet): no consumption: the total went down on 2026-06-30
        mbus: meter 00000002, KAM, heat (outlet): no consumption: the fabrication numbers differ

        """,
    }
  })
}
