// The command's bills.
import server/scenarios { CommandResult, run_command, write_file }
import ./hex
import ./main { with_tool }
import ./samples { answer, answer_from }

pub const year = "--from 2025-12-31 --to 2026-12-31"

pub const start_records = "42 6C 3F 3C 44 06 E8 03 00 00"  // 1000 kWh saved on 2025-12-31
pub const end_records = "42 6C 5F 3C 44 06 88 13 00 00"    // 5000 kWh saved on 2026-12-31

// Bills heat meters 1, 2 and so on for the year. Each has the records of its telegrams, and then
// its row from the start onward.
fn expect_year(meters: [(List<Text>, Str)]) {
  var input = ""
  var expected = CommandResult {
    stdout: "meter,manufacturer,medium,from,to,start,end,consumption,unit,note\n",
  }

  for at, (telegrams, row) in meters {
    for records in telegrams { input.add("{answer_from(at + 1, records)}\n") }
    id = (at + 1).zero_pad(8)
    expected.stdout.add("{id},KAM,heat (outlet),2025-12-31,2026-12-31,{row}\n")
    if row.split(',').list() is [_, _, "", _, note] {
      expected.stderr.add("mbus: meter {id}, KAM, heat (outlet): no consumption: {note}\n")
      expected.exit_code = 1
    }
  }

  with_tool(() => { expect run_command("-f csv {year}", input) == expected })
}

// The records of a saved total in kWh, and its date.
pub fn saved_on(date: Str, total: u32) -> Text {
  "42 6C {date} 44 06 {hex.spaced(total.le_bytes())}"
}

const march_31 = "5F 33"
pub const june_30 = "5E 36"
const september_30 = "5E 39"
pub const december_31 = "5F 3C"

test "a billing period has a row for each meter, from all the files" with scenarios {
  with_tool(() => {
    write_file(
      "2027.hex",
      """
        68 36 36 68 08 05 72 17 58 85 06 2D 2C 08 04 2A 00 00 00 04 06 E7 91 00 00 04 6D 1A 0F 65 31 04 14 2C DB 00 00 44 06 EE 90 00 00 42 6C 5F 3C 44 14 CC D8 00 00 42 EC 7E 7F 3C 4D 16
        68 31 31 68 08 05 72 78 56 34 12 A7 32 08 04 2A 04 00 00 04 0E A4 D0 00 00 04 6D 1C 0F 65 31 44 0E 08 CF 00 00 42 6C 5F 3C 84 01 0E 0A A5 00 00 82 01 6C 3F 3C 7C 16
        68 2B 2B 68 08 05 72 07 20 41 00 2D 2C 08 06 2A 00 00 00 44 13 EA CD 01 00 42 6C 5F 3C 84 01 13 55 54 01 00 82 01 6C 3F 3C 44 06 05 00 00 00 CB 16

        """,
    )

    write_file(
      "2026.hex",
      """
        68 25 25 68 08 05 72 17 58 85 06 2D 2C 07 04 2A 00 00 00 04 06 40 83 00 00 04 6D 00 09 47 31 44 06 51 82 00 00 42 6C 3F 3C 0C 16

        """,
    )

    expect run_command("{year} 2027.hex 2026.hex") == CommandResult {
      stdout: """
        meter     manufacturer  medium         from        to           start     end  consumption  unit  note
        00412007  KAM           warm water     2025-12-31  2026-12-31  87.125  118.25       31.125  m3
        06855817  KAM           heat (outlet)  2025-12-31  2026-12-31   33361   37102         3741  kWh
        12345678  LUG           heat (outlet)  2025-12-31  2026-12-31   42.25      53        10.75  GJ    check the meter's status

        """,
    }
  })
}

test "a billing period needs two real dates in order, and can't be explained" with scenarios {
  (options, complaint) = each(
    ("-f csv --from 2026-12-31 --to 2026-12-31", "--from must be earlier than --to"),
    ("--from 2027-01-01 --to 2026-12-31", "--from must be earlier than --to"),
    ("--from 2025-12-31", "--from and --to are needed together"),
    ("--to 2026-12-31", "--from and --to are needed together"),
    ("-f explain {year}", "a billing period has no explanation"),
    ("-f csv --from 2025-12-31 --to 2026-02-29", "--to"),
    ("--from 2025-1-31 --to 2026-12-31", "--from"),
    ("--from 20251231 --to 2026-12-31", "--from"),
    ("--from 2025-12-31T00:00 --to 2026-12-31", "--from"),
    ("--from= --to=", "--from"),
  )

  with_tool(() => {
    input = answer("44 06 64 00 00 00 42 6C 3F 3C 84 01 06 A0 00 00 00 82 01 6C 5F 3C")
    result = run_command(options, input)
    expect result.exit_code == 2 and result.stdout == ""
    expect result.stderr.lines()[0].contains(complaint)
  })
}

test "a billing period covers the files that can be used" with scenarios {
  with_tool(() => {
    write_file("silent.hex", "E5\n")
    expect run_command("-f csv {year} gone.hex silent.hex water.hex") == CommandResult {
      exit_code: 2,
      stdout: """
        meter,manufacturer,medium,from,to,start,end,consumption,unit,note
        12345678,PAD,water,2025-12-31,2026-12-31,,,,,no total for 2025-12-31

        """,
      stderr: """
        mbus: "gone.hex": no such file or folder
        mbus: silent.hex: no telegram from a meter
        mbus: meter 12345678, PAD, water: no consumption: no total for 2025-12-31

        """,
    }
  })
}

test "a billing period covers the lines that aren't refused" with scenarios {
  input = """
    68 19 19 68 08 05 72 17 58 85 06 A7 32 08 04 2A 00 00 00 44 06 F4 01 00 00 42 6C 3F 3C F0 16
    68 19 19 68 08 05 72 17 58 85 06 A7 32 08 04 2A 00 00 00 44 06 BC 02 00 00 42 6C 5F 3C D8 16
    E5
    68 25 25 68 08 05 72 17 58 85 06 2D 2C 08 04 2A 00 00 00 44 06 64 00 00 00 42 6C 3F 3C 84 01 06 A0 00 00 00 82 01 6C 5F 3C 94 16
    68 25 25 68 08 05 72 17 58 85 06 2D 2C 08 0A 2A 00 00 00 44 06 07 00 00 00 42 6C 3F 3C 84 01 06 09 00 00 00 82 01 6C 5F 3C A6 16
    68 25 25 68 08 05 72 17 58 85 06 2D 2C 08 04 2A 00 00 00 44 06 64 00 00 00 42 6C 3F 3C 84 01 06 A0 00 00 00 82 01 6C 5F 3C 94 16

    """

  with_tool(() => {
    expect run_command("-f csv {year}", input) == CommandResult {
      exit_code: 1,
      stdout: """
        meter,manufacturer,medium,from,to,start,end,consumption,unit,note
        06855817,KAM,cooling (outlet),2025-12-31,2026-12-31,7,9,2,kWh,
        06855817,KAM,heat (outlet),2025-12-31,2026-12-31,100,160,60,kWh,
        06855817,LUG,heat (outlet),2025-12-31,2026-12-31,500,,,kWh,no total for 2026-12-31

        """,
      stderr: """
        mbus: stdin:2: no readings: offset 29: the checksum is D8, but the bytes add up to D9
        mbus: meter 06855817, LUG, heat (outlet): no consumption: no total for 2026-12-31

        """,
    }
  })
}

test "only the records that count give a total or a date" with scenarios {
  input = """
    68 7B 7B 68 08 05 72 17 58 85 06 2D 2C 08 04 2A 00 00 00 C4 80 01 06 E8 03 00 00 C2 80 01 6C 3F 3C 84 80 01 06 DC 05 00 00 82 80 01 6C 5F 3C 84 90 01 06 29 23 00 00 84 C0 01 06 2A 23 00 00 94 80 01 06 2B 23 00 00 84 80 01 86 3C 2C 23 00 00 84 80 01 86 22 2D 23 00 00 84 80 01 86 7E 2E 23 00 00 84 80 01 FB 02 2F 23 00 00 84 80 01 06 00 00 00 80 92 80 01 6C 43 32 04 06 30 23 00 00 63 16

    """

  with_tool(() => {
    write_file("units.csv", "code,quantity,unit,exponent\nFB 02,energy,Wh,3\n")

    expect run_command("-f csv -u units.csv {year}", input) == CommandResult {
      stdout: """
        meter,manufacturer,medium,from,to,start,end,consumption,unit,note
        06855817,KAM,heat (outlet),2025-12-31,2026-12-31,1000,1500,500,kWh,

        """,
    }
  })
}

test "totals are converted and subtracted exactly" with scenarios {
  input = """
    68 32 32 68 08 05 72 01 00 00 00 2D 2C 08 04 2A 00 00 00 44 FB 00 4D 01 00 00 42 6C 3F 3C 84 01 06 14 82 00 00 82 01 6C 3F 3C C4 01 03 42 EF 39 02 C2 01 6C 5F 3C 4E 16
    68 2A 2A 68 08 05 72 02 00 00 00 2D 2C 08 04 2A 00 00 00 44 FB 08 A5 01 00 00 42 6C 3F 3C 87 01 08 FF FF FF FF FF FF FF 7F 82 01 6C 5F 3C B8 16
    68 27 27 68 08 05 72 03 00 00 00 2D 2C 08 04 2A 00 00 00 44 FB 0D FA 00 00 00 42 6C 3F 3C 84 01 FB 0C C4 09 00 00 82 01 6C 5F 3C 63 16
    68 25 25 68 08 05 72 04 00 00 00 2D 2C 08 04 2A 00 00 00 44 06 64 00 00 00 42 6C 3F 3C 84 01 0E 84 03 00 00 82 01 6C 5F 3C 8D 16

    """

  with_tool(() => {
    expect run_command("-f csv {year}", input) == CommandResult {
      exit_code: 1,
      stdout: """
        meter,manufacturer,medium,from,to,start,end,consumption,unit,note
        00000001,KAM,heat (outlet),2025-12-31,2026-12-31,33300,37351.234,4051.234,kWh,
        00000002,KAM,heat (outlet),2025-12-31,2026-12-31,42.1,9223372036.854775807,9223371994.754775807,GJ,
        00000003,KAM,heat (outlet),2025-12-31,2026-12-31,250,250,0,Mcal,
        00000004,KAM,heat (outlet),2025-12-31,2026-12-31,,,,,the units differ

        """,
      stderr: """
        mbus: meter 00000004, KAM, heat (outlet): no consumption: the units differ

        """,
    }
  })
}

test "a total that's saved for a day after its telegram's own isn't billed" with scenarios {
  // It's 15 June 2026, and last year's 1000 kWh stands beside the next billing date.
  in_june = "04 6D 00 09 4F 36 04 06 B8 0B 00 00 42 6C 5F 3C 44 06 E8 03 00 00"
  in_january = "04 6D 00 09 65 31"
  expect_year([
    ([start_records, in_june], "1000,,,kWh,no total for 2026-12-31"),
    ([start_records, in_june, "{in_january} {end_records}"], "1000,5000,4000,kWh,"),

    // It's 00:00 on the last day, and the total is saved for 23:59.
    (
      [start_records, "04 6D 00 00 5F 3C 44 6D 3B 17 5F 3C 44 06 88 13 00 00"],
      "1000,5000,4000,kWh,",
    ),

    // A date alone says that it's 30 December. An earlier one beside the clock has no say.
    ([start_records, "02 6C 5E 3C {end_records}"], "1000,,,kWh,no total for 2026-12-31"),
    ([start_records, "{in_january} 02 6C 5E 36 {end_records}"], "1000,5000,4000,kWh,"),
  ])
}

test "another date doesn't stand in for an undecoded clock" with scenarios {
  invalid_clock = "04 6D 80 09 4F 33"
  current = "02 6C 3F 3C 04 06 B8 0B 00 00"  // 3000 kWh, beside the date 2025-12-31
  expect_year([
    (["{invalid_clock} {current}", end_records], ",5000,,kWh,no total for 2025-12-31"),
    ([start_records, "{invalid_clock} {current} {end_records}"], "1000,5000,4000,kWh,"),

    // With an error extension it's still a clock, but with any other it isn't.
    (["04 ED 18 00 09 4F 33 {current}", end_records], ",5000,,kWh,no total for 2025-12-31"),
    (["04 ED 6F 00 09 4F 33 {current}", end_records], "3000,5000,2000,kWh,"),

    // The clock is valid, and another date isn't.
    (["04 6D 00 09 3F 3C 02 6C FF FF 04 06 B8 0B 00 00", end_records], "3000,5000,2000,kWh,"),
  ])
}

test "a negative total isn't billed, and zero is" with scenarios {
  minus_one = "42 6C 3F 3C 44 06 FF FF FF FF"
  expect_year([
    ([minus_one, "42 6C 5F 3C 44 06 EE 90 00 00"], ",37102,,kWh,no total for 2025-12-31"),
    ([minus_one, start_records, end_records], "1000,5000,4000,kWh,"),
    (["42 6C 3F 3C 44 06 00 00 00 00", end_records], "0,5000,5000,kWh,"),
    ([start_records, "42 6C 5F 3C 4C 06 05 00 00 F0"], "1000,,,kWh,no total for 2026-12-31"),

    // With the saved total left out, the day's current one is used.
    ([minus_one, "02 6C 3F 3C 04 06 E8 03 00 00", end_records], "1000,5000,4000,kWh,"),
  ])
}

test "a day with no saved total takes its latest current one" with scenarios {
  input = """
    68 25 25 68 08 05 72 01 00 00 00 2D 2C 08 04 2A 00 00 00 04 06 5C 08 00 00 04 6D 2D 10 4F 36 44 06 E8 03 00 00 42 6C 3F 3C 0E 16
    68 25 25 68 08 05 72 01 00 00 00 2D 2C 08 04 2A 00 00 00 04 06 5A 08 00 00 04 6D 00 08 4F 36 44 06 E8 03 00 00 42 6C 3F 3C D7 16
    68 25 25 68 08 05 72 01 00 00 00 2D 2C 08 04 2A 00 00 00 04 06 66 08 00 00 04 6D 00 08 50 36 44 06 E8 03 00 00 42 6C 3F 3C E4 16
    68 33 33 68 08 05 72 02 00 00 00 2D 2C 08 04 2A 00 00 00 04 06 0C 03 00 00 04 6D 32 10 4F 36 84 01 06 07 03 00 00 84 01 6D 00 00 4F 36 44 06 00 00 00 00 42 6C 3F 3C E0 16

    """

  with_tool(() => {
    expect run_command("-f json --from 2025-12-31 --to 2026-06-15", input) == CommandResult {
      stdout: """
        \{"meter":"00000001","manufacturer":"KAM","medium":"heat (outlet)","from":"2025-12-31","to":"2026-06-15","start":"1000","end":"2140","consumption":"1140","unit":"kWh"}
        \{"meter":"00000002","manufacturer":"KAM","medium":"heat (outlet)","from":"2025-12-31","to":"2026-06-15","start":"0","end":"775","consumption":"775","unit":"kWh"}

        """,
    }
  })
}

test "summer time plays no part in finding a day's latest time" with scenarios {
  // The clocks went back on 25 October 2026, so 02:10 came after 02:50 in summer time.
  input = [
    answer("41 06 01 42 6C 3F 3C 01 06 05 04 6D 32 82 59 3A"),
    answer("01 06 06 04 6D 0A 02 59 3A"),
  ].join("\n")

  with_tool(() => {
    expect run_command("", input).stdout.contains("2026-10-25T02:50        summer time")
    expect run_command("-f csv --from 2025-12-31 --to 2026-10-25", input) == CommandResult {
      stdout: """
        meter,manufacturer,medium,from,to,start,end,consumption,unit,note
        06855817,KAM,heat (outlet),2025-12-31,2026-10-25,1,5,4,kWh,

        """,
    }
  })
}

test "a meter with no consumption has the reason in its note and on standard error" with scenarios {
  input = """
    68 27 27 68 08 05 72 01 00 00 00 2D 2C 08 04 2A 08 00 00 44 06 0A 00 00 00 42 6C 3F 3C 84 01 06 14 00 00 00 84 01 6D 00 00 61 31 B7 16
    68 31 31 68 08 05 72 02 00 00 00 2D 2C 08 04 2A 00 00 00 44 06 0A 00 00 00 42 6C 3F 3C C4 01 06 0B 00 00 00 C2 01 6C 3F 3C 84 01 06 14 00 00 00 82 01 6C 5F 3C 36 16
    68 25 25 68 08 05 72 03 00 00 00 2D 2C 08 04 2A 00 00 00 44 06 96 86 01 00 42 6C 3F 3C 84 01 06 14 00 00 00 82 01 6C 5F 3C CA 16
    68 20 20 68 08 05 72 04 00 00 00 2D 2C 08 04 2A 00 00 00 44 06 0A 00 00 00 42 6C 3F 3C 84 01 06 14 00 00 00 2E 16
    68 14 14 68 08 05 72 04 00 00 00 2D 2C 08 04 2A 00 00 00 82 01 6C 5F 3C 9C 16
    68 29 29 68 08 05 72 05 00 00 00 2D 2C 08 04 2A 00 00 00 44 06 0A 00 00 00 42 6C 3F 3C 42 6C 3E 3B 84 01 06 14 00 00 00 82 01 6C 5F 3C E0 16
    68 0F 0F 68 08 05 72 06 00 00 00 2D 2C 08 04 2A 00 00 00 14 16

    """

  with_tool(() => {
    expect run_command("-f csv {year}", input) == CommandResult {
      exit_code: 1,
      stdout: """
        meter,manufacturer,medium,from,to,start,end,consumption,unit,note
        00000001,KAM,heat (outlet),2025-12-31,2026-12-31,10,,,kWh,no total for 2026-12-31
        00000002,KAM,heat (outlet),2025-12-31,2026-12-31,,20,,kWh,totals for 2025-12-31 disagree
        00000003,KAM,heat (outlet),2025-12-31,2026-12-31,99990,20,,kWh,the total went down
        00000004,KAM,heat (outlet),2025-12-31,2026-12-31,10,,,kWh,no total for 2026-12-31
        00000005,KAM,heat (outlet),2025-12-31,2026-12-31,,20,,kWh,no total for 2025-12-31
        00000006,KAM,heat (outlet),2025-12-31,2026-12-31,,,,,no total for 2025-12-31

        """,
      stderr: """
        mbus: meter 00000001, KAM, heat (outlet): no consumption: no total for 2026-12-31
        mbus: meter 00000002, KAM, heat (outlet): no consumption: totals for 2025-12-31 disagree
        mbus: meter 00000003, KAM, heat (outlet): no consumption: the total went down
        mbus: meter 00000004, KAM, heat (outlet): no consumption: no total for 2026-12-31
        mbus: meter 00000005, KAM, heat (outlet): no consumption: no total for 2025-12-31
        mbus: meter 00000006, KAM, heat (outlet): no consumption: no total for 2025-12-31

        """,
    }
  })
}

test "two meters with one number aren't billed as one" with scenarios {
  (ones, twos) = ("0C 78 11 11 11 11", "0C 78 22 22 22 22")
  (billed, refused) = ("1000,5000,4000,kWh,", ",,,,the fabrication numbers differ")
  expect_year([
    (["{start_records} {ones}", "{end_records} {twos}"], refused),
    (["{start_records} {ones}", "{end_records} {ones}"], billed),
    (["{start_records} {ones}", end_records], billed),

    // A telegram's second number has no say, and nor does a subunit's.
    (["{start_records} {ones} {twos}", "8C 40 78 22 22 22 22 {end_records} {ones}"], billed),

    // A telegram with no total has a say, and the note comes before "no total".
    (["{start_records} {ones}", twos], refused),
  ])
}

test "a reset that the captures show isn't billed" with scenarios {
  reset = saved_on(june_30, 5)
  expect_year([
    (
      [saved_on(december_31, 1500), reset, start_records, saved_on(march_31, 4000)],
      "1000,1500,,kWh,the total went down on 2026-06-30",
    ),

    // Current totals of 4000, 3999 and 2000 kWh.
    (
      [
        start_records,
        "04 6D 00 08 {march_31} 04 06 A0 0F 00 00",
        "04 6D 00 08 {june_30} 04 06 9F 0F 00 00",
        "04 6D 00 08 {september_30} 04 06 D0 07 00 00",
        end_records,
      ],
      "1000,5000,,kWh,the total went down on 2026-06-30",
    ),
    (
      [start_records, saved_on(september_30, 6000), end_records],
      "1000,5000,,kWh,the total went down on 2026-12-31",
    ),
    ([start_records, reset, saved_on(december_31, 900)], "1000,900,,kWh,the total went down"),
    ([start_records, reset], "1000,,,kWh,no total for 2026-12-31"),
  ])
}

test "only the chosen totals of the period's days, in the start's unit, show a reset"
    with scenarios {
  others: List<List<Text>> = [
    // The total stands still, and June's is 3 MWh.
    [
      saved_on(march_31, 1000),
      "42 6C {june_30} 44 FB 00 1E 00 00 00",
      saved_on(september_30, 3000),
    ],
    [saved_on("3E 3C", 9000), saved_on("61 31", 5)],  // the days before and after the period
    ["42 6C {june_30} 44 0E 05 00 00 00"],  // GJ
    [saved_on(june_30, 5), saved_on(june_30, 3000)],  // totals that disagree
    [saved_on(june_30, 3000), "04 6D 00 08 {june_30} 04 06 05 00 00 00"],  // current beside saved
    [saved_on(june_30, 0xffff_ffff)],  // negative
    ["04 6D 00 08 41 32 {saved_on(june_30, 5)}"],  // sent in February
  ]

  expect_year(others.map(more => (more + [start_records, end_records], "1000,5000,4000,kWh,")))
}
