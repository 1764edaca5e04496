// The command's bills. Most tests use `expect_year`. Those that need other headers, files or
// formats run the command themselves.
import server/scenarios { CommandResult, run_command, write_file }
import ./main { with_tool }
import ./sample_records { current, date, fabrication_number, saved, total }
import ./sample_values { first_day, last_day }
import ./samples {
  answer, answer_from, cooling, permanent_error, power_low, warm_water, with_wrong_checksum,
}

pub const year = "--from {first_day} --to {last_day}"

pub const start_records = saved(first_day, 1000)
pub const end_records = saved(last_day, 5000)

// It's 15 March 2026 at 09:00, but the clock is marked as invalid.
const invalid_clock = "04 6D 80 09 4F 33 "

// Bills heat meters 1, 2 and so on for the year. Each has the records of its telegrams, and then
// its row from the start onward.
pub fn expect_year(meters: [(List<Text>, Str)], options: Str = "", files: [(Str, Str)] = []) {
  var input = ""
  var expected = CommandResult {
    stdout: "meter,manufacturer,medium,from,to,start,end,consumption,unit,note\n",
  }

  for at, (telegrams, row) in meters {
    for records in telegrams { input.add("{answer_from(at + 1, records)}\n") }
    id = (at + 1).zero_pad(8)
    expected.stdout.add("{id},KAM,heat (outlet),2025-12-31,2026-12-31,{row}\n")
    [_, _, consumption, _, note] = row.split(',').list() else panic("a row has five more cells")
    if consumption.is_empty() {
      expected.stderr.add("mbus: meter {id}, KAM, heat (outlet): no consumption: {note}\n")
      expected.exit_code = 1
    }
  }

  with_tool(() => {
    for (name, contents) in files { write_file(name, contents) }
    expect run_command("-f csv {year} {options}", input) == expected
  })
}

// The options, files and lines.

test "a billing period has a row for each meter, from all the files" with scenarios {
  next_billing_date = "42 EC 7E 7F 3C "  // 2027-12-31, marked as future
  in_2026 =
    answer_from(6855817, current("2026-01-07 09:00", 33600) + saved(first_day, 33361), version: 7)

  in_2027 = [
    answer_from(
      6855817,
      current("2027-01-05 15:26", 37351)
        + total(56108, :tens_of_liters)
        + saved(last_day, 37102)
        + total(55500, :tens_of_liters, storage: 1)
        + next_billing_date,
    ),
    answer_from(
      12345678,
      current("2027-01-05 15:28", 53412, :megajoules)
        + saved(last_day, 53000, :megajoules)
        + saved(first_day, 42250, :megajoules, storage: 2),
      status: power_low,
      manufacturer: :lug,
    ),
    answer_from(
      412007,
      saved(last_day, 118250, :liters)
        + saved(first_day, 87125, :liters, storage: 2)
        + total(5, :kilowatt_hours, storage: 1),
      medium: warm_water,
    ),
  ]

  with_tool(() => {
    write_file("2026.hex", in_2026)
    write_file("2027.hex", in_2027.join("\n"))
    expect run_command("{year} 2027.hex 2026.hex") == CommandResult {
      stdout: """
        meter     manufacturer  medium         from        to           start     end  consumption  unit  note
        00412007  KAM           warm water     2025-12-31  2026-12-31  87.125  118.25       31.125  m3
        06855817  KAM           heat (outlet)  2025-12-31  2026-12-31   33361   37102         3741  kWh
        12345678  LUG           heat (outlet)  2025-12-31  2026-12-31   42.25      53        10.75  GJ    check the meter's status

        """,
    }
  })
}

test "a billing period needs two real dates in order, and can't be explained" with scenarios {
  (options, complaint) = each(
    ("-f csv --from 2026-12-31 --to 2026-12-31", "--from must be earlier than --to"),
    ("--from 2027-01-01 --to 2026-12-31", "--from must be earlier than --to"),
    ("--from 2025-12-31", "--from and --to are needed together"),
    ("--to 2026-12-31", "--from and --to are needed together"),
    ("-f explain {year}", "a billing period has no explanation"),
    ("-f csv --from 2025-12-31 --to 2026-02-29", "--to"),
    ("--from 2025-1-31 --to 2026-12-31", "--from"),
    ("--from 20251231 --to 2026-12-31", "--from"),
    ("--from 2025-12-31T00:00 --to 2026-12-31", "--from"),
    ("--from= --to=", "--from"),
  )

  with_tool(() => {
    input = answer(saved(first_day, 100) + saved(last_day, 160, storage: 2))
    result = run_command(options, input)
    expect result.exit_code == 2 and result.stdout == ""
    expect result.stderr.lines()[0].contains(complaint)
  })
}

test "a bad unit table stops a billing period before any output" with scenarios {
  input = "{answer(start_records)}\n{answer(end_records)}\n"
  with_tool(() => {
    write_file(
      "units.csv",
      "code,quantity,unit,exponent\nFB 02,reactive energy,kVARh,0\n06,energy,kWh,0\n",
    )

    expect run_command("-f csv -u units.csv {year}", input) == CommandResult {
      exit_code: 2,
      stderr: "mbus: units.csv:3: this code is built in, and can't be changed\n",
    }
  })
}

test "a billing period covers the files that can be used" with scenarios {
  with_tool(() => {
    write_file("silent.hex", "E5\n")
    expect run_command("-f csv {year} gone.hex silent.hex water.hex") == CommandResult {
      exit_code: 2,
      stdout: """
        meter,manufacturer,medium,from,to,start,end,consumption,unit,note
        12345678,PAD,water,2025-12-31,2026-12-31,,,,,no total for 2025-12-31

        """,
      stderr: """
        mbus: "gone.hex": no such file or folder
        mbus: silent.hex: no telegram from a meter
        mbus: meter 12345678, PAD, water: no consumption: no total for 2025-12-31

        """,
    }
  })
}

test "a bill joins a file and standard input, however their bytes are written" with scenarios {
  with_colons = answer_from(1, start_records).replace(" ", ":").lower_ascii()
  unspaced = answer_from(1, end_records).replace(" ", "")
  with_tool(() => {
    write_file("start.hex", "# flat 1\r\n{with_colons}\r\n")
    expect run_command("-f csv {year} gone.hex start.hex -", input: "{unspaced} # flat 1\n")
      == CommandResult {
        exit_code: 2,
        stdout: """
          meter,manufacturer,medium,from,to,start,end,consumption,unit,note
          00000001,KAM,heat (outlet),2025-12-31,2026-12-31,1000,5000,4000,kWh,

          """,
        stderr: "mbus: \"gone.hex\": no such file or folder\n",
      }
  })
}

test "a billing period covers the lines that aren't refused" with scenarios {
  repeated = answer(saved(first_day, 100) + saved(last_day, 160, storage: 2))
  input = [
    answer_from(6855817, saved(first_day, 500), manufacturer: :lug),
    with_wrong_checksum(answer_from(6855817, saved(last_day, 700), manufacturer: :lug)),
    "E5",
    repeated,
    answer_from(6855817, saved(first_day, 7) + saved(last_day, 9, storage: 2), medium: cooling),
    repeated,
  ].join("\n")

  with_tool(() => {
    expect run_command("-f csv {year}", input) == CommandResult {
      exit_code: 1,
      stdout: """
        meter,manufacturer,medium,from,to,start,end,consumption,unit,note
        06855817,KAM,cooling (outlet),2025-12-31,2026-12-31,7,9,2,kWh,
        06855817,KAM,heat (outlet),2025-12-31,2026-12-31,100,160,60,kWh,
        06855817,LUG,heat (outlet),2025-12-31,2026-12-31,500,,,kWh,no total for 2026-12-31

        """,
      stderr: """
        mbus: stdin:2: no readings: offset 29: the checksum is D8, but the bytes add up to D9
        mbus: meter 06855817, LUG, heat (outlet): no consumption: no total for 2026-12-31

        """,
    }
  })
}

// Which totals a telegram has.

test "only the records that count give a total or a date" with scenarios {
  // All but the last have storage 32, as the end has.
  ignored = [
    "84 90 01 06 29 23 00 00",     // 9001 kWh in tariff 1
    "84 C0 01 06 2A 23 00 00",     // 9002 kWh in subunit 1
    "94 80 01 06 2B 23 00 00",     // a maximum of 9003 kWh
    "84 80 01 86 3C 2C 23 00 00",  // 9004 kWh of negative contributions
    "84 80 01 86 22 2D 23 00 00",  // 9005 kWh per hour
    "84 80 01 86 7E 2E 23 00 00",  // 9006 kWh in the future
    "84 80 01 FB 02 2F 23 00 00",  // 9007 kWh under the user's code
    "84 80 01 06 00 00 00 80",     // marked as invalid
    "92 80 01 6C 43 32",           // the date of a maximum, 2026-02-03
    "04 06 30 23 00 00",           // a current 9008 kWh with no date
  ].join(" ")

  records = saved(first_day, 1000, storage: 33) + saved(last_day, 1500, storage: 32) + ignored
  expect_year([([records], "1000,1500,500,kWh,")], options: "-u units.csv", files: [
    ("units.csv", "code,quantity,unit,exponent\nFB 02,energy,Wh,3\n"),
  ])
}

test "totals are converted and subtracted exactly" with scenarios {
  most_joules = "87 01 08 FF FF FF FF FF FF FF 7F "  // 2^63 - 1, in storage 2
  expect_year([
    (
      [
        saved(first_day, 333, :tenths_of_mwh)
          + saved(first_day, 33300, storage: 2)
          + saved(last_day, 37_351_234, :watt_hours, storage: 3),
      ],
      "33300,37351.234,4051.234,kWh,",
    ),
    (
      [saved(first_day, 421, :tenths_of_gj) + most_joules + date(last_day, storage: 2)],
      "42.1,9223372036.854775807,9223371994.754775807,GJ,",
    ),
    (
      [saved(first_day, 250, :megacalories) + saved(last_day, 2500, :tenths_of_mcal, storage: 2)],
      "250,250,0,Mcal,",
    ),
    (
      [saved(first_day, 100) + saved(last_day, 900, :megajoules, storage: 2)],
      ",,,,the units differ",
    ),
  ])
}

test "a total that's saved for a day after its telegram's own isn't billed" with scenarios {
  // Last year's 1000 kWh stands beside the next billing date.
  in_june = current("2026-06-15 09:00", 3000) + saved(last_day, 1000)
  in_january = date("2027-01-05 09:00")
  expect_year([
    ([start_records, in_june], "1000,,,kWh,no total for 2026-12-31"),
    ([start_records, in_june, in_january + end_records], "1000,5000,4000,kWh,"),

    // Times play no part.
    (
      [start_records, date("2026-12-31 00:00") + saved("2026-12-31 23:59", 5000)],
      "1000,5000,4000,kWh,",
    ),

    // A date alone says what day it is. An earlier one beside the clock has no say.
    ([start_records, date("2026-12-30") + end_records], "1000,,,kWh,no total for 2026-12-31"),
    ([start_records, in_january + date("2026-06-30") + end_records], "1000,5000,4000,kWh,"),
  ])
}

test "another date doesn't stand in for an undecoded clock" with scenarios {
  dated = current(first_day, 3000)
  invalid_date = "02 6C FF FF "
  expect_year([
    ([invalid_clock + dated, end_records], ",5000,,kWh,no total for 2025-12-31"),
    ([start_records, invalid_clock + dated + end_records], "1000,5000,4000,kWh,"),

    // With the error extension 18 it's still a clock, but with 6F, which is no error, it isn't.
    (["04 ED 18 00 09 4F 33 {dated}", end_records], ",5000,,kWh,no total for 2025-12-31"),
    (["04 ED 6F 00 09 4F 33 {dated}", end_records], "3000,5000,2000,kWh,"),

    // The clock is valid, and another date isn't.
    ([date("2025-12-31 09:00") + invalid_date + total(3000), end_records], "3000,5000,2000,kWh,"),
  ])
}

test "a negative total isn't billed, and zero is" with scenarios {
  minus_one = saved(first_day, -1)
  minus_five_in_bcd = date(last_day, storage: 1) + "4C 06 05 00 00 F0"
  expect_year([
    ([minus_one, saved(last_day, 37102)], ",37102,,kWh,no total for 2025-12-31"),
    ([minus_one, start_records, end_records], "1000,5000,4000,kWh,"),
    ([saved(first_day, 0), end_records], "0,5000,5000,kWh,"),
    ([start_records, minus_five_in_bcd], "1000,,,kWh,no total for 2026-12-31"),

    // With the saved total left out, the day's current one is used.
    ([minus_one, current(first_day, 1000), end_records], "1000,5000,4000,kWh,"),
  ])
}

// Which total is a day's.

test "a day with no saved total takes its latest current one" with scenarios {
  input = [
    answer_from(1, current("2026-06-15 16:45", 2140) + start_records),
    answer_from(1, current("2026-06-15 08:00", 2138) + start_records),
    answer_from(1, current("2026-06-16 08:00", 2150) + start_records),
    answer_from(
      2,
      current("2026-06-15 16:50", 780)
        + saved("2026-06-15 00:00", 775, storage: 2)
        + saved(first_day, 0),
    ),
  ].join("\n")

  with_tool(() => {
    expect run_command("-f json --from 2025-12-31 --to 2026-06-15", input) == CommandResult {
      stdout: """
        \{"meter":"00000001","manufacturer":"KAM","medium":"heat (outlet)","from":"2025-12-31","to":"2026-06-15","start":"1000","end":"2140","consumption":"1140","unit":"kWh"}
        \{"meter":"00000002","manufacturer":"KAM","medium":"heat (outlet)","from":"2025-12-31","to":"2026-06-15","start":"0","end":"775","consumption":"775","unit":"kWh"}

        """,
    }
  })
}

test "summer time plays no part in finding a day's latest time" with scenarios {
  // The clocks went back on 25 October 2026, so 02:10 came after 02:50 in summer time.
  ten_to_three_in_summer_time = "04 6D 32 82 59 3A "
  input = [
    answer(saved(first_day, 1) + total(5) + ten_to_three_in_summer_time),
    answer(current("2026-10-25 02:10", 6)),
  ].join("\n")

  with_tool(() => {
    expect run_command("", input).stdout.contains("2026-10-25T02:50        summer time")
    expect run_command("-f csv --from 2025-12-31 --to 2026-10-25", input) == CommandResult {
      stdout: """
        meter,manufacturer,medium,from,to,start,end,consumption,unit,note
        06855817,KAM,heat (outlet),2025-12-31,2026-10-25,1,5,4,kWh,

        """,
    }
  })
}

// The notes.

test "a meter with no consumption has the reason in its note and on standard error" with scenarios {
  (start, end) = (saved(first_day, 10), saved(last_day, 20, storage: 2))
  expect_year([
    ([start + saved(first_day, 11, storage: 3) + end], ",20,,kWh,totals for 2025-12-31 disagree"),
    ([saved(first_day, 99990) + end], "99990,20,,kWh,the total went down"),

    // The end's date is in another telegram.
    (
      [start + total(20, storage: 2), date(last_day, storage: 2)],
      "10,,,kWh,no total for 2026-12-31",
    ),

    // The start has two dates.
    ([start + date("2025-11-30", storage: 1) + end], ",20,,kWh,no total for 2025-12-31"),
    ([""], ",,,,no total for 2025-12-31"),
  ])
}

test "midnight after the last day gives no total, and that note comes before the status's"
    with scenarios {
  records = saved(first_day, 10) + saved("2027-01-01 00:00", 20, storage: 2)
  input = answer_from(1, records, status: permanent_error)
  with_tool(() => {
    expect run_command("-f csv {year}", input) == CommandResult {
      exit_code: 1,
      stdout: """
        meter,manufacturer,medium,from,to,start,end,consumption,unit,note
        00000001,KAM,heat (outlet),2025-12-31,2026-12-31,10,,,kWh,no total for 2026-12-31

        """,
      stderr: "mbus: meter 00000001, KAM, heat (outlet): no consumption: no total for 2026-12-31\n",
    }
  })
}

test "two meters with one number aren't billed as one" with scenarios {
  (ones, twos) = (fabrication_number("11111111"), fabrication_number("22222222"))
  twos_in_subunit = "8C 40 78 22 22 22 22 "
  (billed, refused) = ("1000,5000,4000,kWh,", ",,,,the fabrication numbers differ")
  expect_year([
    ([start_records + ones, end_records + twos], refused),
    ([start_records + ones, end_records + ones], billed),
    ([start_records + ones, end_records], billed),

    // A telegram's second number has no say, and nor does a subunit's.
    ([start_records + ones + twos, twos_in_subunit + end_records + ones], billed),

    // A telegram with no total has a say, and the note comes before "no total".
    ([start_records + ones, twos], refused),
  ])
}

test "fabrication numbers are compared as the readings show them" with scenarios {
  bcd = fabrication_number("00001234")
  integer = "04 78 D2 04 00 00 "              // 1234
  text = "0D 78 08 34 33 32 31 30 30 30 30 "  // "00001234"
  expect_year([
    ([start_records + bcd, end_records + integer], ",,,,the fabrication numbers differ"),
    ([start_records + bcd, end_records + text], "1000,5000,4000,kWh,"),
  ])
}

test "a reset that the captures show isn't billed" with scenarios {
  reset = saved("2026-06-30", 5)
  expect_year([
    (
      [saved(last_day, 1500), reset, start_records, saved("2026-03-31", 4000)],
      "1000,1500,,kWh,the total went down on 2026-06-30",
    ),
    (
      [
        start_records,
        current("2026-03-31 08:00", 4000),
        current("2026-06-30 08:00", 3999),
        current("2026-09-30 08:00", 2000),
        end_records,
      ],
      "1000,5000,,kWh,the total went down on 2026-06-30",
    ),
    (
      [start_records, saved("2026-09-30", 6000), end_records],
      "1000,5000,,kWh,the total went down on 2026-12-31",
    ),
    ([start_records, reset, saved(last_day, 900)], "1000,900,,kWh,the total went down"),
    ([start_records, reset], "1000,,,kWh,no total for 2026-12-31"),
  ])
}

test "only the chosen totals of the period's days, in the start's unit, show a reset"
    with scenarios {
  june = "2026-06-30"
  others: List<List<Text>> = [
    // The total stands still.
    [saved("2026-03-31", 1000), saved(june, 30, :tenths_of_mwh), saved("2026-09-30", 3000)],
    [saved("2025-12-30", 9000), saved("2027-01-01", 5)],  // outside the period
    [saved(june, 5, :megajoules)],                        // another unit
    [saved(june, 5), saved(june, 3000)],                  // totals that disagree
    [saved(june, 3000), current("{june} 08:00", 5)],      // current beside saved
    [saved(june, -1)],                                    // negative
    [date("2026-02-01 08:00") + saved(june, 5)],          // a day that hadn't come
  ]

  expect_year(others.map(more => (more + [start_records, end_records], "1000,5000,4000,kWh,")))
}

// The limits that README.md lists.

test "some doubtful totals are billed with no note" with scenarios {
  invalid_end = date(last_day, storage: 1) + "44 06 00 00 00 80 "
  highest_bcd_end = date(last_day, storage: 1) + "4C 06 99 99 99 99 "
  error_flags = "02 FD 17 FF 00 "
  ninety_days_old = "01 77 5A "  // an actuality duration
  invalid_clock_in_june = "04 6D 80 09 4F 36 "
  expect_year([
    // The current total that stands in leaves out the rest of its day.
    ([start_records, invalid_end + current("2026-12-31 00:05", 1400)], "1000,1400,400,kWh,"),
    ([start_records, highest_bcd_end], "1000,99999999,99998999,kWh,"),
    ([start_records, end_records + error_flags], "1000,5000,4000,kWh,"),
    ([start_records, current("2026-12-31 23:59", 5000) + ninety_days_old], "1000,5000,4000,kWh,"),

    // With an undecoded clock, nothing says that the end's day hasn't come.
    (
      [start_records, invalid_clock_in_june + date("2026-06-15") + end_records],
      "1000,5000,4000,kWh,",
    ),
  ])
}

test "a saved total that's coarser than the current ones can look like a fall" with scenarios {
  (fine, coarse) = (current("2026-03-30 08:00", 3340), saved("2026-03-31", 33, :tenths_of_mwh))
  expect_year([
    (
      [start_records, fine, coarse, end_records],
      "1000,5000,,kWh,the total went down on 2026-03-31",
    ),
  ])
}
