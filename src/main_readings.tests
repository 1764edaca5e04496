// The command's readings, in each format.
import csv
import server/scenarios { CommandResult, run_command, write_file }
import ./hex
import ./main { with_tool }
import ./samples { answer, answer_from, documented, framed }

test "readings are shown as a table" with scenarios {
  records = "04 06 E7 91 00 00 44 06 51 82 00 00 2F 84 90 40 06 07 00 00 00 "
    + "04 6D 3B 97 41 37 42 6F AA BB 0F 01 02"

  with_tool(() => {
    expect run_command("", input: answer(records)) == CommandResult {
      stdout: """
        stdin:1: meter 06855817, KAM version 8, heat (outlet), status: ok
        #  period   storage  tariff  subunit  function       quantity                  value  unit  note
        1  current        0       0        0  instantaneous  energy                 37351000  Wh
        2  saved          1       0        0  instantaneous  energy                 33361000  Wh
        3  current        0       1        2  instantaneous  energy                     7000  Wh
        4  current        0       0        0  instantaneous  date and time  2026-07-01T23:59        summer time
        5                 1       0        0  instantaneous  UNDECODED                              unknown unit code 6F: 42 6F AA BB
        6                                                    UNDECODED                              manufacturer-specific data: 0F 01 02


        """,
    }
  })
}

test "CSV has one heading, and a line for each record" with scenarios {
  with_tool(() => {
    records = "42 6C 5F 3C 02 62 F1 FF 42 6F AA BB 0D FD 11 04 31 2C 41 3D 1F"
    result = run_command("--format csv water.hex -", input: answer(records))
    water = "water.hex:1,12345678,PAD,water,ok"
    heat = "stdin:1,06855817,KAM,heat (outlet),ok"

    // The writer quotes all of a row in which a cell begins with a sign.
    quoted = `"stdin:1","06855817","KAM","heat (outlet)","ok"`
    expect result == CommandResult {
      stdout: """
        source,meter,manufacturer,medium,meter_status,record,status,period,storage,tariff,subunit,function,quantity,value,unit,note,raw
        {water},1,decoded,current,0,0,0,instantaneous,volume,12.565,m3,,03 13 15 31 00
        {water},2,decoded,saved,5,0,0,maximum,volume flow,0.113,m3/h,,DA 02 3B 13 01
        {water},3,decoded,current,0,2,1,instantaneous,energy,218370,Wh,,8B 60 04 37 18 02
        {heat},1,decoded,saved,1,0,0,instantaneous,date,2026-12-31,,,42 6C 5F 3C
        {quoted},"2","decoded","current","0","0","0","instantaneous","temperature difference","-1.5","K","","02 62 F1 FF"
        {heat},3,undecoded,,1,0,0,instantaneous,,,,unknown unit code 6F,42 6F AA BB
        {quoted},"4","decoded","current","0","0","0","instantaneous","customer","'=A,1","","","0D FD 11 04 31 2C 41 3D"
        {heat},5,undecoded,,,,,,,,,manufacturer-specific data (more records follow in the next telegram),1F

        """,
    }
  })
}

test "in CSV, a ' can land inside a text" with scenarios {
  text = hex.spaced("Haus 3;-1.OG".bytes.reversed())
  with_tool(() => {
    expect run_command("-f csv", input: answer("0D FD 10 0C {text}")) == CommandResult {
      stdout: """
        source,meter,manufacturer,medium,meter_status,record,status,period,storage,tariff,subunit,function,quantity,value,unit,note,raw
        "stdin:1","06855817","KAM","heat (outlet)","ok","1","decoded","current","0","0","0","instantaneous","customer location","Haus 3;'-1.OG","","","0D FD 10 0C {text}"

        """,
    }
  })
}

test "JSON has a line for each telegram, and no unit for an undecoded record" with scenarios {
  with_tool(() => {
    result = run_command("-f json", input: answer("C4 61 13 15 31 00 00 01 6F AA"))
    expect result == CommandResult {
      stdout: `{"source":"stdin:1","meter":"06855817","manufacturer":"KAM","version":8,`
        + `"medium":"heat (outlet)","meter_status":"ok","address":5,"access_number":42,"records":[`
        + `{"record":1,"status":"decoded","period":"saved","storage":3,"tariff":2,"subunit":1,`
        + `"function":"instantaneous","quantity":"volume","value":"12.565","unit":"m3",`
        + `"raw":"C4 61 13 15 31 00 00"},`
        + `{"record":2,"status":"undecoded","storage":0,"tariff":0,"subunit":0,`
        + `"function":"instantaneous","note":"unknown unit code 6F","raw":"01 6F AA"}]}`
        + "\n",
    }
  })
}

test "an explanation also covers the lines that give no readings" with scenarios {
  with_tool(() => {
    result = run_command("-f explain", input: "E5\n69\n{documented}")
    expect result.exit_code == 1
    expect result.stdout.starts_with("stdin:1: skipped an acknowledgement\n\nstdin:2: refused")
    expect result.stdout.contains("stdin:3: telegram of 37 bytes")
  })
}

test "an explanation names a skipped request, and points to a meter's error" with scenarios {
  with_tool(() => {
    expect run_command("-f explain", input: "10 5B FE 59 16\n{framed("08 05 70 08")}\n")
      == CommandResult {
        exit_code: 1,
        stdout: """
          stdin:1: skipped a request from the master

          stdin:2: refused, so it has no readings
                0  68 04 04 68 08 05
                6  70                 <-- the meter reports an application error (CI 70)
                7  08 85 16


          """,
        stderr: "mbus: stdin:2: no readings: offset 6: "
          + "the meter reports an application error (CI 70)\n",
      }
  })
}

test "a unit that's sent before its VIFE doesn't turn saved values into today's energy"
    with scenarios {
  // The first unit is "C" with a NUL after it, and the second is "%".
  records = each(
    "02 FC 02 00 43 74 04 06 44 06 51 82 00 00",
    "02 FC 01 25 74 C0 22 {"2F ".repeat(33)} 42 6C 5F 3C 0C 14 89 18 56 00 02 59 3A 09",
  )

  with_tool(() => {
    expect run_command("", input: answer(records)) == CommandResult {
      exit_code: 1,
      stderr: "mbus: stdin:1: no readings: offset 19: "
        + "the record's plain-text unit doesn't follow its extension bytes\n",
    }
  })
}

test "the marker for an invalid value isn't shown as a reading" with scenarios {
  with_tool(() => {
    expect run_command("", input: answer("04 06 00 00 00 80 44 06 51 82 00 00 02 5A 00 80"))
      == CommandResult {
        stdout: """
          stdin:1: meter 06855817, KAM version 8, heat (outlet), status: ok
          #  period  storage  tariff  subunit  function       quantity      value  unit  note
          1                0       0        0  instantaneous  UNDECODED                  the meter marks the value as invalid: 04 06 00 00 00 80
          2  saved         1       0        0  instantaneous  energy     33361000  Wh
          3                0       0        0  instantaneous  UNDECODED                  the meter marks the value as invalid: 02 5A 00 80


          """,
      }
  })
}

// Exports an answer that has these records, all with storage, tariff and subunit 0. Each comes with
// its row's quantity, value, unit and note, and is undecoded if it has no quantity.
fn expect_exported(options: Str, cases: [(Str, Str)]) {
  var expected = List<Text>()
  for n, (raw, outcome) in cases {
    status = if outcome.starts_with(",") { "undecoded," } else { "decoded,current" }
    expected.push(
      "stdin:1,06855817,KAM,heat (outlet),ok,{n + 1},{status},0,0,0,instantaneous,{outcome},{raw}"
    )
  }

  result = run_command("-f csv {options}", input: answer(cases.map(case => case.0).join(" ")))
  expect result.exit_code == 0 and result.stderr == ""
  expect csv.rows(result.stdout, ',')[1..].map(row => row.join(",")) == expected
}

const marked_invalid = ",,,the meter marks the value as invalid"

test "only the lowest integer of a width is invalid, and an error keeps its note" with scenarios {
  with_tool(() => expect_exported("", [
    ("01 5B 80", marked_invalid),
    ("01 5B 81", "flow temperature,-127,degC,"),
    ("02 5A 80 00", "flow temperature,12.8,degC,"),
    ("03 2B 00 00 80", marked_invalid),
    ("04 06 01 00 00 80", "energy,-2147483647000,Wh,"),
    ("06 03 00 00 00 00 00 80", marked_invalid),
    ("07 03 00 00 00 00 00 00 00 80", marked_invalid),
    ("0D 03 E5 00 00 00 00 80", marked_invalid),
    ("04 86 3B 00 00 00 80", marked_invalid),
    ("04 86 18 00 00 00 80", ",,,error or unknown extension 18"),
  ]))
}

test "the marker's bytes are a value if they have no sign, or are BCD or a real" with scenarios {
  with_tool(() => expect_exported("", [
    ("01 7A 80", "bus address,128,,"),
    ("02 FD 60 00 80", "reset counter,32768,,"),
    ("01 FD 17 80", "error flags,0x80,,"),
    ("04 78 00 00 00 80", "fabrication number,2147483648,,"),
    ("0C 06 00 00 00 80", "energy,80000000000,Wh,"),
    ("05 2B 00 00 00 80", "power,0,W,"),
  ]))
}

const wrong_encoding = ",,,this encoding isn't supported for the quantity"

test "text is a value only under an identifier or a plain-text unit" with scenarios {
  with_tool(() => expect_exported("", [
    ("0D 03 03 52 52 45", wrong_encoding),
    ("0D 03 03 33 32 31", wrong_encoding),
    ("0D 6E 01 35", wrong_encoding),
    ("0D 7A 01 35", wrong_encoding),
    ("0D 78 03 33 32 31", "fabrication number,123,,"),
    ("0D FD 11 02 42 34", "customer,4B,,"),
    ("0D 7C 04 6D 6F 6F 72 02 42 34", "named by the meter,4B,room,"),
  ]))
}

test "a user's code takes no text, and neither it nor a meter's unit takes the marker"
    with scenarios {
  with_tool(() => {
    write_file("units.csv", "code,quantity,unit,exponent\nFB 02,reactive energy,kVARh,0\n")
    expect_exported("-u units.csv", [
      ("02 FB 02 00 80", marked_invalid),
      ("0D FB 02 03 52 52 45", wrong_encoding),
      ("02 FB 02 39 30", "reactive energy,12345,kVARh,"),
      ("02 7C 02 6C 6D 00 80", marked_invalid),
      ("02 FB 03 00 80", ",,,unknown unit code FB 03"),
    ])
  })
}

test "a last DIFE of 00 can be current, and the signature FF FF isn't encryption" with scenarios {
  with_tool(() => {
    input = answer_from(6855817, "84 00 06 E7 91 00 00", signature: 0xffff)
    expect run_command("-f csv", input) == CommandResult {
      stdout: """
        source,meter,manufacturer,medium,meter_status,record,status,period,storage,tariff,subunit,function,quantity,value,unit,note,raw
        stdin:1,06855817,KAM,heat (outlet),ok,1,decoded,current,0,0,0,instantaneous,energy,37351000,Wh,,84 00 06 E7 91 00 00

        """,
    }
  })
}

test "without a billing period, a total that can't be billed is still shown" with scenarios {
  input = answer("04 6D 00 09 4F 36 42 6C 5F 3C 44 06 FF FF FF FF")
  with_tool(() => {
    expect run_command("-f csv", input) == CommandResult {
      stdout: """
        source,meter,manufacturer,medium,meter_status,record,status,period,storage,tariff,subunit,function,quantity,value,unit,note,raw
        stdin:1,06855817,KAM,heat (outlet),ok,1,decoded,current,0,0,0,instantaneous,date and time,2026-06-15T09:00,,,04 6D 00 09 4F 36
        stdin:1,06855817,KAM,heat (outlet),ok,2,decoded,saved,1,0,0,instantaneous,date,2026-12-31,,,42 6C 5F 3C
        "stdin:1","06855817","KAM","heat (outlet)","ok","3","decoded","saved","1","0","0","instantaneous","energy","-1000","Wh","","44 06 FF FF FF FF"

        """,
    }
  })
}

test "a user's code is decoded, and scaled by its extensions" with scenarios {
  with_tool(() => {
    write_file("units.csv", "code,quantity,unit,exponent\nFB 02,reactive energy,kVARh,-1\n")
    input = answer("42 FB 82 74 39 30")
    expect run_command("-f csv", input).stdout
      .contains(",undecoded,,1,0,0,instantaneous,,,,unknown")
    expect run_command("-f csv --units units.csv", input).stdout
      .contains(",decoded,saved,1,0,0,instantaneous,reactive energy,12.345,kVARh,")

    write_file("reactive.hex", input)
    expect run_command("-u units.csv reactive.hex").stdout.contains("12.345  kVARh")
    expect run_command("-f explain -u units.csv", input).stdout
      .contains("VIFE: reactive energy, in 10^-1 kVARh")
  })
}
