// These tests run the real main on a simulated machine.
import csv
import server/scenarios { CommandResult, run_command, start_command, write_file }
import ./billing_model { Code, Sender, Sent, Serials, Slot, Steps, Storage, When }
import ./hex
import ./samples { answer, answer_from, documented, framed }

fn with_tool(scene: fn()) {
  scenarios.run(main, autostart: false, files: [("water.hex", documented)], scene)
}

test "readings are shown as a table" with scenarios {
  records = "04 06 E7 91 00 00 44 06 51 82 00 00 2F 84 90 40 06 07 00 00 00 "
    + "04 6D 3B 97 41 37 42 6F AA BB 0F 01 02"

  with_tool(() => {
    expect run_command("", input: answer(records)) == CommandResult {
      stdout: """
        stdin:1: meter 06855817, KAM version 8, heat (outlet), status: ok
        #  period   storage  tariff  subunit  function       quantity                  value  unit  note
        1  current        0       0        0  instantaneous  energy                 37351000  Wh
        2  saved          1       0        0  instantaneous  energy                 33361000  Wh
        3  current        0       1        2  instantaneous  energy                     7000  Wh
        4  current        0       0        0  instantaneous  date and time  2026-07-01T23:59        summer time
        5                 1       0        0  instantaneous  UNDECODED                              unknown unit code 6F: 42 6F AA BB
        6                                                    UNDECODED                              manufacturer-specific data: 0F 01 02


        """,
    }
  })
}

test "CSV has one heading, and a line for each record" with scenarios {
  with_tool(() => {
    records = "42 6C 5F 3C 02 62 F1 FF 42 6F AA BB 0D FD 11 04 31 2C 41 3D 1F"
    result = run_command("--format csv water.hex -", input: answer(records))
    water = "water.hex:1,12345678,PAD,water,ok"
    heat = "stdin:1,06855817,KAM,heat (outlet),ok"

    // The writer quotes all of a row in which a cell begins with a sign.
    quoted = `"stdin:1","06855817","KAM","heat (outlet)","ok"`
    expect result == CommandResult {
      stdout: """
        source,meter,manufacturer,medium,meter_status,record,status,period,storage,tariff,subunit,function,quantity,value,unit,note,raw
        {water},1,decoded,current,0,0,0,instantaneous,volume,12.565,m3,,03 13 15 31 00
        {water},2,decoded,saved,5,0,0,maximum,volume flow,0.113,m3/h,,DA 02 3B 13 01
        {water},3,decoded,current,0,2,1,instantaneous,energy,218370,Wh,,8B 60 04 37 18 02
        {heat},1,decoded,saved,1,0,0,instantaneous,date,2026-12-31,,,42 6C 5F 3C
        {quoted},"2","decoded","current","0","0","0","instantaneous","temperature difference","-1.5","K","","02 62 F1 FF"
        {heat},3,undecoded,,1,0,0,instantaneous,,,,unknown unit code 6F,42 6F AA BB
        {quoted},"4","decoded","current","0","0","0","instantaneous","customer","'=A,1","","","0D FD 11 04 31 2C 41 3D"
        {heat},5,undecoded,,,,,,,,,manufacturer-specific data (more records follow in the next telegram),1F

        """,
    }
  })
}

test "JSON has a line for each telegram, and no unit for an undecoded record" with scenarios {
  with_tool(() => {
    result = run_command("-f json", input: answer("C4 61 13 15 31 00 00 01 6F AA"))
    expect result == CommandResult {
      stdout: `{"source":"stdin:1","meter":"06855817","manufacturer":"KAM","version":8,`
        + `"medium":"heat (outlet)","meter_status":"ok","address":5,"access_number":42,"records":[`
        + `{"record":1,"status":"decoded","period":"saved","storage":3,"tariff":2,"subunit":1,`
        + `"function":"instantaneous","quantity":"volume","value":"12.565","unit":"m3",`
        + `"raw":"C4 61 13 15 31 00 00"},`
        + `{"record":2,"status":"undecoded","storage":0,"tariff":0,"subunit":0,`
        + `"function":"instantaneous","note":"unknown unit code 6F","raw":"01 6F AA"}]}`
        + "\n",
    }
  })
}

test "a refused line prints no readings, and the lines after it are still read" with scenarios {
  with_tool(() => {
    damaged = documented.replace("15 31", "16 31")
    result = run_command("", input: "# flat 3\r\n{damaged}\r\n\r\n68 1\r\nE5\r\n{answer("")}\r\n")
    expect result == CommandResult {
      exit_code: 1,
      stdout: "stdin:6: meter 06855817, KAM version 8, heat (outlet), status: ok\nno records\n\n",
      stderr: "mbus: stdin:2: no readings: offset 35: the checksum is 18, but the bytes add up to 19\n"
        + "mbus: stdin:4: no readings: the byte at column 4 has only one digit\n",
    }
  })
}

type MeterId = Int where 0 <= it <= 99_999_999
type Flip = u8 where it > 0

// A position is taken modulo the telegram's size.
type Harm = intact | cut(u8) | flipped(u8, Flip) | dropped(u8) | extended(u8)
type Line = answer(MeterId, u16, Harm) | acknowledgement | comment
type Capture = List<Line> where it.size <= 6

// The meter sends its volume in m3, and last year's, which was 7.
fn written_answer(id: MeterId, volume: u16, harm: Harm) -> Text {
  id_bytes = hex.spaced(hex.parse(id.zero_pad(8)).reversed())
  records = "03 16 {hex.spaced(volume.le_bytes())} 00 41 16 07"
  var bytes = hex.parse(framed("08 05 72 {id_bytes} 2D 2C 08 04 2A 00 00 00 {records}"))
  match harm {
    :intact => {}
    :cut(at) => bytes.truncate(1 + Int(at) % (bytes.size - 1))
    :flipped(at, flip) => bytes[Int(at) % bytes.size] ^= flip
    :dropped(at) => _ = bytes.remove(Int(at) % bytes.size)
    :extended(byte) => bytes.push(byte)
  }

  hex.spaced(bytes)
}

test "each intact answer is exported under its own meter, and each damaged one is reported" (
  capture: Capture,
) with scenarios {
  var input = "", readings = List<Text>(), complaints = List<Text>()
  for n, line in capture {
    source = "stdin:{n + 1}"
    match line {
      :acknowledgement => input.add("E5\n")
      :comment => input.add("# {documented}\n")
      :answer(id, volume, harm) => {
        input.add("{written_answer(id, volume, harm)}\n")
        if harm is :intact {
          meter = "{source} {id.zero_pad(8)}"
          readings.append(["{meter} current {volume}", "{meter} saved 7"])
        } else {
          complaints.push("mbus: {source}: no readings: offset ")
        }
      }
    }
  }

  if not capture.any(line => line is :answer(_, _, _)) {
    complaints.push("mbus: stdin: no telegram from a meter")
  }

  with_tool(() => {
    result = run_command("-f csv", input)
    rows = csv.rows(result.stdout, ',')[1..]
    expect rows.map(row => "{row[0]} {row[1]} {row[7]} {row[13]}") == readings
    expect result.exit_code == if complaints.is_empty() { 0 } else { 1 }
    messages = result.stderr.lines()
    expect messages.size == complaints.size
    for n, complaint in complaints { expect messages[n].starts_with(complaint) }
  })
}

test "a comment can't swallow the telegrams after a lone carriage return" with scenarios {
  with_tool(() => {
    expect run_command("", input: "{documented} # flat 3\r{documented} # flat 4\r")
      == CommandResult {
        exit_code: 1,
        stderr: "mbus: stdin:1: no readings: the carriage return at column 120 has no line feed\n",
      }
  })
}

test "a unit that's sent before its VIFE doesn't turn saved values into today's energy"
    with scenarios {
  // The first unit is "C" with a NUL after it, and the second is "%".
  records = each(
    "02 FC 02 00 43 74 04 06 44 06 51 82 00 00",
    "02 FC 01 25 74 C0 22 {"2F ".repeat(33)} 42 6C 5F 3C 0C 14 89 18 56 00 02 59 3A 09",
  )

  with_tool(() => {
    expect run_command("", input: answer(records)) == CommandResult {
      exit_code: 1,
      stderr: "mbus: stdin:1: no readings: offset 19: "
        + "the record's plain-text unit doesn't follow its extension bytes\n",
    }
  })
}

test "the marker for an invalid value isn't shown as a reading" with scenarios {
  with_tool(() => {
    expect run_command("", input: answer("04 06 00 00 00 80 44 06 51 82 00 00 02 5A 00 80"))
      == CommandResult {
        stdout: """
          stdin:1: meter 06855817, KAM version 8, heat (outlet), status: ok
          #  period  storage  tariff  subunit  function       quantity      value  unit  note
          1                0       0        0  instantaneous  UNDECODED                  the meter marks the value as invalid: 04 06 00 00 00 80
          2  saved         1       0        0  instantaneous  energy     33361000  Wh
          3                0       0        0  instantaneous  UNDECODED                  the meter marks the value as invalid: 02 5A 00 80


          """,
      }
  })
}

// Exports an answer that has these records, all with storage, tariff and subunit 0. Each comes with
// its row's quantity, value, unit and note, and is undecoded if it has no quantity.
fn expect_exported(options: Str, cases: [(Str, Str)]) {
  var expected = List<Text>()
  for n, (raw, outcome) in cases {
    status = if outcome.starts_with(",") { "undecoded," } else { "decoded,current" }
    expected.push(
      "stdin:1,06855817,KAM,heat (outlet),ok,{n + 1},{status},0,0,0,instantaneous,{outcome},{raw}"
    )
  }

  result = run_command("-f csv {options}", input: answer(cases.map(case => case.0).join(" ")))
  expect result.exit_code == 0 and result.stderr == ""
  expect csv.rows(result.stdout, ',')[1..].map(row => row.join(",")) == expected
}

const marked_invalid = ",,,the meter marks the value as invalid"

test "only the lowest integer of a width is invalid, and an error keeps its note" with scenarios {
  with_tool(() => expect_exported("", [
    ("01 5B 80", marked_invalid),
    ("01 5B 81", "flow temperature,-127,degC,"),
    ("02 5A 80 00", "flow temperature,12.8,degC,"),
    ("03 2B 00 00 80", marked_invalid),
    ("04 06 01 00 00 80", "energy,-2147483647000,Wh,"),
    ("06 03 00 00 00 00 00 80", marked_invalid),
    ("07 03 00 00 00 00 00 00 00 80", marked_invalid),
    ("0D 03 E5 00 00 00 00 80", marked_invalid),
    ("04 86 3B 00 00 00 80", marked_invalid),
    ("04 86 18 00 00 00 80", ",,,error or unknown extension 18"),
  ]))
}

test "the marker's bytes are a value if they have no sign, or are BCD or a real" with scenarios {
  with_tool(() => expect_exported("", [
    ("01 7A 80", "bus address,128,,"),
    ("02 FD 60 00 80", "reset counter,32768,,"),
    ("01 FD 17 80", "error flags,0x80,,"),
    ("04 78 00 00 00 80", "fabrication number,2147483648,,"),
    ("0C 06 00 00 00 80", "energy,80000000000,Wh,"),
    ("05 2B 00 00 00 80", "power,0,W,"),
  ]))
}

const wrong_encoding = ",,,this encoding isn't supported for the quantity"

test "text is a value only under an identifier or a plain-text unit" with scenarios {
  with_tool(() => expect_exported("", [
    ("0D 03 03 52 52 45", wrong_encoding),
    ("0D 03 03 33 32 31", wrong_encoding),
    ("0D 6E 01 35", wrong_encoding),
    ("0D 7A 01 35", wrong_encoding),
    ("0D 78 03 33 32 31", "fabrication number,123,,"),
    ("0D FD 11 02 42 34", "customer,4B,,"),
    ("0D 7C 04 6D 6F 6F 72 02 42 34", "named by the meter,4B,room,"),
  ]))
}

test "a user's code takes no text, and neither it nor a meter's unit takes the marker"
    with scenarios {
  with_tool(() => {
    write_file("units.csv", "code,quantity,unit,exponent\nFB 02,reactive energy,kVARh,0\n")
    expect_exported("-u units.csv", [
      ("02 FB 02 00 80", marked_invalid),
      ("0D FB 02 03 52 52 45", wrong_encoding),
      ("02 FB 02 39 30", "reactive energy,12345,kVARh,"),
      ("02 7C 02 6C 6D 00 80", marked_invalid),
      ("02 FB 03 00 80", ",,,unknown unit code FB 03"),
    ])
  })
}

test "a last DIFE of 00 can be current, and the signature FF FF isn't encryption" with scenarios {
  with_tool(() => {
    input = framed("08 05 72 17 58 85 06 2D 2C 08 04 2A 00 FF FF 84 00 06 E7 91 00 00")
    expect run_command("-f csv", input) == CommandResult {
      stdout: """
        source,meter,manufacturer,medium,meter_status,record,status,period,storage,tariff,subunit,function,quantity,value,unit,note,raw
        stdin:1,06855817,KAM,heat (outlet),ok,1,decoded,current,0,0,0,instantaneous,energy,37351000,Wh,,84 00 06 E7 91 00 00

        """,
    }
  })
}

test "an explanation also covers the lines that give no readings" with scenarios {
  with_tool(() => {
    result = run_command("-f explain", input: "E5\n69\n{documented}")
    expect result.exit_code == 1
    expect result.stdout.starts_with("stdin:1: skipped an acknowledgement\n\nstdin:2: refused")
    expect result.stdout.contains("stdin:3: telegram of 37 bytes")
  })
}

test "a user's code is decoded, and scaled by its extensions" with scenarios {
  with_tool(() => {
    write_file("units.csv", "code,quantity,unit,exponent\nFB 02,reactive energy,kVARh,-1\n")
    input = answer("42 FB 82 74 39 30")
    expect run_command("-f csv", input).stdout
      .contains(",undecoded,,1,0,0,instantaneous,,,,unknown")
    expect run_command("-f csv --units units.csv", input).stdout
      .contains(",decoded,saved,1,0,0,instantaneous,reactive energy,12.345,kVARh,")

    write_file("reactive.hex", input)
    expect run_command("-u units.csv reactive.hex").stdout.contains("12.345  kVARh")
    expect run_command("-f explain -u units.csv", input).stdout
      .contains("VIFE: reactive energy, in 10^-1 kVARh")
  })
}

test "a bad unit table stops the command before any output" with scenarios {
  with_tool(() => {
    expect run_command("-f csv -u units.csv water.hex")
      == CommandResult { exit_code: 2, stderr: "mbus: \"units.csv\": no such file or folder\n" }

    write_file("units.csv", "code,quantity,unit,exponent\n13,volume,l,0\n")
    expect run_command("-f csv -u units.csv water.hex") == CommandResult {
      exit_code: 2,
      stderr: "mbus: units.csv:2: this code is built in, and can't be changed\n",
    }
  })
}

test "each file is read, even after one that's missing" with scenarios {
  with_tool(() => {
    result = run_command("gone.hex water.hex -", input: answer(""))
    expect result.exit_code == 2
    expect result.stderr == "mbus: \"gone.hex\": no such file or folder\n"
    expect result.stdout.starts_with("water.hex:1: meter 12345678, PAD version 1, water")
    expect result.stdout.contains("\nstdin:1: meter 06855817")
  })
}

test "a file's name can't act on the terminal" with scenarios {
  with_tool(() => {
    write_file("a\u{1b}b.hex", documented)
    expect run_command("a\u{1b}b.hex").stdout.starts_with("a\u{fffd}b.hex:1: meter 12345678")
  })
}

test "a capture in which no meter answered is a failure" with scenarios {
  with_tool(() => {
    write_file("silent.hex", each("", "10 5B FE 59 16\n"))
    expect run_command("silent.hex")
      == CommandResult { exit_code: 1, stderr: "mbus: silent.hex: no telegram from a meter\n" }
  })
}

test "a reader that goes away ends the tool with 141" with scenarios {
  with_tool(() => {
    process = start_command("water.hex")
    process.close_output()
    expect process.wait_for_exit(1m) == 141
  })
}

const year = "--from 2025-12-31 --to 2026-12-31"

test "a billing period has a row for each meter, from all the files" with scenarios {
  with_tool(() => {
    write_file(
      "2027.hex",
      """
        68 36 36 68 08 05 72 17 58 85 06 2D 2C 08 04 2A 00 00 00 04 06 E7 91 00 00 04 6D 1A 0F 65 31 04 14 2C DB 00 00 44 06 EE 90 00 00 42 6C 5F 3C 44 14 CC D8 00 00 42 EC 7E 7F 3C 4D 16
        68 31 31 68 08 05 72 78 56 34 12 A7 32 08 04 2A 04 00 00 04 0E A4 D0 00 00 04 6D 1C 0F 65 31 44 0E 08 CF 00 00 42 6C 5F 3C 84 01 0E 0A A5 00 00 82 01 6C 3F 3C 7C 16
        68 2B 2B 68 08 05 72 07 20 41 00 2D 2C 08 06 2A 00 00 00 44 13 EA CD 01 00 42 6C 5F 3C 84 01 13 55 54 01 00 82 01 6C 3F 3C 44 06 05 00 00 00 CB 16

        """,
    )

    write_file(
      "2026.hex",
      """
        68 25 25 68 08 05 72 17 58 85 06 2D 2C 07 04 2A 00 00 00 04 06 40 83 00 00 04 6D 00 09 47 31 44 06 51 82 00 00 42 6C 3F 3C 0C 16

        """,
    )

    expect run_command("{year} 2027.hex 2026.hex") == CommandResult {
      stdout: """
        meter     manufacturer  medium         from        to           start     end  consumption  unit  note
        00412007  KAM           warm water     2025-12-31  2026-12-31  87.125  118.25       31.125  m3
        06855817  KAM           heat (outlet)  2025-12-31  2026-12-31   33361   37102         3741  kWh
        12345678  LUG           heat (outlet)  2025-12-31  2026-12-31   42.25      53        10.75  GJ    check the meter's status

        """,
    }
  })
}

test "only the records that count give a total or a date" with scenarios {
  input = """
    68 7B 7B 68 08 05 72 17 58 85 06 2D 2C 08 04 2A 00 00 00 C4 80 01 06 E8 03 00 00 C2 80 01 6C 3F 3C 84 80 01 06 DC 05 00 00 82 80 01 6C 5F 3C 84 90 01 06 29 23 00 00 84 C0 01 06 2A 23 00 00 94 80 01 06 2B 23 00 00 84 80 01 86 3C 2C 23 00 00 84 80 01 86 22 2D 23 00 00 84 80 01 86 7E 2E 23 00 00 84 80 01 FB 02 2F 23 00 00 84 80 01 06 00 00 00 80 92 80 01 6C 43 32 04 06 30 23 00 00 63 16

    """

  with_tool(() => {
    write_file("units.csv", "code,quantity,unit,exponent\nFB 02,energy,Wh,3\n")

    expect run_command("-f csv -u units.csv {year}", input) == CommandResult {
      stdout: """
        meter,manufacturer,medium,from,to,start,end,consumption,unit,note
        06855817,KAM,heat (outlet),2025-12-31,2026-12-31,1000,1500,500,kWh,

        """,
    }
  })
}

test "totals are converted and subtracted exactly" with scenarios {
  input = """
    68 32 32 68 08 05 72 01 00 00 00 2D 2C 08 04 2A 00 00 00 44 FB 00 4D 01 00 00 42 6C 3F 3C 84 01 06 14 82 00 00 82 01 6C 3F 3C C4 01 03 42 EF 39 02 C2 01 6C 5F 3C 4E 16
    68 2A 2A 68 08 05 72 02 00 00 00 2D 2C 08 04 2A 00 00 00 44 FB 08 A5 01 00 00 42 6C 3F 3C 87 01 08 FF FF FF FF FF FF FF 7F 82 01 6C 5F 3C B8 16
    68 27 27 68 08 05 72 03 00 00 00 2D 2C 08 04 2A 00 00 00 44 FB 0D FA 00 00 00 42 6C 3F 3C 84 01 FB 0C C4 09 00 00 82 01 6C 5F 3C 63 16
    68 25 25 68 08 05 72 04 00 00 00 2D 2C 08 04 2A 00 00 00 44 06 64 00 00 00 42 6C 3F 3C 84 01 0E 84 03 00 00 82 01 6C 5F 3C 8D 16

    """

  with_tool(() => {
    expect run_command("-f csv {year}", input) == CommandResult {
      exit_code: 1,
      stdout: """
        meter,manufacturer,medium,from,to,start,end,consumption,unit,note
        00000001,KAM,heat (outlet),2025-12-31,2026-12-31,33300,37351.234,4051.234,kWh,
        00000002,KAM,heat (outlet),2025-12-31,2026-12-31,42.1,9223372036.854775807,9223371994.754775807,GJ,
        00000003,KAM,heat (outlet),2025-12-31,2026-12-31,250,250,0,Mcal,
        00000004,KAM,heat (outlet),2025-12-31,2026-12-31,,,,,the units differ

        """,
      stderr: """
        mbus: meter 00000004, KAM, heat (outlet): no consumption: the units differ

        """,
    }
  })
}

test "a day with no saved total takes its latest current one" with scenarios {
  input = """
    68 25 25 68 08 05 72 01 00 00 00 2D 2C 08 04 2A 00 00 00 04 06 5C 08 00 00 04 6D 2D 10 4F 36 44 06 E8 03 00 00 42 6C 3F 3C 0E 16
    68 25 25 68 08 05 72 01 00 00 00 2D 2C 08 04 2A 00 00 00 04 06 5A 08 00 00 04 6D 00 08 4F 36 44 06 E8 03 00 00 42 6C 3F 3C D7 16
    68 25 25 68 08 05 72 01 00 00 00 2D 2C 08 04 2A 00 00 00 04 06 66 08 00 00 04 6D 00 08 50 36 44 06 E8 03 00 00 42 6C 3F 3C E4 16
    68 33 33 68 08 05 72 02 00 00 00 2D 2C 08 04 2A 00 00 00 04 06 0C 03 00 00 04 6D 32 10 4F 36 84 01 06 07 03 00 00 84 01 6D 00 00 4F 36 44 06 00 00 00 00 42 6C 3F 3C E0 16

    """

  with_tool(() => {
    expect run_command("-f json --from 2025-12-31 --to 2026-06-15", input) == CommandResult {
      stdout: """
        \{"meter":"00000001","manufacturer":"KAM","medium":"heat (outlet)","from":"2025-12-31","to":"2026-06-15","start":"1000","end":"2140","consumption":"1140","unit":"kWh"}
        \{"meter":"00000002","manufacturer":"KAM","medium":"heat (outlet)","from":"2025-12-31","to":"2026-06-15","start":"0","end":"775","consumption":"775","unit":"kWh"}

        """,
    }
  })
}

test "a meter with no consumption has the reason in its note and on standard error" with scenarios {
  input = """
    68 27 27 68 08 05 72 01 00 00 00 2D 2C 08 04 2A 08 00 00 44 06 0A 00 00 00 42 6C 3F 3C 84 01 06 14 00 00 00 84 01 6D 00 00 61 31 B7 16
    68 31 31 68 08 05 72 02 00 00 00 2D 2C 08 04 2A 00 00 00 44 06 0A 00 00 00 42 6C 3F 3C C4 01 06 0B 00 00 00 C2 01 6C 3F 3C 84 01 06 14 00 00 00 82 01 6C 5F 3C 36 16
    68 25 25 68 08 05 72 03 00 00 00 2D 2C 08 04 2A 00 00 00 44 06 96 86 01 00 42 6C 3F 3C 84 01 06 14 00 00 00 82 01 6C 5F 3C CA 16
    68 20 20 68 08 05 72 04 00 00 00 2D 2C 08 04 2A 00 00 00 44 06 0A 00 00 00 42 6C 3F 3C 84 01 06 14 00 00 00 2E 16
    68 14 14 68 08 05 72 04 00 00 00 2D 2C 08 04 2A 00 00 00 82 01 6C 5F 3C 9C 16
    68 29 29 68 08 05 72 05 00 00 00 2D 2C 08 04 2A 00 00 00 44 06 0A 00 00 00 42 6C 3F 3C 42 6C 3E 3B 84 01 06 14 00 00 00 82 01 6C 5F 3C E0 16
    68 0F 0F 68 08 05 72 06 00 00 00 2D 2C 08 04 2A 00 00 00 14 16

    """

  with_tool(() => {
    expect run_command("-f csv {year}", input) == CommandResult {
      exit_code: 1,
      stdout: """
        meter,manufacturer,medium,from,to,start,end,consumption,unit,note
        00000001,KAM,heat (outlet),2025-12-31,2026-12-31,10,,,kWh,no total for 2026-12-31
        00000002,KAM,heat (outlet),2025-12-31,2026-12-31,,20,,kWh,totals for 2025-12-31 disagree
        00000003,KAM,heat (outlet),2025-12-31,2026-12-31,99990,20,,kWh,the total went down
        00000004,KAM,heat (outlet),2025-12-31,2026-12-31,10,,,kWh,no total for 2026-12-31
        00000005,KAM,heat (outlet),2025-12-31,2026-12-31,,20,,kWh,no total for 2025-12-31
        00000006,KAM,heat (outlet),2025-12-31,2026-12-31,,,,,no total for 2025-12-31

        """,
      stderr: """
        mbus: meter 00000001, KAM, heat (outlet): no consumption: no total for 2026-12-31
        mbus: meter 00000002, KAM, heat (outlet): no consumption: totals for 2025-12-31 disagree
        mbus: meter 00000003, KAM, heat (outlet): no consumption: the total went down
        mbus: meter 00000004, KAM, heat (outlet): no consumption: no total for 2026-12-31
        mbus: meter 00000005, KAM, heat (outlet): no consumption: no total for 2025-12-31
        mbus: meter 00000006, KAM, heat (outlet): no consumption: no total for 2025-12-31

        """,
    }
  })
}

test "a billing period covers the lines that aren't refused" with scenarios {
  input = """
    68 19 19 68 08 05 72 17 58 85 06 A7 32 08 04 2A 00 00 00 44 06 F4 01 00 00 42 6C 3F 3C F0 16
    68 19 19 68 08 05 72 17 58 85 06 A7 32 08 04 2A 00 00 00 44 06 BC 02 00 00 42 6C 5F 3C D8 16
    E5
    68 25 25 68 08 05 72 17 58 85 06 2D 2C 08 04 2A 00 00 00 44 06 64 00 00 00 42 6C 3F 3C 84 01 06 A0 00 00 00 82 01 6C 5F 3C 94 16
    68 25 25 68 08 05 72 17 58 85 06 2D 2C 08 0A 2A 00 00 00 44 06 07 00 00 00 42 6C 3F 3C 84 01 06 09 00 00 00 82 01 6C 5F 3C A6 16
    68 25 25 68 08 05 72 17 58 85 06 2D 2C 08 04 2A 00 00 00 44 06 64 00 00 00 42 6C 3F 3C 84 01 06 A0 00 00 00 82 01 6C 5F 3C 94 16

    """

  with_tool(() => {
    expect run_command("-f csv {year}", input) == CommandResult {
      exit_code: 1,
      stdout: """
        meter,manufacturer,medium,from,to,start,end,consumption,unit,note
        06855817,KAM,cooling (outlet),2025-12-31,2026-12-31,7,9,2,kWh,
        06855817,KAM,heat (outlet),2025-12-31,2026-12-31,100,160,60,kWh,
        06855817,LUG,heat (outlet),2025-12-31,2026-12-31,500,,,kWh,no total for 2026-12-31

        """,
      stderr: """
        mbus: stdin:2: no readings: offset 29: the checksum is D8, but the bytes add up to D9
        mbus: meter 06855817, LUG, heat (outlet): no consumption: no total for 2026-12-31

        """,
    }
  })
}

test "a billing period needs two real dates in order, and can't be explained" with scenarios {
  (options, complaint) = each(
    ("-f csv --from 2026-12-31 --to 2026-12-31", "--from must be earlier than --to"),
    ("--from 2027-01-01 --to 2026-12-31", "--from must be earlier than --to"),
    ("--from 2025-12-31", "--from and --to are needed together"),
    ("--to 2026-12-31", "--from and --to are needed together"),
    ("-f explain {year}", "a billing period has no explanation"),
    ("-f csv --from 2025-12-31 --to 2026-02-29", "--to"),
    ("--from 2025-1-31 --to 2026-12-31", "--from"),
    ("--from 20251231 --to 2026-12-31", "--from"),
    ("--from 2025-12-31T00:00 --to 2026-12-31", "--from"),
    ("--from= --to=", "--from"),
  )

  with_tool(() => {
    input = answer("44 06 64 00 00 00 42 6C 3F 3C 84 01 06 A0 00 00 00 82 01 6C 5F 3C")
    result = run_command(options, input)
    expect result.exit_code == 2 and result.stdout == ""
    expect result.stderr.lines()[0].contains(complaint)
  })
}

test "a billing period covers the files that can be used" with scenarios {
  with_tool(() => {
    write_file("silent.hex", "E5\n")
    expect run_command("-f csv {year} gone.hex silent.hex water.hex") == CommandResult {
      exit_code: 2,
      stdout: """
        meter,manufacturer,medium,from,to,start,end,consumption,unit,note
        12345678,PAD,water,2025-12-31,2026-12-31,,,,,no total for 2025-12-31

        """,
      stderr: """
        mbus: "gone.hex": no such file or folder
        mbus: silent.hex: no telegram from a meter
        mbus: meter 12345678, PAD, water: no consumption: no total for 2025-12-31

        """,
    }
  })
}

// The rows are the model's, and stay so if the telegrams come backward, some twice, in two files.
fn expect_billed(capture: [Sent], chosen: Str? = none) {
  expected = billing_model.expected_rows(capture, chosen)
  var options = "-f csv {year}", warnings = List<Text>()
  if chosen is some(unit) {
    options.add(" --energy {unit}")
    warnings = expected
      .filter(row => row[8] != unit and row[8] != "m3" and row[8] != "")
      .map(row => {
        "mbus: meter {row[0]}, KAM, {row[2]}: not converted: it would have to be rounded in {unit}"
      })
  }

  unbilled = expected.filter(row => row[7].is_empty())
  lines = capture.map(sent => sent.line())
  with_tool(() => {
    result = run_command(options, input: lines.join("\n"))
    expect csv.rows(result.stdout, ',')[1..] == expected
    expect result.exit_code == if unbilled.is_empty() { 0 } else { 1 }
    expect result.stderr.lines().map(line => Text(line))
      == warnings
        + unbilled.map(row => "mbus: meter {row[0]}, KAM, {row[2]}: no consumption: {row[9]}")

    write_file("late.hex", lines[lines.size / 2..].reversed().join("\n"))
    write_file("early.hex", lines[..lines.size / 2 + 1].reversed().join("\n"))
    expect run_command("{options} late.hex early.hex") == result
  })
}

type Telegrams = List<Sent> where 1 <= it.size <= 8

test "any capture's consumption is the model's" (capture: Telegrams) with scenarios {
  expect_billed(capture)
}

// Few generated captures give one meter a total on both days, so some tests begin with those.
fn both_days(sender: Sender, code: Code, start: Steps, end: Steps) -> Sent {
  slots = [
    Slot { storage: 1, code, steps: start, when: When { day: :first, hour: none }, flaw: none },
    Slot { storage: 0, code, steps: end, when: When { day: :last, hour: 1 }, flaw: none },
  ]

  Sent { sender, has_low_power: false, slots }
}

test "further telegrams change a consumption as they do the model's" (
  sender: Sender,
  code: Code,
  start: Steps,
  end: Steps,
  others: Telegrams,
) with scenarios {
  expect_billed([both_days(sender, code, start, end)] + others)
}

test "any capture's energies are converted as the model's are" (
  code: Code,
  start: Steps,
  end: Steps,
  others: Telegrams,
  unit: energy.Unit,
) with scenarios {
  expect_billed([both_days(:heat, code, start, end)] + others, unit.symbol)
}

// Each of these is a telegram of the same meter with one sound total, so most of them have a say.
type FurtherTotals = List<(Storage, Code, Steps, When)> where 2 <= it.size <= 10

test "any totals between the two days stop a bill as they do the model's" (
  start: Steps,
  end: Steps,
  further: FurtherTotals,
) with scenarios {
  others = further.map(((storage, code, steps, when)) => {
    slots = [Slot { storage, code, steps, when, flaw: none }]
    Sent { sender: :heat, has_low_power: false, slots }
  })

  expect_billed([both_days(:heat, :kilowatt_hours, min(start, end), max(start, end))] + others)
}

type SerialsOfEach = List<Serials> where 2 <= it.size <= 4

test "any fabrication numbers stop a bill as they do the model's" (sent: SerialsOfEach)
    with scenarios {
  expect_billed(sent.map(serials => Sent { ..both_days(:heat, :kilowatt_hours, 1, 5), serials }))
}

// Of the totals in MJ, 9 is exact in kWh, and 3 and 10 aren't.
test "every code is converted to every unit as in the model" with scenarios {
  capture = [both_days(:heat, each(Code.all), each(0, 3), each(9, 10))]
  expect_billed(capture, each("kWh", "MWh", "GJ"))
}

test "summer time plays no part in finding a day's latest time" with scenarios {
  // The clocks went back on 25 October 2026, so 02:10 came after 02:50 in summer time.
  input = [
    answer("41 06 01 42 6C 3F 3C 01 06 05 04 6D 32 82 59 3A"),
    answer("01 06 06 04 6D 0A 02 59 3A"),
  ].join("\n")

  with_tool(() => {
    expect run_command("", input).stdout.contains("2026-10-25T02:50        summer time")
    expect run_command("-f csv --from 2025-12-31 --to 2026-10-25", input) == CommandResult {
      stdout: """
        meter,manufacturer,medium,from,to,start,end,consumption,unit,note
        06855817,KAM,heat (outlet),2025-12-31,2026-10-25,1,5,4,kWh,

        """,
    }
  })
}

test "--energy gives every energy in one unit, and leaves a volume alone" with scenarios {
  input = """
    68 25 25 68 08 05 72 17 58 85 06 2D 2C 08 04 2A 00 00 00 44 06 EE 90 00 00 42 6C 5F 3C 84 01 06 51 82 00 00 82 01 6C 3F 3C E1 16
    68 25 25 68 08 05 72 78 56 34 12 A7 32 08 04 2A 04 00 00 44 0E D0 B6 00 00 42 6C 5F 3C 84 01 0E A0 8C 00 00 82 01 6C 3F 3C F0 16
    68 27 27 68 08 05 72 01 00 00 20 2D 2C 08 04 2A 00 00 00 44 FB 0D D4 30 00 00 42 6C 5F 3C 84 01 FB 0D 10 27 00 00 82 01 6C 3F 3C F6 16
    68 25 25 68 08 05 72 07 20 41 00 2D 2C 08 06 2A 00 00 00 44 13 EA CD 01 00 42 6C 5F 3C 84 01 13 55 54 01 00 82 01 6C 3F 3C 7C 16

    """

  with_tool(() => {
    expect run_command("{year} --energy kWh", input) == CommandResult {
      stdout: """
        meter     manufacturer  medium         from        to           start      end  consumption  unit  note
        00412007  KAM           warm water     2025-12-31  2026-12-31  87.125   118.25       31.125  m3
        06855817  KAM           heat (outlet)  2025-12-31  2026-12-31   33361    37102         3741  kWh
        12345678  LUG           heat (outlet)  2025-12-31  2026-12-31   10000    13000         3000  kWh   check the meter's status
        20000001  KAM           heat (outlet)  2025-12-31  2026-12-31   11630  14537.5       2907.5  kWh

        """,
    }
  })
}

test "energies are converted to GJ with every digit" with scenarios {
  input = """
    68 25 25 68 08 05 72 17 58 85 06 2D 2C 08 04 2A 00 00 00 44 06 EE 90 00 00 42 6C 5F 3C 84 01 06 51 82 00 00 82 01 6C 3F 3C E1 16
    68 25 25 68 08 05 72 78 56 34 12 2D 2C 08 04 2A 00 00 00 44 0E 08 CF 00 00 42 6C 5F 3C 84 01 0E 0A A5 00 00 82 01 6C 3F 3C 40 16
    68 27 27 68 08 05 72 01 00 00 20 2D 2C 08 04 2A 00 00 00 44 FB 0D D5 30 00 00 42 6C 5F 3C 84 01 FB 0D 10 27 00 00 82 01 6C 3F 3C F7 16
    68 25 25 68 08 05 72 01 00 00 30 2D 2C 08 0A 2A 00 00 00 44 00 01 94 35 77 42 6C 5F 3C 84 01 00 01 00 00 00 82 01 6C 3F 3C 03 16

    """

  with_tool(() => {
    expect run_command("{year} -f csv --energy GJ", input) == CommandResult {
      stdout: """
        meter,manufacturer,medium,from,to,start,end,consumption,unit,note
        06855817,KAM,heat (outlet),2025-12-31,2026-12-31,120.0996,133.5672,13.4676,GJ,
        12345678,KAM,heat (outlet),2025-12-31,2026-12-31,42.25,53,10.75,GJ,
        20000001,KAM,heat (outlet),2025-12-31,2026-12-31,41.868,52.3391868,10.4711868,GJ,
        30000001,KAM,cooling (outlet),2025-12-31,2026-12-31,0.0000000036,7.2000000036,7.2,GJ,

        """,
    }
  })
}

test "JSON follows --energy" with scenarios {
  input = """
    68 25 25 68 08 05 72 17 58 85 06 2D 2C 08 04 2A 00 00 00 44 06 EE 90 00 00 42 6C 5F 3C 84 01 06 51 82 00 00 82 01 6C 3F 3C E1 16
    68 27 27 68 08 05 72 78 56 34 12 2D 2C 08 04 2A 00 00 00 44 FB 08 B4 00 00 00 42 6C 5F 3C 84 01 FB 08 48 00 00 00 82 01 6C 3F 3C A0 16
    68 27 27 68 08 05 72 01 00 00 20 2D 2C 08 04 2A 00 00 00 44 FB 0D E8 03 00 00 42 6C 5F 3C 84 01 FB 0D 00 00 00 00 82 01 6C 3F 3C A6 16
    68 27 27 68 08 05 72 01 00 00 30 2D 2C 08 04 2A 00 00 00 44 FB 00 7D 00 00 00 42 6C 5F 3C 84 01 FB 00 7D 00 00 00 82 01 6C 3F 3C AB 16
    68 25 25 68 08 05 72 01 00 00 40 2D 2C 08 07 2A 00 00 00 44 13 BE 0A 00 00 42 6C 5F 3C 84 01 13 DC 05 00 00 82 01 6C 3F 3C 9D 16

    """

  with_tool(() => {
    expect run_command("{year} -f json --energy MWh", input) == CommandResult {
      stdout: """
        \{"meter":"06855817","manufacturer":"KAM","medium":"heat (outlet)","from":"2025-12-31","to":"2026-12-31","start":"33.361","end":"37.102","consumption":"3.741","unit":"MWh"}
        \{"meter":"12345678","manufacturer":"KAM","medium":"heat (outlet)","from":"2025-12-31","to":"2026-12-31","start":"2","end":"5","consumption":"3","unit":"MWh"}
        \{"meter":"20000001","manufacturer":"KAM","medium":"heat (outlet)","from":"2025-12-31","to":"2026-12-31","start":"0","end":"1.163","consumption":"1.163","unit":"MWh"}
        \{"meter":"30000001","manufacturer":"KAM","medium":"heat (outlet)","from":"2025-12-31","to":"2026-12-31","start":"12.5","end":"12.5","consumption":"0","unit":"MWh"}
        \{"meter":"40000001","manufacturer":"KAM","medium":"water","from":"2025-12-31","to":"2026-12-31","start":"1.5","end":"2.75","consumption":"1.25","unit":"m3"}

        """,
    }
  })
}

test "a row with no consumption is converted after its note is decided" with scenarios {
  input = """
    68 19 19 68 08 05 72 01 00 00 10 2D 2C 08 04 2A 00 00 00 44 06 88 13 00 00 42 6C 5F 3C 4D 16
    68 1C 1C 68 08 05 72 02 00 00 10 2D 2C 08 04 2A 00 00 00 84 01 FB 0D C4 09 00 00 82 01 6C 3F 3C E4 16
    68 25 25 68 08 05 72 03 00 00 10 2D 2C 08 04 2A 00 00 00 44 06 FA 00 00 00 42 6C 5F 3C 84 01 06 28 23 00 00 82 01 6C 3F 3C EE 16
    68 25 25 68 08 05 72 04 00 00 10 2D 2C 08 04 2A 00 00 00 44 0E 20 1C 00 00 42 6C 5F 3C 84 01 06 E8 03 00 00 82 01 6C 3F 3C D9 16
    68 15 15 68 08 05 72 05 00 00 10 2D 2C 08 04 2A 00 00 00 04 06 05 00 00 00 32 16

    """

  with_tool(() => {
    expect run_command("{year} -f csv --energy GJ", input) == CommandResult {
      exit_code: 1,
      stdout: """
        meter,manufacturer,medium,from,to,start,end,consumption,unit,note
        10000001,KAM,heat (outlet),2025-12-31,2026-12-31,,18,,GJ,no total for 2025-12-31
        10000002,KAM,heat (outlet),2025-12-31,2026-12-31,10.467,,,GJ,no total for 2026-12-31
        10000003,KAM,heat (outlet),2025-12-31,2026-12-31,32.4,0.9,,GJ,the total went down
        10000004,KAM,heat (outlet),2025-12-31,2026-12-31,,,,,the units differ
        10000005,KAM,heat (outlet),2025-12-31,2026-12-31,,,,,no total for 2025-12-31

        """,
      stderr: """
        mbus: meter 10000001, KAM, heat (outlet): no consumption: no total for 2025-12-31
        mbus: meter 10000002, KAM, heat (outlet): no consumption: no total for 2026-12-31
        mbus: meter 10000003, KAM, heat (outlet): no consumption: the total went down
        mbus: meter 10000004, KAM, heat (outlet): no consumption: the units differ
        mbus: meter 10000005, KAM, heat (outlet): no consumption: no total for 2025-12-31

        """,
    }
  })
}

test "the last --energy is used" with scenarios {
  input = """
    68 25 25 68 08 05 72 17 58 85 06 2D 2C 08 04 2A 00 00 00 44 06 EE 90 00 00 42 6C 5F 3C 84 01 06 51 82 00 00 82 01 6C 3F 3C E1 16

    """

  with_tool(() => {
    expect run_command("{year} -f csv --energy GJ --energy MWh", input) == CommandResult {
      stdout: """
        meter,manufacturer,medium,from,to,start,end,consumption,unit,note
        06855817,KAM,heat (outlet),2025-12-31,2026-12-31,33.361,37.102,3.741,MWh,

        """,
    }
  })
}

test "--energy needs a billing period, and one of its three units spelled just so" with scenarios {
  options = each(
    "{year} --energy Mcal",
    "{year} --energy mWh",
    "{year} --energy kwh",
    "{year} --energy kilowatt_hours",
    "{year} --energy=",
    "{year} --energy kWh --energy m3",
    "--energy kWh",
    "-f csv --energy GJ",
  )

  with_tool(() => {
    input = answer("44 06 EE 90 00 00 42 6C 5F 3C 84 01 06 51 82 00 00 82 01 6C 3F 3C")
    result = run_command(options, input)
    expect result.exit_code == 2 and result.stdout == ""
    expect result.stderr.lines()[0].contains("--energy")
  })
}

test "a row that would have to be rounded stays in GJ, with a warning" with scenarios {
  // The totals are in MJ. The second meter's consumption alone would be exact.
  input = [
    answer_from(1, "42 0E 10 0E 42 6C 3F 3C 02 0E A0 0F 02 6C 5F 3C"),
    answer_from(2, "42 0E E8 03 42 6C 3F 3C 02 0E F8 11 02 6C 5F 3C", status: 4),
    answer_from(3, "42 0E 10 0E 42 6C 3F 3C 02 0E 28 23 02 6C 5F 3C"),
  ].join("\n")

  with_tool(() => {
    expect run_command("-f csv {year} --energy kWh", input) == CommandResult {
      stdout: """
        meter,manufacturer,medium,from,to,start,end,consumption,unit,note
        00000001,KAM,heat (outlet),2025-12-31,2026-12-31,3.6,4,0.4,GJ,
        00000002,KAM,heat (outlet),2025-12-31,2026-12-31,1,4.6,3.6,GJ,check the meter's status
        00000003,KAM,heat (outlet),2025-12-31,2026-12-31,1000,2500,1500,kWh,

        """,
      stderr: """
        mbus: meter 00000001, KAM, heat (outlet): not converted: it would have to be rounded in kWh
        mbus: meter 00000002, KAM, heat (outlet): not converted: it would have to be rounded in kWh

        """,
    }
  })
}

const start_records = "42 6C 3F 3C 44 06 E8 03 00 00"  // 1000 kWh saved on 2025-12-31
const end_records = "42 6C 5F 3C 44 06 88 13 00 00"    // 5000 kWh saved on 2026-12-31

// Bills heat meters 1, 2 and so on for the year. Each has the records of its telegrams, and then
// its row from the start onward.
fn expect_year(meters: [(List<Text>, Str)]) {
  var input = ""
  var expected = CommandResult {
    stdout: "meter,manufacturer,medium,from,to,start,end,consumption,unit,note\n",
  }

  for at, (telegrams, row) in meters {
    for records in telegrams { input.add("{answer_from(at + 1, records)}\n") }
    id = (at + 1).zero_pad(8)
    expected.stdout.add("{id},KAM,heat (outlet),2025-12-31,2026-12-31,{row}\n")
    if row.split(',').list() is [_, _, "", _, note] {
      expected.stderr.add("mbus: meter {id}, KAM, heat (outlet): no consumption: {note}\n")
      expected.exit_code = 1
    }
  }

  with_tool(() => { expect run_command("-f csv {year}", input) == expected })
}

test "a total that's saved for a day after its telegram's own isn't billed" with scenarios {
  // It's 15 June 2026, and last year's 1000 kWh stands beside the next billing date.
  in_june = "04 6D 00 09 4F 36 04 06 B8 0B 00 00 42 6C 5F 3C 44 06 E8 03 00 00"
  in_january = "04 6D 00 09 65 31"
  expect_year([
    ([start_records, in_june], "1000,,,kWh,no total for 2026-12-31"),
    ([start_records, in_june, "{in_january} {end_records}"], "1000,5000,4000,kWh,"),

    // It's 00:00 on the last day, and the total is saved for 23:59.
    (
      [start_records, "04 6D 00 00 5F 3C 44 6D 3B 17 5F 3C 44 06 88 13 00 00"],
      "1000,5000,4000,kWh,",
    ),

    // A date alone says that it's 30 December. An earlier one beside the clock has no say.
    ([start_records, "02 6C 5E 3C {end_records}"], "1000,,,kWh,no total for 2026-12-31"),
    ([start_records, "{in_january} 02 6C 5E 36 {end_records}"], "1000,5000,4000,kWh,"),
  ])
}

test "another date doesn't stand in for an undecoded clock" with scenarios {
  invalid_clock = "04 6D 80 09 4F 33"
  current = "02 6C 3F 3C 04 06 B8 0B 00 00"  // 3000 kWh, beside the date 2025-12-31
  expect_year([
    (["{invalid_clock} {current}", end_records], ",5000,,kWh,no total for 2025-12-31"),
    ([start_records, "{invalid_clock} {current} {end_records}"], "1000,5000,4000,kWh,"),

    // With an error extension it's still a clock, but with any other it isn't.
    (["04 ED 18 00 09 4F 33 {current}", end_records], ",5000,,kWh,no total for 2025-12-31"),
    (["04 ED 6F 00 09 4F 33 {current}", end_records], "3000,5000,2000,kWh,"),

    // The clock is valid, and another date isn't.
    (["04 6D 00 09 3F 3C 02 6C FF FF 04 06 B8 0B 00 00", end_records], "3000,5000,2000,kWh,"),
  ])
}

test "a negative total isn't billed, and zero is" with scenarios {
  minus_one = "42 6C 3F 3C 44 06 FF FF FF FF"
  expect_year([
    ([minus_one, "42 6C 5F 3C 44 06 EE 90 00 00"], ",37102,,kWh,no total for 2025-12-31"),
    ([minus_one, start_records, end_records], "1000,5000,4000,kWh,"),
    (["42 6C 3F 3C 44 06 00 00 00 00", end_records], "0,5000,5000,kWh,"),
    ([start_records, "42 6C 5F 3C 4C 06 05 00 00 F0"], "1000,,,kWh,no total for 2026-12-31"),

    // With the saved total left out, the day's current one is used.
    ([minus_one, "02 6C 3F 3C 04 06 E8 03 00 00", end_records], "1000,5000,4000,kWh,"),
  ])
}

test "two meters with one number aren't billed as one" with scenarios {
  (ones, twos) = ("0C 78 11 11 11 11", "0C 78 22 22 22 22")
  (billed, refused) = ("1000,5000,4000,kWh,", ",,,,the fabrication numbers differ")
  expect_year([
    (["{start_records} {ones}", "{end_records} {twos}"], refused),
    (["{start_records} {ones}", "{end_records} {ones}"], billed),
    (["{start_records} {ones}", end_records], billed),

    // A telegram's second number has no say, and nor does a subunit's.
    (["{start_records} {ones} {twos}", "8C 40 78 22 22 22 22 {end_records} {ones}"], billed),

    // A telegram with no total has a say, and the note comes before "no total".
    (["{start_records} {ones}", twos], refused),
  ])
}

// The records of a saved total in kWh, and its date.
fn saved_on(date: Str, total: u32) -> Text { "42 6C {date} 44 06 {hex.spaced(total.le_bytes())}" }

const march_31 = "5F 33"
const june_30 = "5E 36"
const september_30 = "5E 39"
const december_31 = "5F 3C"

test "a reset that the captures show isn't billed" with scenarios {
  reset = saved_on(june_30, 5)
  expect_year([
    (
      [saved_on(december_31, 1500), reset, start_records, saved_on(march_31, 4000)],
      "1000,1500,,kWh,the total went down on 2026-06-30",
    ),

    // Current totals of 4000, 3999 and 2000 kWh.
    (
      [
        start_records,
        "04 6D 00 08 {march_31} 04 06 A0 0F 00 00",
        "04 6D 00 08 {june_30} 04 06 9F 0F 00 00",
        "04 6D 00 08 {september_30} 04 06 D0 07 00 00",
        end_records,
      ],
      "1000,5000,,kWh,the total went down on 2026-06-30",
    ),
    (
      [start_records, saved_on(september_30, 6000), end_records],
      "1000,5000,,kWh,the total went down on 2026-12-31",
    ),
    ([start_records, reset, saved_on(december_31, 900)], "1000,900,,kWh,the total went down"),
    ([start_records, reset], "1000,,,kWh,no total for 2026-12-31"),
  ])
}

test "only the chosen totals of the period's days, in the start's unit, show a reset"
    with scenarios {
  others: List<List<Text>> = [
    // The total stands still, and June's is 3 MWh.
    [
      saved_on(march_31, 1000),
      "42 6C {june_30} 44 FB 00 1E 00 00 00",
      saved_on(september_30, 3000),
    ],
    [saved_on("3E 3C", 9000), saved_on("61 31", 5)],  // the days before and after the period
    ["42 6C {june_30} 44 0E 05 00 00 00"],  // GJ
    [saved_on(june_30, 5), saved_on(june_30, 3000)],  // totals that disagree
    [saved_on(june_30, 3000), "04 6D 00 08 {june_30} 04 06 05 00 00 00"],  // current beside saved
    [saved_on(june_30, 0xffff_ffff)],  // negative
    ["04 6D 00 08 41 32 {saved_on(june_30, 5)}"],  // sent in February
  ]

  expect_year(others.map(more => (more + [start_records, end_records], "1000,5000,4000,kWh,")))
}

test "JSON and --energy keep the notes of a reset and of a shared number" with scenarios {
  input = [
    answer_from(1, start_records),
    answer_from(1, saved_on(june_30, 5), status: 4),
    answer_from(1, saved_on(december_31, 1500)),
    answer_from(2, "{start_records} 0C 78 11 11 11 11"),
    answer_from(2, "{end_records} 0C 78 22 22 22 22"),
  ].join("\n")

  with_tool(() => {
    expect run_command("-f json {year} --energy GJ", input) == CommandResult {
      exit_code: 1,
      stdout: """
        \{"meter":"00000001","manufacturer":"KAM","medium":"heat (outlet)","from":"2025-12-31","to":"2026-12-31","start":"3.6","end":"5.4","unit":"GJ","note":"the total went down on 2026-06-30"}
        \{"meter":"00000002","manufacturer":"KAM","medium":"heat (outlet)","from":"2025-12-31","to":"2026-12-31","note":"the fabrication numbers differ"}

        """,
      stderr: """
        mbus: meter 00000001, KAM, heat (outlet): no consumption: the total went down on 2026-06-30
        mbus: meter 00000002, KAM, heat (outlet): no consumption: the fabrication numbers differ

        """,
    }
  })
}

test "without a billing period, a total that can't be billed is still shown" with scenarios {
  input = answer("04 6D 00 09 4F 36 42 6C 5F 3C 44 06 FF FF FF FF")
  with_tool(() => {
    expect run_command("-f csv", input) == CommandResult {
      stdout: """
        source,meter,manufacturer,medium,meter_status,record,status,period,storage,tariff,subunit,function,quantity,value,unit,note,raw
        stdin:1,06855817,KAM,heat (outlet),ok,1,decoded,current,0,0,0,instantaneous,date and time,2026-06-15T09:00,,,04 6D 00 09 4F 36
        stdin:1,06855817,KAM,heat (outlet),ok,2,decoded,saved,1,0,0,instantaneous,date,2026-12-31,,,42 6C 5F 3C
        "stdin:1","06855817","KAM","heat (outlet)","ok","3","decoded","saved","1","0","0","instantaneous","energy","-1000","Wh","","44 06 FF FF FF FF"

        """,
    }
  })
}
