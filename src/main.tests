// These tests run the real main on a simulated machine. Here are those of its files, lines and exit
// codes. The others are in the files whose names begin with main_.
import csv { Csv }
import server/scenarios { CommandResult, run_command, start_command, write_file }
import ./hex
import ./samples { answer, answer_from, documented, framed }

pub fn with_tool(scene: fn()) {
  scenarios.run(main, autostart: false, files: [("water.hex", documented)], scene)
}

test "a refused line prints no readings, and the lines after it are still read" with scenarios {
  with_tool(() => {
    damaged = documented.replace("15 31", "16 31")
    result = run_command("", input: "# flat 3\r\n{damaged}\r\n\r\n68 1\r\nE5\r\n{answer("")}\r\n")
    expect result == CommandResult {
      exit_code: 1,
      stdout: "stdin:6: meter 06855817, KAM version 8, heat (outlet), status: ok\nno records\n\n",
      stderr: "mbus: stdin:2: no readings: offset 35: the checksum is 18, but the bytes add up to 19\n"
        + "mbus: stdin:4: no readings: the byte at column 4 has only one digit\n",
    }
  })
}

test "the master's frames are skipped, and an encrypted answer is refused" with scenarios {
  longest_chain = "C1 FF FF FF FF FF FF FF FF FF 7F 06 05"
  input = [
    "E5",
    "10 5B FE 59 16",
    framed("53 FE 50"),
    answer_from(6855817, "01 06 01", signature: 0x0510),
    answer("{longest_chain} 2F 1F 01 02"),
  ].join("\n")

  with_tool(() => {
    expect run_command("-f json", input) == CommandResult {
      exit_code: 1,
      stdout: `{"source":"stdin:5","meter":"06855817","manufacturer":"KAM","version":8,`
        + `"medium":"heat (outlet)","meter_status":"ok","address":5,"access_number":42,"records":[`
        + `{"record":1,"status":"decoded","period":"saved","storage":2199023255551,`
        + `"tariff":1048575,"subunit":1023,"function":"instantaneous","quantity":"energy",`
        + `"value":"5000","unit":"Wh","raw":"C1 FF FF FF FF FF FF FF FF FF 7F 06 05"},`
        + `{"record":2,"status":"undecoded",`
        + `"note":"manufacturer-specific data (more records follow in the next telegram)",`
        + `"raw":"1F 01 02"}]}`
        + "\n",
      stderr: "mbus: stdin:4: no readings: offset 17: the records are encrypted\n",
    }
  })
}

type MeterId = Int where 0 <= it <= 99_999_999
type Flip = u8 where it > 0

// A position is taken modulo the telegram's size.
type Harm = intact | cut(u8) | flipped(u8, Flip) | dropped(u8) | extended(u8)
type Line = answer(MeterId, u16, Harm) | acknowledgement | comment
type Capture = List<Line> where it.size <= 6

// The meter sends its volume in m3, and last year's, which was 7.
fn written_answer(id: MeterId, volume: u16, harm: Harm) -> Text {
  records = "03 16 {hex.spaced(volume.le_bytes())} 00 41 16 07"
  var bytes = hex.parse(answer_from(id, records))
  match harm {
    :intact => {}
    :cut(at) => bytes.truncate(1 + Int(at) % (bytes.size - 1))
    :flipped(at, flip) => bytes[Int(at) % bytes.size] ^= flip
    :dropped(at) => _ = bytes.remove(Int(at) % bytes.size)
    :extended(byte) => bytes.push(byte)
  }

  hex.spaced(bytes)
}

// Some of the CSV's columns.
data Exported is Csv { source: Text, meter: Text, period: Text, value: Text }

test "each intact answer is exported under its own meter, and each damaged one is reported" (
  capture: Capture,
) with scenarios {
  var input = "", readings = List<Text>(), complaints = List<Text>()
  for n, line in capture {
    source = "stdin:{n + 1}"
    match line {
      :acknowledgement => input.add("E5\n")
      :comment => input.add("# {documented}\n")
      :answer(id, volume, harm) => {
        input.add("{written_answer(id, volume, harm)}\n")
        if harm is :intact {
          meter = "{source} {id.zero_pad(8)}"
          readings.append(["{meter} current {volume}", "{meter} saved 7"])
        } else {
          complaints.push("mbus: {source}: no readings: offset ")
        }
      }
    }
  }

  if not capture.any(line => line is :answer(_, _, _)) {
    complaints.push("mbus: stdin: no telegram from a meter")
  }

  with_tool(() => {
    result = run_command("-f csv", input)
    rows = csv.decode<Exported>(result.stdout, ',')
    expect rows.map(row => "{row.source} {row.meter} {row.period} {row.value}") == readings
    expect result.exit_code == if complaints.is_empty() { 0 } else { 1 }
    messages = result.stderr.lines()
    expect messages.size == complaints.size
    for n, complaint in complaints { expect messages[n].starts_with(complaint) }
  })
}

test "a comment can't swallow the telegrams after a lone carriage return" with scenarios {
  with_tool(() => {
    expect run_command("", input: "{documented} # flat 3\r{documented} # flat 4\r")
      == CommandResult {
        exit_code: 1,
        stderr: "mbus: stdin:1: no readings: the carriage return at column 120 has no line feed\n",
      }
  })
}

test "a bad unit table stops the command before any output" with scenarios {
  with_tool(() => {
    expect run_command("-f csv -u units.csv water.hex")
      == CommandResult { exit_code: 2, stderr: "mbus: \"units.csv\": no such file or folder\n" }

    write_file("units.csv", "code,quantity,unit,exponent\n13,volume,l,0\n")
    expect run_command("-f csv -u units.csv water.hex") == CommandResult {
      exit_code: 2,
      stderr: "mbus: units.csv:2: this code is built in, and can't be changed\n",
    }
  })
}

test "each file is read, even after one that's missing" with scenarios {
  with_tool(() => {
    result = run_command("gone.hex water.hex -", input: answer(""))
    expect result.exit_code == 2
    expect result.stderr == "mbus: \"gone.hex\": no such file or folder\n"
    expect result.stdout.starts_with("water.hex:1: meter 12345678, PAD version 1, water")
    expect result.stdout.contains("\nstdin:1: meter 06855817")
  })
}

test "a file's name can't act on the terminal" with scenarios {
  with_tool(() => {
    write_file("a\u{1b}b.hex", documented)
    expect run_command("a\u{1b}b.hex").stdout.starts_with("a\u{fffd}b.hex:1: meter 12345678")
  })
}

test "a capture in which no meter answered is a failure" with scenarios {
  with_tool(() => {
    write_file("silent.hex", each("", "10 5B FE 59 16\n"))
    expect run_command("silent.hex")
      == CommandResult { exit_code: 1, stderr: "mbus: silent.hex: no telegram from a meter\n" }
  })
}

test "a reader that goes away ends the tool with 141" with scenarios {
  with_tool(() => {
    process = start_command("water.hex")
    process.close_output()
    expect process.wait_for_exit(1m) == 141
  })
}
