// Which lines and files a bill uses, skips and complains of.
import server/scenarios { CommandResult, run_command, write_file }
import ./bill_output
import ./energy
import ./main { with_tool }
import ./main_bills { year }
import ./readings_output
import ./sample_lines { Answer, Kind, Line }
import ./samples { answer_from }

const start_line = Answer.start.line()
const end_line = Answer.end.line()
const neighbor_line = Answer.neighbor.line()

// A bill in CSV whose only row is meter 1's, with these cells from its start onward.
fn only_row(cells: Str) -> Text {
  "meter,manufacturer,medium,from,to,start,end,consumption,unit,note\n"
    + "00000001,KAM,heat (outlet),2025-12-31,2026-12-31,{cells}\n"
}

test "a bill leaves out a mistyped or encrypted line, and says where and why" with scenarios {
  reset_line = Answer.reset.line()
  (line, reason) = each(
    (reset_line.replace("68 08", "68 O8"), "column 13 isn't a hexadecimal digit"),
    (
      "{reset_line} # flat 1\r{neighbor_line}",
      "the carriage return at column 102 has no line feed",
    ),
    (
      answer_from(1, Answer.reset.records, signature: 0x0510),
      "offset 17: the records are encrypted",
    ),
  )

  with_tool(() => {
    expect run_command("-f csv {year}", input: "{start_line}\n{line}\n{end_line}\n")
      == CommandResult {
        exit_code: 1,
        stdout: only_row("1000,5000,4000,kWh,"),
        stderr: "mbus: stdin:2: no readings: {reason}\n",
      }
  })
}

test "a converted bill complains of a dropped digit in a meter's only telegram" with scenarios {
  input = [start_line, end_line, neighbor_line.replace("68 08", "68 8")].join("\n")
  with_tool(() => {
    expect run_command("-f csv {year} --energy MWh", input) == CommandResult {
      exit_code: 1,
      stdout: only_row("1,5,4,MWh,"),
      stderr: "mbus: stdin:3: no readings: the byte at column 13 has only one digit\n",
    }
  })
}

test "a bill complains of a capture that has only comments and blank lines" with scenarios {
  with_tool(() => {
    write_file("flat1.hex", "{start_line}\n{end_line}\n")
    write_file("flat2.hex", "# flat 2: nobody home\n\n")
    expect run_command("-f csv {year} flat1.hex flat2.hex") == CommandResult {
      exit_code: 1,
      stdout: only_row("1000,5000,4000,kWh,"),
      stderr: "mbus: flat2.hex: no telegram from a meter\n",
    }
  })
}

test "a bill skips comments, blank lines and the bus's other traffic in silence" with scenarios {
  input = "# flat 1\n\n10 5B FE 59 16\nE5\n{start_line}\n{end_line}\n"
  with_tool(() => {
    expect run_command("-f csv {year}", input)
      == CommandResult { stdout: only_row("1000,5000,4000,kWh,") }
  })
}

type Lines = List<Line> where it.size <= 5

// With no lines, the file is missing.
data Capture { name: Text, lines: Lines? }

// Checks that the readings complain of just the refused lines and the files that give no telegram.
fn expect_complaints(readings: CommandResult, captures: [Capture]) {
  var complaints = List<(Text, Str)>(), exit_code = 0
  for capture in captures {
    lines = capture.lines else {
      complaints.push(("mbus: \"{capture.name}\": ", "no such file"))
      exit_code = 2
      continue
    }

    for at, line in lines {
      if line.kind.fate is :refused {
        complaints.push(("mbus: {capture.name}:{at + 1}: no readings: ", line.kind.words))
      }
    }

    if lines.all(line => line.kind.fate is :skipped) {
      complaints.push(("mbus: {capture.name}: ", "no telegram from a meter"))
    }
  }

  messages = readings.stderr.lines()
  expect messages.size == complaints.size
  for at, (start, words) in complaints {
    expect messages[at].starts_with(start) and messages[at].contains(words)
  }

  expect readings.exit_code == if complaints.is_empty() { 0 } else { max(exit_code, 1) }
}

// A bill has the readings' complaints, and is otherwise the bill of the good answers alone.
fn expect_read_alike(captures: [Capture], readings_options: Str, bill_options: Str) {
  var operands = "", input = "", answers = ""
  with_tool(() => {
    for capture in captures {
      operands.add(if capture.name == "stdin" { " -" } else { " {capture.name}" })
      lines = capture.lines else continue
      text = lines.map(line => "{line.written()}\n").join("")
      if capture.name == "stdin" { input = text } else { write_file(capture.name, text) }
      for line in lines {
        if line.kind.fate is :used { answers.add("{line.answer.line()}\n") }
      }
    }

    readings = run_command(readings_options + operands, input)
    expect_complaints(readings, captures)

    var clean = run_command("{year} {bill_options}", input: answers)
    if answers.is_empty() {
      // That run complains of its own empty input, which is none of the captures.
      clean = CommandResult { stdout: clean.stdout }
    }

    expect run_command("{year} {bill_options}{operands}", input) == CommandResult {
      exit_code: max(readings.exit_code, clean.exit_code),
      stdout: clean.stdout,
      stderr: readings.stderr + clean.stderr,
    }
  })
}

test "a bill treats each kind of line as the readings do, alone or among good ones" with scenarios {
  (start, end) = (Line { kind: :answer, answer: :start }, Line { kind: :answer, answer: :end })
  line = Line { kind: each(Kind.all), answer: :reset }
  lines: Lines = each([line], [start, line, end])
  format = each(bill_output.Format.all)
  expect_read_alike([Capture { name: "flat.hex", lines }], "-f {format.name}", "-f {format.name}")
}

type Files = List<Lines?> where it.size <= 3

test "a bill complains of any captures as the readings do, and uses only their good answers" (
  input: Lines,
  files: Files,
  readings_format: readings_output.Format,
  bill_format: bill_output.Format,
  unit: energy.Unit?,
) with scenarios {
  var captures: List<Capture> = [Capture { name: "stdin", lines: input }]
  for at, lines in files { captures.push(Capture { name: "flat{at + 1}.hex", lines }) }
  conversion = if unit is some(chosen) { " --energy {chosen}" } else { "" }
  expect_read_alike(captures, "-f {readings_format.name}", "-f {bill_format.name}{conversion}")
}
