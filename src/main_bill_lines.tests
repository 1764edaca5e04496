// Which lines and files a bill uses, skips and complains of.
import server/scenarios { CommandResult, run_command, write_file }
import ./main { with_tool }
import ./main_bills { end_records, start_records, year }
import ./sample_records { saved }
import ./samples { answer_from }

const start_line = answer_from(1, start_records)
const end_line = answer_from(1, end_records)

// If a bill used these, the first would stop meter 1's consumption, and the second would add a row.
const reset_records = saved("2026-06-30", 10)
const neighbor_line = answer_from(2, end_records)

// A bill in CSV whose only row is meter 1's, with these cells from its start onward.
fn only_row(cells: Str) -> Text {
  "meter,manufacturer,medium,from,to,start,end,consumption,unit,note\n"
    + "00000001,KAM,heat (outlet),2025-12-31,2026-12-31,{cells}\n"
}

test "a bill leaves out a mistyped or encrypted line, and says where and why" with scenarios {
  reset_line = answer_from(1, reset_records)
  (line, reason) = each(
    (reset_line.replace("68 08", "68 O8"), "column 13 isn't a hexadecimal digit"),
    (
      "{reset_line} # flat 1\r{neighbor_line}",
      "the carriage return at column 102 has no line feed",
    ),
    (answer_from(1, reset_records, signature: 0x0510), "offset 17: the records are encrypted"),
  )

  with_tool(() => {
    expect run_command("-f csv {year}", input: "{start_line}\n{line}\n{end_line}\n")
      == CommandResult {
        exit_code: 1,
        stdout: only_row("1000,5000,4000,kWh,"),
        stderr: "mbus: stdin:2: no readings: {reason}\n",
      }
  })
}

test "a converted bill complains of a dropped digit in a meter's only telegram" with scenarios {
  input = [start_line, end_line, neighbor_line.replace("68 08", "68 8")].join("\n")
  with_tool(() => {
    expect run_command("-f csv {year} --energy MWh", input) == CommandResult {
      exit_code: 1,
      stdout: only_row("1,5,4,MWh,"),
      stderr: "mbus: stdin:3: no readings: the byte at column 13 has only one digit\n",
    }
  })
}

test "a bill complains of a capture that has only comments and blank lines" with scenarios {
  with_tool(() => {
    write_file("flat1.hex", "{start_line}\n{end_line}\n")
    write_file("flat2.hex", "# flat 2: nobody home\n\n")
    expect run_command("-f csv {year} flat1.hex flat2.hex") == CommandResult {
      exit_code: 1,
      stdout: only_row("1000,5000,4000,kWh,"),
      stderr: "mbus: flat2.hex: no telegram from a meter\n",
    }
  })
}

test "a bill skips comments, blank lines and the bus's other traffic in silence" with scenarios {
  input = "# flat 1\n\n10 5B FE 59 16\nE5\n{start_line}\n{end_line}\n"
  with_tool(() => {
    expect run_command("-f csv {year}", input)
      == CommandResult { stdout: only_row("1000,5000,4000,kWh,") }
  })
}
