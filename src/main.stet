// The command `mbus`. Only this module reads files and prints.
must only panic explicitly

import cli
import io
import printf
import system
import ./report { Format }
import ./unit_table { UnitTable }

// Decodes wired M-Bus telegrams, written in hexadecimal with one on each line. With no FILE, it
// reads standard input.
data Options {
  files: List<cli.FileOrDash>,
  format: Format = :table,  // how to show the readings
  units: cli.File?,         // a CSV file of further unit codes: code,quantity,unit,exponent
}

Options is cli.Cli {
  files as "FILE", format as "-f --format", units as "-u --units"
}

const exit_refused: u8 = 1
const exit_unusable: u8 = 2

fn complain(exit_code: u8, message: Str) -> u8 {
  io.report(exit_code, "mbus: {system.unquoted_line(message)}")
}

data UnusableTable { message: Text }

fn load_units(file: cli.File?) -> UnitTable fails UnusableTable {
  named = file else return UnitTable.standard()
  text = io.read_text(named.path()) catch e { fail UnusableTable { message: "{e}" } }
  unit_table.parse(text) catch mistake {
    fail UnusableTable { message: "{named.text()}:{mistake.line}: {mistake.message}" }
  }
}

// Prints a report for each line, carrying on after one that's refused, and returns the exit code.
fn decode_capture(file: cli.File?, format: Format, known: UnitTable) -> u8 {
  name = if file is some(named) { printf.replace_control_chars(named.text()) } else { "stdin" }
  var exit_code = u8(0), line_number = 0, has_telegram = false
  io.reader_or_stdin(file?.path()).each_line(line => {
    line_number += 1
    source = "{name}:{line_number}"
    outcome = report.for_line(source, line, format, known)
    has_telegram = has_telegram or outcome.is_telegram
    io.with_stdout(add => add(outcome.output))
    if outcome.problem is some(problem) {
      exit_code = complain(exit_refused, "{source}: no readings: {problem}")
    }
  }) catch e {
    return complain(exit_unusable, "{e}")
  }

  if has_telegram { exit_code } else { complain(exit_refused, "{name}: no telegram from a meter") }
}

fn main() -> u8 {
  options = cli.read<Options>("mbus") catch e { return cli.report(e) }
  known = load_units(options.units) catch e { return complain(exit_unusable, e.message) }
  io.with_stdout(add => add(report.heading(options.format))) catch e {
    return complain(exit_unusable, "{e}")
  }

  if options.files.is_empty() { return decode_capture(none, options.format, known) }

  var exit_code = u8(0)
  for file in options.files {
    exit_code = max(exit_code, decode_capture(file.file(), options.format, known))
  }

  exit_code
}
