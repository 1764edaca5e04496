// The command `mbus`. Only this module reads files and prints.
must only panic explicitly

import cli
import io
import printf
import system
import time { Date }
import ./billing { Bill, Meter }
import ./billing_period { BillingPeriod }
import ./energy
import ./ledger { Ledger }
import ./report { Format, Report }
import ./statement
import ./unit_table { UnitTable }

// Decodes wired M-Bus telegrams, written in hexadecimal with one on each line. With no FILE, it
// reads standard input.
data Options {
  files: List<cli.FileOrDash>,
  format: Format = :table,  // how to show the readings
  units: cli.File?,         // a CSV file of further unit codes: code,quantity,unit,exponent
  from: Date?,              // with --to, show each meter's consumption from this day (YYYY-MM-DD)
  to: Date?,                // the billing period's last day
  energy: energy.Unit?,     // give the billing period's energies in kWh, MWh or GJ
}
  where (from is none) == (to is none), "--from and --to are needed together",
    from is not some(first) or to is not some(last) or first < last,
    "--from must be earlier than --to",
    from is none or format is not :explain, "a billing period has no explanation",
    energy is none or from is not none, "--energy needs --from and --to"

Options is cli.Cli {
  files as "FILE", format as "-f --format", units as "-u --units", energy as "--energy UNIT"
}

const exit_refused: u8 = 1
const exit_unusable: u8 = 2

fn complain(exit_code: u8, message: Str) -> u8 {
  io.report(exit_code, "mbus: {system.unquoted_line(message)}")
}

data UnusableTable { message: Text }

fn load_units(file: cli.File?) -> UnitTable fails UnusableTable {
  named = file else return UnitTable.standard()
  text = io.read_text(named.path()) catch e { fail UnusableTable { message: "{e}" } }
  unit_table.parse(text) catch mistake {
    fail UnusableTable { message: "{named.text()}:{mistake.line}: {mistake.message}" }
  }
}

// Prints a report for each line, carrying on after one that's refused, and returns the exit code.
fn decode_capture(file: cli.File?, handle: fn(Str, [u8]) -> Report) -> u8 {
  name = if file is some(named) { printf.replace_control_chars(named.text()) } else { "stdin" }
  var exit_code = u8(0), line_number = 0, has_telegram = false
  io.reader_or_stdin(file?.path()).each_line(line => {
    line_number += 1
    source = "{name}:{line_number}"
    outcome = handle(source, line)
    has_telegram = has_telegram or outcome.is_telegram
    io.with_stdout(add => add(outcome.output))
    if outcome.problem is some(problem) {
      exit_code = complain(exit_refused, "{source}: no readings: {problem}")
    }
  }) catch e {
    return complain(exit_unusable, "{e}")
  }

  if has_telegram { exit_code } else { complain(exit_refused, "{name}: no telegram from a meter") }
}

fn decode_captures(files: [cli.FileOrDash], handle: fn(Str, [u8]) -> Report) -> u8 {
  if files.is_empty() { return decode_capture(none, handle) }

  var exit_code = u8(0)
  for file in files {
    exit_code = max(exit_code, decode_capture(file.file(), handle))
  }

  exit_code
}

fn show_readings(options: Options, known: UnitTable) -> u8 {
  io.with_stdout(add => add(report.heading(options.format))) catch e {
    return complain(exit_unusable, "{e}")
  }

  decode_captures(options.files, (source, line) => {
    report.for_line(source, line, options.format, known)
  })
}

fn describe(meter: Meter) -> Text { "meter {meter.id}, {meter.manufacturer}, {meter.medium}" }

// Nothing may be rounded, so a bill that can't be converted exactly keeps its own unit. Returns a
// warning for each of those.
fn convert_energies(edit bills: List<Bill>, unit: energy.Unit) -> List<Text> {
  var warnings = List<Text>()
  for edit bill in bills {
    if energy.convert(bill.balance, unit) is some(converted) {
      bill.balance = converted
    } else {
      warnings.push("{describe(bill.meter)}: not converted: it would have to be rounded in {unit}")
    }
  }

  warnings
}

fn show_bills(options: Options, period: BillingPeriod, known: UnitTable) -> u8 {
  var ledger = Ledger(period)
  var exit_code = decode_captures(options.files, (source, line) => {
    report.for_billing(source, line, known, edit ledger)
  })

  var bills = ledger.bills(), warnings = List<Text>()
  if options.energy is some(unit) { warnings = convert_energies(edit bills, unit) }
  io.with_stdout(add => add(statement.render(bills, period, options.format))) catch e {
    return complain(exit_unusable, "{e}")
  }

  for warning in warnings { _ = complain(0, warning) }
  for bill in bills {
    if bill.balance.outcome is :unknown(problem) {
      meter = describe(bill.meter)
      exit_code = max(exit_code, complain(exit_refused, "{meter}: no consumption: {problem}"))
    }
  }

  exit_code
}

fn main() -> u8 {
  options = cli.read<Options>("mbus") catch e { return cli.report(e) }
  known = load_units(options.units) catch e { return complain(exit_unusable, e.message) }
  (some(from), some(to)) = (options.from, options.to) else return show_readings(options, known)
  show_bills(options, BillingPeriod { from, to }, known)
}
