// The command `mbus`. Only this module reads files and prints.
must only panic explicitly

import cli
import io
import printf
import system
import time { Date }
import ./bill_output
import ./billing { Bill, Meter }
import ./billing_period { BillingPeriod }
import ./capture { Verdict }
import ./energy
import ./ledger { Ledger }
import ./readings_output { Format }
import ./unit_table { UnitTable }

// Decodes wired M-Bus telegrams, written in hexadecimal with one on each line. With no FILE, it
// reads standard input.
data Options {
  files: List<cli.FileOrDash>,
  format: Format = :table,  // how to show the readings
  units: cli.File?,         // a CSV file of further unit codes: code,quantity,unit,exponent
  from: Date?,              // with --to, show each meter's consumption from this day (YYYY-MM-DD)
  to: Date?,                // the billing period's last day
  energy: energy.Unit?,     // give the billing period's energies in kWh, MWh or GJ
}
  where (from is none) == (to is none), "--from and --to are needed together",
    from is not some(first) or to is not some(last) or first < last,
    "--from must be earlier than --to",
    from is none or format is not :explain, "a billing period has no explanation",
    energy is none or from is not none, "--energy needs --from and --to"

Options is cli.Cli {
  files as "FILE", format as "-f --format", units as "-u --units", energy as "--energy UNIT"
}

// What the options ask of a billing period.
data BillRequest { period: BillingPeriod, format: bill_output.Format, energy: energy.Unit? }

fn Options.bill_request(self) -> BillRequest? {
  period = BillingPeriod { from: try @from, to: try @to }
  format: bill_output.Format = match @format {
    :table => :table
    :csv => :csv
    :json => :json
    :explain => never  // The options' own rules refuse it.
  }

  BillRequest { period, format, energy: @energy }
}

const exit_refused: u8 = 1
const exit_unusable: u8 = 2

fn warn(message: Str) { Log.line("mbus: {system.unquoted_line(message)}") }

fn complain(exit_code: u8, message: Str) -> u8 {
  warn(message)
  exit_code
}

data UnusableTable { message: Text }

fn load_units(file: cli.File?) -> UnitTable fails UnusableTable {
  named = file else return UnitTable.standard()
  text = io.read_text(named.path()) catch e { fail UnusableTable { message: "{e}" } }
  unit_table.parse(text) catch mistake {
    fail UnusableTable { message: "{named.text()}:{mistake.line}: {mistake.message}" }
  }
}

// Passes each line to `handle` with its source, as in "capture.hex:3". Complains of one that's
// refused, carries on, and returns the exit code.
fn read_capture(file: cli.File?, handle: fn(Str, [u8]) -> Verdict fails io.Error) -> u8 {
  claim result <= exit_unusable

  name = if file is some(named) { printf.replace_control_chars(named.text()) } else { "stdin" }
  var exit_code = u8(0), line_number = 0, has_telegram = false
  io.reader_or_stdin(file?.path()).each_line(line => {
    line_number += 1
    source = "{name}:{line_number}"
    verdict = handle(source, line)
    has_telegram = has_telegram or verdict is not :skipped
    if verdict is :refused(reason) {
      exit_code = complain(exit_refused, "{source}: no readings: {reason}")
    }
  }) catch e {
    return complain(exit_unusable, "{e}")
  }

  if has_telegram { exit_code } else { complain(exit_refused, "{name}: no telegram from a meter") }
}

fn read_captures(files: [cli.FileOrDash], handle: fn(Str, [u8]) -> Verdict fails io.Error) -> u8 {
  claim result <= exit_unusable

  if files.is_empty() { return read_capture(none, handle) }

  var exit_code = u8(0)
  for file in files {
    exit_code = max(exit_code, read_capture(file.file(), handle))
  }

  exit_code
}

fn show_readings(files: [cli.FileOrDash], format: Format, known: UnitTable) -> u8 {
  io.with_stdout(add => add(readings_output.heading(format))) catch e {
    return complain(exit_unusable, "{e}")
  }

  read_captures(files, (source, line) => {
    report = readings_output.for_line(source, line, format, known)
    io.with_stdout(add => add(report.output))
    report.verdict
  })
}

fn describe(meter: Meter) -> Text { "meter {meter.id}, {meter.manufacturer}, {meter.medium}" }

// Nothing may be rounded, so a bill that can't be converted exactly keeps its own unit. Returns a
// warning for each of those.
fn convert_energies(edit bills: List<Bill>, unit: energy.Unit) -> List<Text> {
  var warnings = List<Text>()
  for edit bill in bills {
    if energy.convert(bill.balance, unit) is some(converted) {
      bill.balance = converted
    } else {
      warnings.push("{describe(bill.meter)}: not converted: it would have to be rounded in {unit}")
    }
  }

  warnings
}

fn show_bills(files: [cli.FileOrDash], request: BillRequest, known: UnitTable) -> u8 {
  // Nothing that follows lowers the exit code that the captures gave.
  claim any read_captures(_, _) returned code { result >= code }

  var ledger = Ledger(request.period)
  var exit_code = read_captures(files, (_, line) => ledger.add_line(line, known))
  var bills = ledger.bills(), warnings = List<Text>()
  if request.energy is some(unit) { warnings = convert_energies(edit bills, unit) }
  io.with_stdout(add => add(bill_output.render(bills, request.period, request.format))) catch e {
    return complain(exit_unusable, "{e}")
  }

  for warning in warnings { warn(warning) }
  for bill in bills {
    if bill.balance.outcome is :unknown(problem) {
      meter = describe(bill.meter)
      exit_code = max(exit_code, complain(exit_refused, "{meter}: no consumption: {problem}"))
    }
  }

  exit_code
}

fn main() -> u8 {
  options = cli.read<Options>("mbus") catch e { return cli.report(e) }
  known = load_units(options.units) catch e { return complain(exit_unusable, e.message) }
  request = options.bill_request() else return show_readings(options.files, options.format, known)
  show_bills(options.files, request, known)
}
