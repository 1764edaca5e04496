// Compares the command's bills with those of billing_model.tests, on generated captures.
import csv
import server/scenarios { run_command, write_file }
import ./billing_model { Code, Row, Sender, Sent, Serials, Slot, Steps, Storage, When }
import ./energy
import ./main { with_tool }
import ./main_bills { year }

fn message(row: Row, words: Str) -> Text {
  "mbus: meter {row.sender.id.zero_pad(8)}, KAM, {row.sender.medium_name}: {words}"
}

// The rows are the model's, and stay so if the telegrams come backward, some twice, in two files.
fn expect_billed(capture: [Sent], chosen: Str? = none) {
  expected = billing_model.expected_rows(capture, chosen)
  var options = "-f csv {year}", warnings = List<Text>()
  if chosen is some(unit) {
    options.add(" --energy {unit}")
    warnings = expected
      .filter(row => row.figures.unit != unit and row.figures.unit is not "m3" | "")
      .map(row => message(row, "not converted: it would have to be rounded in {unit}"))
  }

  complaints = expected
    .filter(row => row.figures.consumption.is_empty())
    .map(row => message(row, "no consumption: {row.figures.note}"))

  lines = capture.map(sent => sent.line())
  with_tool(() => {
    result = run_command(options, input: lines.join("\n"))
    expect csv.rows(result.stdout, ',')[1..] == expected.map(row => row.cells())
    expect result.exit_code == if complaints.is_empty() { 0 } else { 1 }
    expect result.stderr.lines().map(line => Text(line)) == warnings + complaints

    write_file("late.hex", lines[lines.size / 2..].reversed().join("\n"))
    write_file("early.hex", lines[..lines.size / 2 + 1].reversed().join("\n"))
    expect run_command("{options} late.hex early.hex") == result
  })
}

type Telegrams = List<Sent> where 1 <= it.size <= 8

test "any capture's consumption is the model's" (capture: Telegrams) with scenarios {
  expect_billed(capture)
}

// Few generated captures give one meter a total on both days, so some tests begin with those.
fn both_days(sender: Sender, code: Code, start: Steps, end: Steps) -> Sent {
  slots = [
    Slot { storage: 1, code, steps: start, when: When { day: :first, hour: none }, flaw: none },
    Slot { storage: 0, code, steps: end, when: When { day: :last, hour: 1 }, flaw: none },
  ]

  Sent { sender, has_low_power: false, slots }
}

test "further telegrams change a consumption as they do the model's" (
  sender: Sender,
  code: Code,
  start: Steps,
  end: Steps,
  others: Telegrams,
) with scenarios {
  expect_billed([both_days(sender, code, start, end)] + others)
}

test "any capture's energies are converted as the model's are" (
  code: Code,
  start: Steps,
  end: Steps,
  others: Telegrams,
  unit: energy.Unit,
) with scenarios {
  expect_billed([both_days(:heat, code, start, end)] + others, unit.symbol)
}

// Each of these is a telegram of the same meter with one sound total, so most of them have a say.
type FurtherTotals = List<(Storage, Code, Steps, When)> where 2 <= it.size <= 10

test "any totals between the two days stop a bill as they do the model's" (
  start: Steps,
  end: Steps,
  further: FurtherTotals,
) with scenarios {
  others = further.map(((storage, code, steps, when)) => {
    slots = [Slot { storage, code, steps, when, flaw: none }]
    Sent { sender: :heat, has_low_power: false, slots }
  })

  expect_billed([both_days(:heat, :kilowatt_hours, min(start, end), max(start, end))] + others)
}

type SerialsOfEach = List<Serials> where 2 <= it.size <= 4

test "any fabrication numbers stop a bill as they do the model's" (sent: SerialsOfEach)
    with scenarios {
  expect_billed(sent.map(serials => Sent { ..both_days(:heat, :kilowatt_hours, 1, 5), serials }))
}

// Of the totals in MJ, 9 is exact in kWh, and 3 and 10 aren't.
test "every code is converted to every unit as in the model" with scenarios {
  capture = [both_days(:heat, each(Code.all), each(0, 3), each(9, 10))]
  expect_billed(capture, each("kWh", "MWh", "GJ"))
}
