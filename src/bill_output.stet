// A billing period's bills as a table, CSV or JSON, with a row for each.
import csv
import json { Json }
import unicode
import ./amounts { Amount }
import ./billing { Bill }
import ./billing_period { BillingPeriod }
import ./number

pub type Format = table | csv | json

// A bill as it's written. An empty field is none.
data WrittenBill is Json {
  meter: Text,
  manufacturer: Text,
  medium: Text,
  from: Text,
  to: Text,
  start: Text?,
  end: Text?,
  consumption: Text?,
  unit: Text?,
  note: Text?,
}

const headings: List<Text> = [
  "meter", "manufacturer", "medium", "from", "to", "start", "end", "consumption", "unit", "note",
]

const alignments: List<unicode.Align> = [:left, :left, :left, :left, :left, :right, :right, :right]

pub fn render(bills: [Bill], period: BillingPeriod, format: Format) -> Text {
  lines = bills.map(bill => written(bill, period))
  match format {
    :table => unicode.format_table([headings] + lines.map(line => cells(line)), alignments)
    :csv => as_csv(lines)
    :json => lines.map(line => "{json.encode(line)}\n").join("")
  }
}

fn as_csv(lines: [WrittenBill]) -> Text {
  var sheet = csv.Writer.for_people(',', line_ending: :lf)
  sheet.write_row(headings)
  for line in lines { sheet.write_row(cells(line)) }
  sheet.take_text()
}

fn written(bill: Bill, period: BillingPeriod) -> WrittenBill {
  claim result.meter == bill.meter.id
    and result.manufacturer == bill.meter.manufacturer
    and result.medium == bill.meter.medium
  claim shows(result.start, bill.balance.start)
  claim shows(result.end, bill.balance.end)

  // The row's unit is that of every number in it.
  claim if bill.balance.start is some(start) { result.unit == start.unit }
  claim if bill.balance.end is some(end) { result.unit == end.unit }
  claim (result.unit is none)
    == (result.start is none and result.end is none and result.consumption is none)
  claim match bill.balance.outcome {
    :consumed(used) => result.consumption is some(figure)
      and number.spells(figure, used)
      and (result.note is not none) == bill.has_bad_status
    :unknown(problem) => result.consumption is none and result.note == problem.text()
  }

  balance = bill.balance
  WrittenBill {
    meter: bill.meter.id,
    manufacturer: bill.meter.manufacturer,
    medium: bill.meter.medium,
    from: period.from.text(),
    to: period.to.text(),
    start: balance.start?.number.text(),
    end: balance.end?.number.text(),
    consumption: if balance.outcome is :consumed(used) { used.text() } else { none },
    unit: balance.unit(),
    note: bill.note(),
  }
}

fn cells(line: WrittenBill) -> List<Text> {
  [
    line.meter,
    line.manufacturer,
    line.medium,
    line.from,
    line.to,
    line.start else "",
    line.end else "",
    line.consumption else "",
    line.unit else "",
    line.note else "",
  ]
}

spec fn shows(field: Text?, amount: Amount?) -> Bool {
  known = amount else return field is none
  field is some(figure) and number.spells(figure, known.number)
}
