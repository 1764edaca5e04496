// A telegram as a table for people to read.
import unicode
import ./header
import ./readings_rows { Row, cell }
import ./telegram { Telegram }

const headings: List<Text> = [
  "#", "period", "storage", "tariff", "subunit", "function", "quantity", "value", "unit", "note",
]

const alignments: List<unicode.Align> = [
  :right,
  :left,
  :right,
  :right,
  :right,
  :left,
  :left,
  :right,
]

pub fn render(source: Str, telegram: Telegram) -> Text {
  meter = telegram.header
  title = "{source}: meter {meter.id}, {meter.manufacturer} version {meter.version}, "
    + "{header.medium_name(meter.medium)}, status: {meter.status_text()}"

  lines = readings_rows.of(telegram).map(row => cells(row))
  if lines.is_empty() { return "{title}\nno records\n\n" }
  "{title}\n{unicode.format_table([headings] + lines, alignments)}\n"
}

fn cells(row: Row) -> List<Text> {
  (quantity, note) = match row.status {
    :decoded => (cell(row.quantity), cell(row.note))
    :undecoded => ("UNDECODED", "{cell(row.note)}: {row.raw}")
  }

  [
    "{row.record}",
    cell(row.period),
    cell(row.storage),
    cell(row.tariff),
    cell(row.subunit),
    cell(row.function),
    quantity,
    cell(row.value),
    cell(row.unit),
    note,
  ]
}
