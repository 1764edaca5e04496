// Compares the outputs with the rows that the model expects.
import csv
import ./model { Data, Expected, Planned }
import ./samples { answer }
import ./unit_table

// Six of the longest records fit in a frame.
type Plan = List<Planned> where it.size <= 6

fn output_for(plan: [Planned], format: Format) -> Text {
  line = answer(hex.spaced(plan.flat_map(planned => planned.bytes())))
  report = for_line("capture:1", line, format, unit_table.parse(model.user_table))
  expect report.problem is none
  report.output
}

fn cell<T: Shown>(field: T?) -> Text {
  if field is some(value) { "{value}" } else { "" }
}

fn expect_csv(plan: [Planned], expected: [Expected]) {
  found = csv.rows(output_for(plan, :csv), ',')
  expect found.size == expected.size
  for n, row in expected {
    // Only a meter's own text may get a ' to keep it from running as a formula.
    has_text = plan[n].data is :text(_) or row.quantity?.starts_with("named by the meter") == true
    cells = found[n].map(text => if has_text { csv.unescape_formula(text) } else { text })
    expect cells[..5].join(",") == "capture:1,06855817,KAM,heat (outlet),ok"
    expect cells[5..] == [
      "{row.record}",
      row.status,
      cell(row.period),
      cell(row.storage),
      cell(row.tariff),
      cell(row.subunit),
      cell(row.function),
      cell(row.quantity),
      cell(row.value),
      cell(row.unit),
      cell(row.note),
      row.raw,
    ]
  }
}

fn expect_outputs(plan: [Planned]) {
  var expected = List<Expected>()
  for n, planned in plan { expected.push(planned.expected(n + 1)) }
  expect_csv(plan, expected)
}

test "the outputs have the readings that the telegram was made from" (plan: Plan) {
  expect_outputs(plan)
}

type Correction = u8 where 0x70 <= it <= 0x77
type Corrections = List<Correction> where it.size <= 10

// Most long chains above have an unknown byte, so these have only scales.
test "a volume is scaled by any chain of corrections" (plan: Plan, corrections: Corrections) {
  modifiers = corrections.map(code => model.Modifier.any(code))
  expect_outputs(plan.map(planned => Planned { ..planned, code: :any(:primary, 0x13), modifiers }))
}

// A value in each encoding, among them a valid date of each size.
const each_encoding: List<Data> = [
  :binary(-2, :three),
  :binary(0x3c5f, :two),
  :binary(0x3741_b73b, :four),
  :binary(0x1b37_4177_3b7b, :six),
  :binary(0x3c5f, :variable_two),
  :decimal(1230, :eight, :digit),
  :decimal(1230, :eight, :f),
  :decimal(1230, :positive_ten, :digit),
  :decimal(1230, :negative_six, :digit),
  :real(0xc1aa_6666),
  :text(['4', '2']),
  :absent,
]

test "every unit code is shown rightly, in each encoding" {
  page = each(model.Page.all)
  for number in u8(0)..0x80 {
    expect_outputs(each_encoding.map(data => Planned { code: :any(page, number), data }))
  }
}

test "every extension is shown rightly, on each kind of value and in each encoding" {
  unit_code = each(u8(0x06), 0x6c, 0x6d, 0x6e, 0x78, 0x7a)
  for number in u8(0)..0x80 {
    expect_outputs(each_encoding.map(data => {
      Planned { code: :any(:primary, unit_code), modifiers: [:any(number)], data }
    }))
  }
}

test "a meter's text may have any byte" {
  for byte in u8(0)..=255 {
    expect_outputs([Planned { code: :any(:fd, 0x11), data: :text([byte, 'a', byte]) }])
  }
}

test "a last record that's cut short gives no readings, even with a right checksum" (
  plan: Plan,
  last: Planned,
) {
  bytes = last.bytes()
  intact = plan.flat_map(planned => planned.bytes())
  for size in 1..bytes.size {
    line = answer(hex.spaced(intact + bytes[..size]))
    for format in [Format.table, :csv, :json] {
      report = for_line("capture:1", line, format, UnitTable.standard())
      expect report.output.is_empty() and report.problem is not none
    }
  }
}

// Random bytes seldom make a whole record, so these are padded with fillers.
test "any records can be shown in every format, with no control characters" (records: List<u8>) {
  line = answer(hex.spaced(records.first_items(40) + List.filled(200, u8(0x2f))))
  for format in Format.all {
    output = for_line("capture:1", line, format, UnitTable.standard()).output
    expect output.char_list().all(char => char == '\n' or not char.is_unsafe_to_print())
  }
}
