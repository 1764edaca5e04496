// Compares the outputs with the rows that the model expects.
import csv
import json { Json }
import unicode
import ./model { Data, Expected, Planned }
import ./samples { answer, framed }
import ./unit_table

// Six of the longest records fit in a frame.
type Plan = List<Planned> where it.size <= 6

fn cell<T: Shown>(field: T?) -> Text {
  if field is some(value) { "{value}" } else { "" }
}

fn expected_rows(plan: [Planned]) -> List<Expected> {
  var expected = List<Expected>()
  for n, planned in plan { expected.push(planned.expected(n + 1)) }
  expected
}

fn expect_outputs(plan: [Planned]) {
  for planned in plan {
    if planned.is_ambiguous() { expect_refused(planned.bytes()) }
  }

  readable = plan.filter(planned => not planned.is_ambiguous())
  expect_shown(readable.flat_map(planned => planned.bytes()), expected_rows(readable))
}

fn expect_refused(records: [u8]) {
  line = answer(hex.spaced(records))
  for format in [Format.table, :csv, :json] {
    report = for_line("capture:1", line, format, UnitTable.standard())
    expect report.output.is_empty() and report.verdict is :refused(_)
  }
}

fn expect_shown(records: [u8], expected: [Expected]) {
  line = answer(hex.spaced(records))
  known = unit_table.parse(model.user_table)
  for format in Format.all {
    report = for_line("capture:1", line, format, known)
    expect report.verdict is :decoded
    match format {
      :table => expect_table(report.output, expected)
      :csv => expect_csv(report.output, expected)
      :json => expect_json(report.output, expected)
      :explain => expect_explanation(report.output, expected)
    }
  }
}

fn expect_table(output: Str, expected: [Expected]) {
  var lines: List<List<Text>> = [
    "# period storage tariff subunit function quantity value unit note".words()
      .map(word => Text(word)),
  ]

  for row in expected {
    is_decoded = row.status == "decoded"
    lines.push([
      "{row.record}",
      cell(row.period),
      cell(row.storage),
      cell(row.tariff),
      cell(row.subunit),
      cell(row.function),
      row.quantity else "UNDECODED",
      cell(row.value),
      cell(row.unit),
      if is_decoded { cell(row.note) } else { "{cell(row.note)}: {row.raw}" },
    ])
  }

  table = unicode.format_table(lines, [:right, :left, :right, :right, :right, :left, :left, :right])
  expect output
    == "capture:1: meter 06855817, KAM version 8, heat (outlet), status: ok\n"
      + if expected.is_empty() { "no records\n\n" } else { "{table}\n" }
}

fn expect_csv(output: Str, expected: [Expected]) {
  found = csv.rows(output, ',')
  expect found.size == expected.size
  for n, row in expected {
    // A ' keeps a meter's text from running as a formula, but mustn't turn a number into text.
    var cells = copy found[n]
    if not is_number(cell(row.value)) { cells[13] = csv.unescape_formula(cells[13]) }
    cells[14] = csv.unescape_formula(cells[14])
    expect cells[..5].join(",") == "capture:1,06855817,KAM,heat (outlet),ok"
    expect cells[5..] == [
      "{row.record}",
      row.status,
      cell(row.period),
      cell(row.storage),
      cell(row.tariff),
      cell(row.subunit),
      cell(row.function),
      cell(row.quantity),
      cell(row.value),
      cell(row.unit),
      cell(row.note),
      row.raw,
    ]
  }
}

fn is_number(text: Str) -> Bool {
  text.to_float() is not none and text.bytes.all(byte => byte is '0'..='9' | '.' | '-')
}

data Exported is Json { meter: Text, records: List<Expected> }

fn expect_json(output: Str, expected: [Expected]) {
  expect output.lines().size == 1
  expect json.decode<Exported>(output) == Exported { meter: "06855817", records: expected }
}

// Compares each record's heading, and what's said of its data.
fn expect_explanation(output: Str, expected: [Expected]) {
  sections = output.split_text("\n  record ").list()[1..]
  expect sections.size == expected.size
  for n, row in expected {
    reading = "{cell(row.value)} {cell(row.unit)}"
    var heading = if row.status == "decoded" {
      Text("{row.record}: {cell(row.period)} {cell(row.quantity)}, {reading}".trim_end())
    } else {
      "{row.record}: UNDECODED, {cell(row.note)}"
    }

    if row.function is some(function) {
      heading.add(" ({function}, storage {cell(row.storage)}, tariff {cell(row.tariff)}, ")
      heading.add("subunit {cell(row.subunit)})")
    }

    lines = sections[n].lines()
    expect lines[0] == heading
    meanings = lines[1..].filter_map(line => line.slice(28, line.size))
    remark = if row.note is some(note) { " ({note})" } else { "" }
    expect meanings.first_where(meaning => meaning.starts_with("data:"))
      == if row.status == "decoded" { some("data: {reading}".trim_end() + remark) } else { none }

    // A record with an unknown code has no byte that's given a unit or a scale.
    if cell(row.note).contains("unknown") or cell(row.note).starts_with("manufacturer") {
      expect meanings.filter(meaning => meaning.starts_with("VIF")).all(meaning => {
        meaning.ends_with(", not decoded") or meaning == "VIF: the unit code is in the next byte"
      })
    }
  }
}

test "the outputs have the readings that the telegram was made from" (plan: Plan) {
  expect_outputs(plan)
}

type ManufacturerData = List<u8> where it.size <= 20

test "fillers and a manufacturer's data don't disturb the records" (
  plan: Plan,
  tail: ManufacturerData,
  more_follows: Bool,
) {
  (dif, remark) = if more_follows {
    (u8(0x1f), " (more records follow in the next telegram)")
  } else {
    (u8(0x0f), "")
  }

  readable = plan.filter(planned => not planned.is_ambiguous())
  last = Expected {
    record: readable.size + 1,
    note: "manufacturer-specific data{remark}",
    raw: hex.spaced([dif] + tail),
  }

  records = readable.flat_map(planned => [u8(0x2f)] + planned.bytes()) + [0x2f, dif] + tail
  expect_shown(records, expected_rows(readable) + [last])
}

type Correction = u8 where 0x70 <= it <= 0x77
type Corrections = List<Correction> where it.size <= 10

// Most long chains above have an unknown byte, so these have only scales.
test "a volume is scaled by any chain of corrections" (plan: Plan, corrections: Corrections) {
  modifiers = corrections.map(code => model.Modifier.any(code))
  expect_outputs(plan.map(planned => Planned { ..planned, code: :any(:primary, 0x13), modifiers }))
}

// A value in each encoding, among them a valid date of each size and the marker for "invalid".
const each_encoding: List<Data> = [
  :binary(-2, :three),
  :binary(-0x8000, :two),
  :binary(0x3c5f, :two),
  :binary(0x3741_b73b, :four),
  :binary(0x1b37_4177_3b7b, :six),
  :binary(0x3c5f, :variable_two),
  :decimal(1230, :eight, :digit),
  :decimal(1230, :eight, :f),
  :decimal(1230, :positive_ten, :digit),
  :decimal(1230, :negative_six, :digit),
  :real(0xc1aa_6666),
  :text(['4', '2']),
  :absent,
]

test "every unit code is shown rightly, in each encoding" {
  page = each(model.Page.all)
  for number in u8(0)..0x80 {
    expect_outputs(each_encoding.map(data => Planned { code: :any(page, number), data }))
  }
}

test "every extension is shown rightly, on each kind of value and in each encoding" {
  unit_code = each(u8(0x06), 0x6c, 0x6d, 0x6e, 0x78, 0x7a)
  for number in u8(0)..0x80 {
    expect_outputs(each_encoding.map(data => {
      Planned { code: :any(:primary, unit_code), modifiers: [:any(number)], data }
    }))
  }
}

test "every extension is shown rightly on a plain-text unit, in each encoding" {
  for number in u8(0)..0x80 {
    expect_outputs(each_encoding.map(data => {
      Planned { code: :plain_text, modifiers: [:any(number)], unit_text: ['C'], data }
    }))
  }
}

test "a frame full of the shortest records shows all 120" {
  expect_outputs(List.filled(120, Planned { code: :any(:primary, 0x06), data: :absent }))
}

test "a meter's text may have any byte" {
  for byte in u8(0)..=255 {
    expect_outputs([Planned { code: :any(:fd, 0x11), data: :text([byte, 'a', byte]) }])
  }
}

test "each format shows the meter's own header" {
  line = framed("18 FE 72 21 43 65 09 24 40 03 0C 63 14 00 00 01 06 01")
  (format, start) = each(
    (
      Format.table,
      "c:1: meter 09654321, PAD version 3, heat (inlet), status: power low, temporary error\n",
    ),
    (Format.csv, `c:1,09654321,PAD,heat (inlet),"power low, temporary error",1,`),
    (
      Format.json,
      `{"source":"c:1","meter":"09654321","manufacturer":"PAD","version":3,`
        + `"medium":"heat (inlet)","meter_status":"power low, temporary error","address":254,`
        + `"access_number":99,`,
    ),
  )

  expect for_line("c:1", line, format, UnitTable.standard()).output.starts_with(start)
}

test "a last record that's cut short gives no readings, even with a right checksum" (
  plan: Plan,
  last: Planned,
) {
  bytes = last.bytes()
  intact = plan.filter(planned => not planned.is_ambiguous()).flat_map(planned => planned.bytes())
  for size in 1..bytes.size { expect_refused(intact + bytes[..size]) }
}

// Random bytes seldom make a whole record, so these are padded with fillers.
test "any records can be shown in every format, with no control characters" (records: List<u8>) {
  line = answer(hex.spaced(records.first_items(40) + List.filled(200, u8(0x2f))))
  for format in Format.all {
    output = for_line("capture:1", line, format, UnitTable.standard()).output
    expect output.char_list().all(char => char == '\n' or not char.is_unsafe_to_print())
  }
}

test "a unit may have any character or padding, in any place, with or without a VIFE" {
  modifiers = List.filled(each(0, 1, 2), model.Modifier.any(0x74))
  for byte in u8(0)..=255 {
    letter = model.UnitLetter.of(byte) else continue
    expect_outputs([
      Planned { code: :plain_text, modifiers, unit_text: ['C', letter], data: :binary(5410, :two) },
      Planned { code: :plain_text, modifiers, unit_text: [letter, 'C'], data: :binary(5410, :two) },
    ])
  }
}
