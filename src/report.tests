// Writes telegrams from the readings that they should hold, with plain arithmetic and none of the
// decoder's code, and compares what's exported.
import csv
import ./samples { answer }

type Below16 = Int where 0 <= it < 16
type Below8 = Int where 0 <= it < 8
type Below4 = Int where 0 <= it < 4

data Extension { storage: Below16, tariff: Below4, subunit: Bool }
type Extensions = List<Extension> where it.size <= 10
type Corrections = List<Below8> where it.size <= 9
type TwelveDigits = Int where 0 <= it <= 999_999_999_999
type Amount = binary(Int) | decimal(TwelveDigits)

// A volume, unless the last VIFE is a reserved one.
data Planned {
  is_odd_storage: Bool,
  extensions: Extensions,
  scale: Below8,
  corrections: Corrections,
  is_reserved: Bool,
  amount: Amount,
}

// Six of the longest records fit in a frame.
type Plan = List<Planned> where it.size <= 6

fn chained(bytes: [Int]) -> List<u8> {
  List.filled_by(bytes.size, n => u8(if n + 1 < bytes.size { bytes[n] + 128 } else { bytes[n] }))
}

fn one_if(condition: Bool) -> Int {
  if condition { 1 } else { 0 }
}

fn Planned.bytes(self) -> List<u8> {
  (encoding, data) = match @amount {
    :binary(n) => (0x07, copy u64.wrap(n).le_bytes()[..])
    :decimal(n) => (0x0e, hex.parse(n.zero_pad(12)).reversed())
  }

  difes = @extensions.map(each => one_if(each.subunit) * 64 + each.tariff * 16 + each.storage)
  var vifes = @corrections.map(correction => 0x70 + correction)
  if @is_reserved { vifes.push(0x3f) }
  chained([one_if(@is_odd_storage) * 64 + encoding] + difes)
    + chained([0x10 + @scale] + vifes)
    + data
}

// Multiplies or divides by ten one step at a time, as on paper.
fn scaled_by_hand(n: Int, exponent: Int) -> Text {
  var whole = Text("{n}".trim_prefix("-")), fraction = ""
  for _ in 0..exponent {
    if n != 0 { whole.add("0") }
  }

  for _ in exponent..0 { fraction = "{whole.pop() else '0'}{fraction}" }

  sign = if n < 0 { "-" } else { "" }
  point = if fraction.is_empty() { "" } else { "." }
  "{sign}{whole.pad_start(1, '0')}{point}{fraction}"
}

// The columns from the status onward.
fn Planned.expected_row(self) -> Text {
  var storage = 0, tariff = 0, subunit = 0
  for extension in reverse @extensions {
    storage = storage * 16 + extension.storage
    tariff = tariff * 4 + extension.tariff
    subunit = subunit * 2 + one_if(extension.subunit)
  }

  storage = storage * 2 + one_if(@is_odd_storage)
  register = "{storage},{tariff},{subunit},instantaneous"
  raw = hex.spaced(@bytes())
  if @is_reserved { return "undecoded,,{register},,,,unknown extension 3F,{raw}" }

  period = if storage == 0 { "current" } else { "saved" }
  exponent = @scale - 6 + @corrections.sum(correction => correction - 6)
  n = match @amount {
    :binary(n) => n
    :decimal(n) => Int(n)
  }

  "decoded,{period},{register},volume,{scaled_by_hand(n, exponent)},m3,,{raw}"
}

test "the export has the readings that the telegram was made from" (plan: Plan) {
  line = answer(hex.spaced(plan.flat_map(planned => planned.bytes())))
  report = for_line("capture:1", line, :csv, UnitTable.standard())
  expect report.problem is none
  expect csv.rows(report.output, ',').map(row => row[6..].join(","))
    == plan.map(planned => planned.expected_row())
}

test "a last record that's cut short gives no readings, even with a right checksum" (
  plan: Plan,
  last: Planned,
) {
  bytes = last.bytes()
  intact = plan.flat_map(planned => planned.bytes())
  for size in 1..bytes.size {
    line = answer(hex.spaced(intact + bytes[..size]))
    for format in [Format.table, :csv, :json] {
      report = for_line("capture:1", line, format, UnitTable.standard())
      expect report.output.is_empty() and report.problem is not none
    }
  }
}

// Random bytes seldom make a whole record, so these are padded with fillers.
test "any records can be shown in every format, with no control characters" (records: List<u8>) {
  line = answer(hex.spaced(records.first_items(40) + List.filled(200, u8(0x2f))))
  for format in Format.all {
    output = for_line("capture:1", line, format, UnitTable.standard()).output
    expect output.char_list().all(char => char == '\n' or not char.is_unsafe_to_print())
  }
}
