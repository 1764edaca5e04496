// The unit codes that are known: the standard's, and those that a user adds in a CSV file.
import csv
import printf
import ./hex
import ./units { Code, Definition, Exponent }
import ./vif

pub type UnitTable { pub readonly added: Map<Code, Definition> }
  // No table lists a built-in code, an escape or the manufacturer's code.
  claim every code, _ in @added {
    units.standard(code) is none
      and (code.page is not :primary or code.number < 0x7b)
      and code != Code { page: :fd, number: 0x7d }
  }

  // A user's code is always for a signed number.
  claim every _, definition in @added { definition.kind is :amount }

pub fn UnitTable.standard() -> UnitTable { UnitTable { added: Map() } }

pub fn UnitTable.define(self, code: Code) -> Definition? {
  claim if units.standard(code) is some(definition) { result == definition }
  claim if units.standard(code) is none { result == @added.get(code) }

  units.standard(code) else @added.get(code)
}

pub data Mistake { line: Int, message: Text }

const columns: List<Text> = ["code", "quantity", "unit", "exponent"]

// One mistake refuses the whole table.
pub fn parse(text: Str) -> UnitTable fails Mistake {
  var reader = csv.reader(text, ','), added = Map<Code, Definition>()
  if next_row(edit reader) != columns {
    fail Mistake { line: reader.line, message: "expected the heading {columns.join(",")}" }
  }

  while next_row(edit reader) is some(cells) {
    (code, definition) = parse_row(cells) catch bad {
      fail Mistake { line: reader.line, message: bad.message }
    }

    if added.has(code) {
      fail Mistake { line: reader.line, message: "{code} is listed twice" }
    }

    added[code] = definition
  }

  UnitTable { added }
}

fn next_row(edit reader: csv.Reader) -> List<Text>? fails Mistake {
  has_row = reader.next() catch e { fail Mistake { line: e.line, message: "{e.kind.message()}" } }
  if not has_row { return none }
  reader.row.map(cell => Text(cell.trim()))
}

table BadRow  | message: Str {
  cell_count  | "expected a code, a quantity, a unit and an exponent"
  bad_code    | "expected a code from 00 to 7F, alone or after FB, FD or EF"
  not_a_unit  | "this code is an escape or is manufacturer-specific, so it can't be given a unit"
  built_in    | "this code is built in, and can't be changed"
  no_quantity | "the quantity is empty"
  unprintable | "the quantity or the unit has a control character"
  bad_scale   | "the exponent must be a whole number from -30 to 30"
}

fn parse_row(cells: [Text]) -> (Code, Definition) fails BadRow {
  [code_text, quantity, unit, exponent_text] = cells else fail :cell_count
  code = parse_code(code_text) else fail :bad_code
  if is_escape(code) { fail :not_a_unit }
  if units.standard(code) is not none { fail :built_in }
  if quantity.is_empty() { fail :no_quantity }
  if not is_printable(quantity) or not is_printable(unit) { fail :unprintable }
  power = exponent_text.to_int() else fail :bad_scale
  exponent = Exponent.of(power) else fail :bad_scale
  (code, Definition { quantity, unit, exponent })
}

fn parse_code(text: Str) -> Code? {
  bytes = hex.parse(text) catch _ { return none }
  match bytes {
    [number] if number < 0x80 => Code { page: :primary, number }
    [prefix, number] if number < 0x80 => Code { page: try vif.extension_page(prefix), number }
    else => none
  }
}

// The bytes after these codes aren't modifiers. FD 7D leads to a further table.
fn is_escape(code: Code) -> Bool {
  (code.page, code.number) is (:primary, 0x7b..=0x7f) | (:fd, 0x7d)
}

fn is_printable(text: Str) -> Bool { printf.replace_control_chars(text) == text }
