import ./reference

const heading = "code,quantity,unit,exponent\n"

fn verdict(text: Str) -> Text {
  _ = parse(text) catch mistake { return "{mistake.line}: {mistake.message}" }
  "accepted"
}

test "a table adds codes to any page" {
  known = parse("\u{feff}{heading}6F,heat,kBTU,0\r\n\nfb 02, reactive ,kVARh, -1\nFD7C,pulses,,2")
  expect known.define(Code { page: :primary, number: 0x6f })
    == Definition { quantity: "heat", unit: "kBTU" }

  expect known.define(Code { page: :fb, number: 0x02 })?.exponent == -1
  expect known.define(Code { page: :fd, number: 0x7c })
    == Definition { quantity: "pulses", exponent: 2 }

  expect known.define(Code { page: :fd, number: 0x02 }) is none
  expect known.define(Code { page: :primary, number: 0x02 })?.unit == "Wh"
}

test "a table can give a unit to just the codes that have no meaning yet" {
  (page, prefix) = each((units.Page.primary, ""), (:fb, "FB "), (:fd, "FD "), (:ef, "EF "))
  for number in u8(0)..0x80 {
    name = "{prefix}{hex.pair(number)}"
    text = "{heading}{name},heat,kBTU,-2"
    if reference.unit_codes.any(code => code.page == page.name and code.number == number) {
      expect verdict(text) == "2: {BadRow.built_in.message}"
    } else if name is "7B" | "7C" | "7D" | "7E" | "7F" | "FD 7D" {
      expect verdict(text) == "2: {BadRow.not_a_unit.message}"
    } else {
      added = Definition { quantity: "heat", unit: "kBTU", exponent: -2 }
      expect parse(text).added == Map.of_pairs([(Code { page, number }, added)])
    }
  }
}

test "a table needs its heading" {
  expect verdict(heading) == "accepted"
  expect verdict(each("", "6F,heat,kBTU,0", "code,unit,quantity,exponent"))
    == "1: expected the heading code,quantity,unit,exponent"
}

test "a bad row is refused, with its line" {
  (row, bad) = each(
    ("6F,heat,kBTU", BadRow.cell_count),
    ("6G,heat,kBTU,0", BadRow.bad_code),
    ("FB 82,heat,kBTU,0", BadRow.bad_code),
    ("FF 07,heat,kBTU,0", BadRow.bad_code),
    ("7F,heat,kBTU,0", BadRow.not_a_unit),
    ("FD 7D,heat,kBTU,0", BadRow.not_a_unit),
    ("06,energy,kWh,0", BadRow.built_in),
    ("FB 00,energy,kWh,0", BadRow.built_in),
    ("6F, ,kBTU,0", BadRow.no_quantity),
    ("6F,heat,k\u{1b}BTU,0", BadRow.unprintable),
    ("6F,heat,kBTU,", BadRow.bad_scale),
    ("6F,heat,kBTU,0.1", BadRow.bad_scale),
    ("6F,heat,kBTU,31", BadRow.bad_scale),
    ("6F,heat,kBTU,-31", BadRow.bad_scale),
  )

  expect verdict("{heading}EF 01,mass,lb,0\n{row}") == "3: {bad.message}"
}

test "a code can't be listed twice, however it's spelled" {
  expect verdict("{heading}FB 0A,a,b,0\nfb0a,c,d,0") == "3: FB 0A is listed twice"
}

test "broken CSV is refused" {
  expect parse("{heading}6F,\"heat,kBTU,0") fails Mistake { line: 2, .. }
}
