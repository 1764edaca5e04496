import ./reference

fn describe(page: Page, number: u8) -> Text {
  definition = standard(Code { page, number }) else return "unknown"
  "{definition.quantity} 1e{definition.exponent} {definition.unit}".trim()
}

// Each code in the range is worth ten times the one before it.
fn expect_decades(page: Page, first: u8, last: u8, quantity: Str, exponent: Int, unit: Str) {
  for number in first..=last {
    expect describe(page, number) == "{quantity} 1e{exponent + Int(number - first)} {unit}"
  }
}

test "the primary table's scales" {
  expect_decades(:primary, 0x00, 0x07, "energy", -3, "Wh")
  expect_decades(:primary, 0x08, 0x0f, "energy", 0, "J")
  expect_decades(:primary, 0x10, 0x17, "volume", -6, "m3")
  expect_decades(:primary, 0x18, 0x1f, "mass", -3, "kg")
  expect_decades(:primary, 0x28, 0x2f, "power", -3, "W")
  expect_decades(:primary, 0x30, 0x37, "power", 0, "J/h")
  expect_decades(:primary, 0x38, 0x3f, "volume flow", -6, "m3/h")
  expect_decades(:primary, 0x40, 0x47, "volume flow", -7, "m3/min")
  expect_decades(:primary, 0x48, 0x4f, "volume flow", -9, "m3/s")
  expect_decades(:primary, 0x50, 0x57, "mass flow", -3, "kg/h")
  expect_decades(:primary, 0x58, 0x5b, "flow temperature", -3, "degC")
  expect_decades(:primary, 0x5c, 0x5f, "return temperature", -3, "degC")
  expect_decades(:primary, 0x60, 0x63, "temperature difference", -3, "K")
  expect_decades(:primary, 0x64, 0x67, "external temperature", -3, "degC")
  expect_decades(:primary, 0x68, 0x6b, "pressure", -3, "bar")
}

test "the extension tables' scales" {
  expect_decades(:fb, 0x00, 0x01, "energy", -1, "MWh")
  expect_decades(:fb, 0x08, 0x09, "energy", -1, "GJ")
  expect_decades(:fb, 0x0c, 0x0f, "energy", -1, "Mcal")
  expect_decades(:fb, 0x10, 0x11, "volume", 2, "m3")
  expect_decades(:fb, 0x18, 0x19, "mass", 2, "t")
  expect_decades(:fb, 0x28, 0x29, "power", -1, "MW")
  expect_decades(:fb, 0x30, 0x31, "power", -1, "GJ/h")
  expect_decades(:fb, 0x58, 0x5b, "flow temperature", -3, "degF")
  expect_decades(:fb, 0x5c, 0x5f, "return temperature", -3, "degF")
  expect_decades(:fb, 0x60, 0x63, "temperature difference", -3, "degF")
  expect_decades(:fb, 0x64, 0x67, "external temperature", -3, "degF")
  expect_decades(:fb, 0x70, 0x73, "cold/warm temperature limit", -3, "degF")
  expect_decades(:fb, 0x74, 0x77, "cold/warm temperature limit", -3, "degC")
  expect_decades(:fd, 0x40, 0x4f, "voltage", -9, "V")
  expect_decades(:fd, 0x50, 0x5f, "electric current", -12, "A")
}

test "a duration's low bits choose its unit, and not a scale" {
  for n, unit in ["s", "min", "h", "d"] {
    expect describe(:primary, u8(0x20 + n)) == "on time 1e0 {unit}"
    expect describe(:primary, u8(0x24 + n)) == "operating time 1e0 {unit}"
    expect describe(:primary, u8(0x70 + n)) == "averaging duration 1e0 {unit}"
    expect describe(:primary, u8(0x74 + n)) == "actuality duration 1e0 {unit}"
    expect describe(:fd, u8(0x24 + n)) == "storage interval 1e0 {unit}"
  }

  expect describe(:fd, 0x28) == "storage interval 1e0 month"
  expect describe(:fd, 0x6c) == "battery operating time 1e0 h"
  expect describe(:fd, 0x6f) == "battery operating time 1e0 year"
}

test "reserved codes are unknown" {
  expect describe(:primary, each(0x6f, 0x7b, 0x7c, 0x7d, 0x7e, 0x7f)) == "unknown"
  expect describe(each(:fb, :fd, :ef), 0x7f) == "unknown"
  expect describe(:ef, 0x06) == "unknown"
}

test "every code has the reference's quantity, unit, scale and kind, or is unknown in both" {
  for page in Page.all {
    for number in u8(0)..0x80 {
      found = standard(Code { page, number }).map(definition => reference.UnitCode {
        page: page.name,
        number,
        quantity: definition.quantity,
        unit: definition.unit,
        exponent: definition.exponent,
        kind: definition.kind.name,
      })

      expect found == reference.unit_codes.first_where(
        code => code.page == page.name and code.number == number
      )
    }
  }
}
