import ./records

fn describe(line: Str) -> Text {
  bytes = hex.parse(line)
  items = records.split(bytes)
  [records.Item { content: :record(record), .. }] = items else panic("expected one record")
  match decode(record, UnitTable.standard()) {
    :decoded(reading) =>
      "{reading.period} {reading.quantity}: {reading.value} {reading.unit}".trim()
    :undecoded(reason) => "undecoded: {reason}"
  }
}

test "numbers are scaled, in each encoding" {
  expect describe("03 13 15 31 00") == "current volume: 12.565 m3"
  expect describe("02 61 9C FF") == "current temperature difference: -1.00 K"
  expect describe("07 07 FF FF FF FF FF FF FF 7F") == "current energy: 92233720368547758070000 Wh"
  expect describe("0B 04 37 18 02") == "current energy: 218370 Wh"
  expect describe("0A 62 15 F0") == "current temperature difference: -1.5 K"
  expect describe("05 5A 00 00 AC 41") == "current flow temperature: 2.15 degC"
  expect describe("05 06 00 00 AC 41") == "current energy: 21500 Wh"
  expect describe("0D 13 C2 34 12") == "current volume: 1.234 m3"
  expect describe("0D 13 D2 34 12") == "current volume: -1.234 m3"
  expect describe("0D 93 70 E1 07") == "current volume: 0.000000007 m3"
}

test "only a value with no storage bit is current" {
  expect describe("81 70 06 05") == "current energy: 5000 Wh"
  expect describe(each("41 06 05", "81 01 06 05", "81 {"80 ".repeat(9)}08 06 05"))
    == "saved energy: 5000 Wh"

  expect describe(each("02 EC 7E 7F 3C", "42 EC 7E 7F 3C")) == "future date: 2027-12-31"
}

test "dates, identifiers, counts and flags aren't read as signed amounts" {
  expect describe("04 6D 1A 2F 65 11") == "current date and time: 2011-01-05T15:26"
  expect describe("0C 78 04 03 02 01") == "current fabrication number: 01020304"
  expect describe("04 78 FF FF FF FF") == "current fabrication number: 4294967295"
  expect describe("01 7A FA") == "current bus address: 250"
  expect describe("02 FD 17 10 80") == "current error flags: 0x8010"
}

test "text is reversed, and made safe to print" {
  expect describe("0D FD 11 05 1B 5C E9 62 41") == `current customer: Abé\x5C\x1B`
  expect describe("0C FC A2 73 04 6C 61 67 69 26 08 42 75")
    == "current named by the meter: 75420.826 igal/h"
}

test "an unknown code gives no reading" {
  expect describe("01 6F 05") == "undecoded: unknown unit code 6F"
  expect describe("01 FD 7C 05") == "undecoded: unknown unit code FD 7C"
  expect describe("01 86 3D 05") == "undecoded: unknown extension 3D"
}

test "data that isn't a value gives no reading" {
  expect describe(each("00 06", "08 06", "0D 06 E0")) == "undecoded: the record has no data"
  expect describe(each("0A 06 DD DD", "0A 78 01 F0", "0D 06 C1 F1"))
    == "undecoded: a BCD digit is above 9"

  expect describe("05 06 00 00 C0 7F") == "undecoded: the real isn't a finite number"
  expect describe(each("02 6C 00 00", "04 6D 9A 2F 65 11")) == "undecoded: not a valid date or time"
  expect describe(each("0A 6C 5F 1C", "03 6D 01 02 03", "0D 6D E4 1A 2F 65 11", "0D 06 01 35"))
    == "undecoded: this encoding isn't supported for the quantity"
}

test "the lowest signed integer of every width is invalid, and one changed bit makes it a number" {
  var widths: List<(Text, Int)> = [("01 03", 1), ("02 03", 2), ("03 03", 3), ("04 03", 4)]
  widths.append([("06 03", 6), ("07 03", 8)])
  for size in 1..16 { widths.push(("0D 03 E{size.hex(1)}", size)) }
  for n, size in [16, 20, 24, 28, 32, 48, 64] { widths.push(("0D 03 F{n}", size)) }

  for (start, size) in widths {
    lowest = List.filled(size - 1, u8(0)) + [0x80]
    expect describe("{start} {hex.spaced(lowest)}")
      == "undecoded: the meter marks the value as invalid"

    for bit in 0..8 * size {
      var other = copy lowest
      other[bit / 8] ^= u8(1) << (bit % 8)
      expect describe("{start} {hex.spaced(other)}")
        == "current energy: {encodings.signed(other)} Wh"
    }
  }
}
