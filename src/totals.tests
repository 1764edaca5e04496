import ./header
import ./hex
import ./samples { answer_from }
import ./unit_table

// The user's code is given the very name and unit of a total.
const user_table = "code,quantity,unit,exponent\nFB 02,energy,Wh,3\n"

fn found(records: Str, medium: u8 = 0x04) -> List<Total> {
  bytes = hex.parse(answer_from(1, records, medium))
  of(telegram.decode(bytes, unit_table.parse(user_table)))
}

// Storage 0 is dated 2025-12-31.
fn listed(records: Str, medium: u8 = 0x04) -> Text {
  totals = found("02 6C 3F 3C {records}", medium)
  totals.map(total => "{total.amount.number} {total.amount.unit}").join(", ")
}

fn times(records: Str) -> Text {
  found(records)
    .map(total => {
      period = if total.is_saved { "saved" } else { "current" }
      "{total.amount.number} {period} {total.stamp.day} {total.stamp.second}"
    })
    .join(", ")
}

test "Wh and MWh are given in kWh, and J in GJ" {
  expect listed("02 03 39 30") == "12.345 kWh"
  expect listed("02 00 E8 03") == "0.001 kWh"
  expect listed("02 FB 00 4D 01") == "33300 kWh"
  expect listed("02 0E 04 29") == "10.5 GJ"
  expect listed("02 FB 08 A4 01") == "42 GJ"
  expect listed("02 FB 0C C4 09") == "250 Mcal"
  expect listed("05 06 66 66 AA 41") == "21.299999237060546875 kWh"
}

test "a water meter's totals are its volumes, and any other's are its energies" {
  medium = u8(each(0..256))
  is_water = header.medium_name(medium) is "water" | "warm water" | "hot water" | "cold water"
  expect listed("01 06 05 01 13 07 01 2B 09", medium) == if is_water { "0.007 m3" } else { "5 kWh" }
}

test "an extension that scales a total, or says that it has no error, leaves it a total" {
  expect listed("01 86 00 05 01 86 74 05 01 86 FD 00 05") == "5 kWh, 0.05 kWh, 5000 kWh"
}

test "a number below zero is no total in any encoding, but zero with a minus sign is" {
  (below_zero, minus_zero) = each(
    ("01 06 FF", "01 06 00"),                    // an integer
    ("09 06 F1", "09 06 F0"),                    // BCD
    ("0D 06 D1 01", "0D 06 D1 00"),              // BCD of variable length
    ("05 06 01 00 00 80", "05 06 00 00 00 80"),  // a real
  )

  expect listed("{below_zero} {minus_zero}") == "0 kWh"
}

test "a record that doesn't count is no total" {
  record = each(
    "01 06 80",           // undecoded
    "11 06 05",           // maximum
    "21 06 05",           // minimum
    "31 06 05",           // during error
    "01 86 7E 05",        // future
    "81 10 06 05",        // tariff 1
    "81 80 80 20 06 05",  // tariff 32
    "81 40 06 05",        // subunit 1
    "01 FB 02 05",        // a user's code
    "01 7C 02 68 57 05",  // "Wh" in plain text
    "01 86 3B 05",        // a qualifier
    "01 86 F4 22 05",     // a divisor after a scale
    "2F 0F 01 06 05",     // manufacturer-specific data
  )

  expect listed(record) == ""
}

test "a total is dated by the records with its storage number, wherever they stand" {
  expect times("42 6C 3F 3C 01 06 07 41 06 05 81 01 06 03 04 6D 1E 0A 4F 36")
    == "7 current 2026-06-15 37800, 5 saved 2025-12-31 0"
}

test "a total's time is the latest of its day, to the second" {
  (date, half_past_ten, later) = ("02 6C 4F 36", "04 6D 1E 0A 4F 36", "06 6D 05 1E 0A 4F 36 00")
  records = each("{date} {half_past_ten} {later}", "{later} {half_past_ten} {date}")
  expect times("01 06 07 {records}") == "7 current 2026-06-15 37805"
}

test "a total whose dates name different days isn't used" {
  expect times("01 06 07 02 6C 4F 36 04 6D 00 00 50 36 41 06 05 42 6C 3F 3C")
    == "5 saved 2025-12-31 0"
}

test "a date that doesn't count neither dates a total nor contradicts its date" {
  date = each(
    "02 6C 00 00",     // undecoded
    "12 6C 5F 3C",     // maximum
    "02 EC 7E 5F 3C",  // future
    "82 10 6C 5F 3C",  // tariff 1
    "82 40 6C 5F 3C",  // subunit 1
    "02 EC 48 5F 3C",  // a qualifier
  )

  expect times("01 06 07 {date}") == ""
  expect times("01 06 07 {date} 02 6C 3F 3C") == "7 current 2025-12-31 0"
}

// Storage 0 has a date of 2025-12-31, and storage 1 a later one.
const two_dated_totals = "01 06 07 02 6C 3F 3C 41 06 05 42 6C 5F 3C"

test "beside an undecoded clock, no date in storage 0 dates a total or says what day it is" {
  clock = each(
    "04 6D 80 09 4F 33",                    // marked invalid
    "06 6D 00 00 00 00 00 00",              // no such day
    "00 6D",                                // no data
    "0C 6D 00 09 15 03",                    // BCD
    "84 00 6D 80 09 4F 33",                 // a DIFE that adds nothing
    "04 ED 80 1F 00 09 4F 33",              // an error
    "04 6D 00 09 3F 3C 04 6D 80 09 4F 33",  // after a valid clock
  )

  expect times(each("{clock} {two_dated_totals}", "{two_dated_totals} {clock}"))
    == "5 saved 2026-12-31 0"
}

test "an undecoded record that isn't a clock is ignored" {
  record = each(
    "02 6C FF FF",              // a date alone
    "14 6D 80 09 4F 33",        // maximum
    "44 6D 80 09 4F 33",        // storage 1
    "84 80 01 6D 80 09 4F 33",  // storage 32
    "84 10 6D 80 09 4F 33",     // tariff 1
    "84 40 6D 80 09 4F 33",     // subunit 1
    "04 ED 20 80 09 4F 33",     // the first extension past the errors
    "04 ED 98 7E 80 09 4F 33",  // future, after an error
    "04 FD 6D 00 00 00 80",     // 6D in another table
    "0F 04 6D 80 09 4F 33",     // manufacturer-specific data
  )

  expect times("{two_dated_totals} {record}") == "7 current 2025-12-31 0"
}
