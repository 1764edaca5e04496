import ./hex

fn read(line: Str) -> Text {
  bytes = hex.parse(line)
  if bytes.size == 2 { return date(bytes)?.text() else "none" }
  moment = date_time(bytes) else return "none"
  if moment.is_summer_time { "{moment} summer" } else { "{moment}" }
}

test "dates" {
  expect read("5F 1C") == "2010-12-31"
  expect read("1D 32") == "2024-02-29"
  expect (read("01 A1"), read("21 A1")) == ("2080-01-01", "1981-01-01")
}

test "every day from 1981 to 2080 reads back" {
  first = Date.of(1981, 1, 1) else panic("that's a date")
  for day in first.through(Date.of(2080, 12, 31) else panic("that's a date")) {
    year = day.year % 100
    expect date([u8(year % 8 * 32 + day.day), u8(year / 8 * 16 + day.month)]) == day
  }
}

test "a day that doesn't exist is no date" {
  expect read(each("00 00", "FF FF", "3D 32", "5F 1D", "FF FC", "81 C1")) == "none"
}

test "dates with times" {
  expect read("1A 2F 65 11") == "2011-01-05T15:26"
  expect read("3B 97 41 37") == "2026-07-01T23:59 summer"
  expect read("00 20 21 A1") == "2081-01-01T00:00"
  expect read("07 1A 6F 65 11 01") == "2011-01-05T15:26:07"
  expect read("7B 3B 77 41 37 1B") == "2026-07-01T23:59:59 summer"
}

test "a time that's out of range, or that the meter marks invalid, is no time" {
  expect read(each("9A 2F 65 11", "3C 0F 65 11", "1A 18 65 11", "1A 0F 00 00")) == "none"
  expect read(each("07 9A 0F 65 11 01", "3C 1A 0F 65 11 01")) == "none"
}
