// A meter's dates and times, which are in its own local time. Each function returns none for one
// that doesn't exist, such as the zeros of a billing date that hasn't come yet.
import time { Date }

pub data DateTime { date: Date, hour: Int, minute: Int, second: Int?, is_summer_time: Bool }
  where 0 <= hour < 24 and 0 <= minute < 60

// As in ISO 8601. Seconds are only written if the meter sent them.
pub DateTime is Shown {
  fn text(self) -> Text {
    seconds = if @second is some(second) { ":{second.zero_pad(2)}" } else { "" }
    "{@date}T{@hour.zero_pad(2)}:{@minute.zero_pad(2)}{seconds}"
  }
}

// Type G has two bytes: yyyddddd and YYYYmmmm, where Y are the year's high bits.
pub fn date(bytes: [u8]) -> Date? {
  require bytes.size == 2

  date_in_century(bytes, 0)
}

// Type F has the minute, the hour and then a date. Type I has the second before those, and the
// week of the year after them.
pub fn date_time(bytes: [u8]) -> DateTime? {
  require bytes.size is 4 | 6

  if bytes.size == 4 {
    date = try date_in_century(bytes[2..], Int((bytes[1] >> 5) & 3))
    return at_time(date, bytes[..2], second: none, is_summer_time: bytes[1] & 0x80 != 0)
  }

  second = Int(bytes[0] & 0x3f)
  if second > 59 { return none }
  date = try date_in_century(bytes[3..5], 0)
  at_time(date, bytes[1..3], second, is_summer_time: bytes[0] & 0x40 != 0)
}

fn at_time(day: Date, clock: [u8], second: Int?, is_summer_time: Bool) -> DateTime? {
  require clock.size == 2

  is_marked_invalid = clock[0] & 0x80 != 0
  (minute, hour) = (Int(clock[0] & 0x3f), Int(clock[1] & 0x1f))
  if is_marked_invalid or minute > 59 or hour > 23 { return none }
  DateTime { date: day, hour, minute, second, is_summer_time }
}

// Centuries count from 1900. Most meters send none, and then the years run from 1981 to 2080.
fn date_in_century(bytes: [u8], century: Int) -> Date? {
  require bytes.size == 2, 0 <= century <= 3

  year = Int(bytes[1] >> 4) * 8 + Int(bytes[0] >> 5)
  if year > 99 { return none }
  first_year = if century == 0 and year <= 80 { 2000 } else { 1900 + 100 * century }
  Date.of(first_year + year, Int(bytes[1] & 0x0f), Int(bytes[0] & 0x1f))
}
