// A meter's dates and times, which are in its own local time. Each function returns none for one
// that doesn't exist, such as the zeros of a billing date that hasn't come yet.
import time { Date }

pub data DateTime { date: Date, hour: Int, minute: Int, second: Int?, is_summer_time: Bool }
  where 0 <= hour < 24 and 0 <= minute < 60 and 0 <= (second else 0) < 60

// As in ISO 8601. Seconds are only written if the meter sent them.
pub DateTime is Shown {
  fn text(self) -> Text {
    seconds = if @second is some(second) { ":{second.zero_pad(2)}" } else { "" }
    "{@date}T{@hour.zero_pad(2)}:{@minute.zero_pad(2)}{seconds}"
  }
}

// Type G has two bytes: yyyddddd and YYYYmmmm, where Y are the year's high bits.
pub fn date(bytes: [u8]) -> Date? {
  require bytes.size == 2

  claim result == sent_date(bytes[0], bytes[1], century: 0)

  date_in_century(bytes, 0)
}

// Type F has the minute, the hour and then a date. Type I has the second before those, and the
// week of the year after them.
pub fn date_time(bytes: [u8]) -> DateTime? {
  require bytes.size is 4 | 6

  spec at = if bytes.size == 6 { 1 } else { 0 }
  spec centuries = if bytes.size == 6 { 0 } else { Int(bytes[1]) / 32 % 4 }
  spec sent_day = sent_date(bytes[at + 2], bytes[at + 3], centuries)

  claim (result is not none)
    == (sent_day is not none
      and bytes[at] < 128
      and bytes[at] % 64 < 60
      and bytes[at + 1] % 32 < 24
      and (bytes.size == 4 or bytes[0] % 64 < 60))

  claim if result is some(moment) {
    moment.date == sent_day
      and moment.hour == bytes[at + 1] % 32
      and moment.minute == bytes[at] % 64
      and if bytes.size == 4 {
        moment.second is none and moment.is_summer_time == (bytes[1] >= 128)
      } else {
        moment.second == Int(bytes[0] % 64) and moment.is_summer_time == (bytes[0] % 128 >= 64)
      }
  }

  if bytes.size == 4 {
    date = try date_in_century(bytes[2..], Int((bytes[1] >> 5) & 3))
    return at_time(date, bytes[..2], second: none, is_summer_time: bytes[1] & 0x80 != 0)
  }

  second = Int(bytes[0] & 0x3f)
  if second > 59 { return none }
  date = try date_in_century(bytes[3..5], 0)
  at_time(date, bytes[1..3], second, is_summer_time: bytes[0] & 0x40 != 0)
}

fn at_time(day: Date, clock: [u8], second: Int?, is_summer_time: Bool) -> DateTime? {
  require clock.size == 2, 0 <= (second else 0) < 60

  is_marked_invalid = clock[0] & 0x80 != 0
  (minute, hour) = (Int(clock[0] & 0x3f), Int(clock[1] & 0x1f))
  if is_marked_invalid or minute > 59 or hour > 23 { return none }
  DateTime { date: day, hour, minute, second, is_summer_time }
}

// Centuries count from 1900. Most meters send none, and then the years run from 1981 to 2080.
fn date_in_century(bytes: [u8], century: Int) -> Date? {
  require bytes.size == 2, 0 <= century <= 3

  year = Int(bytes[1] >> 4) * 8 + Int(bytes[0] >> 5)
  if year > 99 { return none }
  first_year = if century == 0 and year <= 80 { 2000 } else { 1900 + 100 * century }
  Date.of(first_year + year, Int(bytes[1] & 0x0f), Int(bytes[0] & 0x1f))
}

spec fn sent_date(low: u8, high: u8, century: Int) -> Date? {
  fields = Int(high) * 256 + Int(low)
  (day, month, year) = (fields % 32, fields / 256 % 16, fields / 32 % 8 + fields / 4096 * 8)
  if year > 99 or century is not 0..=3 { return none }
  Date.of(
    if century == 0 { 1981 + (year + 19) % 100 } else { 1900 + 100 * century + year },
    month,
    day,
  )
}
