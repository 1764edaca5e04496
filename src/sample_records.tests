// Writes the records that a bill is made from, so that a test shows their totals and their days.
// Each ends in a space, so they can be joined with `+`.
import ./hex

// A unit code, named for what one step of its number is worth.
pub table Step    | bytes: Str {
  milliwatt_hours | "00"
  watt_hours      | "03"
  kilowatt_hours  | "06"
  tenths_of_mwh   | "FB 00"
  megajoules      | "0E"
  tenths_of_gj    | "FB 08"
  tenths_of_mcal  | "FB 0C"
  megacalories    | "FB 0D"
  liters          | "13"
  tens_of_liters  | "14"
}

// A saved total and its date.
pub fn saved(when: Str, steps: i32, step: Step = :kilowatt_hours, storage: Int = 1) -> Text {
  date(when, storage) + total(steps, step, storage)
}

// A current total and its date.
pub fn current(when: Str, steps: i32, step: Step = :kilowatt_hours) -> Text {
  date(when) + total(steps, step)
}

pub fn total(steps: i32, step: Step = :kilowatt_hours, storage: Int = 0) -> Text {
  "{dif_chain(4, storage)} {step.bytes} {hex.spaced(u32.wrap(steps).le_bytes())} "
}

// Takes a day, as in "2026-06-15", or a day and a time, as in "2026-06-15 16:45".
pub fn date(when: Str, storage: Int = 0) -> Text {
  (day, time) = when.cut(' ')
  [year, month, day_of_month] = numbers(day, '-') else panic("a test's days are real")
  years = year - 2000
  day_bytes = hex.spaced([u8(years % 8 * 32 + day_of_month), u8(years / 8 * 16 + month)])
  clock = time else return "{dif_chain(2, storage)} 6C {day_bytes} "
  [hour, minute] = numbers(clock, ':') else panic("a test's times are real")
  "{dif_chain(4, storage)} 6D {hex.spaced([u8(minute), u8(hour)])} {day_bytes} "
}

fn numbers(text: Str, separator: Ascii) -> List<Int> {
  text.split(separator).filter_map(part => part.to_int())
}

// Its digits are sent in BCD.
pub fn fabrication_number(eight_digits: Str) -> Text {
  "0C 78 {hex.spaced(hex.parse(eight_digits).reversed())} "
}

// The DIF of an integer of this size, and as many DIFEs as the storage number needs.
fn dif_chain(size: Int, storage: Int) -> Text {
  var bytes: List<u8> = [u8(storage % 2 * 0x40 + size)], rest = storage / 2
  while rest > 0 {
    bytes[bytes.size - 1] += 0x80
    bytes.push(u8(rest % 16))
    rest /= 16
  }

  hex.spaced(bytes)
}

test "the records have the bytes that a meter sends" {
  expect saved("2025-12-31", 1000) == "42 6C 3F 3C 44 06 E8 03 00 00 "
  expect current("2027-01-05 15:26", -1, :megajoules) == "04 6D 1A 0F 65 31 04 0E FF FF FF FF "
  expect total(250, :megacalories, storage: 33) == "C4 80 01 FB 0D FA 00 00 00 "
  expect fabrication_number("00001234") == "0C 78 34 12 00 00 "
}
