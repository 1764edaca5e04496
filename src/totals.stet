// Finds what a bill needs in a telegram: its totals, the time of each, and its fabrication number.
import time { Date }
import ./dif
import ./number { Number }
import ./reading { Reading, Value }
import ./telegram { Entry, Telegram }
import ./units
import ./vif

// The number is simplified, so `==` compares values.
pub data Amount { number: Number, unit: Text }

// A time on the meter's own clock. The second counts from midnight.
pub data Stamp { day: Date, second: Int }

pub data Total { amount: Amount, stamp: Stamp, is_saved: Bool }
  where amount.number.coefficient.sign() >= 0

// The reading of a record that counts.
data Counted { storage: u64, reading: read Reading }

// A total is left out if it's negative or can't be dated, or its day hasn't come.
pub fn of(telegram: Telegram) -> List<Total> {
  claim every total in result {
    any entry in telegram.entries { is_total_in(total, entry, telegram) }
  }

  // No total is dated after its telegram's own day.
  claim every total in result { has_come(total.stamp.day, telegram.entries) }

  // Nothing stands in for a clock that can't be read.
  claim if has_undecoded_clock(telegram.entries) {
    every total in result { total.is_saved }
  }

  // No other is overlooked.
  claim every entry in telegram.entries, stamp: Stamp {
    if is_billed(entry, telegram.header.medium)
        and is_stamp_for(stamp, storage_of(entry), telegram.entries)
        and has_come(stamp.day, telegram.entries) {
      any total in result { is_total_in(total, entry, telegram) }
    }
  }

  quantity = billed_quantity(telegram.header.medium)
  records = datable_records(telegram.entries)
  prove every stamp: Stamp, storage: u64 {
    is_stamp_among(stamp, storage, records) == is_stamp_for(stamp, storage, telegram.entries)
  } by {
    only_counted_records_date(stamp, storage, telegram.entries, records)
  }

  today = own_day(records)
  prove every day: Date {
    has_come(day, telegram.entries) == (today is not some(latest) or day <= latest)
  } by {
    days_come_up_to_own_day(day, today, telegram.entries, records)
  }

  var found = records.filter_map(record => total_in(record, quantity, records))
  prove every entry in telegram.entries, stamp: Stamp {
    if is_billed(entry, telegram.header.medium)
        and is_stamp_for(stamp, storage_of(entry), telegram.entries) {
      any total in found {
        is_total_in(total, entry, telegram) and total.stamp.day == stamp.day
      }
    }
  }

  if today is some(day) { found.retain(total => total.stamp.day <= day) }
  found
}

// The first that counts and has storage 0, as the readings show it.
pub fn fabrication_number(telegram: Telegram) -> Text? {
  claim if telegram.entries.first_where(entry => is_fabrication_number(entry)) is some(first) {
    first.outcome is :decoded(reading) and result == reading.value.text()
  } else {
    result is none
  }

  for entry in telegram.entries {
    :decoded(reading) = entry.outcome else continue
    if reading.quantity == "fabrication number" and counted(entry)?.storage == 0 {
      return reading.value.text()
    }
  }

  none
}

table billed_quantity(medium: u8) -> Str {
  0x06 or 0x07 or 0x15 or 0x16 => "volume"  // Warm water, water, hot water and cold water.
  else                         => "energy"
}

// The records that count. Beside an undecoded clock, nothing in storage 0 can give or get a date.
fn datable_records(entries: [Entry]) -> List<Counted> {
  claim are_kept_from(result, entries)

  var records = entries.filter_map(entry => counted(entry))
  if entries.any(entry => entry.outcome is :undecoded(_) and is_clock(entry)) {
    records.retain(record => record.storage != 0)
  }

  records
}

// The extensions from 00 to 1F only say whether there's an error.
fn is_clock(entry: Entry) -> Bool {
  :record(record) = entry.item.content else return false
  chain = vif.chain(record.vif, record.vifes)
  dif.function(record.dif) is :instantaneous
    and dif.register(record.dif, record.difes) == dif.Register { storage: 0, tariff: 0, subunit: 0 }
    and chain.code == units.Code { page: :primary, number: 0x6d }
    and chain.modifiers.all(byte => byte & 0x7f <= 0x1f)
}

fn counted(entry: Entry) -> Counted? {
  claim (result is not none) == counts(entry)
  claim if result is some(kept) { is_kept_from(kept, entry) }

  :record(record) = entry.item.content else return none
  :decoded(reading) = entry.outcome else return none
  register = dif.register(record.dif, record.difes)
  chain = vif.chain(record.vif, record.vifes)
  is_plain = dif.function(record.dif) is :instantaneous
    and register.tariff == 0
    and register.subunit == 0
    and units.standard(chain.code) is not none
    and chain.modifiers.all(byte => vif.modifier(byte & 0x7f) is some(:no_error | :scale(_)))

  if is_plain { Counted { storage: register.storage, reading } } else { none }
}

fn total_in(record: Counted, quantity: Str, records: [Counted]) -> Total? {
  claim if result is some(total) {
    record.reading.quantity == quantity
      and record.reading.value is :number(sent)
      and is_converted(total.amount, sent, record.reading.unit)
      and is_stamp_among(total.stamp, record.storage, records)
      and total.is_saved == (record.storage != 0)
  }

  claim if result is none
      and record.reading.quantity == quantity
      and record.reading.value is :number(sent)
      and sent.coefficient.value() >= 0 {
    every stamp: Stamp { not is_stamp_among(stamp, record.storage, records) }
  }

  :number(number) = record.reading.value else return none
  if record.reading.quantity != quantity or number.coefficient.sign() < 0 { return none }
  stamp = try stamp_for(record.storage, records)
  Total { amount: converted(number, record.reading.unit), stamp, is_saved: record.storage != 0 }
}

// The latest time that this storage number's records give, if they all name the same day.
fn stamp_for(storage: u64, records: [Counted]) -> Stamp? {
  claim if result is some(found) {
    is_stamp_among(found, storage, records)
  } else {
    every stamp: Stamp { not is_stamp_among(stamp, storage, records) }
  }

  stamps = stamps_in(storage, records)
  latest = try stamps.max_by(stamp => stamp.second)
  if stamps.all(stamp => stamp.day == latest.day) { latest } else { none }
}

// The latest day that storage 0 names, whether or not its dates agree.
fn own_day(records: [Counted]) -> Date? {
  claim is_own_day(result, records)

  stamps_in(0, records).map(stamp => stamp.day).max()
}

fn stamps_in(storage: u64, records: [Counted]) -> List<Stamp> {
  records.filter_map(record => {
    if record.storage == storage { stamp_in(record.reading.value) } else { none }
  })
}

fn stamp_in(value: Value) -> Stamp? {
  match value {
    :date(day) => Stamp { day, second: 0 }
    :date_time(at) => Stamp {
      day: at.date,
      second: 3600 * at.hour + 60 * at.minute + (at.second else 0),
    }
    :number(_) | :text(_) => none
  }
}

fn converted(number: Number, unit: Str) -> Amount {
  claim is_converted(result, number, unit)

  (billed_unit, power) = conversion(unit)
  exponent = number.exponent.checked_add(power) else panic("a meter's exponents are small")
  Amount { number: Number { ..number, exponent }.simplified(), unit: billed_unit }
}

// The unit that a total is given in, and the power of ten that takes it there.
table conversion(unit: Str) -> (Str, Int) {
  "Wh"  => ("kWh", -3)
  "MWh" => ("kWh", 3)
  "J"   => ("GJ", -9)
  else  => (unit, 0)
}

// The extensions that are allowed say "no error" or scale the number. So none is a qualifier or a
// divisor, or marks the future.
spec fn counts(entry: Entry) -> Bool {
  :record(record) = entry.item.content else return false
  register = dif.register(record.dif, record.difes)
  chain = vif.chain(record.vif, record.vifes)
  entry.outcome is :decoded(_)
    and record.dif / 16 % 4 == 0
    and (register.tariff, register.subunit) is (0, 0)
    and units.standard(chain.code) is not none
    and every byte in chain.modifiers { byte % 128 is 0x00 | 0x70..=0x77 | 0x7d }
}

spec fn storage_of(entry: Entry) -> u64? {
  :record(record) = entry.item.content else return none
  dif.register(record.dif, record.difes).storage
}

spec fn is_billed(entry: Entry, medium: u8) -> Bool {
  counts(entry)
    and entry.outcome is :decoded(reading)
    and reading.value is :number(sent)
    and sent.coefficient.value() >= 0
    and reading.quantity == if medium is 0x06 | 0x07 | 0x15 | 0x16 { "volume" } else { "energy" }
}

spec fn is_fabrication_number(entry: Entry) -> Bool {
  counts(entry)
    and storage_of(entry) == 0
    and entry.outcome is :decoded(reading)
    and reading.quantity == "fabrication number"
}

// The day and the second that a record gives for a storage number.
spec fn time_in(entry: Entry, storage: u64?) -> (Date, Int)? {
  if not counts(entry) or storage_of(entry) != storage { return none }
  :decoded(reading) = entry.outcome else return none
  match reading.value {
    :date(day) => (day, 0)
    :date_time(at) => (at.date, (at.hour * 60 + at.minute) * 60 + (at.second else 0))
    else => none
  }
}

// If so, none of the dates in storage 0 counts.
spec fn has_undecoded_clock(entries: [Entry]) -> Bool {
  any entry in entries {
    entry.outcome is :undecoded(_)
      and entry.item.content is :record(record)
      and record.dif / 16 % 4 == 0
      and dif.register(record.dif, record.difes)
        is dif.Register { storage: 0, tariff: 0, subunit: 0 }
      and record.vif % 128 == 0x6d
      and every byte in record.vifes { byte % 128 is 0x00..=0x1f }
  }
}

spec fn is_stamp_for(stamp: Stamp, storage: u64?, entries: [Entry]) -> Bool {
  if storage == 0 and has_undecoded_clock(entries) { return false }
  (any entry in entries { time_in(entry, storage) == (stamp.day, stamp.second) })
    and every entry in entries {
      if time_in(entry, storage) is some((day, second)) {
        day == stamp.day and second <= stamp.second
      }
    }
}

// If no date in storage 0 counts, the telegram doesn't say what day it is, so any may have come.
spec fn has_come(day: Date, entries: [Entry]) -> Bool {
  has_undecoded_clock(entries)
    or (every entry in entries { time_in(entry, 0) is none })
    or any entry in entries { time_in(entry, 0) is some((today, _)) and day <= today }
}

spec fn is_converted(amount: Amount, number: Number, unit: Str) -> Bool {
  amount.number.is_simplest() and match unit {
    "Wh" => amount.unit == "kWh" and amount.number.is_scaled_from(number, -3)
    "MWh" => amount.unit == "kWh" and amount.number.is_scaled_from(number, 3)
    "J" => amount.unit == "GJ" and amount.number.is_scaled_from(number, -9)
    else => amount.unit == unit and amount.number.is_scaled_from(number, 0)
  }
}

spec fn is_total_in(total: Total, entry: Entry, telegram: Telegram) -> Bool {
  is_billed(entry, telegram.header.medium)
    and entry.outcome is :decoded(reading)
    and reading.value is :number(sent)
    and is_converted(total.amount, sent, reading.unit)
    and is_stamp_for(total.stamp, storage_of(entry), telegram.entries)
    and total.is_saved == (storage_of(entry) != 0)
}

// The same as `is_stamp_for`, once the records that count have been picked out.
spec fn is_stamp_among(stamp: Stamp, storage: u64, records: [Counted]) -> Bool {
  (any record in records {
    record.storage == storage and stamp_in(record.reading.value) == stamp
  })
    and every record in records {
      if record.storage == storage and stamp_in(record.reading.value) is some(other) {
        other.day == stamp.day and other.second <= stamp.second
      }
    }
}

spec fn is_own_day(today: Date?, records: [Counted]) -> Bool {
  (today is none or any record in records {
    record.storage == 0 and stamp_in(record.reading.value)?.day == today
  })
    and every record in records {
      if record.storage == 0 and stamp_in(record.reading.value) is some(stamp) {
        today is some(latest) and stamp.day <= latest
      }
    }
}

spec fn is_kept_from(record: Counted, entry: Entry) -> Bool {
  counts(entry)
    and record.storage == storage_of(entry)
    and entry.outcome is :decoded(sent)
    and record.reading == sent
}

spec fn are_kept_from(records: [Counted], entries: [Entry]) -> Bool {
  (every record in records {
    (record.storage != 0 or not has_undecoded_clock(entries))
      and any entry in entries { is_kept_from(record, entry) }
  })
    and every entry in entries {
      if counts(entry) and (storage_of(entry) != 0 or not has_undecoded_clock(entries)) {
        any record in records { is_kept_from(record, entry) }
      }
    }
}

proof fn only_counted_records_date(
  stamp: Stamp,
  storage: u64,
  entries: [Entry],
  records: [Counted],
) {
  require are_kept_from(records, entries)

  claim is_stamp_among(stamp, storage, records) == is_stamp_for(stamp, storage, entries)
}

proof fn days_come_up_to_own_day(day: Date, today: Date?, entries: [Entry], records: [Counted]) {
  require are_kept_from(records, entries), is_own_day(today, records)

  claim has_come(day, entries) == (today is not some(latest) or day <= latest)
}
