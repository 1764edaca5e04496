// Which of a telegram's totals a bill uses.
import ./amounts { Amount }
import ./counting { Counted, counts, storage_of }
import ./dating {
  Dated, OwnDay, Stamp, has_come, has_undecoded_clock, is_stamp_among, is_stamp_for,
}
import ./telegram { Entry, Telegram }
import ./units

pub data Total { amount: Amount, stamp: Stamp, is_saved: Bool }
  where amount.number.coefficient.sign() >= 0

// Of the records that count, `total_in` decides which are totals.
pub fn of(telegram: Telegram) -> List<Total> {
  claim every total in result {
    any entry in telegram.entries { is_total_in(total, entry, telegram) }
  }

  // No total is dated after its telegram's own day.
  claim every total in result { has_come(total.stamp.day, telegram.entries) }

  // Nothing stands in for a clock that can't be read.
  claim if has_undecoded_clock(telegram.entries) {
    every total in result { total.is_saved }
  }

  // No other is overlooked.
  claim every entry in telegram.entries, stamp: Stamp {
    if is_billed(entry, telegram.header.medium)
        and is_stamp_for(stamp, storage_of(entry), telegram.entries)
        and has_come(stamp.day, telegram.entries) {
      any total in result { is_total_in(total, entry, telegram) }
    }
  }

  quantity = billed_quantity(telegram.header.medium)
  records = counting.records_in(telegram.entries)
  dates = dating.dates_in(records)

  // The claims speak of the telegram's entries, and the code of the dates picked out from them.
  proof dating.only_counted_records_date(dates, records, telegram.entries)
  own_day = dating.own_day(telegram.entries, dates)
  prove every stamp: Stamp, storage: u64 {
    (is_stamp_for(stamp, storage, telegram.entries) and has_come(stamp.day, telegram.entries))
      == is_dated(stamp, storage, own_day, dates)
  } by {
    // `own_day` claims the part about days that have come, and this gives the rest.
    dating.dates_give_every_stamp(stamp, storage, telegram.entries, dates)
  }

  records.filter_map(record => total_in(record, quantity, own_day, dates))
}

// Every rule that leaves out a record that counts is here.
fn total_in(record: Counted, quantity: Str, own_day: OwnDay, dates: [Dated]) -> Total? {
  claim if result is some(total) {
    record.reading.quantity == quantity
      and record.reading.value is :number(sent)
      and amounts.is_in_billed_unit(total.amount, sent, record.reading.unit)
      and is_dated(total.stamp, record.storage, own_day, dates)
      and total.is_saved == (record.storage != 0)
  }

  claim if result is none
      and record.reading.quantity == quantity
      and record.reading.value is :number(sent)
      and sent.coefficient.value() >= 0 {
    every stamp: Stamp { not is_dated(stamp, record.storage, own_day, dates) }
  }

  // A total is of the quantity that its meter is billed by, and isn't below zero.
  :number(number) = record.reading.value else return none
  if record.reading.quantity != quantity or number.coefficient.sign() < 0 { return none }

  // Nothing stands in for a clock that can't be read, so only saved totals are used beside one.
  is_saved = record.storage != 0
  if own_day is :undecoded_clock and not is_saved { return none }

  // Its dates name one day, and that isn't after the telegram's own.
  stamp = try dating.stamp_for(record.storage, dates)
  if own_day is :named(today) and stamp.day > today { return none }

  Total { amount: amounts.in_billed_unit(number, record.reading.unit), stamp, is_saved }
}

table billed_quantity(medium: u8) -> Str {
  0x06 or 0x07 or 0x15 or 0x16 => units.volume  // Warm water, water, hot water and cold water.
  else                         => units.energy
}

spec fn is_billed(entry: Entry, medium: u8) -> Bool {
  counts(entry)
    and entry.outcome is :decoded(reading)
    and reading.value is :number(sent)
    and sent.coefficient.value() >= 0
    and reading.quantity == if medium is 0x06 | 0x07 | 0x15 | 0x16 { "volume" } else { "energy" }
}

spec fn is_total_in(total: Total, entry: Entry, telegram: Telegram) -> Bool {
  is_billed(entry, telegram.header.medium)
    and entry.outcome is :decoded(reading)
    and reading.value is :number(sent)
    and amounts.is_in_billed_unit(total.amount, sent, reading.unit)
    and is_stamp_for(total.stamp, storage_of(entry), telegram.entries)
    and total.is_saved == (storage_of(entry) != 0)
}

// The same as `is_stamp_for` and `has_come`, once the dates have been picked out.
spec fn is_dated(stamp: Stamp, storage: u64, own_day: OwnDay, dates: [Dated]) -> Bool {
  is_stamp_among(stamp, storage, dates) and match own_day {
    :named(today) => stamp.day <= today
    :unnamed => true
    :undecoded_clock => storage != 0
  }
}
