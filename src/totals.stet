// Which of a telegram's totals a bill uses.
import time { Date }
import ./amounts { Amount }
import ./counting { Counted, counts, storage_of }
import ./dating { Stamp, has_come, has_undecoded_clock, is_stamp_among, is_stamp_for }
import ./telegram { Entry, Telegram }

pub data Total { amount: Amount, stamp: Stamp, is_saved: Bool }
  where amount.number.coefficient.sign() >= 0

// A total is left out if it's negative or can't be dated, or its day hasn't come.
pub fn of(telegram: Telegram) -> List<Total> {
  claim every total in result {
    any entry in telegram.entries { is_total_in(total, entry, telegram) }
  }

  // No total is dated after its telegram's own day.
  claim every total in result { has_come(total.stamp.day, telegram.entries) }

  // Nothing stands in for a clock that can't be read.
  claim if has_undecoded_clock(telegram.entries) {
    every total in result { total.is_saved }
  }

  // No other is overlooked.
  claim every entry in telegram.entries, stamp: Stamp {
    if is_billed(entry, telegram.header.medium)
        and is_stamp_for(stamp, storage_of(entry), telegram.entries)
        and has_come(stamp.day, telegram.entries) {
      any total in result { is_total_in(total, entry, telegram) }
    }
  }

  quantity = billed_quantity(telegram.header.medium)
  records = dating.datable_records(telegram.entries)
  prove every stamp: Stamp, storage: u64 {
    is_stamp_among(stamp, storage, records) == is_stamp_for(stamp, storage, telegram.entries)
  } by {
    dating.only_counted_records_date(stamp, storage, telegram.entries, records)
  }

  today = dating.own_day(records)
  prove every day: Date {
    has_come(day, telegram.entries) == (today is not some(latest) or day <= latest)
  } by {
    dating.days_come_up_to_own_day(day, today, telegram.entries, records)
  }

  var found = records.filter_map(record => total_in(record, quantity, records))
  prove every entry in telegram.entries, stamp: Stamp {
    if is_billed(entry, telegram.header.medium)
        and is_stamp_for(stamp, storage_of(entry), telegram.entries) {
      any total in found {
        is_total_in(total, entry, telegram) and total.stamp.day == stamp.day
      }
    }
  }

  if today is some(day) { found.retain(total => total.stamp.day <= day) }
  found
}

table billed_quantity(medium: u8) -> Str {
  0x06 or 0x07 or 0x15 or 0x16 => "volume"  // Warm water, water, hot water and cold water.
  else                         => "energy"
}

fn total_in(record: Counted, quantity: Str, records: [Counted]) -> Total? {
  claim if result is some(total) {
    record.reading.quantity == quantity
      and record.reading.value is :number(sent)
      and amounts.is_in_billed_unit(total.amount, sent, record.reading.unit)
      and is_stamp_among(total.stamp, record.storage, records)
      and total.is_saved == (record.storage != 0)
  }

  claim if result is none
      and record.reading.quantity == quantity
      and record.reading.value is :number(sent)
      and sent.coefficient.value() >= 0 {
    every stamp: Stamp { not is_stamp_among(stamp, record.storage, records) }
  }

  :number(number) = record.reading.value else return none
  if record.reading.quantity != quantity or number.coefficient.sign() < 0 { return none }
  stamp = try dating.stamp_for(record.storage, records)
  Total {
    amount: amounts.in_billed_unit(number, record.reading.unit),
    stamp,
    is_saved: record.storage != 0,
  }
}

spec fn is_billed(entry: Entry, medium: u8) -> Bool {
  counts(entry)
    and entry.outcome is :decoded(reading)
    and reading.value is :number(sent)
    and sent.coefficient.value() >= 0
    and reading.quantity == if medium is 0x06 | 0x07 | 0x15 | 0x16 { "volume" } else { "energy" }
}

spec fn is_total_in(total: Total, entry: Entry, telegram: Telegram) -> Bool {
  is_billed(entry, telegram.header.medium)
    and entry.outcome is :decoded(reading)
    and reading.value is :number(sent)
    and amounts.is_in_billed_unit(total.amount, sent, reading.unit)
    and is_stamp_for(total.stamp, storage_of(entry), telegram.entries)
    and total.is_saved == (storage_of(entry) != 0)
}
