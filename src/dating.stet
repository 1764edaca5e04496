// What a telegram's dates say: the time of each storage number, and the telegram's own day.
import time { Date }
import ./counting { Counted, counted, counts, is_kept_from, storage_of }
import ./dif
import ./reading { Value }
import ./telegram { Entry }
import ./units
import ./vif

// A time on the meter's own clock. The second counts from midnight.
pub data Stamp { day: Date, second: Int }

// The records that count. Beside an undecoded clock, nothing in storage 0 can give or get a date.
pub fn datable_records(entries: [Entry]) -> List<Counted> {
  claim are_kept_from(result, entries)

  var records = entries.filter_map(entry => counted(entry))
  if entries.any(entry => entry.outcome is :undecoded(_) and is_clock(entry)) {
    records.retain(record => record.storage != 0)
  }

  records
}

// The extensions from 00 to 1F only say whether there's an error.
fn is_clock(entry: Entry) -> Bool {
  :record(record) = entry.item.content else return false
  chain = vif.chain(record.vif, record.vifes)
  dif.function(record.dif) is :instantaneous
    and dif.register(record.dif, record.difes) == dif.Register { storage: 0, tariff: 0, subunit: 0 }
    and chain.code == units.Code { page: :primary, number: 0x6d }
    and chain.modifiers.all(byte => byte & 0x7f <= 0x1f)
}

// The latest time that this storage number's records give, if they all name the same day.
pub fn stamp_for(storage: u64, records: [Counted]) -> Stamp? {
  claim if result is some(found) {
    is_stamp_among(found, storage, records)
  } else {
    every stamp: Stamp { not is_stamp_among(stamp, storage, records) }
  }

  stamps = stamps_in(storage, records)
  latest = try stamps.max_by(stamp => stamp.second)
  if stamps.all(stamp => stamp.day == latest.day) { latest } else { none }
}

// The latest day that storage 0 names, whether or not its dates agree.
pub fn own_day(records: [Counted]) -> Date? {
  claim is_own_day(result, records)

  stamps_in(0, records).map(stamp => stamp.day).max()
}

fn stamps_in(storage: u64, records: [Counted]) -> List<Stamp> {
  records.filter_map(record => {
    if record.storage == storage { stamp_in(record.reading.value) } else { none }
  })
}

fn stamp_in(value: Value) -> Stamp? {
  match value {
    :date(day) => Stamp { day, second: 0 }
    :date_time(at) => Stamp {
      day: at.date,
      second: 3600 * at.hour + 60 * at.minute + (at.second else 0),
    }
    :number(_) | :text(_) => none
  }
}

// The day and the second that a record gives for a storage number.
spec fn time_in(entry: Entry, storage: u64?) -> (Date, Int)? {
  if not counts(entry) or storage_of(entry) != storage { return none }
  :decoded(reading) = entry.outcome else return none
  match reading.value {
    :date(day) => (day, 0)
    :date_time(at) => (at.date, (at.hour * 60 + at.minute) * 60 + (at.second else 0))
    else => none
  }
}

// If so, none of the dates in storage 0 counts.
pub spec fn has_undecoded_clock(entries: [Entry]) -> Bool {
  any entry in entries {
    entry.outcome is :undecoded(_)
      and entry.item.content is :record(record)
      and record.dif / 16 % 4 == 0
      and dif.register(record.dif, record.difes)
        is dif.Register { storage: 0, tariff: 0, subunit: 0 }
      and record.vif % 128 == 0x6d
      and every byte in record.vifes { byte % 128 is 0x00..=0x1f }
  }
}

pub spec fn is_stamp_for(stamp: Stamp, storage: u64?, entries: [Entry]) -> Bool {
  if storage == 0 and has_undecoded_clock(entries) { return false }
  (any entry in entries { time_in(entry, storage) == (stamp.day, stamp.second) })
    and every entry in entries {
      if time_in(entry, storage) is some((day, second)) {
        day == stamp.day and second <= stamp.second
      }
    }
}

// If no date in storage 0 counts, the telegram doesn't say what day it is, so any may have come.
pub spec fn has_come(day: Date, entries: [Entry]) -> Bool {
  has_undecoded_clock(entries)
    or (every entry in entries { time_in(entry, 0) is none })
    or any entry in entries { time_in(entry, 0) is some((today, _)) and day <= today }
}

// The same as `is_stamp_for`, once the records that count have been picked out.
pub spec fn is_stamp_among(stamp: Stamp, storage: u64, records: [Counted]) -> Bool {
  (any record in records {
    record.storage == storage and stamp_in(record.reading.value) == stamp
  })
    and every record in records {
      if record.storage == storage and stamp_in(record.reading.value) is some(other) {
        other.day == stamp.day and other.second <= stamp.second
      }
    }
}

spec fn is_own_day(today: Date?, records: [Counted]) -> Bool {
  (today is none or any record in records {
    record.storage == 0 and stamp_in(record.reading.value)?.day == today
  })
    and every record in records {
      if record.storage == 0 and stamp_in(record.reading.value) is some(stamp) {
        today is some(latest) and stamp.day <= latest
      }
    }
}

spec fn are_kept_from(records: [Counted], entries: [Entry]) -> Bool {
  (every record in records {
    (record.storage != 0 or not has_undecoded_clock(entries))
      and any entry in entries { is_kept_from(record, entry) }
  })
    and every entry in entries {
      if counts(entry) and (storage_of(entry) != 0 or not has_undecoded_clock(entries)) {
        any record in records { is_kept_from(record, entry) }
      }
    }
}

pub proof fn only_counted_records_date(
  stamp: Stamp,
  storage: u64,
  entries: [Entry],
  records: [Counted],
) {
  require are_kept_from(records, entries)

  claim is_stamp_among(stamp, storage, records) == is_stamp_for(stamp, storage, entries)
}

pub proof fn days_come_up_to_own_day(
  day: Date,
  today: Date?,
  entries: [Entry],
  records: [Counted],
) {
  require are_kept_from(records, entries), is_own_day(today, records)

  claim has_come(day, entries) == (today is not some(latest) or day <= latest)
}
