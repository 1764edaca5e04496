// What a telegram's dates say: the time of each storage number, and the telegram's own day.
import time { Date }
import ./counting { Counted, are_kept_from, counts, storage_of }
import ./dif
import ./reading { Value }
import ./telegram { Entry }
import ./units
import ./vif

// A time on the meter's own clock. The second counts from midnight.
pub data Stamp { day: Date, second: Int }

// The time that one record gives for its storage number.
pub data Dated { storage: u64, stamp: Stamp }

pub fn dates_in(records: [Counted]) -> List<Dated> {
  claim are_dates_in(result, records)

  records.filter_map(record => {
    Dated { storage: record.storage, stamp: try stamp_in(record.reading.value) }
  })
}

// The latest time that this storage number's dates give, if they all name the same day.
pub fn stamp_for(storage: u64, dates: [Dated]) -> Stamp? {
  claim if result is some(found) {
    is_stamp_among(found, storage, dates)
  } else {
    every stamp: Stamp { not is_stamp_among(stamp, storage, dates) }
  }

  stamps = dates.filter_map(date => if date.storage == storage { date.stamp } else { none })
  latest = try stamps.max_by(stamp => stamp.second)
  if stamps.all(stamp => stamp.day == latest.day) { latest } else { none }
}

// What a telegram says of the day on which it was sent.
pub type OwnDay = named(Date) | unnamed | undecoded_clock

// The day that's named is the latest in storage 0, whether or not its dates agree.
pub fn own_day(entries: [Entry], dates: [Dated]) -> OwnDay {
  proved require are_dates_of(dates, entries)

  claim (result is :undecoded_clock) == has_undecoded_clock(entries)
  claim every day: Date {
    has_come(day, entries) == (result is not :named(today) or day <= today)
  }

  if entries.any(entry => entry.outcome is :undecoded(_) and is_clock(entry)) {
    return :undecoded_clock
  }

  latest = latest_current_day(dates)
  prove every day: Date {
    has_come(day, entries) == (latest is not some(today) or day <= today)
  } by {
    days_come_up_to_latest(day, latest, entries, dates)
  }

  if latest is some(today) { :named(today) } else { :unnamed }
}

fn latest_current_day(dates: [Dated]) -> Date? {
  claim is_latest_current_day(result, dates)

  dates.filter_map(date => if date.storage == 0 { date.stamp.day } else { none }).max()
}

// The extensions from 00 to 1F only say whether there's an error.
fn is_clock(entry: Entry) -> Bool {
  :record(record) = entry.item.content else return false
  chain = vif.chain(record.vif, record.vifes)
  dif.function(record.dif) is :instantaneous
    and dif.register(record.dif, record.difes) == dif.Register { storage: 0, tariff: 0, subunit: 0 }
    and chain.code == units.Code { page: :primary, number: 0x6d }
    and chain.modifiers.all(byte => byte & 0x7f <= 0x1f)
}

fn stamp_in(value: Value) -> Stamp? {
  match value {
    :date(day) => Stamp { day, second: 0 }
    :date_time(at) => Stamp {
      day: at.date,
      second: 3600 * at.hour + 60 * at.minute + (at.second else 0),
    }
    :number(_) | :text(_) => none
  }
}

// The day and the second that a record gives for a storage number.
spec fn time_in(entry: Entry, storage: u64?) -> (Date, Int)? {
  if not counts(entry) or storage_of(entry) != storage { return none }
  :decoded(reading) = entry.outcome else return none
  match reading.value {
    :date(day) => (day, 0)
    :date_time(at) => (at.date, (at.hour * 60 + at.minute) * 60 + (at.second else 0))
    else => none
  }
}

// If so, none of the dates in storage 0 counts.
pub spec fn has_undecoded_clock(entries: [Entry]) -> Bool {
  any entry in entries {
    entry.outcome is :undecoded(_)
      and entry.item.content is :record(record)
      and record.dif / 16 % 4 == 0
      and dif.register(record.dif, record.difes)
        is dif.Register { storage: 0, tariff: 0, subunit: 0 }
      and record.vif % 128 == 0x6d
      and every byte in record.vifes { byte % 128 is 0x00..=0x1f }
  }
}

pub spec fn is_stamp_for(stamp: Stamp, storage: u64?, entries: [Entry]) -> Bool {
  if storage == 0 and has_undecoded_clock(entries) { return false }
  (any entry in entries { time_in(entry, storage) == (stamp.day, stamp.second) })
    and every entry in entries {
      if time_in(entry, storage) is some((day, second)) {
        day == stamp.day and second <= stamp.second
      }
    }
}

// If no date in storage 0 counts, the telegram doesn't say what day it is, so any may have come.
pub spec fn has_come(day: Date, entries: [Entry]) -> Bool {
  has_undecoded_clock(entries)
    or (every entry in entries { time_in(entry, 0) is none })
    or any entry in entries { time_in(entry, 0) is some((today, _)) and day <= today }
}

// The same as `is_stamp_for`, once the dates have been picked out, and leaving aside an undecoded
// clock.
pub spec fn is_stamp_among(stamp: Stamp, storage: u64, dates: [Dated]) -> Bool {
  (any date in dates { date.storage == storage and date.stamp == stamp }) and every date in dates {
    if date.storage == storage {
      date.stamp.day == stamp.day and date.stamp.second <= stamp.second
    }
  }
}

spec fn is_latest_current_day(today: Date?, dates: [Dated]) -> Bool {
  (today is none or any date in dates { date.storage == 0 and date.stamp.day == today })
    and every date in dates {
      if date.storage == 0 { today is some(latest) and date.stamp.day <= latest }
    }
}

pub spec fn are_dates_in(dates: [Dated], records: [Counted]) -> Bool {
  (every date in dates {
    any record in records {
      record.storage == date.storage and stamp_in(record.reading.value) == date.stamp
    }
  })
    and every record in records {
      if stamp_in(record.reading.value) is some(stamp) {
        any date in dates { date.storage == record.storage and date.stamp == stamp }
      }
    }
}

pub spec fn are_dates_of(dates: [Dated], entries: [Entry]) -> Bool {
  (every date in dates {
    any entry in entries {
      time_in(entry, date.storage) == (date.stamp.day, date.stamp.second)
    }
  })
    and every entry in entries, storage: u64 {
      if time_in(entry, storage) is some((day, second)) {
        any date in dates {
          date.storage == storage and date.stamp.day == day and date.stamp.second == second
        }
      }
    }
}

pub proof fn only_counted_records_date(dates: [Dated], records: [Counted], entries: [Entry]) {
  require are_kept_from(records, entries), are_dates_in(dates, records)

  claim are_dates_of(dates, entries)
}

pub proof fn dates_give_every_stamp(stamp: Stamp, storage: u64, entries: [Entry], dates: [Dated]) {
  require are_dates_of(dates, entries)

  claim is_stamp_for(stamp, storage, entries)
    == (is_stamp_among(stamp, storage, dates)
      and (storage != 0 or not has_undecoded_clock(entries)))
}

proof fn days_come_up_to_latest(day: Date, today: Date?, entries: [Entry], dates: [Dated]) {
  require are_dates_of(dates, entries), is_latest_current_day(today, dates)
  require not has_undecoded_clock(entries)

  claim has_come(day, entries) == (today is not some(latest) or day <= latest)
}
