// Finds the totals in a telegram that a bill can be based on, and the time of each.
import time { Date }
import ./dif
import ./number { Number }
import ./reading { Reading, Value }
import ./telegram { Entry, Telegram }
import ./units
import ./vif

// The number is simplified, so `==` compares values.
pub data Amount { number: Number, unit: Text }

// A time on the meter's own clock. The second counts from midnight.
pub data Stamp { day: Date, second: Int }

pub data Total { amount: Amount, stamp: Stamp, is_saved: Bool }

// The reading of a record that counts.
data Counted { storage: u64, reading: read Reading }

// A total that can't be dated is left out.
pub fn of(telegram: Telegram) -> List<Total> {
  quantity = billed_quantity(telegram.header.medium)
  records = telegram.entries.filter_map(entry => counted(entry))
  records.filter_map(record => total_in(record, quantity, records))
}

table billed_quantity(medium: u8) -> Str {
  0x06 or 0x07 or 0x15 or 0x16 => "volume"  // Warm water, water, hot water and cold water.
  else                         => "energy"
}

fn counted(entry: Entry) -> Counted? {
  :record(record) = entry.item.content else return none
  :decoded(reading) = entry.outcome else return none
  register = dif.register(record.dif, record.difes)
  chain = vif.chain(record.vif, record.vifes)
  counts = dif.function(record.dif) is :instantaneous
    and register.tariff == 0
    and register.subunit == 0
    and units.standard(chain.code) is not none
    and chain.modifiers.all(byte => vif.modifier(byte & 0x7f) is some(:no_error | :scale(_)))

  if counts { Counted { storage: register.storage, reading } } else { none }
}

fn total_in(record: Counted, quantity: Str, records: [Counted]) -> Total? {
  :number(number) = record.reading.value else return none
  if record.reading.quantity != quantity { return none }
  stamp = try stamp_for(record.storage, records)
  Total { amount: converted(number, record.reading.unit), stamp, is_saved: record.storage != 0 }
}

// The latest time that this storage number's records give, if they all name the same day.
fn stamp_for(storage: u64, records: [Counted]) -> Stamp? {
  stamps = records.filter_map(record => {
    if record.storage == storage { stamp_in(record.reading.value) } else { none }
  })

  latest = try stamps.max_by(stamp => stamp.second)
  if stamps.all(stamp => stamp.day == latest.day) { latest } else { none }
}

fn stamp_in(value: Value) -> Stamp? {
  match value {
    :date(day) => Stamp { day, second: 0 }
    :date_time(at) => Stamp {
      day: at.date,
      second: 3600 * at.hour + 60 * at.minute + (at.second else 0),
    }
    :number(_) | :text(_) => none
  }
}

fn converted(number: Number, unit: Str) -> Amount {
  (billed_unit, power) = conversion(unit)
  exponent = number.exponent.checked_add(power) else panic("a meter's exponents are small")
  Amount { number: Number { ..number, exponent }.simplified(), unit: billed_unit }
}

// The unit that a total is given in, and the power of ten that takes it there.
table conversion(unit: Str) -> (Str, Int) {
  "Wh"  => ("kWh", -3)
  "MWh" => ("kWh", 3)
  "J"   => ("GJ", -9)
  else  => (unit, 0)
}
