// A telegram's records as rows, which the table and the exports all show.
import ./dif
import ./hex
import ./telegram { Entry, Telegram }

pub type Status = decoded | undecoded

// What isn't known is none. Manufacturer-specific data doesn't even have a storage number.
pub data Row {
  record: Int,
  status: Status,
  period: Text? = none,
  storage: u64? = none,
  tariff: u64? = none,
  subunit: u64? = none,
  function: Text? = none,
  quantity: Text? = none,
  value: Text? = none,
  unit: Text? = none,
  note: Text? = none,
  raw: Text,
}

// Records are numbered from 1. Idle fillers are left out.
pub fn of(telegram: Telegram) -> List<Row> {
  var rows = List<Row>()
  for entry in telegram.entries {
    if entry.item.content is not :filler { rows.push(row_for(rows.size + 1, entry)) }
  }

  rows
}

fn row_for(number: Int, entry: Entry) -> Row {
  claim result.raw == hex.spaced(entry.item.raw)
  claim if entry.outcome is :decoded(reading) {
    result.status is :decoded and result.period == reading.period.name
  } else {
    result.status is :undecoded
      and result.period is none
      and result.quantity is none
      and result.value is none
      and result.unit is none
  }

  claim if entry.item.content is :record(record) {
    result.storage == dif.register(record.dif, record.difes).storage
      and result.tariff == dif.register(record.dif, record.difes).tariff
      and result.subunit == dif.register(record.dif, record.difes).subunit
  }

  var row = Row { record: number, status: :undecoded, raw: hex.spaced(entry.item.raw) }
  if entry.item.content is :record(record) {
    register = dif.register(record.dif, record.difes)
    row.storage = register.storage
    row.tariff = register.tariff
    row.subunit = register.subunit
    row.function = dif.function(record.dif).label
  }

  match entry.outcome {
    :undecoded(reason) => row.note = reason
    :decoded(reading) => {
      row.status = :decoded
      row.period = reading.period.name
      row.quantity = reading.quantity
      row.value = reading.value.text()
      if not reading.unit.is_empty() { row.unit = reading.unit }
      if reading.value is :date_time(moment) and moment.is_summer_time { row.note = "summer time" }
    }
  }

  row
}

// A field as the cell of a table, which is empty for none.
pub fn cell<T: Shown>(field: T?) -> Text {
  if field is some(value) { "{value}" } else { "" }
}
