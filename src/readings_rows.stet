// A telegram's records as rows, which the table and the exports all show.
import ./dif
import ./hex
import ./number { spells }
import ./reading { Outcome }
import ./records { Content }
import ./telegram { Entry, Telegram }

pub type Status = decoded | undecoded

// What isn't known is none. Manufacturer-specific data doesn't even have a storage number.
pub data Row {
  record: Int,
  status: Status,
  period: Text? = none,
  storage: u64? = none,
  tariff: u64? = none,
  subunit: u64? = none,
  function: Text? = none,
  quantity: Text? = none,
  value: Text? = none,
  unit: Text? = none,
  note: Text? = none,
  raw: Text,
}

// Records are numbered from 1. Idle fillers are left out.
pub fn of(telegram: Telegram) -> List<Row> {
  spec listed = telegram.entries.filter(entry => entry.item.content is not :filler)

  // Every record gets a row of its own, in order.
  claim result.size == listed.size
  claim every n, row in result { row.record == n + 1 and shows(row, listed[n]) }

  var rows = List<Row>()
  for entry in telegram.entries {
    if entry.item.content is not :filler { rows.push(row_for(rows.size + 1, entry)) }
  }

  rows
}

fn row_for(number: Int, entry: Entry) -> Row {
  claim result.record == number and shows(result, entry)

  var row = Row { record: number, status: :undecoded, raw: hex.spaced(entry.item.raw) }
  if entry.item.content is :record(record) {
    register = dif.register(record.dif, record.difes)
    row.storage = register.storage
    row.tariff = register.tariff
    row.subunit = register.subunit
    row.function = dif.function(record.dif).label
  }

  match entry.outcome {
    :undecoded(reason) => row.note = reason
    :decoded(reading) => {
      row.status = :decoded
      row.period = reading.period.name
      row.quantity = reading.quantity
      row.value = reading.value.text()
      if not reading.unit.is_empty() { row.unit = reading.unit }
      row.note = reading.value.note()
    }
  }

  row
}

spec fn shows(row: Row, entry: Entry) -> Bool {
  row.raw == hex.spaced(entry.item.raw)
    and shows_register(row, entry.item.content)
    and shows_outcome(row, entry.outcome)
}

spec fn shows_register(row: Row, content: Content) -> Bool {
  :record(record) = content
    else return (row.storage, row.tariff, row.subunit, row.function) is (none, none, none, none)

  register = dif.register(record.dif, record.difes)
  row.storage == register.storage
    and row.tariff == register.tariff
    and row.subunit == register.subunit
    and row.function == ["instantaneous", "maximum", "minimum", "during error"][record.dif / 16 % 4]
}

spec fn shows_outcome(row: Row, outcome: Outcome) -> Bool {
  match outcome {
    :undecoded(reason) => row.status is :undecoded
      and row.note == reason
      and (row.period, row.quantity, row.value, row.unit) is (none, none, none, none)
    :decoded(reading) => row.status is :decoded
      and row.period == reading.period.name
      and row.quantity == reading.quantity
      and (row.unit else "") == reading.unit
      and row.value is some(text)
      and match reading.value {
        :number(amount) => spells(text, amount)
        :text(sent) => text == sent
        :date(date) => text == date.text()
        :date_time(moment) => text == moment.text()
      }
  }
}

// A field as the cell of a table, which is empty for none.
pub fn cell<T: Shown>(field: T?) -> Text {
  if field is some(value) { "{value}" } else { "" }
}
