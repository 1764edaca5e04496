// A telegram as CSV or JSON, for spreadsheets and billing programs.
import csv
import json { Json }
import ./header
import ./readings_rows { Row, cell }
import ./telegram { Telegram }

pub const csv_heading = "source,meter,manufacturer,medium,meter_status,record,status,period,"
  + "storage,tariff,subunit,function,quantity,value,unit,note,raw\n"

// One line for each record. This writer keeps a meter's text from running as a formula.
pub fn as_csv(source: Str, telegram: Telegram) -> Text {
  meter = telegram.header
  var sheet = csv.Writer.for_people(',', line_ending: :lf)
  for row in readings_rows.of(telegram) {
    sheet.write_row([
      source,
      meter.id,
      meter.manufacturer,
      header.medium_name(meter.medium),
      meter.status_text(),
      "{row.record}",
      row.status.name,
      cell(row.period),
      cell(row.storage),
      cell(row.tariff),
      cell(row.subunit),
      cell(row.function),
      cell(row.quantity),
      cell(row.value),
      cell(row.unit),
      cell(row.note),
      row.raw,
    ])
  }

  sheet.take_text()
}

data JsonTelegram is Json {
  source: Text,
  meter: Text,
  manufacturer: Text,
  version: u8,
  medium: Text,
  meter_status: Text,
  address: u8,
  access_number: u8,
  records: List<Row>,
}

// One line for the whole telegram. Values are strings, since many readers round a long number.
pub fn as_json(source: Str, telegram: Telegram) -> Text {
  meter = telegram.header
  object = JsonTelegram {
    source,
    meter: meter.id,
    manufacturer: meter.manufacturer,
    version: meter.version,
    medium: header.medium_name(meter.medium),
    meter_status: meter.status_text(),
    address: telegram.address,
    access_number: meter.access_number,
    records: readings_rows.of(telegram),
  }

  "{json.encode(object)}\n"
}
