// Turns one record into a reading, or says why it can't.
import time { Date }
import ./dates { DateTime }
import ./dif
import ./encodings
import ./hex
import ./number { Number }
import ./records { Record }
import ./unit_table { UnitTable }
import ./units { Definition, Kind }
import ./vif

pub type Value = number(Number) | text(Text) | date(Date) | date_time(DateTime)

pub Value is Shown {
  fn text(self) -> Text {
    match self {
      :number(amount) => amount.text()
      :text(text) => text
      :date(date) => date.text()
      :date_time(moment) => moment.text()
    }
  }
}

// What every output says beside the value.
pub fn Value.note(self) -> Text? {
  if self is :date_time(moment) and moment.is_summer_time { "summer time" } else { none }
}

pub type Period = current | saved | future

pub data Reading { period: Period, quantity: Text, value: Value, unit: Text }

pub table BadData | message: Str {
  no_data         | "the record has no data"
  marked_invalid  | "the meter marks the value as invalid"
  bad_digit       | "a BCD digit is above 9"
  not_finite      | "the real isn't a finite number"
  bad_date        | "not a valid date or time"
  wrong_encoding  | "this encoding isn't supported for the quantity"
}

// An undecoded record has no place for a value or a unit, so that no output can show one.
pub type Outcome = decoded(Reading) | undecoded(reason: Text)

pub fn decode(record: Record, known: UnitTable) -> Outcome {
  spec chain = vif.chain(record.vif, record.vifes)

  // Nothing is guessed.
  claim if result is :decoded(_) {
    (chain.code == vif.plain_text_code
        or units.standard(chain.code) is not none
        or known.added.has(chain.code))
      and chain.modifiers.all(byte => vif.is_known(byte % 128))
  }

  // Nothing that can be read is left undecoded.
  claim (result is :decoded(_))
    == (define(record, known) is some(base)
      and chain.modifiers.all(byte => vif.applies_to(base.kind, byte % 128))
      and has_value(record, base.kind, vif.total_exponent(base, chain.modifiers)))

  // Unless the meter names the unit itself, whatever has a unit, is measured or counted, or has a
  // user's code is a number.
  claim if result is :decoded(reading)
      and reading.value is not :number(_)
      and chain.code != vif.plain_text_code {
    reading.unit.is_empty()
      and units.standard(chain.code) is some(built_in)
      and built_in.kind is not :amount | :count
  }

  // Whatever the code, a number from a binary integer is above the lowest that its width can hold.
  claim if result is :decoded(reading)
      and reading.value is :number(amount)
      and record.encoding is :integer {
    2 * amount.coefficient.value() > -pow256(record.data.size)
  }

  // A value is current just if none of its bytes has a storage bit or says that it's in the future.
  claim if result is :decoded(reading) {
    (reading.period is :current)
      == (record.dif & 0x40 == 0
        and record.difes.all(byte => byte % 16 == 0)
        and not chain.modifiers.any(byte => byte % 128 == 0x7e))
  }

  claim if result is :decoded(reading) {
    (reading.period is :future) == chain.modifiers.any(byte => byte % 128 == 0x7e)
  }

  // A reading has its own code's quantity and unit, and its own data, scaled by that code and by
  // every modifier.
  claim if result is :decoded(reading) {
    define(record, known) is some(base)
      and vif.is_named(reading.quantity, reading.unit, base, chain.modifiers)
      and is_value_of(reading.value, record, base.kind, vif.total_exponent(base, chain.modifiers))
  }

  reading = read(record, known) catch e {
    return match e {
      vif.Unknown(unknown) => :undecoded("{unknown}")
      BadData(bad) => :undecoded(bad.message)
    }
  }

  :decoded(reading)
}

fn read(record: Record, known: UnitTable) -> Reading {
  chain = vif.chain(record.vif, record.vifes)
  base = define(record, known) else fail vif.Unknown.unit_code(chain.code)
  meaning = vif.modify(base, chain.modifiers)
  storage = dif.register(record.dif, record.difes).storage
  Reading {
    period: if meaning.is_future { :future } else if storage == 0 { :current } else { :saved },
    quantity: meaning.quantity,
    value: read_value(record, meaning),
    unit: meaning.unit,
  }
}

// What the record's unit code means, before any modifiers.
pub fn define(record: Record, known: UnitTable) -> Definition? {
  spec sent = vif.chain(record.vif, record.vifes).code

  claim if units.standard(sent) is some(built_in) {
    result == built_in
  } else if sent == vif.plain_text_code {
    result == Definition { quantity: "named by the meter", unit: read_text(record.unit_text[1..]) }
  } else {
    result == known.added.get(sent)
  }

  code = vif.chain(record.vif, record.vifes).code
  if code != vif.plain_text_code { return known.define(code) }
  Definition { quantity: "named by the meter", unit: read_text(record.unit_text[1..]) }
}

fn read_value(record: Record, meaning: vif.Meaning) -> Value fails BadData {
  proved require -90 <= meaning.exponent <= 60

  claim succeeds == has_value(record, meaning.kind, meaning.exponent)
  claim if succeeds { is_value_of(result, record, meaning.kind, meaning.exponent) }

  data = record.data
  if data.is_empty() { fail :no_data }
  is_fixed_integer = record.encoding is :integer and record.data_length.is_empty()
  allows_text = meaning.kind is :identifier or not record.unit_text.is_empty()
  match (meaning.kind, record.encoding) {
    // Text can't be scaled, so it would stand beside the wrong unit.
    (:amount | :identifier, :text) if allows_text and meaning.exponent == 0 =>
      :text(read_text(data))
    (:count | :identifier, :integer) => :number(encodings.unsigned(data).scaled(meaning.exponent))
    (:amount | :count, _) => :number(read_number(record).scaled(meaning.exponent))
    (:identifier, :bcd | :positive_bcd) => {
      if encodings.bcd(data, is_negative: false) is none { fail :bad_digit }
      :text(hex.highest_first(data))
    }
    (:flags, :integer) => :text("0x{hex.highest_first(data)}")
    (:date, _) if is_fixed_integer and data.size == 2 => :date(dates.date(data) else fail :bad_date)
    (:date_time, _) if is_fixed_integer and data.size is 4 | 6 =>
      :date_time(dates.date_time(data) else fail :bad_date)
    else => fail :wrong_encoding
  }
}

// The record's number, before it's scaled.
fn read_number(record: Record) -> Number fails BadData {
  claim succeeds == has_number(record, :amount)
  claim if succeeds { is_number_of(result, record, :amount, 0) }

  data = record.data
  match record.encoding {
    :integer if encodings.is_lowest_signed(data) => fail :marked_invalid
    :integer => encodings.signed(data)
    :real => encodings.real(data.load_le32(0)) else fail :not_finite
    :bcd => encodings.signed_bcd(data) else fail :bad_digit
    :positive_bcd => encodings.bcd(data, is_negative: false) else fail :bad_digit
    :negative_bcd => encodings.bcd(data, is_negative: true) else fail :bad_digit
    :text | :no_data => fail :wrong_encoding
  }
}

// Text is Latin-1, and is sent last character first. Control characters are written as in \x1B, so
// that a meter can't act on a terminal or break a table.
pub fn read_text(bytes: [u8]) -> Text {
  var text = ""
  for byte in reverse bytes {
    if byte is 0x00..=0x1f | '\\' | 0x7f..=0x9f {
      text.add("\\x{hex.pair(byte)}")
    } else {
      text.push_char(Char(byte))
    }
  }

  text
}

// Whether the record's data is a value of this kind.
spec fn has_value(record: Record, kind: Kind, exponent: Int) -> Bool {
  data = record.data
  is_fixed_integer = record.encoding is :integer and record.data_length.is_empty()
  data.size > 0 and match kind {
    :amount | :identifier if record.encoding is :text =>
      (kind is :identifier or record.vif is 0x7c | 0xfc) and exponent == 0
    :amount | :count => has_number(record, kind)
    :identifier => record.encoding is :integer
      or (record.encoding is :bcd | :positive_bcd and encodings.is_bcd(data))
    :flags => record.encoding is :integer
    :date => is_fixed_integer and data.size == 2 and dates.date(data) is not none
    :date_time => is_fixed_integer and data.size is 4 | 6 and dates.date_time(data) is not none
  }
}

// Whether it's that value, times 10^exponent.
spec fn is_value_of(value: Value, record: Record, kind: Kind, exponent: Int) -> Bool {
  data = record.data
  match (kind, record.encoding) {
    (:date, _) => value is :date(date) and data.size == 2 and dates.date(data) == date
    (:date_time, _) =>
      value is :date_time(moment) and data.size is 4 | 6 and dates.date_time(data) == moment
    (:flags, _) => value is :text(text) and text == "0x" + hex.highest_first(data)
    (_, :text) => value is :text(text) and text == read_text(data)
    (:identifier, :bcd | :positive_bcd) => value is :text(text) and text == hex.highest_first(data)
    else => value is :number(amount) and is_number_of(amount, record, kind, exponent)
  }
}

spec fn has_number(record: Record, kind: Kind) -> Bool {
  if record.encoding is :real { return encodings.is_finite(record.data.load_le32(0)) }
  whole_number(record, kind) is not none
}

spec fn is_number_of(amount: Number, record: Record, kind: Kind, exponent: Int) -> Bool {
  if record.encoding is :real {
    return encodings.is_real(amount, record.data.load_le32(0), exponent)
  }

  whole_number(record, kind) is some(n) and amount.is_exactly(n, exponent)
}

// Among binary integers, only an amount has a sign, and then the lowest one isn't a number.
spec fn whole_number(record: Record, kind: Kind) -> Int? {
  data = record.data
  match record.encoding {
    :integer if kind is not :amount => little_endian(data)
    :integer if 2 * encodings.twos_complement(data) > -pow256(data.size) =>
      encodings.twos_complement(data)
    :bcd => encodings.signed_bcd_value(data)
    :positive_bcd if encodings.is_bcd(data) => encodings.bcd_value(data)
    :negative_bcd if encodings.is_bcd(data) => -encodings.bcd_value(data)
    else => none
  }
}
