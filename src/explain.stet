// A byte-by-byte explanation of a telegram.
import ./dif
import ./header
import ./hex
import ./reading { Outcome }
import ./records { Record }
import ./telegram { Entry, Refusal, Telegram }
import ./unit_table { UnitTable }
import ./units { Definition }
import ./vif

const bytes_per_line = 6

// The steps follow the telegram in order, and each field takes the next `size` bytes.
type Step = heading(Text) | field(size: Size, meaning: Text)

pub fn render(source: Str, telegram: Telegram, known: UnitTable) -> Text {
  var steps = opening_steps(telegram), number = 0
  for entry in telegram.entries {
    if entry.item.content is not :filler {
      number += 1
      steps.push(:heading("record {number}: {summary(entry)}"))
    }

    steps.append(entry_steps(entry, known))
  }

  steps.append([:heading("end of frame"), :field(1, "checksum, correct"), :field(1, "stop")])
  "{source}: telegram of {telegram.bytes.size} bytes\n{lay_out(telegram.bytes, steps)}\n"
}

// Shows where the problem is, and doesn't interpret any of the bytes.
pub fn render_refusal(source: Str, bytes: [u8], refusal: Refusal) -> Text {
  before = bytes.first_items(refusal.offset)
  rest = bytes[before.size..]
  culprit = rest.first_items(1)  // This is empty if the frame was cut short.
  "{source}: refused, so it has no readings\n"
    + field_lines(0, before, "")
    + line(before.size, culprit, "<-- {refusal.reason}")
    + field_lines(before.size + culprit.size, rest[culprit.size..], "")
    + "\n"
}

fn opening_steps(telegram: Telegram) -> List<Step> {
  meter = telegram.header
  [
    :heading("long frame"),
    :field(1, "start"),
    :field(2, "length {telegram.bytes.size - 6}, sent twice"),
    :field(1, "start"),
    :field(1, "control: a meter's answer"),
    :field(1, "address {telegram.address}"),
    :field(1, "CI: variable data, lowest byte first"),
    :heading("header"),
    :field(4, "meter {meter.id}"),
    :field(2, "manufacturer {meter.manufacturer}"),
    :field(1, "version {meter.version}"),
    :field(1, "medium: {header.medium_name(meter.medium)}"),
    :field(1, "access number {meter.access_number}"),
    :field(1, "status: {meter.status_text()}"),
    :field(2, "signature: names no encryption"),
  ]
}

fn summary(entry: Entry) -> Text {
  outcome: Text = match entry.outcome {
    :undecoded(reason) => "UNDECODED, {reason}"
    :decoded(found) => "{found.period} {found.quantity}, {found.value} {found.unit}".trim_end()
  }

  :record(record) = entry.item.content else return outcome
  dif.Register { storage, tariff, subunit } = dif.register(record.dif, record.difes)
  function = dif.function(record.dif).label
  "{outcome} ({function}, storage {storage}, tariff {tariff}, subunit {subunit})"
}

fn entry_steps(entry: Entry, known: UnitTable) -> List<Step> {
  match entry.item.content {
    :filler => [:field(1, "idle filler")]
    :manufacturer_data(_) => {
      size = Size.of(entry.item.raw.size - 1) else panic("an item begins with its DIF")
      [:field(1, "DIF: the rest is the manufacturer's"), :field(size, "not decoded")]
    }
    :record(record) =>
      dif_steps(record) + vif_steps(record, known) + data_steps(record, entry.outcome)
  }
}

fn dif_steps(record: Record) -> List<Step> {
  encoding = if record.data_length.is_empty() { data_name(record) } else { "variable length" }
  function = dif.function(record.dif).label
  storage_bit = placed("storage", dif.storage_bit(record.dif), first: 0, count: 1)
  var steps: List<Step> = [:field(1, "DIF: {encoding}; {function}; {storage_bit}")]
  for n, byte in record.difes {
    storage = placed("storage", dif.storage_bits(byte), first: 1 + 4 * n, count: 4)
    tariff = placed("tariff", dif.tariff_bits(byte), first: 2 * n, count: 2)
    subunit = placed("subunit", dif.subunit_bit(byte), first: n, count: 1)
    steps.push(:field(1, "DIFE: {storage}; {tariff}; {subunit}"))
  }

  steps
}

// As in "storage bits 4-1 = 0010".
fn placed(name: Str, bits: u8, first: Size, count: u8) -> Text {
  places = if count == 1 { "bit {first}" } else { "bits {first + count - 1}-{first}" }
  "{name} {places} = {Int(bits).to_radix(2, count)}"
}

fn data_name(record: Record) -> Text {
  size = record.data.size
  match record.encoding {
    :no_data => "no data"
    :integer => "{8 * size}-bit integer"
    :real => "32-bit real"
    :bcd | :positive_bcd => "{2 * size}-digit BCD"
    :negative_bcd => "{2 * size}-digit negative BCD"
    :text => "text of {size.with_noun("character", "characters")}"
  }
}

fn vif_steps(record: Record, known: UnitTable) -> List<Step> {
  chain = vif.chain(record.vif, record.vifes)
  modifiers = chain.modifiers.filter_map(byte => vif.modifier(byte & 0x7f))

  // One unknown byte may change what all the others mean, so then none of them is interpreted.
  var code = "unit code {chain.code}, not decoded"
  var extensions = chain.modifiers.map(byte => "extension {hex.pair(byte & 0x7f)}, not decoded")
  if reading.define(record, known) is some(base) and modifiers.size == chain.modifiers.size {
    code = describe(base)
    extensions = modifiers.map(modifier => describe_modifier(modifier))
  }

  var steps: List<Step> = if chain.code.page is :primary {
    [:field(1, "VIF: {code}")]
  } else {
    [:field(1, "VIF: the unit code is in the next byte"), :field(1, "VIFE: {code}")]
  }

  for extension in extensions { steps.push(:field(1, "VIFE: {extension}")) }
  steps.push(:field(record.unit_text.size, "the unit's length, and its text in reverse"))
  steps
}

fn describe(definition: Definition) -> Text {
  scale = if definition.exponent == 0 { "" } else { "10^{definition.exponent}" }
  unit = "{scale} {definition.unit}"
  if unit.is_blank() { definition.quantity } else { "{definition.quantity}, in {unit.trim()}" }
}

table describe_modifier(modifier: vif.Modifier) -> Text {
  :no_error         => "no error"
  :scale(exponent)  => "times 10^{exponent}"
  :per(unit)        => "per {unit}"
  :qualifier(words) => words
  :future           => "a future value"
}

fn data_steps(record: Record, outcome: Outcome) -> List<Step> {
  meaning = match outcome {
    :undecoded(_) => "data, not decoded"
    :decoded(found) => {
      shown = "data: {found.value} {found.unit}"
      if found.value.note() is some(note) { "{shown.trim_end()} ({note})" } else { shown }
    }
  }

  [
    :field(record.data_length.size, "length: {data_name(record)}"),
    :field(record.data.size, meaning),
  ]
}

fn lay_out(bytes: [u8], steps: [Step]) -> Text {
  var text = "", offset: Size = 0
  for step in steps {
    match step {
      :heading(title) => text.add("  {title}\n")
      :field(size, meaning) => {
        field = bytes.slice(offset, offset + size) else panic("the steps fit in the telegram")
        text.add(field_lines(offset, field, meaning))
        offset += size
      }
    }
  }

  text
}

// The meaning goes beside the first line of bytes, and an empty field has no lines.
fn field_lines(offset: Size, bytes: [u8], meaning: Str) -> Text {
  var text = ""
  for start in 0..bytes.size by bytes_per_line {
    chunk = bytes[start..].first_items(bytes_per_line)
    text.add(line(offset + start, chunk, if start == 0 { meaning } else { "" }))
  }

  text
}

fn line(offset: Int, bytes: [u8], meaning: Str) -> Text {
  columns = "{"{offset}".pad_start(7)}  {hex.spaced(bytes).pad_end(3 * bytes_per_line)} {meaning}"
  "{columns.trim_end()}\n"
}
