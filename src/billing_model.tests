// A plain model of a billing period, written from README.md's rules. It plans telegrams from a few
// values of each thing, so that they often meet, and works out the rows without decoding anything.
// It shares no code with the program's billing, so that one slip can't change both.
import ./hex
import ./samples { answer_from }

// These are in the calendar's order.
pub table Day | iso: Str     | bytes: Str {
  day_before  | "2025-12-30" | "3E 3C"
  first       | "2025-12-31" | "3F 3C"
  march       | "2026-03-31" | "5F 33"
  june        | "2026-06-30" | "5E 36"
  last        | "2026-12-31" | "5F 3C"
  day_after   | "2027-01-01" | "61 31"
}

// One step of a code is worth this many thousandths of its unit.
pub table Code   | bytes: Str | is_volume: Bool | unit: Str | thousandths: Int {
  kilowatt_hours | "06"       | false           | "kWh"     | 1000
  tenths_of_kwh  | "05"       | false           | "kWh"     | 100
  scaled_mwh     | "FB 81 73" | false           | "kWh"     | 1000
  megajoules     | "0E"       | false           | "GJ"      | 1
  tenths_of_mcal | "FB 0C"    | false           | "Mcal"    | 100
  liters         | "13"       | true            | "m3"      | 1
}

// The rows of these are in this order.
pub table Sender | id: Int | medium: u8 | medium_name: Str {
  heat           | 1       | 0x04       | "heat (outlet)"
  water          | 1       | 0x07       | "water"
  neighbor       | 2       | 0x04       | "heat (outlet)"
}

pub type Storage = Int where 0 <= it <= 2
pub type Hour = Int where 0 <= it <= 2
pub type Steps = Int where -1 <= it <= 10

// With no hour, it's a date alone.
pub data When { day: Day, hour: Hour? }

// A total and a date with one storage number. A flaw may spoil either.
pub data Slot { storage: Storage, code: Code, steps: Steps, when: When, flaw: Flaw? }
pub type Flaw = no_date | maximum_total | date_in_tariff

// A further record in storage 0, which can't be decoded.
pub table Undecoded | bytes: Str {
  clock             | "04 6D 80 09 4F 33"
  date              | "02 6C FF FF"
}

// A record of a fabrication number, and how it's shown, if it counts and has storage 0.
pub table Serial | bytes: Str          | shown: Str? {
  bcd            | "09 78 11"          | "11"
  integer        | "01 78 0B"          | "11"
  text           | "0D F8 00 02 31 31" | "11"
  leading_zeros  | "0A 78 11 00"       | "0011"
  other          | "09 78 22"          | "22"
  undecoded      | "09 78 FF"          | none
  saved          | "49 78 33"          | none
  maximum        | "19 78 33"          | none
  in_tariff      | "89 10 78 33"       | none
  in_subunit     | "89 40 78 33"       | none
  future         | "09 F8 7E 33"       | none
  identification | "09 79 33"          | none
}

pub type Serials = List<Serial> where it.size <= 3
pub type Slots = List<Slot> where it.size <= 4

pub data Sent {
  sender: Sender,
  has_low_power: Bool,
  slots: Slots,
  undecoded: Undecoded? = none,
  serials: Serials = [],
}

pub fn Sent.line(self) -> Text {
  var records = @slots.map(slot => slot_records(slot)).join(" ")
  for serial in @serials { records.add(" {serial.bytes}") }
  if @undecoded is some(record) { records.add(" {record.bytes}") }
  answer_from(@sender.id, records, @sender.medium, if @has_low_power { 4 } else { 0 })
}

fn slot_records(slot: Slot) -> Text {
  function = if slot.flaw is some(:maximum_total) { 0x10 } else { 0 }
  total =
    "{prefix(0x01 + function, slot.storage, 0)} {slot.code.bytes} {hex.pair(u8.wrap(slot.steps))}"
  if slot.flaw is some(:no_date) { return total }

  tariff = if slot.flaw is some(:date_in_tariff) { 1 } else { 0 }
  hour = slot.when.hour
    else return "{total} {prefix(0x02, slot.storage, tariff)} 6C {slot.when.day.bytes}"
  "{total} {prefix(0x04, slot.storage, tariff)} 6D 00 0{hour} {slot.when.day.bytes}"
}

// A DIF and one DIFE.
fn prefix(dif: Int, storage: Int, tariff: Int) -> Text {
  hex.spaced([u8(0x80 + 0x40 * (storage % 2) + dif), u8(0x10 * tariff + storage / 2)])
}

data Found { thousandths: Int, unit: Text, hour: Int, is_saved: Bool }

// The telegram's dates that count and have this storage number.
fn Sent.dates(self, storage: Storage) -> List<When> {
  if storage == 0 and @undecoded is some(:clock) { return [] }
  @slots
    .filter(slot => slot.storage == storage and slot.flaw is not some(:no_date | :date_in_tariff))
    .map(slot => slot.when)
}

// The totals that are used for a day.
fn used(own: [Sent], day: Day) -> List<Found> {
  var found = List<Found>()
  for sent in own {
    for slot in sent.slots {
      if slot.flaw is some(:maximum_total) or slot.steps < 0 { continue }
      if slot.code.is_volume != (sent.sender is :water) { continue }
      (dates, own_dates) = (sent.dates(slot.storage), sent.dates(0))
      if dates.is_empty() or dates.any(date => date.day != day) { continue }
      if not own_dates.is_empty() and own_dates.all(date => Int(day) > Int(date.day)) { continue }
      var hour = 0
      for date in dates { hour = max(hour, date.hour else 0) }
      thousandths = slot.steps * slot.code.thousandths
      found.push(Found { thousandths, unit: slot.code.unit, hour, is_saved: slot.storage > 0 })
    }
  }

  if found.any(total => total.is_saved) { return found.filter(total => total.is_saved) }
  found.filter(total => found.all(other => other.hour <= total.hour))
}

fn complaint(totals: [Found], day: Day) -> Text? {
  if totals.is_empty() { return "no total for {day.iso}" }
  if totals.all(
    total => total.thousandths == totals[0].thousandths and total.unit == totals[0].unit
  ) {
    return none
  }

  "totals for {day.iso} disagree"
}

table joules(unit: Str) -> i128? {
  "kWh"  => 3_600_000
  "MWh"  => 3_600_000_000
  "GJ"   => 1_000_000_000
  "Mcal" => 1163 * 3600
  else   => none
}

// Twelve places are more than any of the model's numbers needs, if its digits end at all.
const trillion: i128 = 1_000_000_000_000

fn written(trillionths: i128) -> Text {
  require trillionths >= 0

  var text = "{trillionths / trillion}.{Int(trillionths % trillion).zero_pad(12)}"
  while text.ends_with("0") { _ = text.pop() }
  text.trim_suffix(".")
}

// The cells of a row from its start onward.
pub data Figures {
  start: Text = "",
  end: Text = "",
  consumption: Text = "",
  unit: Text = "",
  note: Text,
}

// Takes the start, end and consumption. Their unit becomes the chosen one if they're energies and
// are exact in it.
fn shown(thousandths: [Int?; 3], unit: Str, energy: Str?, note: Str) -> Figures {
  var numbers = thousandths.map(cell => cell.map(n => i128(n) * trillion / 1000)), shown_unit = unit
  if energy is some(chosen)
      and joules(unit) is some(from)
      and joules(chosen) is some(to)
      and numbers.all(cell => cell is not some(n) or n * from % to == 0) {
    numbers = numbers.map(cell => cell.map(n => n * from / to))
    shown_unit = chosen
  }

  cells = numbers.map(cell => cell.map(n => written(n)) else "")
  Figures { start: cells[0], end: cells[1], consumption: cells[2], unit: shown_unit, note }
}

fn figures(own: [Sent], energy: Str?) -> Figures {
  serials = own.filter_map(sent => sent.serials.filter_map(serial => serial.shown).first())
  if serials.any(serial => serial != serials[0]) {
    return Figures { note: "the fabrication numbers differ" }
  }

  (starts, ends) = (used(own, :first), used(own, :last))
  match (complaint(starts, :first), complaint(ends, :last)) {
    (some(note), some(_)) => return Figures { note }
    (some(note), none) =>
      return shown([none, ends[0].thousandths, none], ends[0].unit, energy, note)
    (none, some(note)) =>
      return shown([starts[0].thousandths, none, none], starts[0].unit, energy, note)
    (none, none) => {}
  }

  (start, end, unit) = (starts[0].thousandths, ends[0].thousandths, starts[0].unit)
  if ends[0].unit != unit { return Figures { note: "the units differ" } }
  if end < start {
    return shown([start, end, none], unit, energy, "the total went down")
  }

  var earlier = List<Int>()
  for day in [Day.first, :march, :june, :last] {
    totals = used(own, day)
    if complaint(totals, day) is not none or totals[0].unit != unit { continue }
    if earlier.any(total => totals[0].thousandths < total) {
      return shown([start, end, none], unit, energy, "the total went down on {day.iso}")
    }

    earlier.push(totals[0].thousandths)
  }

  note = if own.any(sent => sent.has_low_power) { "check the meter's status" } else { "" }
  shown([start, end, end - start], unit, energy, note)
}

pub data Row { sender: Sender, figures: Figures }

pub fn Row.cells(self) -> List<Text> {
  [
    @sender.id.zero_pad(8),
    "KAM",
    @sender.medium_name,
    "2025-12-31",
    "2026-12-31",
    @figures.start,
    @figures.end,
    @figures.consumption,
    @figures.unit,
    @figures.note,
  ]
}

pub fn expected_rows(capture: [Sent], energy: Str?) -> List<Row> {
  var rows = List<Row>()
  for sender in Sender.all {
    own = capture.filter(sent => sent.sender == sender)
    if not own.is_empty() { rows.push(Row { sender, figures: figures(own, energy) }) }
  }

  rows
}
