// The standard's codes for quantities and units.
import ./hex

// A code is in the primary table, unless its VIF is FB, FD or EF. Those name an extension table,
// and the code is then in the first VIFE.
pub type Page = primary | fb | fd | ef

// The number leaves out the extension bit.
pub data Code { page: Page, number: u8 } where number < 0x80

pub Code is Shown {
  fn text(self) -> Text {
    prefix = if @page is :primary { "" } else { "{@page.name.upper_ascii()} " }
    "{prefix}{hex.pair(@number)}"
  }
}

// How a record's data is to be read.
pub type Kind =
  | amount      // A signed number, which may be scaled.
  | count       // The same, except that a binary one has no sign.
  | identifier  // Its leading zeros matter.
  | flags
  | date
  | date_time

// The range of the SI prefixes.
pub type Exponent = Int where -30 <= it <= 30

// The record's number times 10^exponent is in this unit, which is empty if there's none.
pub data Definition {
  quantity: Text,
  unit: Text = "",
  exponent: Exponent = 0,
  kind: Kind = :amount,
}

// These names aren't only shown: a bill finds its records by them. So a code that's given one of
// them below is billed, and its unit has to be one that amounts.stet and energy.stet know. Those
// recognize Wh, MWh, J, GJ and Mcal by their spelling. The claims about bills spell out all of
// these words for themselves.
pub const energy = "energy"
pub const volume = "volume"
pub const fabrication_number = "fabrication number"

pub fn standard(code: Code) -> Definition? {
  // Only an amount has a unit.
  claim if result is some(definition) { definition.kind is :amount or definition.unit.is_empty() }

  n = Int(code.number)
  match code.page {
    :primary => primary(n)
    :fb => extension_fb(n)
    :fd => extension_fd(n)
    :ef => none
  }
}

table primary(n: Int) -> Definition? {
  0x00..=0x07 => amount(energy, "Wh", n % 8 - 3)
  0x08..=0x0f => amount(energy, "J", n % 8)
  0x10..=0x17 => amount(volume, "m3", n % 8 - 6)
  0x18..=0x1f => amount("mass", "kg", n % 8 - 3)
  0x20..=0x23 => duration("on time", n % 4)
  0x24..=0x27 => duration("operating time", n % 4)
  0x28..=0x2f => amount("power", "W", n % 8 - 3)
  0x30..=0x37 => amount("power", "J/h", n % 8)
  0x38..=0x3f => amount("volume flow", "m3/h", n % 8 - 6)
  0x40..=0x47 => amount("volume flow", "m3/min", n % 8 - 7)
  0x48..=0x4f => amount("volume flow", "m3/s", n % 8 - 9)
  0x50..=0x57 => amount("mass flow", "kg/h", n % 8 - 3)
  0x58..=0x5b => amount("flow temperature", "degC", n % 4 - 3)
  0x5c..=0x5f => amount("return temperature", "degC", n % 4 - 3)
  0x60..=0x63 => amount("temperature difference", "K", n % 4 - 3)
  0x64..=0x67 => amount("external temperature", "degC", n % 4 - 3)
  0x68..=0x6b => amount("pressure", "bar", n % 4 - 3)
  0x6c        => unitless("date", :date)
  0x6d        => unitless("date and time", :date_time)
  0x6e        => unitless("heat cost allocator units", :amount)
  0x70..=0x73 => duration("averaging duration", n % 4)
  0x74..=0x77 => duration("actuality duration", n % 4)
  0x78        => unitless(fabrication_number, :identifier)
  0x79        => unitless("enhanced identification", :identifier)
  0x7a        => unitless("bus address", :count)
  else        => none
}

table extension_fb(n: Int) -> Definition? {
  0x00..=0x01 => amount(energy, "MWh", n % 2 - 1)
  0x08..=0x09 => amount(energy, "GJ", n % 2 - 1)
  0x0c..=0x0f => amount(energy, "Mcal", n % 4 - 1)
  0x10..=0x11 => amount(volume, "m3", n % 2 + 2)
  0x18..=0x19 => amount("mass", "t", n % 2 + 2)
  0x28..=0x29 => amount("power", "MW", n % 2 - 1)
  0x30..=0x31 => amount("power", "GJ/h", n % 2 - 1)
  0x58..=0x5b => amount("flow temperature", "degF", n % 4 - 3)
  0x5c..=0x5f => amount("return temperature", "degF", n % 4 - 3)
  0x60..=0x63 => amount("temperature difference", "degF", n % 4 - 3)
  0x64..=0x67 => amount("external temperature", "degF", n % 4 - 3)
  0x70..=0x73 => amount("cold/warm temperature limit", "degF", n % 4 - 3)
  0x74..=0x77 => amount("cold/warm temperature limit", "degC", n % 4 - 3)
  else        => none
}

table extension_fd(n: Int) -> Definition? {
  0x08        => unitless("access number", :count)
  0x0b        => unitless("parameter set", :identifier)
  0x0c        => unitless("model version", :identifier)
  0x0d        => unitless("hardware version", :identifier)
  0x0e        => unitless("firmware version", :identifier)
  0x0f        => unitless("software version", :identifier)
  0x10        => unitless("customer location", :identifier)
  0x11        => unitless("customer", :identifier)
  0x17        => unitless("error flags", :flags)
  0x18        => unitless("error mask", :flags)
  0x1a        => unitless("digital output", :flags)
  0x1b        => unitless("digital input", :flags)
  0x20        => unitless("first storage number", :count)
  0x21        => unitless("last storage number", :count)
  0x22        => unitless("storage block size", :count)
  0x24..=0x29 => duration("storage interval", n - 0x24)
  0x3a        => unitless("dimensionless", :amount)
  0x40..=0x4f => amount("voltage", "V", n % 16 - 9)
  0x50..=0x5f => amount("electric current", "A", n % 16 - 12)
  0x60        => unitless("reset counter", :count)
  0x61        => unitless("cumulation counter", :count)
  0x6c..=0x6f => duration("battery operating time", n - 0x6c + 2)
  0x74        => amount("remaining battery life", "d", 0)
  else        => none
}

fn amount(quantity: Str, unit: Str, exponent: Exponent) -> Definition {
  Definition { quantity, unit, exponent }
}

const time_units: List<Text> = ["s", "min", "h", "d", "month", "year"]

fn duration(quantity: Str, unit_index: Int) -> Definition {
  require 0 <= unit_index < time_units.size

  Definition { quantity, unit: time_units[unit_index] }
}

fn unitless(quantity: Str, kind: Kind) -> Definition { Definition { quantity, kind } }
