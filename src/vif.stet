// What a record measures: its value information field (VIF) and that field's extensions (VIFEs).
// The chain begins with a unit code, and each byte after that modifies it.
import ./dif { max_extensions }
import ./hex
import ./units { Code, Definition }

pub const plain_text_code = Code { page: :primary, number: 0x7c }
const manufacturer_code = Code { page: :primary, number: 0x7f }

pub data Chain { code: Code, modifiers: [u8] }

pub fn chain(vif: u8, vifes: [u8]) -> Chain {
  require vif < 0x80 or not vifes.is_empty()

  // The byte after FB, FD or EF is a unit code, and must never be taken for a scale.
  claim if vif is 0xfb | 0xfd | 0xef {
    (vif, result.code.page) is (0xfb, :fb) | (0xfd, :fd) | (0xef, :ef)
      and result.code.number == vifes[0] % 128
      and result.modifiers == vifes[1..]
  } else {
    result.code.page is :primary and result.code.number == vif % 128 and result.modifiers == vifes
  }

  page = extension_page(vif)
    else return Chain { code: Code { page: :primary, number: vif & 0x7f }, modifiers: vifes }

  Chain { code: Code { page, number: vifes[0] & 0x7f }, modifiers: vifes[1..] }
}

pub table extension_page(vif: u8) -> units.Page? {
  0xfb => :fb
  0xfd => :fd
  0xef => :ef
  else => none
}

pub type Modifier = no_error | scale(Int) | per(Text) | qualifier(Text) | future

// The code leaves out the extension bit.
pub table modifier(code: u8) -> Modifier? {
  0x00        => :no_error
  0x20        => :per("s")
  0x21        => :per("min")
  0x22        => :per("h")
  0x23        => :per("d")
  0x24        => :per("week")
  0x25        => :per("month")
  0x26        => :per("year")
  0x28..=0x29 => :qualifier("per pulse on input {code - 0x28}")
  0x2a..=0x2b => :qualifier("per pulse on output {code - 0x2a}")
  0x2c        => :per("l")
  0x2d        => :per("m3")
  0x2e        => :per("kg")
  0x2f        => :per("K")
  0x30        => :per("kWh")
  0x31        => :per("GJ")
  0x32        => :per("kW")
  0x3a        => :qualifier("uncorrected")
  0x3b        => :qualifier("positive contributions only")
  0x3c        => :qualifier("negative contributions only")
  0x40        => :qualifier("lower limit")
  0x48        => :qualifier("upper limit")
  0x70..=0x77 => :scale(Int(code) - 0x70 - 6)
  0x7d        => :scale(3)
  0x7e        => :future
  else        => none
}

pub type Unknown = unit_code(Code) | modifier_code(u8) | misplaced_modifier(u8)

pub Unknown is Shown {
  fn text(self) -> Text {
    match self {
      :unit_code(code) if code == manufacturer_code => "manufacturer-specific unit"
      :unit_code(code) => "unknown unit code {code}"
      :modifier_code(0x7f) => "manufacturer-specific extension"
      :modifier_code(code) if 0x01 <= code <= 0x1f => "error or unknown extension {hex.pair(code)}"
      :modifier_code(code) => "unknown extension {hex.pair(code)}"
      :misplaced_modifier(code) => "extension {hex.pair(code)} only applies to a number"
    }
  }
}

// A definition once its modifiers have been applied.
pub data Meaning { quantity: Text, unit: Text, exponent: Int, kind: units.Kind, is_future: Bool }

// Qualifiers become part of the quantity's name, so that a search for plain "energy" doesn't find a
// limit or a pulse's weight.
pub fn modify(base: Definition, modifiers: [u8]) -> Meaning fails Unknown {
  require modifiers.size <= max_extensions

  claim succeeds == modifiers.all(byte => applies_to(base.kind, byte % 128))
  claim if succeeds { is_named(result.quantity, result.unit, base, modifiers) }
  claim if succeeds and base.kind is not :amount | :count { result.unit == base.unit }
  claim if succeeds {
    result.exponent == total_exponent(base, modifiers)
      and -90 <= result.exponent <= 60
      and result.kind == base.kind
      and result.is_future == modifiers.any(byte => byte % 128 == 0x7e)
  }

  var quantity = base.quantity, unit = base.unit, exponent = Int(base.exponent), is_future = false
  for at, byte in modifiers {
    invariant quantity == base.quantity + modifiers[..at].flat_map(done => qualifier(done % 128))
    invariant unit == divided(base.unit, modifiers[..at])

    code = byte & 0x7f
    change = modifier(code) else fail :modifier_code(code)
    if change is :scale(_) | :per(_) and base.kind is not :amount | :count {
      fail :misplaced_modifier(code)
    }

    match change {
      :no_error => {}
      :scale(power) => exponent += power
      :per(divisor) => unit += if unit.is_empty() { "1/{divisor}" } else { "/{divisor}" }
      :qualifier(words) => quantity += " ({words})"
      :future => is_future = true
    }
  }

  Meaning { quantity, unit, exponent, kind: base.kind, is_future }
}

pub spec fn is_known(code: u8) -> Bool {
  code is 0x00 | 0x20..=0x26 | 0x28..=0x32 | 0x3a..=0x3c | 0x40 | 0x48 | 0x70..=0x77 | 0x7d | 0x7e
}

// Only a number can be scaled, or divided by another unit.
pub spec fn applies_to(kind: units.Kind, code: u8) -> Bool {
  is_arithmetic = divisor(code) is not none or code is 0x70..=0x77 | 0x7d
  is_known(code) and (kind is :amount | :count or not is_arithmetic)
}

// Whether these are the code's own quantity and unit, with each qualifier and divisor in order.
pub spec fn is_named(quantity: [u8], unit: [u8], base: Definition, modifiers: [u8]) -> Bool {
  quantity == base.quantity + modifiers.flat_map(byte => qualifier(byte % 128))
    and unit == divided(base.unit, modifiers)
}

spec fn divided(unit: [u8], modifiers: [u8]) -> [u8] {
  last = modifiers.last() else return unit
  before = divided(unit, modifiers[..modifiers.size - 1])
  name = divisor(last % 128) else return before
  (if before.is_empty() { "1".bytes } else { before }) + "/" + name
}

spec fn divisor(code: u8) -> Str? {
  if code is 0x20..=0x26 {
    return ["s", "min", "h", "d", "week", "month", "year"][code - 0x20]
  }

  if code is 0x2c..=0x32 { ["l", "m3", "kg", "K", "kWh", "GJ", "kW"][code - 0x2c] } else { none }
}

spec fn qualifier(code: u8) -> [u8] {
  match code {
    0x28 => " (per pulse on input 0)"
    0x29 => " (per pulse on input 1)"
    0x2a => " (per pulse on output 0)"
    0x2b => " (per pulse on output 1)"
    0x3a => " (uncorrected)"
    0x3b => " (positive contributions only)"
    0x3c => " (negative contributions only)"
    0x40 => " (lower limit)"
    0x48 => " (upper limit)"
    else => ""
  }
}

pub spec fn total_exponent(base: Definition, modifiers: [u8]) -> Int {
  base.exponent + modifiers.sum(byte => power_of_ten(byte % 128))
}

// 111 0nnn multiplies by 10^(nnn - 6), and 111 1101 by 1,000.
pub spec fn power_of_ten(code: u8) -> Int {
  if code / 8 == 0b1110 { Int(code % 8) - 6 } else if code == 0b111_1101 { 3 } else { 0 }
}
