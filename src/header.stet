// The twelve bytes that come before the records in a variable data telegram.
import ./hex

pub const size = 12

pub data Header {
  id: Text,
  manufacturer: Text,
  version: u8,
  medium: u8,
  access_number: u8,
  status: u8,
  signature: u16,
}

pub fn parse(bytes: [u8]) -> Header {
  require bytes.size == size

  Header {
    id: hex.highest_first(bytes[..4]),  // It should be BCD, but some meters use A to F.
    manufacturer: manufacturer_name(bytes.load_le16(4)),
    version: bytes[6],
    medium: bytes[7],
    access_number: bytes[8],
    status: bytes[9],
    signature: bytes.load_le16(10),
  }
}

// Three letters of five bits each, where 1 is A. A code that isn't letters is given in hexadecimal.
fn manufacturer_name(code: u16) -> Text {
  var name = ""
  for letter in [code >> 10, (code >> 5) & 0x1f, code & 0x1f] {
    if letter is not 1..=26 { return "0x{hex.highest_first(code.le_bytes())}" }
    name.push_char(Char(u8(letter) + 0x40))
  }

  name
}

// Modes 16 to 31 name no cipher, and meters from before encryption send signatures such as FFFF.
pub fn Header.is_encrypted(self) -> Bool { 1 <= (@signature >> 8) & 0x1f <= 15 }

pub table medium_name(code: u8) -> Text {
  0x00 => "other"
  0x01 => "oil"
  0x02 => "electricity"
  0x03 => "gas"
  0x04 => "heat (outlet)"
  0x05 => "steam"
  0x06 => "warm water"
  0x07 => "water"
  0x08 => "heat cost allocator"
  0x09 => "compressed air"
  0x0a => "cooling (outlet)"
  0x0b => "cooling (inlet)"
  0x0c => "heat (inlet)"
  0x0d => "heat and cooling"
  0x0e => "bus component"
  0x15 => "hot water"
  0x16 => "cold water"
  else => "medium {hex.pair(code)}"
}

// What the meter says about its own condition.
pub fn Header.status_text(self) -> Text {
  var words = List<Text>()
  if @status & 3 != 0 { words.push(application_states[(@status & 3) - 1]) }
  for n, flag in status_flags {
    if (@status >> (2 + n)) & 1 == 1 { words.push(flag) }
  }

  if words.is_empty() { "ok" } else { words.join(", ") }
}

const application_states: List<Text> = ["busy", "application error", "abnormal condition"]

// Bits 2 to 7.
const status_flags: List<Text> = [
  "power low",
  "permanent error",
  "temporary error",
  "manufacturer bit 5",
  "manufacturer bit 6",
  "manufacturer bit 7",
]
