// Telegrams for the tests of several modules.
import ./hex

// The worked example of the M-Bus documentation: a water meter with three records.
pub const documented = "68 1F 1F 68 08 02 72 78 56 34 12 24 40 01 07 55 00 00 00 "
  + "03 13 15 31 00 DA 02 3B 13 01 8B 60 04 37 18 02 18 16"

// Wraps the bytes from the control field onward in a long frame.
pub fn framed(body: Str) -> Text {
  bytes = hex.parse(body)
  length = u8(bytes.size)
  checksum = u8(bytes.sum(byte => Int(byte)) % 256)
  hex.spaced([0x68, length, length, 0x68] + bytes + [checksum, 0x16])
}

// The same frame, with a checksum that's one too low.
pub fn with_wrong_checksum(frame: Str) -> Text {
  var bytes = hex.parse(frame)
  bytes[bytes.size - 2] -%= 1
  hex.spaced(bytes)
}

pub table Manufacturer | bytes: Str {
  kam                  | "2D 2C"
  lug                  | "A7 32"
}

// Media.
pub const heat: u8 = 0x04
pub const warm_water: u8 = 0x06
pub const water: u8 = 0x07
pub const cooling: u8 = 0x0a

// Bits of the status.
pub const power_low: u8 = 0x04
pub const permanent_error: u8 = 0x08

// A meter's answer with these records.
pub fn answer_from(
  id: Int,
  records: Str,
  medium: u8 = heat,
  status: u8 = 0,
  manufacturer: Manufacturer = :kam,
  version: u8 = 8,
  address: u8 = 5,
  access_number: u8 = 42,
  signature: u16 = 0,
) -> Text {
  header = hex.parse(id.zero_pad(8)).reversed()
    + hex.parse(manufacturer.bytes)
    + [version, medium, access_number, status]
    + signature.le_bytes()

  framed("08 {hex.pair(address)} 72 {hex.spaced(header)} {records}")
}

// An answer from heat meter 06855817, with these records.
pub fn answer(records: Str) -> Text { answer_from(6855817, records) }
