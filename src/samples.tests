// Telegrams for the tests of several modules.
import ./hex

// The worked example of the M-Bus documentation: a water meter with three records.
pub const documented = "68 1F 1F 68 08 02 72 78 56 34 12 24 40 01 07 55 00 00 00 "
  + "03 13 15 31 00 DA 02 3B 13 01 8B 60 04 37 18 02 18 16"

// Wraps the bytes from the control field onward in a long frame.
pub fn framed(body: Str) -> Text {
  bytes = hex.parse(body)
  length = u8(bytes.size)
  checksum = u8(bytes.sum(byte => Int(byte)) % 256)
  hex.spaced([0x68, length, length, 0x68] + bytes + [checksum, 0x16])
}

// An answer from heat meter 06855817, with these records.
pub fn answer(records: Str) -> Text {
  framed("08 05 72 17 58 85 06 2D 2C 08 04 2A 00 00 00 {records}")
}

// An answer from a meter of KAM's, with these records.
pub fn answer_from(id: Int, records: Str, medium: u8 = 0x04, status: u8 = 0) -> Text {
  id_bytes = hex.spaced(hex.parse(id.zero_pad(8)).reversed())
  framed("08 05 72 {id_bytes} 2D 2C 08 {hex.pair(medium)} 2A {hex.pair(status)} 00 00 {records}")
}
