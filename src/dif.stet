// The data information field (DIF) that begins a record, and its extensions (DIFEs).
//
//   bit    7      6        5 4       3 2 1 0
//   DIF    more   storage  function  encoding
//   DIFE   more   subunit  tariff    storage
//
// Each extension's bits go above those of the bytes before it.

pub const max_extensions = 10

// The cases are in the order of their codes.
pub table Function | label: Str {
  instantaneous    | "instantaneous"
  maximum          | "maximum"
  minimum          | "minimum"
  during_error     | "during error"
}

pub fn function(dif: u8) -> Function { Function.all[(dif >> 4) & 3] }

// Which of the meter's values a record holds. Storage 0 is the current value, tariff 0 is the total
// and subunit 0 is the meter itself.
pub data Register { storage: u64, tariff: u64, subunit: u64 }

pub fn register(dif: u8, extensions: [u8]) -> Register {
  require extensions.size <= max_extensions

  claim has_bit(result.storage, 0) == has_bit(dif, 6)
  claim every n in 0..10, bit in 0..4 {
    has_bit(result.storage, 1 + 4 * n + bit) == was_sent(extensions, n, bit)
  }

  claim every n in 0..10, bit in 0..2 {
    has_bit(result.tariff, 2 * n + bit) == was_sent(extensions, n, 4 + bit)
  }

  claim every n in 0..10 { has_bit(result.subunit, n) == was_sent(extensions, n, 6) }
  claim result.storage < 1 << 41, result.tariff < 1 << 20, result.subunit < 1 << 10

  // A saved value never comes out as storage 0, however far along the chain its bit is.
  claim (result.storage == 0) == (not has_bit(dif, 6) and extensions.all(byte => byte % 16 == 0))

  var storage = u64(storage_bit(dif)), tariff = u64(0), subunit = u64(0)
  for n, extension in extensions {
    storage |= u64(storage_bits(extension)) << (1 + 4 * n)
    tariff |= u64(tariff_bits(extension)) << (2 * n)
    subunit |= u64(subunit_bit(extension)) << n
  }

  Register { storage, tariff, subunit }
}

pub fn storage_bit(dif: u8) -> u8 { (dif >> 6) & 1 }
pub fn storage_bits(extension: u8) -> u8 { extension & 0x0f }
pub fn tariff_bits(extension: u8) -> u8 { (extension >> 4) & 3 }
pub fn subunit_bit(extension: u8) -> u8 { (extension >> 6) & 1 }

spec fn has_bit(number: u64, bit: Int) -> Bool { 0 <= bit < 64 and (number >> bit) & 1 == 1 }

// Whether there's an extension at position n, with this bit set.
spec fn was_sent(extensions: [u8], n: Int, bit: Int) -> Bool {
  0 <= n < extensions.size and has_bit(extensions[n], bit)
}
