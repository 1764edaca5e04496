// Telegrams as they're written in a capture: one on each line, in hexadecimal.

const separators = ascii_set(" \t:-")

// Columns count bytes, starting at 1.
pub type Problem = not_hex(column: Int) | half_byte(column: Int)

Problem is Shown {
  fn text(self) -> Text {
    match self {
      :not_hex(column) => "column {column} isn't a hexadecimal digit"
      :half_byte(column) => "the byte at column {column} has only one digit"
    }
  }
}

// Reads pairs of digits, up to a comment. Separators may stand between bytes, but not inside one,
// where they would hide a dropped digit.
pub fn parse(line: [u8]) -> List<u8> {
  (digits, _) = line.cut('#')
  var bytes = List<u8>(), at = digits.skip(0, separators)
  while at < digits.size {
    high = digits[at].to_digit(16) else fail Problem.not_hex(at + 1)
    if at + 1 == digits.size or separators.has(digits[at + 1]) { fail Problem.half_byte(at + 1) }
    low = digits[at + 1].to_digit(16) else fail Problem.not_hex(at + 2)
    bytes.push(u8(high * 16 + low))
    at = digits.skip(at + 2, separators)
  }

  bytes
}

pub fn pair(byte: u8) -> Text { Int(byte).hex(2).upper_ascii() }

// Writes bytes as in "68 1F".
pub fn spaced(bytes: [u8]) -> Text { bytes.map(byte => pair(byte)).join(" ") }

// Writes a field that was sent lowest byte first as one number, so that 78 56 is "5678".
pub fn highest_first(bytes: [u8]) -> Text { bytes.reversed().map(byte => pair(byte)).join("") }
