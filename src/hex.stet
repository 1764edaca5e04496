// Telegrams as they're written in a capture: one on each line, in hexadecimal.

const separators = ascii_set(" \t:-")

// Columns count bytes, starting at 1.
pub type Problem = not_hex(column: Int) | half_byte(column: Int) | lone_return(column: Int)

Problem is Shown {
  fn text(self) -> Text {
    match self {
      :not_hex(column) => "column {column} isn't a hexadecimal digit"
      :half_byte(column) => "the byte at column {column} has only one digit"
      :lone_return(column) => "the carriage return at column {column} has no line feed"
    }
  }
}

// Reads pairs of digits, up to a comment. Separators may stand between bytes, but not inside one,
// where they would hide a dropped digit.
pub fn parse(line: [u8]) -> List<u8> {
  // No digit is dropped or made up, and anything else but a separator refuses the line.
  claim if succeeds { written_digits(line.cut('#').0) == halves(result) }

  // If lines end in a carriage return alone, a comment would hide all the telegrams after it.
  if line.trim_end().find('\r') is some(at) { fail Problem.lone_return(at + 1) }

  (digits, _) = line.cut('#')
  var bytes = List<u8>(), at = digits.skip(0, separators)
  while at < digits.size {
    invariant at <= digits.size and written_digits(digits[..at]) == halves(bytes)

    high = digits[at].to_digit(16) else fail Problem.not_hex(at + 1)
    if at + 1 == digits.size or separators.has(digits[at + 1]) { fail Problem.half_byte(at + 1) }
    low = digits[at + 1].to_digit(16) else fail Problem.not_hex(at + 2)
    proof next_pair(digits, at, digits.skip(at + 2, separators), high, low)
    prove halves(bytes + [u8(high * 16 + low)]) == halves(bytes) + [Int(high), Int(low)]
    bytes.push(u8(high * 16 + low))
    at = digits.skip(at + 2, separators)
  }

  bytes
}

pub fn pair(byte: u8) -> Text { Int(byte).hex(2).upper_ascii() }

// Writes bytes as in "68 1F".
pub fn spaced(bytes: [u8]) -> Text { bytes.map(byte => pair(byte)).join(" ") }

// Writes a field that was sent lowest byte first as one number, so that 78 56 is "5678".
pub fn highest_first(bytes: [u8]) -> Text { bytes.reversed().map(byte => pair(byte)).join("") }

// The value of each character that isn't a separator, where 16 is one that isn't a digit either.
spec fn written_digits(text: [u8]) -> [Int] {
  text.flat_map(char => match char {
    ' ' | '\t' | ':' | '-' => []
    '0'..='9' => [Int(char - '0')]
    'a'..='f' => [Int(char - 'a') + 10]
    'A'..='F' => [Int(char - 'A') + 10]
    else => [16]
  })
}

spec fn halves(bytes: [u8]) -> [Int] { bytes.flat_map(byte => [Int(byte / 16), Int(byte % 16)]) }

// Two digits and the separators after them add just those digits.
proof fn next_pair(text: [u8], at: Int, end: Int, high: Int, low: Int) {
  require 0 <= at, at + 2 <= end <= text.size
  require text[at].to_digit(16) == high, text[at + 1].to_digit(16) == low
  require every n in at + 2..end { separators.has(text[n]) }

  claim written_digits(text[..end]) == written_digits(text[..at]) + [high, low]

  // The separators add no digits.
  prove written_digits(text[at + 2..end]).is_empty()
}
