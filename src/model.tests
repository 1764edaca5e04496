// Writes records from a plan, and works out the rows that they should give, with plain arithmetic
// and none of the decoder's code but its hexadecimal.
import time { Date }
import ./hex
import ./reference { UnitCode }

type Below128 = u8 where it < 128
type Below16 = Int where 0 <= it < 16
type Below4 = Int where 0 <= it < 4
type TwelveDigits = Int where 0 <= it <= 999_999_999_999
pub type UnitLetter = u8 where it == 0 or it >= 0x20  // A NUL is padding.

pub data Extension { storage: Below16, tariff: Below4, subunit: Bool }
pub type Page = primary | fb | fd | ef

// A number that's `listed` picks from the reference, since most others are unknown.
pub type Code = listed(u8) | any(Page, Below128) | plain_text
pub type Modifier = listed(u8) | any(Below128)

// The encoding is a DIF's low bits, and if that's D, a length byte comes before the data.
pub table Width | encoding: u8 | length: u8? | size: Int {
  one           | 0x1          | none        | 1
  two           | 0x2          | none        | 2
  three         | 0x3          | none        | 3
  four          | 0x4          | none        | 4
  six           | 0x6          | none        | 6
  eight         | 0x7          | none        | 8
  variable_two  | 0xd          | 0xe2        | 2
  variable_five | 0xd          | 0xe5        | 5
}

pub table Digits | encoding: u8 | length: u8? | size: Int {
  two            | 0x9          | none        | 1
  four           | 0xa          | none        | 2
  six            | 0xb          | none        | 3
  eight          | 0xc          | none        | 4
  twelve         | 0xe          | none        | 6
  positive_ten   | 0xd          | 0xc5        | 5
  negative_six   | 0xd          | 0xd3        | 3
}

// What's sent in place of a BCD number's highest digit.
pub type Mark = digit | f | a

type Letters = List<u8> where it.size <= 8

// A number is cut down to its width.
pub type Data =
  | binary(Int, Width)
  | decimal(TwelveDigits, Digits, Mark)
  | real(u32)
  | text(Letters)
  | absent

type Extensions = List<Extension> where it.size <= 10
type Modifiers = List<Modifier> where it.size <= 10
type UnitText = List<UnitLetter> where it.size <= 2

pub data Planned {
  is_odd_storage: Bool = false,
  function: Below4 = 0,
  extensions: Extensions = [],
  code: Code,
  modifiers: Modifiers = [],
  unit_text: UnitText = [],
  data: Data,
}

// The unit table that the plans are decoded with.
pub const user_table = "code,quantity,unit,exponent\n6F,heat,kBTU,30\nFB 02,reactive,kVARh,-30\n"

const known_codes: List<UnitCode> = reference.unit_codes + [
  UnitCode {
    page: "primary",
    number: 0x6f,
    quantity: "heat",
    unit: "kBTU",
    exponent: 30,
    kind: "amount",
  },
  UnitCode {
    page: "fb",
    number: 0x02,
    quantity: "reactive",
    unit: "kVARh",
    exponent: -30,
    kind: "amount",
  },
]

fn Planned.unit_code(self) -> (Page, u8) {
  match @code {
    :any(page, number) => (page, number)
    :plain_text => (:primary, 0x7c)
    :listed(n) => {
      code = known_codes[Int(n) % known_codes.size]
      (Page.from_name(code.page) else panic("expected a page"), code.number)
    }
  }
}

fn Planned.modifier_codes(self) -> List<u8> {
  room = match @unit_code() {
    (:primary, 0x6f | 0x7b | 0x7d) => 0  // With the extension bit, these would name another page.
    (:primary, _) => 10
    else => 9
  }

  @modifiers.first_items(room).map(modifier => match modifier {
    :any(number) => u8(number)
    :listed(n) => reference.extensions[Int(n) % reference.extensions.size].number
  })
}

// An empty unit after a VIFE looks like the NUL that ends a unit which was sent first.
pub fn Planned.is_ambiguous(self) -> Bool {
  @unit_code() is (:primary, 0x7c) and not @modifiers.is_empty() and @unit_text.is_empty()
}

pub fn Planned.bytes(self) -> List<u8> {
  (encoding, length) = @data.layout()
  dif = Int(@is_odd_storage) * 64 + @function * 16 + Int(encoding)
  difes = @extensions.map(each => u8(Int(each.subunit) * 64 + each.tariff * 16 + each.storage))
  (page, number) = @unit_code()
  escape: List<u8> = if page is :primary { [] } else { [[u8(0x7b), 0x7d, 0x6f][Int(page) - 1]] }
  var bytes = chained([u8(dif)] + difes) + chained(escape + [number] + @modifier_codes())
  if (page, number) is (:primary, 0x7c) {
    bytes += [u8(@unit_text.size)] + @unit_letters().reversed()
  }

  if length is some(byte) { bytes.push(byte) }
  bytes + @data.bytes()
}

fn Planned.unit_letters(self) -> List<u8> { @unit_text.map(letter => u8(letter)) }

fn chained(bytes: [u8]) -> List<u8> {
  List.filled_by(bytes.size, n => if n + 1 < bytes.size { bytes[n] + 128 } else { bytes[n] })
}

fn Data.layout(self) -> (u8, u8?) {
  match self {
    :binary(_, width) => (width.encoding, width.length)
    :decimal(_, digits, _) => (digits.encoding, digits.length)
    :real(_) => (0x5, none)
    :text(letters) => (0xd, u8(letters.size))
    :absent => (0x0, none)
  }
}

fn Data.bytes(self) -> List<u8> {
  match self {
    :binary(n, width) => u64.wrap(n).le_bytes()[..width.size]
    :decimal(n, digits, mark) => hex.parse(sent_digits(n, digits, mark)).reversed() catch _ {
      panic("they're digits")
    }
    :real(bits) => bits.le_bytes()[..]
    :text(letters) => letters.reversed()
    :absent => []
  }
}

fn sent_digits(n: Int, digits: Digits, mark: Mark) -> Text {
  sent = Text(n.zero_pad(12).last_bytes(2 * digits.size))
  if mark is :digit { sent } else { mark.name + sent[1..] }
}

// What an output should say of one record. A field with nothing to say is none.
pub data Expected {
  record: Int,
  status: Text = "undecoded",
  period: Text? = none,
  storage: Int? = none,
  tariff: Int? = none,
  subunit: Int? = none,
  function: Text? = none,
  quantity: Text? = none,
  value: Text? = none,
  unit: Text? = none,
  note: Text? = none,
  raw: Text,
}

data Undecoded { note: Text }

pub fn Planned.expected(self, record: Int) -> Expected {
  var storage = 0, tariff = 0, subunit = 0
  for extension in reverse @extensions {
    storage = storage * 16 + extension.storage
    tariff = tariff * 4 + extension.tariff
    subunit = subunit * 2 + Int(extension.subunit)
  }

  storage = storage * 2 + Int(@is_odd_storage)
  function = ["instantaneous", "maximum", "minimum", "during error"][@function]
  row = Expected { record, storage, tariff, subunit, function, raw: hex.spaced(@bytes()) }
  @with_reading(row) catch Undecoded { note } { Expected { ..row, note } }
}

fn Planned.with_reading(self, row: Expected) -> Expected {
  code = @definition()
  var quantity = code.quantity, unit = code.unit, exponent = code.exponent
  var period = if row.storage == 0 { "current" } else { "saved" }
  for number in @modifier_codes() {
    extension = known_extension(number)
    if extension.effect is :per | :scale and code.kind is not "amount" | "count" {
      fail Undecoded { note: "extension {hex.pair(number)} only applies to a number" }
    }

    match extension.effect {
      :nothing => {}
      :per => unit = "{if unit == "" { "1" } else { unit }}/{extension.detail}"
      :qualifier => quantity = "{quantity} ({extension.detail})"
      :scale => exponent += extension.detail.to_int() else panic("expected a power")
      :future => period = "future"
    }
  }

  allows_text = code.kind == "identifier" or @unit_code() is (:primary, 0x7c)
  (value, is_summer_time) = @data.value(code.kind, exponent, allows_text)
  Expected {
    ..row,
    status: "decoded",
    period,
    quantity,
    value,
    unit: if unit == "" { none } else { unit },
    note: if is_summer_time { "summer time" } else { none },
  }
}

fn Planned.definition(self) -> UnitCode {
  (page, number) = @unit_code()
  if (page, number) is (:primary, 0x7f) { fail Undecoded { note: "manufacturer-specific unit" } }
  if (page, number) is (:primary, 0x7c) {
    (quantity, unit) = ("named by the meter", latin_1(@unit_letters()))
    return UnitCode { page: page.name, number, quantity, unit, exponent: 0, kind: "amount" }
  }

  prefix = ["", "FB ", "FD ", "EF "][Int(page)]
  known_codes.first_where(code => code.number == number and code.page == page.name)
    else fail Undecoded { note: "unknown unit code {prefix}{hex.pair(number)}" }
}

fn known_extension(number: u8) -> reference.Extension {
  reference.extensions.first_where(extension => extension.number == number) else fail Undecoded {
    note: match number {
      0x7f => "manufacturer-specific extension"
      0..0x20 => "error or unknown extension {hex.pair(number)}"
      else => "unknown extension {hex.pair(number)}"
    },
  }
}

// The value as it's written, and whether it's in summer time.
fn Data.value(self, kind: Str, exponent: Int, allows_text: Bool) -> (Text, Bool) {
  if @bytes().is_empty() { fail Undecoded { note: "the record has no data" } }
  text = match (kind, self) {
    ("amount", :binary(n, width)) => {
      unused_bits = 64 - 8 * width.size
      if n <<% unused_bits == Int.min_value() {
        fail Undecoded { note: "the meter marks the value as invalid" }
      }

      scaled_by_hand("{(n <<% unused_bits) >> unused_bits}", exponent)
    }
    ("count" | "identifier", :binary(n, width)) => {
      unused_bits = 64 - 8 * width.size
      scaled_by_hand("{(u64.wrap(n) <<% unused_bits) >> unused_bits}", exponent)
    }
    ("amount" | "count", :decimal(n, digits, mark)) => {
      has_minus = mark is :f and digits.length is none
      sent = sent_digits(n, digits, mark)
      magnitude = bcd_magnitude(if has_minus { sent[1..] } else { sent })
      scaled_by_hand(
        "{if has_minus or digits is :negative_six { -magnitude } else { magnitude }}",
        exponent,
      )
    }
    ("identifier", :decimal(n, digits, mark)) if digits is not :negative_six =>
      bcd_magnitude(sent_digits(n, digits, mark)).zero_pad(2 * digits.size)
    ("amount" | "count", :real(bits)) => real_by_hand(bits, exponent)
    (_, :text(letters)) if allows_text and exponent == 0 => latin_1(letters)
    ("flags", :binary(_, _)) => "0x{hex.spaced(@bytes().reversed()).replace(" ", "")}"
    ("date", :binary(n, :two)) => date(field(n, 0, 16), century: 0)
    ("date_time", :binary(n, :four)) =>
      return (date(field(n, 16, 16), field(n, 13, 2)) + clock(n), field(n, 15, 1) == 1)
    ("date_time", :binary(n, :six)) => {
      if field(n, 0, 6) > 59 { fail bad_date }
      moment = date(field(n, 24, 16), century: 0) + clock(n >> 8)
      return ("{moment}:{field(n, 0, 6).zero_pad(2)}", field(n, 6, 1) == 1)
    }
    else => fail Undecoded { note: "this encoding isn't supported for the quantity" }
  }

  (text, false)
}

fn bcd_magnitude(digits: Str) -> Int {
  digits.to_int() else fail Undecoded { note: "a BCD digit is above 9" }
}

// Multiplies or divides by ten one step at a time, as on paper.
fn scaled_by_hand(n: Str, exponent: Int) -> Text {
  var whole = Text(n.trim_prefix("-")), fraction = ""
  for _ in 0..exponent {
    if n != "0" { whole.add("0") }
  }

  for _ in exponent..0 { fraction = "{whole.pop() else '0'}{fraction}" }

  sign = if n.starts_with("-") { "-" } else { "" }
  point = if fraction.is_empty() { "" } else { "." }
  "{sign}{whole.pad_start(1, '0')}{point}{fraction}"
}

// Doubles or halves the float until it's a whole number, and undoes each step on its digits.
fn real_by_hand(bits: u32, exponent: Int) -> Text {
  var float = F64(F32.from_bits(bits)), halvings = 0, doublings = 0
  if not float.is_finite() { fail Undecoded { note: "the real isn't a finite number" } }
  while float != float.floor() {
    float *= 2.0
    doublings += 1
  }

  while float.abs() > 1e9 {
    float /= 2.0
    halvings += 1
  }

  whole = float.to_int() else panic("it's small and whole")
  var digits = "{whole.abs()}"
  for _ in 0..halvings { digits = times(digits, 2) }
  for _ in 0..doublings { digits = times(digits, 5) }
  scaled_by_hand("{if whole < 0 { "-" } else { "" }}{digits}", exponent - doublings)
}

fn times(digits: Str, factor: Int) -> Text {
  var product = List<u8>(), carry = 0
  for digit in reverse digits.bytes {
    carry += Int(digit - '0') * factor
    product.push(u8(carry % 10) + '0')
    carry /= 10
  }

  "{if carry > 0 { "{carry}" } else { "" }}{product.reversed().utf8_lossy()}"
}

fn latin_1(letters: [u8]) -> Text {
  letters
    .map(byte => if byte % 128 < 32 or byte is 127 | '\\' {
      "\\x{hex.pair(byte)}"
    } else {
      "{Char(byte)}"
    })
    .join("")
}

const bad_date = Undecoded { note: "not a valid date or time" }

fn field(n: Int, lowest_bit: Int, bit_count: Int) -> Int {
  (n >> lowest_bit) & ((1 << bit_count) - 1)
}

fn date(n: Int, century: Int) -> Text {
  year = field(n, 12, 4) * 8 + field(n, 5, 3)
  if year > 99 { fail bad_date }
  hundreds = if century > 0 { 19 + century } else if year > 80 { 19 } else { 20 }
  "{Date.of(hundreds * 100 + year, field(n, 8, 4), field(n, 0, 5)) else fail bad_date}"
}

fn clock(n: Int) -> Text {
  (hour, minute) = (field(n, 8, 5), field(n, 0, 6))
  if field(n, 7, 1) == 1 or hour > 23 or minute > 59 { fail bad_date }
  "T{hour.zero_pad(2)}:{minute.zero_pad(2)}"
}
