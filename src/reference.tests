// The code tables, for tests to compare with. They're written in bit patterns, as the M-Bus
// documentation gives them, and share nothing with the decoder's. A code that isn't here is
// unknown.

// The bits marked n are a number. It's added to the exponent, or else picks one of several units.
const unit_rows = """
  primary | 000 0nnn | energy                      | Wh             | -3  | amount
  primary | 000 1nnn | energy                      | J              | 0   | amount
  primary | 001 0nnn | volume                      | m3             | -6  | amount
  primary | 001 1nnn | mass                        | kg             | -3  | amount
  primary | 010 00nn | on time                     | s,min,h,d      | 0   | amount
  primary | 010 01nn | operating time              | s,min,h,d      | 0   | amount
  primary | 010 1nnn | power                       | W              | -3  | amount
  primary | 011 0nnn | power                       | J/h            | 0   | amount
  primary | 011 1nnn | volume flow                 | m3/h           | -6  | amount
  primary | 100 0nnn | volume flow                 | m3/min         | -7  | amount
  primary | 100 1nnn | volume flow                 | m3/s           | -9  | amount
  primary | 101 0nnn | mass flow                   | kg/h           | -3  | amount
  primary | 101 10nn | flow temperature            | degC           | -3  | amount
  primary | 101 11nn | return temperature          | degC           | -3  | amount
  primary | 110 00nn | temperature difference      | K              | -3  | amount
  primary | 110 01nn | external temperature        | degC           | -3  | amount
  primary | 110 10nn | pressure                    | bar            | -3  | amount
  primary | 110 1100 | date                        |                | 0   | date
  primary | 110 1101 | date and time               |                | 0   | date_time
  primary | 110 1110 | heat cost allocator units   |                | 0   | amount
  primary | 111 00nn | averaging duration          | s,min,h,d      | 0   | amount
  primary | 111 01nn | actuality duration          | s,min,h,d      | 0   | amount
  primary | 111 1000 | fabrication number          |                | 0   | identifier
  primary | 111 1001 | enhanced identification     |                | 0   | identifier
  primary | 111 1010 | bus address                 |                | 0   | count
  fb      | 000 000n | energy                      | MWh            | -1  | amount
  fb      | 000 100n | energy                      | GJ             | -1  | amount
  fb      | 000 11nn | energy                      | Mcal           | -1  | amount
  fb      | 001 000n | volume                      | m3             | 2   | amount
  fb      | 001 100n | mass                        | t              | 2   | amount
  fb      | 010 100n | power                       | MW             | -1  | amount
  fb      | 011 000n | power                       | GJ/h           | -1  | amount
  fb      | 101 10nn | flow temperature            | degF           | -3  | amount
  fb      | 101 11nn | return temperature          | degF           | -3  | amount
  fb      | 110 00nn | temperature difference      | degF           | -3  | amount
  fb      | 110 01nn | external temperature        | degF           | -3  | amount
  fb      | 111 00nn | cold/warm temperature limit | degF           | -3  | amount
  fb      | 111 01nn | cold/warm temperature limit | degC           | -3  | amount
  fd      | 000 1000 | access number               |                | 0   | count
  fd      | 000 1011 | parameter set               |                | 0   | identifier
  fd      | 000 1100 | model version               |                | 0   | identifier
  fd      | 000 1101 | hardware version            |                | 0   | identifier
  fd      | 000 1110 | firmware version            |                | 0   | identifier
  fd      | 000 1111 | software version            |                | 0   | identifier
  fd      | 001 0000 | customer location           |                | 0   | identifier
  fd      | 001 0001 | customer                    |                | 0   | identifier
  fd      | 001 0111 | error flags                 |                | 0   | flags
  fd      | 001 1000 | error mask                  |                | 0   | flags
  fd      | 001 1010 | digital output              |                | 0   | flags
  fd      | 001 1011 | digital input               |                | 0   | flags
  fd      | 010 0000 | first storage number        |                | 0   | count
  fd      | 010 0001 | last storage number         |                | 0   | count
  fd      | 010 0010 | storage block size          |                | 0   | count
  fd      | 010 01nn | storage interval            | s,min,h,d      | 0   | amount
  fd      | 010 100n | storage interval            | month,year     | 0   | amount
  fd      | 011 1010 | dimensionless               |                | 0   | amount
  fd      | 100 nnnn | voltage                     | V              | -9  | amount
  fd      | 101 nnnn | electric current            | A              | -12 | amount
  fd      | 110 0000 | reset counter               |                | 0   | count
  fd      | 110 0001 | cumulation counter          |                | 0   | count
  fd      | 110 11nn | battery operating time      | h,d,month,year | 0   | amount
  fd      | 111 0100 | remaining battery life      | d              | 0   | amount
  """

const extension_rows = """
  000 0000 | nothing   |
  010 00nn | per       | s,min,h,d
  010 0100 | per       | week
  010 0101 | per       | month
  010 0110 | per       | year
  010 100n | qualifier | per pulse on input 0,per pulse on input 1
  010 101n | qualifier | per pulse on output 0,per pulse on output 1
  010 11nn | per       | l,m3,kg,K
  011 0000 | per       | kWh
  011 0001 | per       | GJ
  011 0010 | per       | kW
  011 1010 | qualifier | uncorrected
  011 1011 | qualifier | positive contributions only
  011 1100 | qualifier | negative contributions only
  100 0000 | qualifier | lower limit
  100 1000 | qualifier | upper limit
  111 0nnn | scale     | -6,-5,-4,-3,-2,-1,0,1
  111 1101 | scale     | 3
  111 1110 | future    |
  """

pub data UnitCode { page: Text, number: u8, quantity: Text, unit: Text, exponent: Int, kind: Text }

pub type Effect = nothing | per | qualifier | scale | future

// The detail is the divisor, the qualifier's words or the power of ten.
pub data Extension { number: u8, effect: Effect, detail: Text }

pub const unit_codes: List<UnitCode> = unit_rows.lines().flat_map(row => unit_codes_in(row))
pub const extensions: List<Extension> = extension_rows.lines().flat_map(row => extensions_in(row))

fn unit_codes_in(row: Str) -> List<UnitCode> {
  [page, pattern, quantity, unit, power, kind] = cells(row) else panic("expected six cells")
  exponent = power.to_int() else panic("expected an exponent")
  numbers = matching(pattern)
  choices = unit.split(',').list()
  List.filled_by(numbers.size, n => UnitCode {
    page,
    number: numbers[n],
    quantity,
    unit: if choices.size > 1 { choices[n] } else { choices[0] },
    exponent: if choices.size > 1 { exponent } else { exponent + n },
    kind,
  })
}

fn extensions_in(row: Str) -> List<Extension> {
  [pattern, name, details] = cells(row) else panic("expected three cells")
  effect = Effect.from_name(name) else panic("expected an effect")
  numbers = matching(pattern)
  choices = details.split(',').list()
  List.filled_by(numbers.size, n => Extension { number: numbers[n], effect, detail: choices[n] })
}

fn cells(row: Str) -> List<Text> { row.split('|').map(cell => Text(cell.trim())) }

// The codes that fit a pattern, in order.
fn matching(pattern: Str) -> List<u8> {
  first = pattern.replace(" ", "").replace("n", "0").parse_digits(2) else panic("expected bits")
  List.filled_by(1 << pattern.count("n"), n => u8(first + n))
}
