import ./reference
import ./samples { answer }
import ./telegram

fn explained(line: Str) -> Text {
  bytes = hex.parse(line)
  decoded = telegram.decode(bytes, UnitTable.standard()) catch refusal {
    return render_refusal("stdin:1", bytes, refusal)
  }

  render("stdin:1", decoded, UnitTable.standard())
}

test "each byte is explained, but no unit is named in a chain with an unknown byte" {
  sample = answer(
    "CC 9F 60 FB 81 74 78 56 34 12 2F 01 86 BD 74 05 0D FC 22 02 6C 67 D1 07 0F 01 02 03 04 05 06 07"
  )
  expect explained(sample) == """
      stdin:1: telegram of 53 bytes
        long frame
            0  68                 start
            1  2F 2F              length 47, sent twice
            3  68                 start
            4  08                 control: a meter's answer
            5  05                 address 5
            6  72                 CI: variable data, lowest byte first
        header
            7  17 58 85 06        meter 06855817
           11  2D 2C              manufacturer KAM
           13  08                 version 8
           14  04                 medium: heat (outlet)
           15  2A                 access number 42
           16  00                 status: ok
           17  00 00              signature: names no encryption
        record 1: saved energy, 123456.78 MWh (instantaneous, storage 31, tariff 9, subunit 2)
           19  CC                 DIF: 8-digit BCD; instantaneous; storage bit 0 = 1
           20  9F                 DIFE: storage bits 4-1 = 1111; tariff bits 1-0 = 01; subunit bit 0 = 0
           21  60                 DIFE: storage bits 8-5 = 0000; tariff bits 3-2 = 10; subunit bit 1 = 1
           22  FB                 VIF: the unit code is in the next byte
           23  81                 VIFE: energy, in MWh
           24  74                 VIFE: times 10^-2
           25  78 56 34 12        data: 123456.78 MWh
           29  2F                 idle filler
        record 2: UNDECODED, unknown extension 3D (instantaneous, storage 0, tariff 0, subunit 0)
           30  01                 DIF: 8-bit integer; instantaneous; storage bit 0 = 0
           31  86                 VIF: unit code 06, not decoded
           32  BD                 VIFE: extension 3D, not decoded
           33  74                 VIFE: extension 74, not decoded
           34  05                 data, not decoded
        record 3: current named by the meter, -7 gl/h (instantaneous, storage 0, tariff 0, subunit 0)
           35  0D                 DIF: variable length; instantaneous; storage bit 0 = 0
           36  FC                 VIF: named by the meter, in gl
           37  22                 VIFE: per h
           38  02 6C 67           the unit's length, and its text in reverse
           41  D1                 length: 2-digit negative BCD
           42  07                 data: -7 gl/h
        record 4: UNDECODED, manufacturer-specific data
           43  0F                 DIF: the rest is the manufacturer's
           44  01 02 03 04 05 06  not decoded
           50  07
        end of frame
           51  C6                 checksum, correct
           52  16                 stop


      """
}

// What's said beside the bytes of these records.
fn meanings(records: Str) -> List<Text> {
  lines = explained(answer(records)).lines().filter(row => row.starts_with("    "))
  lines[13..lines.size - 2].filter_map(row => row.slice(28, row.size)).map(meaning => Text(meaning))
}

test "the last of ten DIFEs has the highest bits" {
  expect meanings("81 {"80 ".repeat(9)}68 06 05")[10]
    == "DIFE: storage bits 40-37 = 1000; tariff bits 19-18 = 10; subunit bit 9 = 1"
}

test "a unit code and each kind of extension are put in words" {
  expect meanings("71 86 80 FD A5 BB 7E 05") == [
    "DIF: 8-bit integer; during error; storage bit 0 = 1",
    "VIF: energy, in 10^3 Wh",
    "VIFE: no error",
    "VIFE: times 10^3",
    "VIFE: per month",
    "VIFE: positive contributions only",
    "VIFE: a future value",
    "data: 5000000 Wh/month",
  ]

  expect meanings("01 6E 05")[1] == "VIF: heat cost allocator units"
}

test "every unit code is explained with its own scale and unit" {
  for code in reference.unit_codes {
    prefix = if code.page == "primary" { "" } else { code.page }
    words = meanings("00 {prefix} {hex.pair(code.number)}").last()
    scale = if code.exponent == 0 { "" } else { "10^{code.exponent} " }
    unit = if code.unit == "" { "" } else { ", in {scale}{code.unit}" }
    expect words == "{if prefix == "" { "VIF" } else { "VIFE" }}: {code.quantity}{unit}"
  }
}

test "each encoding is named" {
  expect meanings("00 06")[0].starts_with("DIF: no data;")
  expect meanings("05 06 00 00 AC 41")[0].starts_with("DIF: 32-bit real;")
  expect meanings("06 06 01 00 00 00 00 00")[0].starts_with("DIF: 48-bit integer;")
  expect meanings("0D 06 C2 34 12")[2] == "length: 4-digit BCD"
  expect meanings("0D 06 E2 34 12")[2] == "length: 16-bit integer"
  expect meanings("0D 78 02 32 34")[2] == "length: text of 2 characters"
}

test "summer time is noted beside a time's data, and not in its heading" {
  sample = answer("04 6D 1E 8A 41 37 06 6D 45 1E 0A 41 37 00 04 6D 1E 0A 61 31 04 06 00 00 00 80")
  expect explained(sample) == """
    stdin:1: telegram of 47 bytes
      long frame
          0  68                 start
          1  29 29              length 41, sent twice
          3  68                 start
          4  08                 control: a meter's answer
          5  05                 address 5
          6  72                 CI: variable data, lowest byte first
      header
          7  17 58 85 06        meter 06855817
         11  2D 2C              manufacturer KAM
         13  08                 version 8
         14  04                 medium: heat (outlet)
         15  2A                 access number 42
         16  00                 status: ok
         17  00 00              signature: names no encryption
      record 1: current date and time, 2026-07-01T10:30 (instantaneous, storage 0, tariff 0, subunit 0)
         19  04                 DIF: 32-bit integer; instantaneous; storage bit 0 = 0
         20  6D                 VIF: date and time
         21  1E 8A 41 37        data: 2026-07-01T10:30 (summer time)
      record 2: current date and time, 2026-07-01T10:30:05 (instantaneous, storage 0, tariff 0, subunit 0)
         25  06                 DIF: 48-bit integer; instantaneous; storage bit 0 = 0
         26  6D                 VIF: date and time
         27  45 1E 0A 41 37 00  data: 2026-07-01T10:30:05 (summer time)
      record 3: current date and time, 2027-01-01T10:30 (instantaneous, storage 0, tariff 0, subunit 0)
         33  04                 DIF: 32-bit integer; instantaneous; storage bit 0 = 0
         34  6D                 VIF: date and time
         35  1E 0A 61 31        data: 2027-01-01T10:30
      record 4: UNDECODED, the meter marks the value as invalid (instantaneous, storage 0, tariff 0, subunit 0)
         39  04                 DIF: 32-bit integer; instantaneous; storage bit 0 = 0
         40  06                 VIF: energy, in 10^3 Wh
         41  00 00 00 80        data, not decoded
      end of frame
         45  A6                 checksum, correct
         46  16                 stop


    """
}

test "a refusal points at the byte that's wrong or missing" {
  expect explained("68 04 04 68 08 05 70 FF 7D 16") == """
    stdin:1: refused, so it has no readings
          0  68 04 04 68 08 05
          6  70 FF
          8  7D                 <-- the checksum is 7D, but the bytes add up to 7C
          9  16


    """

  expect explained("68 04 04 68 08") == """
    stdin:1: refused, so it has no readings
          0  68 04 04 68 08
          5                     <-- the frame is cut short


    """
}

test "any telegram's explanation shows each byte once, at its offset" (payload: List<u8>) {
  sample = answer(hex.spaced(payload.first_items(240)))
  var shown = List<u8>()
  for row in explained(sample).lines().filter(row => row.starts_with("    ")) {
    expect row.first_bytes(7).trim().to_int() == shown.size
    shown.append(hex.parse(row.bytes.first_items(27)[7..]))
  }

  expect shown == hex.parse(sample)
}
