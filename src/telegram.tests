import ./samples { answer, documented, framed }

fn summary(line: Str) -> Text {
  bytes = hex.parse(line)
  telegram = decode(bytes, UnitTable.standard()) catch refusal {
    return "{refusal.offset}: {refusal.reason}"
  }

  outcomes = telegram.entries.map(entry => match entry.outcome {
    :decoded(reading) => "{reading.value} {reading.unit}"
    :undecoded(reason) => reason
  })

  "{telegram.header.id}: {outcomes.join(", ")}"
}

test "the documentation's example" {
  expect summary(documented) == "12345678: 12.565 m3, 0.113 m3/h, 218370 Wh"
}

test "an unknown record doesn't disturb those around it" {
  expect summary(answer("01 06 01 02 6F AA BB 2F 01 06 02 0F 01 06 03"))
    == "06855817: 1000 Wh, unknown unit code 6F, idle filler, 2000 Wh, manufacturer-specific data"
}

test "a unit that's padded with a NUL doesn't cost the telegram its readings" {
  expect summary(answer("02 FC 74 04 00 48 52 25 22 15 04 06 E7 91 00 00"))
    == `06855817: 54.10 %RH\x00, 37351000 Wh`
}

test "a broken record refuses the intact ones before it" {
  expect summary(answer("01 06 01 04 06 01 02")) == "22: the record runs past the end of the frame"
}

test "a telegram that's cut short or has a changed byte is refused" {
  bytes = hex.parse(documented)
  for at in 0..bytes.size {
    expect decode(bytes[..at], UnitTable.standard()) fails Refusal { .. }
    for flip in u8(1)..=255 {
      var changed = copy bytes
      changed[at] ^= flip
      expect decode(changed, UnitTable.standard()) fails Refusal { .. }
      expect other_traffic(changed) is none
    }
  }
}

test "only a meter's plain variable data is read" {
  head = "17 58 85 06 2D 2C 08 04 2A 00"
  expect summary(framed("{each("08", "18", "28", "38")} 05 72 {head} 00 00")) == "06855817: "
  expect summary(framed("53 05 72 {head} 00 00")) == "4: control field 53 isn't a meter's answer"
  expect summary(framed("08 05 70 08")) == "6: the meter reports an application error (CI 70)"
  expect summary(framed("08 05 71 08")) == "6: the meter reports an alarm (CI 71)"
  expect summary(framed("08 05 73 08")) == "6: the fixed data structure (CI 73) isn't supported"
  expect summary(framed("08 05 76 {head} 00 00"))
    == "6: only variable data (CI 72) is supported, and this is CI 76"

  expect summary(framed("08 05 72 {head} 00")) == "7: the header is cut short"
  expect summary(framed("08 05 72 {head} 10 05 01 06 01")) == "17: the records are encrypted"
}

test "a long frame is skipped just if its control field is the master's" {
  for control in u8(0)..=255 {
    bytes = hex.parse(framed("{hex.pair(control)} FE 50"))
    expect (other_traffic(bytes) is not none) == [u8(0x43), 0x53, 0x73].has(control)
  }
}

test "other traffic is recognized only if it's intact" {
  expect other_traffic([0xe5]) == "an acknowledgement"
  expect other_traffic(hex.parse("10 5B FE 59 16")) == "a request from the master"
  expect other_traffic(hex.parse("68 03 03 68 53 FE 50 A1 16")) == "a command from the master"
  line = each("E5 E5", "10 5B FE 58 16", "68 03 03 68 53 FE 50 A2 16", documented)
  expect other_traffic(hex.parse(line)) is none
}
