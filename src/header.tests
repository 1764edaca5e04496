fn sample() -> Header { parse(hex.parse("78 56 34 02 24 40 01 07 55 00 27 B6")) }

test "a header's fields" {
  expect sample() == Header {
    id: "02345678",
    manufacturer: "PAD",
    version: 1,
    medium: 7,
    access_number: 0x55,
    status: 0,
    signature: 0xb627,
  }
}

test "a manufacturer's code that isn't three letters is kept as a number" {
  expect manufacturer_name(0x2c2d) == "KAM"
  expect (manufacturer_name(0), manufacturer_name(0xac2d)) == ("0x0000", "0xAC2D")
}

test "the status is put in words" {
  expect sample().status_text() == "ok"
  expect Header { ..sample(), status: 0x01 }.status_text() == "busy"
  expect Header { ..sample(), status: 0x96 }.status_text()
    == "application error, power low, temporary error, manufacturer bit 7"
}

test "the signature says whether the records are encrypted" {
  expect Header { ..sample(), signature: each(0x0100, 0x0510, 0x8f00) }.is_encrypted()
  expect not Header { ..sample(), signature: each(0, 0x00ff, 0xb627, 0xffff) }.is_encrypted()
}
