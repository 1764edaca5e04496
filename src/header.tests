fn sample() -> Header { parse(hex.parse("78 56 34 02 24 40 01 07 55 00 27 B6")) }

test "a header's fields" {
  expect sample() == Header {
    id: "02345678",
    manufacturer: "PAD",
    version: 1,
    medium: 7,
    access_number: 0x55,
    status: 0,
    signature: 0xb627,
  }
}

test "a manufacturer's code that isn't three letters is kept as a number" {
  expect manufacturer_name(0x2c2d) == "KAM"
  expect (manufacturer_name(0), manufacturer_name(0xac2d)) == ("0x0000", "0xAC2D")
}

test "the status is put in words" {
  expect sample().status_text() == "ok"
  expect Header { ..sample(), status: 0x01 }.status_text() == "busy"
  expect Header { ..sample(), status: 0x96 }.status_text()
    == "application error, power low, temporary error, manufacturer bit 7"
}

test "the signature says whether the records are encrypted" {
  expect Header { ..sample(), signature: each(0x0100, 0x0510, 0x8f00) }.is_encrypted()
  expect not Header { ..sample(), signature: each(0, 0x00ff, 0xb627, 0xffff) }.is_encrypted()
}

test "every medium has its name, or else its number" {
  names: List<Text> = [
    "other",
    "oil",
    "electricity",
    "gas",
    "heat (outlet)",
    "steam",
    "warm water",
    "water",
    "heat cost allocator",
    "compressed air",
    "cooling (outlet)",
    "cooling (inlet)",
    "heat (inlet)",
    "heat and cooling",
    "bus component",
    "medium 0F",
    "medium 10",
    "medium 11",
    "medium 12",
    "medium 13",
    "medium 14",
    "hot water",
    "cold water",
  ]

  for code in u8(0)..=255 {
    expect medium_name(code) == (names.get(code) else "medium {hex.pair(code)}")
  }
}

test "each state and flag of the status has its own words" {
  statuses = [u8(0x01), 0x02, 0x03, 0x04, 0x08, 0x10, 0x20, 0x40, 0x80]
  expect statuses.map(status => Header { ..sample(), status }.status_text()).join("; ")
    == "busy; application error; abnormal condition; power low; permanent error; temporary error; "
      + "manufacturer bit 5; manufacturer bit 6; manufacturer bit 7"
}
