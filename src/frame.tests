import ./hex

const sample = "68 04 04 68 08 05 70 FF 7C 16"

test "a long frame is taken apart" {
  bytes = hex.parse(sample)
  frame = parse(bytes)
  expect (frame.control, frame.address, frame.content_type) == (0x08, 0x05, 0x70)
  expect frame.payload == [0xff]
}

fn verdict(line: Str) -> Text {
  bytes = hex.parse(line)
  _ = parse(bytes) catch damage { return "{damage.offset()}: {damage}" }
  "intact"
}

test "each kind of damage is named, with its offset" {
  expect verdict("69 04 04 68 08 05 70 FF 7C 16") == "0: expected the start byte 68"
  expect verdict("68 04 05 68 08 05 70 FF 7C 16") == "2: the two length bytes differ"
  expect verdict("68 04 04 00 08 05 70 FF 7C 16") == "3: expected the start byte 68"
  expect verdict("68 02 02 68 08 05 0D 16") == "1: the length is less than 3"
  expect verdict("68 04 04 68 08 05 70 FF 7C") == "9: the frame is cut short"
  expect verdict("68 04 04 68 08 05 70 FF 7C 17") == "9: expected the stop byte 16"
  expect verdict("{sample} 16") == "10: there are more bytes than the frame's length allows"
  expect verdict("68 04 04 68 08 05 70 FF 7D 16")
    == "8: the checksum is 7D, but the bytes add up to 7C"
}
