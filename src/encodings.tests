fn shown(number: Number?) -> Text { number?.text() else "none" }

test "integers are two's complement" (n: Int) {
  bytes = u64.wrap(n).le_bytes()
  expect signed(bytes).text() == "{n}"
  expect unsigned(bytes).text() == "{u64.wrap(n)}"
  for size in 1..8 {
    unused_bits = 64 - 8 * size
    expect signed(bytes[..size]).text() == "{(n <<% unused_bits) >> unused_bits}"
  }
}

test "an integer may be wider than 64 bits" {
  expect signed(List.filled(15, u8(0)) + [0x80]).text() == "{i128.min_value()}"
  expect signed(List.filled(64, u8(0xff))).text() == "-1"
}

test "binary-coded decimals" {
  expect shown(signed_bcd([0x37, 0x18, 0x02])) == "21837"
  expect shown(signed_bcd([0x99, 0x99, 0x99, 0x99, 0x99, 0x99])) == "999999999999"
  expect shown(signed_bcd([0x21, 0xf3])) == "-321"
  expect shown(signed_bcd([0x00, 0xf0])) == "0"
  expect shown(bcd([0x21, 0x43], is_negative: true)) == "-4321"
}

test "a digit above 9 is no number" {
  expect signed_bcd(each([u8(0x0a), 0], [0xf0, 0], [0, 0xe0], [0xff, 0xff])) is none
  expect bcd([0x21, 0xf3], is_negative: false) is none
}

test "a real is written exactly" {
  expect shown(real(0x41ac_0000)) == "21.5"
  expect shown(real(0xc1aa_6666)) == "-21.299999237060546875"
  expect shown(real(0x4ceb_79a3)) == "123456792"
  expect shown(real(0x7f7f_ffff)) == "340282346638528859811704183484516925440"
  expect shown(real(each(0, 0x8000_0000))) == "0"
  expect real(each(0x7f80_0000, 0xff80_0000, 0x7fc0_0000)) is none
}

test "a real reads back as the same number" (bits: u32) {
  float = F32.from_bits(bits)
  expect shown(real(bits)).to_float() == if float.is_finite() { some(F64(float)) } else { none }
}
