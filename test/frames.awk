# Writes telegrams for the scripts that make large captures.
BEGIN { for (byte = 0; byte < 256; byte++) byte_value[sprintf("%02X", byte)] = byte }

# Wraps the bytes from the control field onward in a long frame.
function framed(body,    bytes, size, at, sum) {
  size = split(body, bytes, " ")
  for (at = 1; at <= size; at++) sum += byte_value[bytes[at]]
  return sprintf("68 %02X %02X 68 %s %02X 16", size, size, body, sum % 256)
}

# An answer from a heat meter of KAM's, whose number is below 10,000, with these records.
function answer_from(meter, records,    id) {
  id = sprintf("%02d %02d 00 00", meter % 100, int(meter / 100))
  return framed("08 05 72 " id " 2D 2C 08 04 2A 00 00 00 " records)
}
