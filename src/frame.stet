// The link layer. A long frame is laid out like this:
//
//   68  length  length  68  control  address  content type  payload…  checksum  16
//
// The length and the checksum cover the bytes from the control field to the end of the payload.
import ./hex

pub const payload_offset = 7

pub data LongFrame { control: u8, address: u8, content_type: u8, payload: [u8] }

pub type Damage =
  | bad_start(offset: Size)
  | truncated(size: Size)
  | lengths_differ
  | length_too_small
  | trailing_bytes(offset: Size)
  | bad_stop(offset: Size)
  | bad_checksum(offset: Size, found: u8, expected: u8)

// Where the damage was noticed, counting from 0.
pub fn Damage.offset(self) -> Size {
  match self {
    :bad_start(at) | :truncated(at) | :trailing_bytes(at) | :bad_stop(at) => at
    :bad_checksum(at, _, _) => at
    :lengths_differ => 2
    :length_too_small => 1
  }
}

Damage is Shown {
  fn text(self) -> Text {
    match self {
      :bad_start(_) => "expected the start byte 68"
      :truncated(_) => "the frame is cut short"
      :lengths_differ => "the two length bytes differ"
      :length_too_small => "the length is less than 3"
      :trailing_bytes(_) => "there are more bytes than the frame's length allows"
      :bad_stop(_) => "expected the stop byte 16"
      :bad_checksum(_, found, expected) =>
        "the checksum is {hex.pair(found)}, but the bytes add up to {hex.pair(expected)}"
    }
  }
}

// Whether the bytes are exactly one long frame.
pub spec fn is_intact(bytes: [u8]) -> Bool {
  bytes.size >= 9
    and bytes[0] == 0x68
    and bytes[1] == bytes.size - 6
    and bytes[2] == bytes.size - 6
    and bytes[3] == 0x68
    and bytes[bytes.size - 2] == bytes[4..bytes.size - 2].sum() % 256
    and bytes[bytes.size - 1] == 0x16
}

pub fn parse(bytes: [u8]) -> LongFrame fails Damage {
  claim succeeds == is_intact(bytes)
  claim if succeeds { result.payload == bytes[7..bytes.size - 2] }

  if bytes.size > 0 and bytes[0] != 0x68 { fail :bad_start(0) }
  if bytes.size < 4 { fail :truncated(bytes.size) }
  if bytes[1] != bytes[2] { fail :lengths_differ }
  if bytes[3] != 0x68 { fail :bad_start(3) }
  if bytes[1] < 3 { fail :length_too_small }

  end = 4 + Int(bytes[1])
  if bytes.size < end + 2 { fail :truncated(bytes.size) }
  if bytes.size > end + 2 { fail :trailing_bytes(end + 2) }
  if bytes[end + 1] != 0x16 { fail :bad_stop(end + 1) }
  expected = checksum(bytes[4..end])
  if bytes[end] != expected { fail :bad_checksum(end, bytes[end], expected) }

  LongFrame {
    control: bytes[4],
    address: bytes[5],
    content_type: bytes[6],
    payload: bytes[payload_offset..end],
  }
}

fn checksum(bytes: [u8]) -> u8 {
  claim result == bytes.sum() % 256

  var sum = u8(0)
  for byte in bytes { sum +%= byte }
  sum
}

pub proof fn cut_frame_is_damaged(bytes: [u8], size: Size) {
  require is_intact(bytes), size < bytes.size

  claim not is_intact(bytes[..size])
}

pub proof fn changed_byte_is_damage(before: [u8], byte: u8, changed: u8, after: [u8]) {
  require is_intact(before + [byte] + after), changed != byte

  claim not is_intact(before + [changed] + after)
}
