// Decodes a whole telegram. It gives all of its records or none.
//
// The claims write out their offsets, so that they don't share a mistake with the code's constants:
//
//   0..4            68, the length twice, and 68
//   4               the control field
//   5               the address
//   6               the content type (CI)
//   7..19           the header, whose last byte, 18, has the security mode in its low five bits
//   19..size - 2    the records
//   size - 2..size  the checksum and the stop byte
import ./frame
import ./header { Header }
import ./hex
import ./reading { Outcome }
import ./records { Item }
import ./unit_table { UnitTable }

const variable_data = 0x72
const records_offset = frame.payload_offset + header.size

pub data Entry { item: Item, outcome: Outcome }

pub data Telegram { bytes: [u8], address: u8, header: Header, entries: List<Entry> }

// The offset counts from the frame's first byte, which is 0.
pub data Refusal { offset: Size, reason: Text }

pub fn decode(bytes: [u8], known: UnitTable) -> Telegram fails Refusal {
  claim if succeeds { is_plain_answer(bytes) }

  // An answer whose records are all whole is never refused, whatever their codes and values.
  claim every sent: List<Item> {
    if is_plain_answer(bytes) and records.is_split_of(sent, bytes[19..bytes.size - 2]) { succeeds }
  }

  // The readings stand under the meter that sent them.
  claim if succeeds {
    result.bytes == bytes
      and result.address == bytes[5]
      and result.header == header.parse(bytes[7..19])
  }

  // There's an entry for every record, so one that can't be measured refuses them all.
  claim if succeeds {
    records.is_split_of(result.entries.map(entry => entry.item), bytes[19..bytes.size - 2])
  }

  // Each reading comes from the record that it stands beside.
  claim if succeeds {
    every entry in result.entries {
      if entry.item.content is :record(record) {
        entry.outcome == reading.decode(record, known)
      } else {
        entry.outcome is :undecoded(_)
      }
    }
  }

  link = frame.parse(bytes) catch damage {
    fail Refusal { offset: damage.offset(), reason: "{damage}" }
  }

  if not is_answer(link.control) {
    fail Refusal {
      offset: 4,
      reason: "control field {hex.pair(link.control)} isn't a meter's answer",
    }
  }

  if link.content_type != variable_data {
    fail Refusal { offset: 6, reason: unsupported_content(link.content_type) }
  }

  if link.payload.size < header.size {
    fail Refusal { offset: frame.payload_offset, reason: "the header is cut short" }
  }

  meter = header.parse(link.payload[..header.size])
  if meter.is_encrypted() {
    fail Refusal { offset: records_offset - 2, reason: "the records are encrypted" }
  }

  items = records.split(link.payload[header.size..]) catch malformed {
    fail Refusal { offset: records_offset + malformed.offset, reason: "{malformed.flaw}" }
  }

  entries = items.map(item => Entry { item, outcome: outcome_of(item, known) })
  Telegram { bytes, address: link.address, header: meter, entries }
}

// An intact frame from a meter, with variable data, a whole header and no security mode from 1
// to 15. With no records it has 21 bytes, which are the 19 before them and the two after.
pub spec fn is_plain_answer(bytes: [u8]) -> Bool {
  frame.is_intact(bytes)
    and bytes.size >= 21
    and bytes[4] is 0x08 | 0x18 | 0x28 | 0x38
    and bytes[6] == 0x72
    and bytes[18] % 32 is not 1..=15
}

// RSP_UD, with or without its two flow control bits.
fn is_answer(control: u8) -> Bool { control & 0xcf == 0x08 }

table unsupported_content(content_type: u8) -> Text {
  0x70         => "the meter reports an application error (CI 70)"
  0x71         => "the meter reports an alarm (CI 71)"
  0x73 or 0x77 => "the fixed data structure (CI {hex.pair(content_type)}) isn't supported"
  else         => "only variable data (CI 72) is supported, and this is CI {hex.pair(content_type)}"
}

fn outcome_of(item: Item, known: UnitTable) -> Outcome {
  match item.content {
    :record(record) => reading.decode(record, known)
    :filler => :undecoded("idle filler")
    :manufacturer_data(false) => :undecoded("manufacturer-specific data")
    :manufacturer_data(true) =>
      :undecoded("manufacturer-specific data (more records follow in the next telegram)")
  }
}

// Says what the bytes are, if they're an intact frame of the kind that a capture of the bus has
// between the meters' answers.
pub fn other_traffic(bytes: [u8]) -> Text? {
  // No damaged long frame is skipped in silence, and nor is a meter's answer.
  claim if result is not none and bytes[0] == 0x68 {
    frame.is_intact(bytes) and not is_plain_answer(bytes)
  }

  if bytes == [0xe5] { return "an acknowledgement" }
  if bytes is [0x10, control, address, checksum, 0x16] and control +% address == checksum {
    return "a request from the master"
  }

  link = frame.parse(bytes) catch _ { return none }
  if link.control is 0x43 | 0x53 | 0x73 { "a command from the master" } else { none }
}
