// Finds where each record of a telegram begins and ends, without asking what it means. A record is:
//
//   DIF  DIFE…  VIF  VIFE…  [unit in plain text]  [length of the data]  data
//
// Nothing marks a record's end, so after one that can't be measured, no others can be found.
import ./dif { max_extensions }
import ./hex

const idle_filler = 0x2f

pub type Encoding = no_data | integer | real | bcd | positive_bcd | negative_bcd | text

pub data Record {
  dif: u8,
  difes: [u8],
  vif: u8,
  vifes: [u8],
  unit_text: [u8],    // Its length byte and its characters. Empty unless the VIF is 7C or FC.
  data_length: [u8],  // One byte if the data's length is variable, and otherwise empty.
  encoding: Encoding,
  data: [u8],
}
  where difes.size <= max_extensions,
    vifes.size <= max_extensions,
    vif < 0x80 or not vifes.is_empty(),
    (vif % 128 == 0x7c) == (unit_text.size > 0),
    encoding is not :real or data.size == 4

pub type Content =
  | record(Record)
  | filler
  | manufacturer_data(more_follows: Bool)  // All the rest of the telegram.

pub data Item { raw: [u8], content: Content }

pub type Flaw =
  | cut_short
  | too_many_extensions
  | reserved_dif(u8)
  | reserved_length(u8)
  | unreadable_unit

Flaw is Shown {
  fn text(self) -> Text {
    match self {
      :cut_short => "the record runs past the end of the frame"
      :too_many_extensions => "the record has a chain of more than {max_extensions} extension bytes"
      :reserved_dif(dif) => "the record has no known length, since its DIF is {hex.pair(dif)}"
      :reserved_length(code) => "the record has the reserved length code {hex.pair(code)}"
      :unreadable_unit => "the record's plain-text unit doesn't follow its extension bytes"
    }
  }
}

// The offset is that of the record's first byte, among the bytes that were split.
pub data Malformed { offset: Size, flaw: Flaw }

pub fn split(bytes: [u8]) -> List<Item> fails Malformed {
  // Each byte is in exactly one item, in order.
  claim if succeeds { is_split_of(result, bytes) }

  // If there's a way to cut the bytes into whole records, it's the only one, and it's found.
  claim every sent: List<Item> {
    if is_split_of(sent, bytes) { succeeds and result == sent }
  }

  // A record with its unit before its VIFEs would be cut in the wrong place, and so would all those
  // after it. It's never among the items, so its telegram is refused.
  claim if succeeds {
    every n in 0..result.size { not has_unit_first(bytes[joined(result[..n]).size..]) }
  }

  var items = List<Item>(), offset = 0
  while offset < bytes.size {
    invariant offset <= bytes.size and joined(items) == bytes[..offset]
    invariant every n, item in items {
      is_well_cut(item)
        and (item.content is not :manufacturer_data(_)
          or (n == items.size - 1 and offset == bytes.size))
    }

    invariant every n in 0..items.size { not has_unit_first(bytes[joined(items[..n]).size..]) }

    // Any right split begins with the items found so far, so its next item is what we find next.
    invariant every sent: List<Item> {
      if is_split_of(sent, bytes) { items.is_prefix_of(sent) }
    }

    prove every sent: List<Item> {
      if is_split_of(sent, bytes) {
        items.size < sent.size and is_first_of(sent[items.size], bytes[offset..])
      }
    } by {
      next_item(sent, bytes, items)
    }

    item = first_item(bytes[offset..]) catch flaw { fail Malformed { offset, flaw } }
    offset += item.raw.size
    items.push(item)
  }

  items
}

fn first_item(bytes: [u8]) -> Item fails Flaw {
  require not bytes.is_empty()

  claim if succeeds { result.raw.size > 0 and is_first_of(result, bytes) }
  claim every sent: Item {
    if is_first_of(sent, bytes) { succeeds and result == sent }
  }

  claim if has_unit_first(bytes) { fails }

  dif = bytes[0]
  if dif == idle_filler { return Item { raw: bytes[..1], content: :filler } }
  if dif is 0x0f | 0x1f {
    return Item { raw: bytes, content: :manufacturer_data(dif == 0x1f) }
  }

  if dif & 0x0f == 0x0f { fail :reserved_dif(dif) }

  vif_at = chain_end(bytes, 0)
  unit_at = chain_end(bytes, vif_at)
  length_at = unit_text_end(bytes, unit_at, bytes[vif_at])
  is_variable = dif & 0x0f == 0x0d
  data_at = if is_variable { length_at + 1 } else { length_at }
  if data_at > bytes.size { fail :cut_short }
  (encoding, size) = if is_variable {
    variable_layout(bytes[length_at]) else fail :reserved_length(bytes[length_at])
  } else {
    fixed_layout(dif & 0x0f) else panic("only the codes D and F have no fixed layout")
  }

  end = data_at + size
  if end > bytes.size { fail :cut_short }
  record = Record {
    dif,
    difes: bytes[1..vif_at],
    vif: bytes[vif_at],
    vifes: bytes[vif_at + 1..unit_at],
    unit_text: bytes[unit_at..length_at],
    data_length: bytes[length_at..data_at],
    encoding,
    data: bytes[data_at..end],
  }

  Item { raw: bytes[..end], content: :record(record) }
}

// Returns the offset just after the byte at `start` and its extensions.
fn chain_end(bytes: [u8], start: Size) -> Size fails Flaw {
  claim if succeeds { start < result <= bytes.size and result <= start + 11 }
  claim if succeeds { is_chain(bytes[start], bytes[start + 1..result]) }
  claim every end in start + 1..=min(start + 11, bytes.size) {
    if is_chain(bytes[start], bytes[start + 1..end]) { succeeds and result == end }
  }

  for at in start..start + 1 + max_extensions {
    byte = bytes.get(at) else fail :cut_short
    if byte < 0x80 { return at + 1 }
  }

  fail :too_many_extensions
}

// Returns the offset just after the plain-text unit, which is `start` if the VIF has none.
fn unit_text_end(bytes: [u8], start: Size, vif: u8) -> Size fails Flaw {
  if vif & 0x7f != 0x7c { return start }
  size = bytes.get(start) else fail :cut_short

  // Some meters send the text before the VIFEs. Its length then passes for a VIFE, and its last
  // character stands here. Taking that for the length would cut every later record wrongly.
  has_vifes = vif == 0xfc
  if has_vifes and is_unit_character(size) { fail :unreadable_unit }
  text = bytes.slice(start + 1, start + 1 + size) else fail :cut_short
  if has_vifes and not text.all(byte => is_unit_character(byte)) { fail :unreadable_unit }
  start + 1 + size
}

// A NUL is padding.
fn is_unit_character(byte: u8) -> Bool { byte == 0 or byte >= ' ' }

// The encoding and size in bytes for the low four bits of a DIF.
table fixed_layout(code: u8) -> (Encoding, Size)? {
  0 or 8 => (:no_data, 0)
  1..=4  => (:integer, Int(code))
  5      => (:real, 4)
  6      => (:integer, 6)
  7      => (:integer, 8)
  9..=12 => (:bcd, Int(code) - 8)
  14     => (:bcd, 6)
  else   => none
}

// The same for the length code (LVAR) that comes before data of variable length.
table variable_layout(code: u8) -> (Encoding, Size)? {
  0x00..=0xbf => (:text, Int(code))
  0xc0..=0xcf => (:positive_bcd, Int(code) - 0xc0)
  0xd0..=0xdf => (:negative_bcd, Int(code) - 0xd0)
  0xe0..=0xef => (:integer, Int(code) - 0xe0)
  0xf0..=0xf4 => (:integer, 4 * (Int(code) - 0xec))
  0xf5        => (:integer, 48)
  0xf6        => (:integer, 64)
  else        => none
}

// Whether the items are whole, and are just these bytes. Manufacturer-specific data can only be
// last.
pub spec fn is_split_of(items: [Item], bytes: [u8]) -> Bool {
  joined(items) == bytes and every n, item in items {
    is_well_cut(item) and (item.content is not :manufacturer_data(_) or n == items.size - 1)
  }
}

spec fn is_first_of(item: Item, bytes: [u8]) -> Bool {
  is_well_cut(item)
    and bytes.starts_with(item.raw)
    and (item.content is not :manufacturer_data(_) or item.raw == bytes)
}

spec fn joined(items: [Item]) -> [u8] {
  last = items.last() else return []
  joined(items[..items.size - 1]) + last.raw
}

// Every byte of a chain but the last has its top bit set.
spec fn is_chain(first: u8, extensions: [u8]) -> Bool {
  (first >= 0x80) == (extensions.size > 0)
    and every n in 0..extensions.size { (extensions[n] >= 0x80) == (n < extensions.size - 1) }
}

// A record's parts are its bytes, in order, and each of them is whole.
spec fn is_well_cut(item: Item) -> Bool {
  match item.content {
    :filler => item.raw == [0x2f]
    :manufacturer_data(more_follows) => item.raw.first() == if more_follows { 0x1f } else { 0x0f }
    :record(record) => is_chain(record.dif, record.difes)
      and is_chain(record.vif, record.vifes)
      and has_whole_unit(record)
      and has_whole_data(record)
      and item.raw
        == [record.dif]
          + record.difes
          + [record.vif]
          + record.vifes
          + record.unit_text
          + record.data_length
          + record.data
  }
}

// A plain-text unit is as long as its first byte says. After VIFEs, it has 1 to 31 characters, and
// no control character but NUL.
spec fn has_whole_unit(record: Record) -> Bool {
  size = record.unit_text.first() else return true
  text = record.unit_text[1..]
  text.size == size
    and (record.vifes.is_empty() or (0 < size < 32 and every byte in text { byte is not 1..=31 }))
}

// Whether the bytes begin as some meters' records do, with the unit's length and text straight
// after the VIF. The text has up to 127 characters, and may be padded with NULs.
spec fn has_unit_first(bytes: [u8]) -> Bool {
  last_dif_at = bytes.find_where(byte => byte < 0x80) else return false
  rest = bytes[last_dif_at + 1..]
  bytes[0] % 16 != 15
    and rest.size > 2
    and rest[0] == 0xfc
    and 1 <= rest[1] <= min(127, rest.size - 2)
    and every byte in rest[2..2 + rest[1]] { byte == 0 or byte >= 0x20 }
}

// The data has the encoding and the size that the DIF gives, or else that its length byte gives.
spec fn has_whole_data(record: Record) -> Bool {
  (code, size) = (Int(record.dif % 16), record.data.size)
  if code == 13 {
    [length] = record.data_length else return false
    return match record.encoding {
      :text => size < 0xc0 and length == size
      :positive_bcd => size < 16 and length == 0xc0 + size
      :negative_bcd => size < 16 and length == 0xd0 + size
      :integer if size < 16 => length == 0xe0 + size
      :integer => length is 0xf0..=0xf6 and size == [16, 20, 24, 28, 32, 48, 64][length - 0xf0]
      :no_data | :real | :bcd => false
    }
  }

  record.data_length.is_empty() and match record.encoding {
    :no_data => code is 0 | 8 and size == 0
    :integer => (code, size) is (1, 1) | (2, 2) | (3, 3) | (4, 4) | (6, 6) | (7, 8)
    :real => code == 5 and size == 4
    :bcd => (code, size) is (9, 1) | (10, 2) | (11, 3) | (12, 4) | (14, 6)
    :positive_bcd | :negative_bcd | :text => false
  }
}

// After the first few items of a split, the bytes that are left begin with its next item.
proof fn next_item(items: [Item], bytes: [u8], done: [Item]) {
  spec offset = joined(done).size

  claim if is_split_of(items, bytes) and done.is_prefix_of(items) and done != items {
    offset < bytes.size and is_first_of(items[done.size], bytes[offset..])
  }
}
