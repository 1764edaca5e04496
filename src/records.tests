import ./hex

// Returns the raw bytes of each item, or what's wrong.
fn cut(line: Str) -> Text {
  bytes = hex.parse(line)
  items = split(bytes) catch e { return "{e.offset}: {e.flaw}" }
  items.map(item => hex.spaced(item.raw)).join(" | ")
}

fn expect_cut(items: Str) { expect cut(items.replace("|", "")) == items }

test "records end where their chains and encodings say" {
  expect_cut("")
  expect_cut("03 13 15 31 00 | DA 02 3B 13 01 | 8B 60 04 37 18 02")
  expect_cut("01 FD 97 00 2F | 2F | 2F | 00 06 | 1F 01 13 05")
  expect_cut("0C FC A2 73 04 6C 61 67 69 26 08 42 75 | 01 7C 01 43 07 | 0F")
}

test "each fixed encoding has its size" {
  for code, size in [0, 1, 2, 3, 4, 4, 6, 8, 0, 1, 2, 3, 4, -1, 6] {
    if size >= 0 {
      expect_cut("{hex.pair(u8(code))} 13{" 00".repeat(size)} | 2F")
    }
  }
}

test "each variable length has its size" {
  (code, size) = each(
    ("00", 0),
    ("BF", 191),
    ("C9", 9),
    ("D2", 2),
    ("EF", 15),
    ("F0", 16),
    ("F4", 32),
    ("F5", 48),
    ("F6", 64),
  )

  expect_cut("0D 13 {code}{" 00".repeat(size)} | 2F")
}

test "a chain has up to ten extensions" {
  nine = "80 ".repeat(9)
  expect_cut("81 {nine}00 93 {nine}00 07")
  expect cut(each("81 {nine}80 00 13 07", "01 93 {nine}80 00 07"))
    == "0: the record has a chain of more than 10 extension bytes"
}

test "a record that's cut short anywhere is refused" {
  bytes = hex.parse("2F 8D 81 01 FC 74 02 68 57 C2 34 12")
  expect split(bytes).size == 2
  expect split(bytes[..each(2..bytes.size)]) fails Malformed { offset: 1, flaw: :cut_short }
}

test "a record that can't be measured is refused" {
  expect cut("01 13 05 3F 13 05") == "3: the record has no known length, since its DIF is 3F"
  expect cut("7F") == "0: the record has no known length, since its DIF is 7F"
  expect cut("0D 13 F7 00") == "0: the record has the reserved length code F7"
}

test "a unit that's sent before its extensions doesn't swallow later records" {
  expect cut("02 FC 03 48 52 25 74 22 15 {"01 13 05 ".repeat(30)}")
    == "0: the record's plain-text unit doesn't follow its extension bytes"
}

test "a unit has 1 to 31 characters after a VIFE, and any number without one" {
  for size in u8(0)..=40 {
    unit = "{hex.pair(size)}{" 41".repeat(size)}"
    expect_cut("01 7C {unit} 05")
    if size is 1..=31 {
      expect_cut("01 FC 74 {unit} 05")
    } else {
      expect cut("01 FC 74 {unit} 05") == "0: {Flaw.unreadable_unit}"
    }
  }
}

test "a unit after a VIFE has no control character but NUL" {
  expect cut("01 FC 74 02 41 {hex.pair(u8(each(1..=31)))} 05") == "0: {Flaw.unreadable_unit}"
}
