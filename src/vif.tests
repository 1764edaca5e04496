import ./reference

fn describe(line: Str) -> Text {
  bytes = hex.parse(line)
  parts = chain(bytes[0], bytes[1..])
  base = units.standard(parts.code) else return "{Unknown.unit_code(parts.code)}"
  meaning = modify(base, parts.modifiers) catch e { return "{e}" }
  tense = if meaning.is_future { "future " } else { "" }
  "{tense}{meaning.quantity} 1e{meaning.exponent} {meaning.unit}".trim()
}

test "every scale in a chain counts" {
  expect describe("06") == "energy 1e3 Wh"
  expect describe("86 70") == "energy 1e-3 Wh"
  expect describe("86 FD F7 80 74") == "energy 1e5 Wh"
  expect describe("FB 81 7D") == "energy 1e3 MWh"
}

test "the byte after FB or FD is a unit code, even if it looks like a scale" {
  expect describe("FB 74") == "cold/warm temperature limit 1e-3 degC"
  expect describe("FD 74") == "remaining battery life 1e0 d"
  expect describe("EF 74") == "unknown unit code EF 74"
}

test "other modifiers change the unit or the quantity" {
  expect describe("93 22") == "volume 1e-3 m3/h"
  expect describe("FD BA 23") == "dimensionless 1e0 1/d"
  expect describe("86 3C") == "energy (negative contributions only) 1e3 Wh"
  expect describe("90 29") == "volume (per pulse on input 1) 1e-6 m3"
  expect describe("EC 7E") == "future date 1e0"
}

test "one unknown byte anywhere makes the whole chain unknown" {
  expect describe("6F") == "unknown unit code 6F"
  expect describe(each("86 3D", "86 F4 3D", "86 BD 74")) == "unknown extension 3D"
  expect describe("86 78") == "unknown extension 78"
  expect describe("86 15") == "error or unknown extension 15"
  expect describe("86 FF 74") == "manufacturer-specific extension"
  expect describe("FF 07") == "manufacturer-specific unit"
}

test "a date or an identifier can't be scaled" {
  expect describe(each("EC 74", "F8 74")) == "extension 74 only applies to a number"
}

test "every extension has the reference's effect, or is unknown in both" {
  for number in u8(0)..0x80 {
    found = describe("86 {hex.pair(number)}")
    listed = reference.extensions.first_where(extension => extension.number == number) else {
      expect modify(Definition { quantity: "energy" }, [number]) fails :modifier_code(_)
      continue
    }

    expect found == match listed.effect {
      :nothing => "energy 1e3 Wh"
      :per => "energy 1e3 Wh/{listed.detail}"
      :qualifier => "energy ({listed.detail}) 1e3 Wh"
      :scale => "energy 1e{3 + (listed.detail.to_int() else panic("expected a power"))} Wh"
      :future => "future energy 1e3 Wh"
    }
  }
}
