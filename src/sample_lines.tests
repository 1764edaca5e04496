// Writes each kind of line that a capture can have, and says what should become of it.
import ./hex
import ./sample_records { saved }
import ./sample_values { first_day, last_day }
import ./samples { answer_from, framed, with_wrong_checksum }

// Meter 1 is billed from the first two. Each of the others would change that bill.
pub table Answer | id: Int | records: Str {
  start          | 1       | saved(first_day, 1000)
  end            | 1       | saved(last_day, 5000)
  reset          | 1       | saved("2026-06-30", 10)
  neighbor       | 2       | saved(last_day, 700)
  no_records     | 3       | ""
}

pub fn Answer.line(self) -> Text { answer_from(@id, @records) }

pub type Fate = used | skipped | refused

// The complaint of a refused line has these words in it.
pub table Kind      | fate: Fate | words: Str {
  answer            | :used      | ""
  commented_answer  | :used      | ""
  blank             | :skipped   | ""
  separators        | :skipped   | ""
  comment           | :skipped   | ""
  acknowledgement   | :skipped   | ""
  request           | :skipped   | ""
  command           | :skipped   | ""
  mistyped          | :refused   | "isn't a hexadecimal digit"
  one_digit         | :refused   | "has only one digit"
  lone_return       | :refused   | "has no line feed"
  return_in_comment | :refused   | "has no line feed"
  hidden_answer     | :refused   | "has no line feed"
  cut_short         | :refused   | "the frame is cut short"
  changed_byte      | :refused   | "offset"
  extra_byte        | :refused   | "there are more bytes"
  damaged_request   | :refused   | "expected the start byte"
  damaged_command   | :refused   | "the checksum is"
  not_an_answer     | :refused   | "isn't a meter's answer"
  unsupported       | :refused   | "CI 7"
  short_header      | :refused   | "the header is cut short"
  encrypted         | :refused   | "the records are encrypted"
  broken_record     | :refused   | "the record runs past the end"
}

// Most kinds are made from the answer. The choice picks a position or a value, where one is needed.
pub data Line { kind: Kind, answer: Answer, choice: u8 = 0 }

pub fn Line.written(self) -> Text {
  intact = @answer.line()
  bytes = hex.parse(intact)
  at = Int(@choice) % bytes.size
  digit = 3 * at + Int(@choice) % 2
  match @kind {
    :answer => intact
    :commented_answer => "{intact} # flat 1\r"
    :blank => ""
    :separators => " \t--"
    :comment => "# {intact}"
    :acknowledgement => "E5"
    :request => "10 5B FE 59 16"
    :command => framed("53 FE 50")
    :mistyped => "{intact[..digit]}O{intact[digit + 1..]}"
    :one_digit => "{intact[..digit]}{intact[digit + 1..]}"
    :lone_return => "{intact}\r{intact}"
    :return_in_comment => "{intact} # flat 1\r{intact}"
    :hidden_answer => "# flat 1\r{intact}"
    :cut_short => hex.spaced(bytes[..max(at, 1)])
    :changed_byte => hex.spaced(with_byte(bytes, at, ~bytes[at]))
    :extra_byte => "{intact} {hex.pair(@choice)}"
    :damaged_request => "10 5B FE 58 16"
    :damaged_command => with_wrong_checksum(framed("53 FE 50"))
    :not_an_answer => reframed(with_byte(bytes, 4, @choice % 8))
    :unsupported => reframed(with_byte(bytes, 6, [u8(0x70), 0x71, 0x73, 0x76][@choice % 4]))
    :short_header => framed(hex.spaced(bytes[4..7 + at % 12]))
    :encrypted => reframed(with_byte(bytes, 18, 1 + @choice % 15))
    :broken_record => answer_from(@answer.id, "{@answer.records}04 06 01")
  }
}

fn with_byte(bytes: [u8], at: Int, byte: u8) -> List<u8> { bytes[..at] + [byte] + bytes[at + 1..] }

// The frame with its checksum put right.
fn reframed(bytes: [u8]) -> Text { framed(hex.spaced(bytes[4..bytes.size - 2])) }
