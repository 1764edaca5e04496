// What to print for one line of a capture.
import ./explain
import ./exports
import ./frame
import ./hex
import ./ledger { Ledger }
import ./listing
import ./telegram { Telegram }
import ./unit_table { UnitTable }

pub type Format = table | csv | json | explain

// What comes before the first telegram.
pub fn heading(format: Format) -> Str {
  if format is :csv { exports.csv_heading } else { "" }
}

// The output is for standard output, and the problem says why the line was refused.
pub data Report { output: Text = "", problem: Text? = none, is_telegram: Bool = true }

// The source names the line, as in "capture.hex:3".
pub fn for_line(source: Str, line: [u8], format: Format, known: UnitTable) -> Report {
  claim if hex.parse(line) fails _ { result.output.is_empty() and result.problem is not none }

  // A telegram that's refused prints no readings, in any format.
  claim if hex.parse(line) returns sent and telegram.decode(sent, known) fails _ {
    if format is :explain { explain.render never called } else { result.output.is_empty() }
  }

  // A damaged long frame is always reported.
  claim if hex.parse(line) returns sent and sent.first() == 0x68 and not frame.is_intact(sent) {
    result.problem is not none
  }

  claim if hex.parse(line) returns sent and telegram.decode(sent, known) returns whole {
    result.problem is none
      and result.is_telegram
      and result.output == match format {
        :table => listing.render(source, whole)
        :csv => exports.as_csv(source, whole)
        :json => exports.as_json(source, whole)
        :explain => explain.render(source, whole, known)
      }
  }

  read_line(source, line, known, is_explained: format is :explain, decoded => match format {
    :table => listing.render(source, decoded)
    :csv => exports.as_csv(source, decoded)
    :json => exports.as_json(source, decoded)
    :explain => explain.render(source, decoded, known)
  })
}

// Adds the line's telegram to the ledger, in place of showing its readings.
pub fn for_billing(source: Str, line: [u8], known: UnitTable, edit ledger: Ledger) -> Report {
  read_line(source, line, known, is_explained: false, decoded => {
    ledger.add(decoded)
    ""
  })
}

// If the line is a telegram that can be decoded, `handle` gives its output.
fn read_line(
  source: Str,
  line: [u8],
  known: UnitTable,
  is_explained: Bool,
  handle: fn(Telegram) -> Text,
) -> Report {
  bytes = hex.parse(line) catch problem { return Report { problem: "{problem}" } }
  if bytes.is_empty() { return Report { is_telegram: false } }
  if telegram.other_traffic(bytes) is some(traffic) {
    output = if is_explained { "{source}: skipped {traffic}\n\n" } else { "" }
    return Report { output, is_telegram: false }
  }

  decoded = telegram.decode(bytes, known) catch refusal {
    output = if is_explained { explain.render_refusal(source, bytes, refusal) } else { "" }
    return Report { output, problem: "offset {refusal.offset}: {refusal.reason}" }
  }

  Report { output: handle(decoded) }
}
