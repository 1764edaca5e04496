// What to print for one line of a capture.
import ./explain
import ./exports
import ./hex
import ./listing
import ./telegram
import ./unit_table { UnitTable }

pub type Format = table | csv | json | explain

// What comes before the first telegram.
pub fn heading(format: Format) -> Str {
  if format is :csv { exports.csv_heading } else { "" }
}

// The output is for standard output, and the problem says why the line was refused.
pub data Report { output: Text = "", problem: Text? = none, is_telegram: Bool = true }

// The source names the line, as in "capture.hex:3".
pub fn for_line(source: Str, line: [u8], format: Format, known: UnitTable) -> Report {
  bytes = hex.parse(line) catch problem { return Report { problem: "{problem}" } }
  if bytes.is_empty() { return Report { is_telegram: false } }
  if telegram.other_traffic(bytes) is some(traffic) {
    output = if format is :explain { "{source}: skipped {traffic}\n\n" } else { "" }
    return Report { output, is_telegram: false }
  }

  decoded = telegram.decode(bytes, known) catch refusal {
    output = if format is :explain { explain.render_refusal(source, bytes, refusal) } else { "" }
    return Report { output, problem: "offset {refusal.offset}: {refusal.reason}" }
  }

  output = match format {
    :table => listing.render(source, decoded)
    :csv => exports.as_csv(source, decoded)
    :json => exports.as_json(source, decoded)
    :explain => explain.render(source, decoded, known)
  }

  Report { output }
}
