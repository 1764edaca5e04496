// What to print for one line of a capture.
import ./hex
import ./listing
import ./telegram

// The output is for standard output, and the problem says why the line was refused.
pub data Report { output: Text = "", problem: Text? = none, is_telegram: Bool = true }

// The source names the line, as in "capture.hex:3".
pub fn for_line(source: Str, line: [u8]) -> Report {
  bytes = hex.parse(line) catch problem { return Report { problem: "{problem}" } }
  if bytes.is_empty() or telegram.other_traffic(bytes) is not none {
    return Report { is_telegram: false }
  }

  decoded = telegram.decode(bytes) catch refusal {
    return Report { problem: "offset {refusal.offset}: {refusal.reason}" }
  }

  Report { output: listing.render(source, decoded) }
}
