// The readings to print for one line of a capture, in any of their four formats.
import ./capture { Verdict }
import ./explain
import ./frame
import ./hex
import ./readings_exports
import ./readings_table
import ./telegram
import ./unit_table { UnitTable }

pub type Format = table | csv | json | explain

// What comes before the first telegram.
pub fn heading(format: Format) -> Str {
  if format is :csv { readings_exports.csv_heading } else { "" }
}

// The output is for standard output.
pub data Report { output: Text, verdict: Verdict }

// The source names the line, as in "capture.hex:3".
pub fn for_line(source: Str, line: [u8], format: Format, known: UnitTable) -> Report {
  claim if hex.parse(line) fails _ { result.output.is_empty() and result.verdict is :refused(_) }

  // A telegram that's refused prints no readings, in any format.
  claim if hex.parse(line) returns sent and telegram.decode(sent, known) fails _ {
    if format is :explain { explain.render never called } else { result.output.is_empty() }
  }

  // A damaged long frame is always reported.
  claim if hex.parse(line) returns sent and sent.first() == 0x68 and not frame.is_intact(sent) {
    result.verdict is :refused(_)
  }

  claim if hex.parse(line) returns sent and telegram.decode(sent, known) returns whole {
    result.verdict is :decoded
      and result.output == match format {
        :table => readings_table.render(source, whole)
        :csv => readings_exports.as_csv(source, whole)
        :json => readings_exports.as_json(source, whole)
        :explain => explain.render(source, whole, known)
      }
  }

  bytes = hex.parse(line) catch problem {
    return Report { output: "", verdict: :refused("{problem}") }
  }

  content = capture.content_of(bytes, known)
  output: Text = match (content, format) {
    (:answer(decoded), :table) => readings_table.render(source, decoded)
    (:answer(decoded), :csv) => readings_exports.as_csv(source, decoded)
    (:answer(decoded), :json) => readings_exports.as_json(source, decoded)
    (:answer(decoded), :explain) => explain.render(source, decoded, known)
    (:other_traffic(traffic), :explain) => "{source}: skipped {traffic}\n\n"
    (:refused(refusal), :explain) => explain.render_refusal(source, bytes, refusal)
    (:blank | :other_traffic(_) | :refused(_), _) => ""
  }

  Report { output, verdict: content.verdict() }
}
