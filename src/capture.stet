// What one line of a capture holds. The readings and the bills both start from this.
import ./telegram { Refusal, Telegram }
import ./unit_table { UnitTable }

pub type Content = blank | other_traffic(Text) | refused(Refusal) | answer(Telegram)

pub fn content_of(bytes: [u8], known: UnitTable) -> Content {
  if bytes.is_empty() { return :blank }
  if telegram.other_traffic(bytes) is some(traffic) { return :other_traffic(traffic) }
  decoded = telegram.decode(bytes, known) catch refusal { return :refused(refusal) }
  :answer(decoded)
}

// How a line counts toward the command's complaints and its exit code.
pub type Verdict = skipped | decoded | refused(reason: Text)

pub fn Content.verdict(self) -> Verdict {
  match self {
    :blank | :other_traffic(_) => :skipped
    :refused(refusal) => :refused("offset {refusal.offset}: {refusal.reason}")
    :answer(_) => :decoded
  }
}
