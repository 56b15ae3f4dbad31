// When something happened: on one date, or at some time in an interval.
import ./date { Date }
import ./order { Leeway }
import ./problem { Problem }

// A single date is both ends. An end is none if it's open (..) or unknown (left empty), since
// neither sets a limit.
pub data Span { start: Date?, end: Date? }

// `text` is in its normal spelling. An interval that runs backward is impossible only if its doubt
// can't account for that, which depends on the leeway.
pub fn Span.read(text: Str, leeway: Leeway?) -> Span fails Problem {
  claim if succeeds and result.start is some(start) and result.end is some(end) {
    not text.has('/') or not order.definitely_precedes(end, start, leeway)
  }

  (before_slash, some(after_slash)) = text.cut('/') else {
    date = Date.read(text)
    return Span { start: date, end: date }
  }

  if after_slash.has('/') { fail Problem.malformed(:many_slashes) }
  span = Span { start: read_end(before_slash), end: read_end(after_slash) }
  match (span.start, span.end) {
    (none, none) => fail Problem.malformed(:no_ends)
    (some(start), some(end)) if order.definitely_precedes(end, start, leeway) =>
      fail Problem.impossible(:ends_before_start)
    else => span
  }
}

fn read_end(text: Str) -> Date? {
  if text is "" | ".." { none } else { Date.read(text) }
}

// Does it run backward as written, with no leeway to say whether its doubt accounts for that?
pub fn Span.needs_leeway(self, leeway: Leeway?) -> Bool {
  @start is some(start) and @end is some(end) and order.needs_leeway(end, start, leeway)
}
