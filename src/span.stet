// When something happened: on one date, or at some time in an interval.
import ./date { Date }
import ./order { DayCount, Leeway, Verdict }
import ./period { XRule }
import ./problem { Problem }

// A single date is both ends. An end is none if it's open (..) or unknown (left empty), since
// neither sets a limit.
pub data Span { start: Date?, end: Date? }

pub type Part = whole | start | end

// Each end of an interval may have a problem of its own. One that they share is listed once.
pub data Refusal { problems: List<Problem> }

fn Refusal.of(problem: Problem) -> Refusal { Refusal { problems: [problem] } }

// `text` is in its normal spelling. An interval that runs backward is impossible only if its doubt
// can't account for that, which depends on the leeway.
pub fn Span.read(text: Str, leeway: Leeway?, x_rule: XRule) -> Span fails Refusal {
  // Each end is read from its own side of the slash, and a span that's in order is never refused.
  claim every span: Span {
    (span.is_written_as(text.bytes, x_rule) and not span.runs_backward(leeway))
      == (succeeds and result == span)
  }

  claim if fails refusal { are_reasons_for(refusal.problems, text.bytes, x_rule) }
  claim if succeeds and text.has('/') { result.ends_before_start(leeway) is not :definitely }

  (before_slash, some(after_slash)) = text.cut('/') else {
    date = Date.read(text, x_rule) catch problem { fail Refusal.of(problem) }
    return Span { start: date, end: date }
  }

  if after_slash.has('/') { fail Refusal.of(:malformed(:many_slashes)) }

  var problems = List<Problem>()
  span = Span {
    start: read_end(before_slash, x_rule) catch problem {
      problems.push(problem)
      none
    },
    end: read_end(after_slash, x_rule) catch problem {
      problems.push_unique(problem)
      none
    },
  }

  if not problems.is_empty() { fail Refusal { problems } }
  if span.start is none and span.end is none { fail Refusal.of(:malformed(:no_ends)) }
  if span.ends_before_start(leeway) is :definitely {
    fail Refusal.of(:impossible(:ends_before_start))
  }

  span
}

fn read_end(text: Str, x_rule: XRule) -> Date? {
  claim every end: Date? {
    is_end_written_as(end, text.bytes, x_rule) == (succeeds and result == end)
  }

  claim if fails problem { date.is_reason_for(problem, text.bytes, x_rule) }

  if text is "" | ".." { none } else { Date.read(text, x_rule) }
}

// Compares this span's end with the other's start. An open or unknown one proves nothing.
pub fn Span.precedes_by_more_than(self, other: Span, days: DayCount, leeway: Leeway?) -> Verdict {
  end = @end else return :not_definitely
  start = other.start else return :not_definitely
  order.precedes_by_more_than(end, start, days, leeway)
}

pub fn Span.precedes(self, other: Span, leeway: Leeway?) -> Verdict {
  claim (result is :definitely) == @is_before(other, leeway)

  @precedes_by_more_than(other, days: 0, leeway: leeway)
}

pub fn Span.ends_before_start(self, leeway: Leeway?) -> Verdict { @precedes(self, leeway) }

// The dates whose Xs can be filled in just one way, each with that way. `text` is what the span was
// read from.
pub fn Span.single_readings(self, text: Str) -> List<(Part, Text)> {
  var readings = List<(Part, Text)>()
  (before_slash, after_slash) = text.cut('/')
  if @start?.single_reading(before_slash) is some(reading) {
    readings.push((if after_slash is none { :whole } else { :start }, reading))
  }

  if after_slash is some(end) and @end?.single_reading(end) is some(reading) {
    readings.push((:end, reading))
  }

  readings
}

pub spec fn Span.is_written_as(self, text: [u8], x_rule: XRule) -> Bool {
  (before_slash, rest) = text.cut('/')
  if rest is some(after_slash) {
    is_end_written_as(@start, before_slash, x_rule)
      and is_end_written_as(@end, after_slash, x_rule)
      and (@start is not none or @end is not none)
  } else {
    @start is some(date) and date.is_written_as(text, x_rule) and @end == @start
  }
}

spec fn is_end_written_as(end: Date?, text: [u8], x_rule: XRule) -> Bool {
  if end is some(date) {
    date.is_written_as(text, x_rule)
  } else {
    text == [] or text == ['.', '.']
  }
}

// Why a text is refused. An interval has the problem of each of its bad ends, if it has any.
pub spec fn are_reasons_for(problems: [Problem], text: [u8], x_rule: XRule) -> Bool {
  (start, rest) = text.cut('/')
  if rest is some(end)
      and not end.has('/')
      and not is_end(start, x_rule)
      and not is_end(end, x_rule) {
    return match problems {
      [both] => date.is_reason_for(both, start, x_rule) and date.is_reason_for(both, end, x_rule)
      [first, second] => first != second
        and date.is_reason_for(first, start, x_rule)
        and date.is_reason_for(second, end, x_rule)
      else => false
    }
  }

  [problem] = problems else return false
  end = rest else return date.is_reason_for(problem, text, x_rule)
  if end.has('/') { return problem == :malformed(:many_slashes) }
  if not is_end(start, x_rule) { return date.is_reason_for(problem, start, x_rule) }
  if not is_end(end, x_rule) { return date.is_reason_for(problem, end, x_rule) }
  if is_end_written_as(none, start, x_rule) and is_end_written_as(none, end, x_rule) {
    return problem == :malformed(:no_ends)
  }

  problem == :impossible(:ends_before_start)
}

pub spec fn is_end(text: [u8], x_rule: XRule) -> Bool {
  any end: Date? { is_end_written_as(end, text, x_rule) }
}

// This span has a latest possible day, the other has an earliest, and the first is the earlier.
pub spec fn Span.is_before(self, other: Span, leeway: Leeway?) -> Bool {
  @end is some(end)
    and other.start is some(start)
    and order.has_limits(end, leeway)
    and order.has_limits(start, leeway)
    and order.latest(end, leeway) < order.earliest(start, leeway)
}

pub spec fn Span.runs_backward(self, leeway: Leeway?) -> Bool { @is_before(self, leeway) }
