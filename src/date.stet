// One EDTF date with its mark of doubt, read from its normal spelling.
import ./calendar { Day }
import ./diagnosis
import ./period { Period, XRule }
import ./problem { Problem }

// A date is doubtful if it's marked as uncertain, approximate or both.
pub data Date { period: Period, is_doubtful: Bool }

pub fn Date.read(text: Str, x_rule: XRule) -> Date fails Problem {
  // It's read as the date that was written, and refused only if there's none.
  claim every date: Date {
    date.is_written_as(text.bytes, x_rule) == (succeeds and result == date)
  }

  claim if fails problem { is_reason_for(problem, text.bytes, x_rule) }

  // No mark is overlooked, wherever it stands.
  claim if succeeds {
    result.is_doubtful == (text.has('?') or text.has('~') or text.has('%'))
  }

  is_doubtful = text.bytes.last() is some('?' | '~' | '%')
  unmarked = if is_doubtful { text[..text.size - 1] } else { text }
  period = Period.read(unmarked, x_rule) catch problem {
    fail diagnosis.diagnose(unmarked, problem, x_rule)
  }

  Date { period, is_doubtful }
}

// If the date has Xs that can be filled in just one way, this is that way, with its mark. `text` is
// what the date was read from.
pub fn Date.single_reading(self, text: Str) -> Text? {
  spec unmarked = without_mark(text.bytes)

  // There's a reading just when there's an X, and all the days that agree fill it in the same way.
  claim if @is_written_as(text.bytes, :any_digit) {
    (result is not none)
      == (text.has('X') and every day: Day {
        if period.agrees(unmarked, day) {
          period.is_same_as_far_as_written(unmarked, day, @period.first)
        }
      })
  }

  // So the option adds no note to a date that level 1 allows.
  claim if @is_written_as(text.bytes, :level_1) { result is none }

  proof if @is_written_as(text.bytes, :level_1) and text.has('X') {
    period.level_1_has_several_readings(unmarked, @period)
  }

  (first, last) = (@period.first, @period.last)

  // Without its mark and its minus sign, a byte each, the text's size says which fields it has.
  unmarked_size = text.size - Int(@is_doubtful)
  unsigned_size = unmarked_size - Int(first.year < 0)
  has_month = unsigned_size >= "YYYY-MM".size
  has_day = unsigned_size >= "YYYY-MM-DD".size

  // Two readings would put the first and last days apart, in a field that was written.
  is_single = first.year == last.year
    and (not has_month or first.month == last.month)
    and (not has_day or first.day == last.day)
  if not is_single or not text.has('X') { return none }

  // A day prints in full, with the same sign as the text, so cut it to the fields that were
  // written.
  filled_in = "{first}"[..unmarked_size]
  mark = text[unmarked_size..]
  filled_in + mark
}

// The text is the date's period, followed by one mark if the date is doubtful.
pub spec fn Date.is_written_as(self, text: [u8], x_rule: XRule) -> Bool {
  @is_doubtful == is_marked(text) and @period.is_written_as(without_mark(text), x_rule)
}

// What the spec leaves out is called unsupported, by its name. Of the rest, just the dates that
// aren't in the calendar are called impossible.
pub spec fn is_reason_for(problem: Problem, text: [u8], x_rule: XRule) -> Bool {
  opaque
  if diagnosis.left_out_kind(without_mark(text), x_rule) is some(kind) {
    problem == :unsupported(kind)
  } else {
    (problem is :impossible(_)) == period.is_impossible(without_mark(text), x_rule)
  }
}

// So it's refused, with the reason above, and never guessed at.
pub proof fn what_is_left_out_or_impossible_is_no_date(text: [u8], date: Date, x_rule: XRule) {
  require diagnosis.left_out_kind(without_mark(text), x_rule) is not none
    or period.is_impossible(without_mark(text), x_rule)

  claim not date.is_written_as(text, x_rule)
}

// A date that level 1 allows is read, or is impossible, just the same with X in any digit.
pub proof fn any_digit_leaves_level_1_alone(text: Str) {
  spec date = period.unsigned(without_mark(text.bytes))

  require period.has_level_1_form(date) or not period.has_any_digit_form(date)

  claim if Date.read(text, :level_1) returns found { Date.read(text, :any_digit) == found }
  claim if Date.read(text, :level_1) fails problem { Date.read(text, :any_digit) fails problem }
}

pub spec fn is_marked(text: [u8]) -> Bool {
  text.size > 0 and text[text.size - 1] is '?' | '~' | '%'
}

pub spec fn without_mark(text: [u8]) -> [u8] {
  if is_marked(text) { text[..text.size - 1] } else { text }
}
