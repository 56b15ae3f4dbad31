// Works out what a refused date was meant to be. This only chooses the reason that's reported, and
// never gets a date accepted.
import ./period { XRule }
import ./problem { Problem, Unsupported }

const digits = ascii_set("0123456789")
const digits_or_x = ascii_set("0123456789X")
const date_characters = ascii_set("0123456789X-")
const marks = ascii_set("?~%")

// The widths of a year, a month and a day.
const full_widths = [4, 2, 2]

// `text` is one date in its normal spelling, without its final mark, and `problem` is why it
// couldn't be read.
pub fn diagnose(text: Str, problem: Problem, x_rule: XRule) -> Problem {
  spec left_out = left_out_kind(text.bytes, x_rule)
  claim if left_out is :season { result == :unsupported(:season) }
  claim if left_out is some(kind) and problem is :malformed(:unrecognized) {
    result == :unsupported(kind)
  }

  // Only a season is excused from being impossible, and nothing becomes impossible here.
  claim if left_out is none
      and period.is_impossible(text.bytes, x_rule)
      and problem is :impossible(_) {
    result == problem
  }

  claim if result is :impossible(_) { result == problem }

  date = text.trim_prefix("-")
  fields = date.split('-').list()
  if is_season(fields, x_rule) { return :unsupported(:season) }
  if problem is not :malformed(:unrecognized) { return problem }

  if has_long_year(text) { return :unsupported(:long_year) }
  if has_time_of_day(date) { return :unsupported(:time_of_day) }

  // A date with all its digits is always recognized, even if it's impossible. So one whose fields
  // are full gets this far only if it has an X where level 1 allows none, without --any-digit.
  if has_full_fields(fields) { return :unsupported(:inner_x) }
  if has_full_fields(fields.map(field => field.trim_chars(marks))) {
    return :unsupported(:inner_mark)
  }

  if is_set(text) { return :unsupported(:set) }
  if has_significant_digits(date) { return :unsupported(:significant_digits) }
  if has_short_fields(fields) { return :malformed(:too_few_digits) }
  if not text.is_ascii() { return :malformed(:not_ascii) }

  problem
}

// Level 1 has the seasons 21 to 24. Level 2 goes on to 41, with hemispheres, quarters and halves.
fn is_season(fields: [Str], x_rule: XRule) -> Bool {
  [_, month] = fields else return false
  is_blotted = x_rule is :any_digit and month is "2X" | "3X" | "4X"
  has_full_fields(fields) and (is_blotted or month.parse_digits(10) is some(21..=41))
}

// EDTF writes Y170000002, and ISO 8601 writes +12345.
fn has_long_year(text: Str) -> Bool {
  if text.strip_prefix("Y") is some(year) { return year.trim_prefix("-").skip(0, digits) > 0 }
  text.trim_prefix("-").trim_prefix("+").skip(0, digits_or_x) > 4
}

// EDTF writes 1850-03-04T10:30:00, and a spreadsheet puts a space for the T.
fn has_time_of_day(date: Str) -> Bool {
  rest = date.trim_start_chars(date_characters)
  if rest.size == date.size { return false }
  (rest.starts_with("T") and rest.skip(1, digits) > 1)
    or (rest.starts_with(" ") and has_colon_between_digits(rest))
}

fn has_colon_between_digits(text: Str) -> Bool {
  for at in 0..text.size {
    if text.bytes[at..] is ['0'..='9', ':', '0'..='9', ..] { return true }
  }

  false
}

// As in [185X..1861]. Brackets also hold a transcriber's words, as in [illegible] or [c. 1850].
fn is_set(text: Str) -> Bool {
  text.first_bytes(1) is "[" | "\{"
    and text.bytes.any(c => c.is_digit())
    and not text.bytes.any(c => c.is_letter() and c != 'X')
}

// As in 1950S2.
fn has_significant_digits(date: Str) -> Bool {
  (year, some(count)) = date.cut('S') else return false
  year.size == 4 and is_number(year) and is_number(count)
}

fn has_full_fields(fields: [Str]) -> Bool {
  widths = fields.map(field => field.size)
  fields.all(is_number) and widths == full_widths.first_items(fields.size)
}

fn has_short_fields(fields: [Str]) -> Bool {
  if fields.size > full_widths.size { return false }
  for at, field in fields {
    if not is_number(field) or field.size > full_widths[at] { return false }
  }

  true
}

fn is_number(field: Str) -> Bool {
  not field.is_empty() and field.skip(0, digits_or_x) == field.size
}

// Which of the three things that the spec leaves out is this, if any? `text` has no mark.
pub spec fn left_out_kind(text: [u8], x_rule: XRule) -> Unsupported? {
  date = period.unsigned(text)
  if period.has_form(date, "####-99".bytes) and 21 <= month_number(date) <= 41 { return :season }
  if x_rule is :any_digit and period.has_form(date, "####-9X".bytes) and '2' <= date[5] <= '4' {
    return :season
  }

  if starts_like(date, "9999-99-99T9".bytes) { return :time_of_day }
  if starts_like(date, "99999".bytes) or starts_like(text, "+99999".bytes) { return :long_year }
  if starts_like(text, "Y9".bytes) or starts_like(text, "Y-9".bytes) { return :long_year }
  none
}

spec fn month_number(date: [u8]) -> Int {
  if date.size < 7 { 0 } else { (Int(date[5]) - Int('0')) * 10 + Int(date[6]) - Int('0') }
}

spec fn starts_like(text: [u8], form: [u8]) -> Bool {
  text.size >= form.size and period.has_form(text[..form.size], form)
}
