// The days that one date stands for, such as the 3,652 of 185X. Marks and intervals aren't read
// here.
import time
import ./calendar { Day, Year, is_before }
import ./pair { TwoDigits }
import ./pattern { Pattern }
import ./problem { Problem }

// Not every day between the two need agree with the digits: 1850-XX-04 has only twelve that do.
pub data Period { first: Day, last: Day }

// Where an X may stand.
pub type XRule = level_1 | any_digit

type Digit = Int where 0 <= it <= 9
type FourDigits = Int where 0 <= it <= 9999

pub fn Period.read(text: [u8], x_rule: XRule) -> Period fails Problem {
  // In level 1's forms, the period has every day that agrees with the written digits, and no other.
  claim if succeeds and has_level_1_form(unsigned(text)) {
    every day: Day { agrees(text, day) == result.holds(day) }
  }

  claim if succeeds {
    has_supported_form(unsigned(text), x_rule) and agrees(text, result.first)
  }

  // No other period would do for this text.
  claim every period: Period {
    period.is_written_as(text, x_rule) == (succeeds and result == period)
  }

  // A real date is never refused.
  claim if fails and has_supported_form(unsigned(text), x_rule) {
    every day: Day { not agrees(text, day) }
  }

  claim (fails :impossible(_)) == is_impossible(text, x_rule)

  // Level 1 goes first, so that its dates, and the year -0000, have the same reasons by either
  // rule.
  read_level_1(text) catch problem {
    if x_rule is :level_1 or problem is not :malformed(:unrecognized) { fail problem }
    read_any_digit(text)
  }
}

fn read_any_digit(text: [u8]) -> Period fails Problem {
  pattern = Pattern.read(text) else fail Problem.malformed(:unrecognized)
  first = pattern.find_day(:first) else fail Problem.impossible(pattern.why_impossible())
  last = pattern.find_day(:last) else panic("if a day fits, then there's a last one")
  Period { first, last }
}

fn read_level_1(text: [u8]) -> Period fails Problem {
  is_negative = text.first() == '-'
  match if is_negative { text[1..] } else { text } {
    [a, b, 'X', 'X'] => years(is_negative, four_digits(a, b, '0', '0'), four_digits(a, b, '9', '9'))
    [a, b, c, 'X'] => years(is_negative, four_digits(a, b, c, '0'), four_digits(a, b, c, '9'))
    [a, b, c, d] | [a, b, c, d, '-', 'X', 'X'] | [a, b, c, d, '-', 'X', 'X', '-', 'X', 'X'] =>
      years(is_negative, four_digits(a, b, c, d), four_digits(a, b, c, d))
    [a, b, c, d, '-', e, f] | [a, b, c, d, '-', e, f, '-', 'X', 'X'] =>
      one_month(signed(is_negative, four_digits(a, b, c, d)), two_digits(e, f))
    [a, b, c, d, '-', e, f, '-', g, h] =>
      one_day(signed(is_negative, four_digits(a, b, c, d)), two_digits(e, f), two_digits(g, h))
    else => fail Problem.malformed(:unrecognized)
  }
}

// Behind a minus sign the highest digits are the earliest year, and the latest is -0001 at most.
fn years(is_negative: Bool, low: FourDigits, high: FourDigits) -> Period {
  first = signed(is_negative, if is_negative { high } else { low })
  last = if is_negative { -max(low, 1) } else { high }
  Period { first: Day.first_of(first, 1), last: Day.last_of(last, 12) }
}

fn one_month(year: Year, month: TwoDigits) -> Period {
  real_month = month_of_year(month)
  Period { first: Day.first_of(year, real_month), last: Day.last_of(year, real_month) }
}

fn one_day(year: Year, month: TwoDigits, day: TwoDigits) -> Period {
  real_month = month_of_year(month)
  if day == 0 { fail Problem.impossible(:day_zero) }
  if day > time.days_in_month(year, real_month) {
    if day == 29 and year % 100 == 0 { fail Problem.impossible(:julian_leap_day(year)) }
    fail Problem.impossible(:past_month_end(year, real_month))
  }

  real_day = Day { year, month: real_month, day }
  Period { first: real_day, last: real_day }
}

fn month_of_year(month: TwoDigits) -> time.Month {
  time.Month.of(month) else fail Problem.impossible(:no_such_month(month))
}

fn signed(is_negative: Bool, digits: FourDigits) -> Year {
  if is_negative and digits == 0 { fail Problem.malformed(:negative_zero) }
  if is_negative { -digits } else { digits }
}

fn four_digits(a: u8, b: u8, c: u8, d: u8) -> FourDigits {
  two_digits(a, b) * 100 + two_digits(c, d)
}

fn two_digits(tens: u8, ones: u8) -> TwoDigits { digit(tens) * 10 + digit(ones) }

fn digit(byte: u8) -> Digit {
  if not byte.is_digit() { fail Problem.malformed(:unrecognized) }
  Int(byte - '0')
}

pub spec fn Period.holds(self, day: Day) -> Bool {
  not is_before(day, @first) and not is_before(@last, day)
}

// The text has a form that's supported, and the period runs from the first day that agrees with
// its digits to the last.
pub spec fn Period.is_written_as(self, text: [u8], x_rule: XRule) -> Bool {
  opaque
  has_supported_form(unsigned(text), x_rule)
    and agrees(text, @first)
    and agrees(text, @last)
    and every day: Day {
      if agrees(text, day) { @holds(day) }
    }
}

// It's well written, and no day of the calendar agrees with it.
pub spec fn is_impossible(text: [u8], x_rule: XRule) -> Bool {
  has_supported_form(unsigned(text), x_rule)
    and not has_negative_zero(text)
    and every day: Day { not agrees(text, day) }
}

spec fn has_negative_zero(text: [u8]) -> Bool {
  text.size >= 5 and has_form(text[..5], "-0000".bytes)
}

// Write the day out in full. Does it have the text's sign, and each digit that the text gives?
pub spec fn agrees(text: [u8], day: Day) -> Bool {
  date = unsigned(text)
  year = if day.year < 0 { -day.year } else { day.year }
  (date.size < text.size) == (day.year < 0)
    and allows(date, 0, year / 1000)
    and allows(date, 1, year / 100 % 10)
    and allows(date, 2, year / 10 % 10)
    and allows(date, 3, year % 10)
    and allows(date, 5, day.month / 10)
    and allows(date, 6, day.month % 10)
    and allows(date, 8, day.day / 10)
    and allows(date, 9, day.day % 10)
}

// The two days would be written alike, if they were cut off where the text is.
pub spec fn is_same_as_far_as_written(text: [u8], a: Day, b: Day) -> Bool {
  match unsigned(text).size {
    4 => a.year == b.year
    7 => a.year == b.year and a.month == b.month
    else => a == b
  }
}

spec fn allows(date: [u8], at: Size, value: Int) -> Bool {
  at >= date.size or date[at] == 'X' or Int(date[at]) == Int('0') + value
}

pub spec fn unsigned(text: [u8]) -> [u8] {
  if text.size > 0 and text[0] == '-' { text[1..] } else { text }
}

pub spec fn has_supported_form(date: [u8], x_rule: XRule) -> Bool {
  match x_rule {
    :level_1 => has_level_1_form(date)
    :any_digit => has_any_digit_form(date)
  }
}

pub spec fn has_any_digit_form(date: [u8]) -> Bool {
  ["####", "####-##", "####-##-##"].any(form => has_form(date, form.bytes))
}

pub spec fn has_level_1_form(date: [u8]) -> Bool {
  ["9999", "999X", "99XX", "9999-99", "9999-XX", "9999-99-99", "9999-99-XX", "9999-XX-XX"].any(
    form => has_form(date, form.bytes)
  )
}

// In a form, 9 stands for any digit, and # for any digit or X.
pub spec fn has_form(date: [u8], form: [u8]) -> Bool {
  date.size == form.size and every i in 0..form.size {
    match form[i] {
      '9' => '0' <= date[i] <= '9'
      '#' => '0' <= date[i] <= '9' or date[i] == 'X'
      else => date[i] == form[i]
    }
  }
}

pub proof fn level_1_has_several_readings(text: [u8], period: Period) {
  require period.is_written_as(text, :level_1), text.has('X')

  claim not is_same_as_far_as_written(text, period.last, period.first)

  // Each of these forms ends in an X, which could be a 1 or a 2.
  (year, month) = (period.first.year, period.first.month)
  size = unsigned(text).size
  prove unsigned(text)[size - 1] == 'X'
  if size == 4 {
    decade = year / 10 * 10
    sign = if year < 0 { -1 } else { 1 }
    prove agrees(text, Day { year: decade + sign, month: 1, day: 1 })
    prove agrees(text, Day { year: decade + 2 * sign, month: 1, day: 1 })
  } else if size == 7 {
    prove agrees(text, Day { year, month: 1, day: 1 })
    prove agrees(text, Day { year, month: 2, day: 1 })
  } else {
    prove agrees(text, Day { year, month, day: 1 })
    prove agrees(text, Day { year, month, day: 2 })
  }
}
