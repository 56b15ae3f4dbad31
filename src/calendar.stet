// Days of the Gregorian calendar, which EDTF extends back through year 0 to negative years.
// `time.Date` stops at year 0, so it can't hold them all.
import time

pub type Year = Int where -9999 <= it <= 9999

// A count of days from 1970-01-01. The range leaves room for every four-digit year.
pub type DayNumber = Int where -5_000_000 <= it <= 5_000_000

pub data Day { year: Year, month: time.Month, day: time.Day }
  where day <= time.days_in_month(year, month)

Day is Shown {
  fn text(self) -> Text {
    sign = if @year < 0 { "-" } else { "" }
    "{sign}{@year.abs().zero_pad(4)}-{@month.zero_pad(2)}-{@day.zero_pad(2)}"
  }
}

// The calendar repeats exactly after this long.
const years_per_cycle = 400
const days_per_cycle = 146_097

pub fn Day.first_of(year: Year, month: time.Month) -> Day { Day { year, month, day: 1 } }

pub fn Day.last_of(year: Year, month: time.Month) -> Day {
  Day { year, month, day: time.days_in_month(year, month) }
}

pub fn Day.number(self) -> DayNumber {
  in_first_cycle = time.Date { year: @year.floor_mod(years_per_cycle), month: @month, day: @day }
  @year.floor_div(years_per_cycle) * days_per_cycle + in_first_cycle.day_number()
}

pub spec fn is_before(a: Day, b: Day) -> Bool {
  a.year < b.year
    or (a.year == b.year and (a.month < b.month or (a.month == b.month and a.day < b.day)))
}

spec fn is_day_after(today: Day, next: Day) -> Bool {
  if today.day < time.days_in_month(today.year, today.month) {
    next.year == today.year and next.month == today.month and next.day == today.day + 1
  } else if today.month < 12 {
    next.year == today.year and next.month == today.month + 1 and next.day == 1
  } else {
    next.year == today.year + 1 and next.month == 1 and next.day == 1
  }
}

// Every claim about real days rests on these lengths, which the code takes from `time`.
pub proof fn months_have_their_gregorian_lengths(year: Year, month: time.Month) {
  spec is_leap = year % 4 == 0 and (year % 100 != 0 or year % 400 == 0)
  claim time.days_in_month(year, month) == match month {
    2 => if is_leap { 29 } else { 28 }
    4 | 6 | 9 | 11 => 30
    else => 31
  }
}

// So the difference of two numbers is a count of real days, which leeway relies on.
pub proof fn numbers_count_days(today: Day, next: Day) {
  require is_day_after(today, next)

  claim next.number() == today.number() + 1
}

pub proof fn numbers_follow_the_calendar(a: Day, b: Day) {
  claim is_before(a, b) == (a.number() < b.number())
}
