// A date whose Xs may stand anywhere, and the search for the first and last real days that fit it.
import time
import ./calendar { Day, Year, is_before }
import ./pair { End, Pair, TwoDigits }
import ./problem { Impossible }

// The year 185X has the century 18 and the ending 5X. A month or day that's left out is XX.
pub data Pattern { is_negative: Bool, century: Pair, ending: Pair, month: Pair, day: Pair }

const leap_year = 2000
const common_year = 2001

pub fn Pattern.read(text: [u8]) -> Pattern? {
  is_negative = text.first() == '-'
  match if is_negative { text[1..] } else { text } {
    [a, b, c, d] => Pattern.of(is_negative, [a, b, c, d, 'X', 'X', 'X', 'X'])
    [a, b, c, d, '-', e, f] => Pattern.of(is_negative, [a, b, c, d, e, f, 'X', 'X'])
    [a, b, c, d, '-', e, f, '-', g, h] => Pattern.of(is_negative, [a, b, c, d, e, f, g, h])
    else => none
  }
}

fn Pattern.of(is_negative: Bool, digits: [u8; 8]) -> Pattern? {
  Pattern {
    is_negative,
    century: try Pair.read(digits[0], digits[1]),
    ending: try Pair.read(digits[2], digits[3]),
    month: try Pair.read(digits[4], digits[5]),
    day: try Pair.read(digits[6], digits[7]),
  }
}

// The first or last real day that fits.
pub fn Pattern.find_day(self, end: End) -> Day? {
  claim if result is some(found) { @fits(found) }
  claim every day: Day {
    if @fits(day) { result is some(found) and reaches(end, found, day) }
  }

  // Years differ only in 29 February, so whatever fits in one common year fits in every year.
  needs_leap_day = @find_day_in(common_year, :first) is none
  @find_day_in(try @find_year(end, needs_leap_day), end)
}

// Why `find_day` found nothing.
pub fn Pattern.why_impossible(self) -> Impossible {
  if @month.find(:first, 12, month => month >= 1) is none { return :no_month_fits(@month) }
  if @find_day_in(leap_year, :first) is none { return :no_day_fits(@month, @day) }
  :no_leap_year_fits(@is_negative, @century, @ending)
}

// Only the month and the day have to fit.
fn Pattern.find_day_in(self, year: Year, end: End) -> Day? {
  claim if result is some(found) { found.year == year and @fits_month_and_day(found) }
  claim every month: time.Month, day: time.Day {
    if @month.fits(month) and @day.fits(day) and day <= time.days_in_month(year, month) {
      result is some(found)
        and end.reaches(found.month, month)
        and (found.month != month or end.reaches(found.day, day))
    }
  }

  lowest_day = try @day.find(:first, 31, day => day >= 1)
  month = try @month.find(end, 12, n => 1 <= n <= 12 and lowest_day <= time.days_in_month(year, n))
  length = time.days_in_month(year, month)
  Day { year, month, day: try @day.find(end, length, day => day >= 1) }
}

fn Pattern.find_year(self, end: End, must_leap: Bool) -> Year? {
  claim if result is some(found) { @allows_year(found, must_leap) }
  claim every year: Year {
    if @allows_year(year, must_leap) { result is some(found) and end.reaches(found, year) }
  }

  // This saves trying each of the thousand years of XXX1.
  if must_leap and @ending.find(:first, 99, ending => ending % 4 == 0) is none { return none }

  // Behind a minus sign, the highest digits are the earliest year.
  digits_end = if @is_negative { end.opposite() } else { end }
  prove every year: Year {
    if @allows_year(year, must_leap) {
      @allows_ending(year.abs() / 100, year.abs() % 100, must_leap)
        and @find_ending(year.abs() / 100, digits_end, must_leap) is some(ending)
        and digits_end.reaches(ending, year.abs() % 100)
    }
  }

  century =
    try @century.find(digits_end, 99, n => @find_ending(n, digits_end, must_leap) is not none)
  @year_of(century, try @find_ending(century, digits_end, must_leap))
}

fn Pattern.find_ending(self, century: TwoDigits, end: End, must_leap: Bool) -> TwoDigits? {
  claim if result is some(found) { @allows_ending(century, found, must_leap) }
  claim every ending: TwoDigits {
    if @allows_ending(century, ending, must_leap) {
      result is some(found) and end.reaches(found, ending)
    }
  }

  @ending.find(end, 99, ending => {
    year = @year_of(century, ending)
    (year < 0) == @is_negative and (not must_leap or time.days_in_month(year, 2) == 29)
  })
}

fn Pattern.year_of(self, century: TwoDigits, ending: TwoDigits) -> Year {
  digits = century * 100 + ending
  if @is_negative { -digits } else { digits }
}

pub spec fn Pattern.fits(self, day: Day) -> Bool {
  @fits_year(day.year) and @fits_month_and_day(day)
}

spec fn Pattern.fits_year(self, year: Year) -> Bool {
  digits = if year < 0 { -year } else { year }
  (year < 0) == @is_negative and @century.fits(digits / 100) and @ending.fits(digits % 100)
}

spec fn Pattern.fits_month_and_day(self, day: Day) -> Bool {
  @month.fits(day.month) and @day.fits(day.day)
}

spec fn Pattern.allows_year(self, year: Year, must_leap: Bool) -> Bool {
  @fits_year(year) and (not must_leap or time.days_in_month(year, 2) == 29)
}

spec fn Pattern.allows_ending(
  self,
  century: TwoDigits,
  ending: TwoDigits,
  must_leap: Bool,
) -> Bool {
  year = @year_of(century, ending)
  @ending.fits(ending)
    and (year < 0) == @is_negative
    and (not must_leap or time.days_in_month(year, 2) == 29)
}

spec fn reaches(end: End, found: Day, other: Day) -> Bool {
  if end is :first { not is_before(other, found) } else { not is_before(found, other) }
}
