// The slow model's own calendar. It finds a date's possible days by writing out days and years, and
// trying each against the date's digits.

pub fn month_lengths(year: Int) -> [Int; 12] {
  is_leap = year % 4 == 0 and (year % 100 != 0 or year % 400 == 0)
  [31, if is_leap { 29 } else { 28 }, 31, 30, 31, 30, 31, 31, 30, 31, 30, 31]
}

pub fn spell_year(year: Int) -> Text { "{if year < 0 { "-" } else { "" }}{year.abs().zero_pad(4)}" }

pub fn days_of(year: Int) -> List<Text> {
  var days = List<Text>()
  for at, length in month_lengths(year) {
    month = "{spell_year(year)}-{(at + 1).zero_pad(2)}"
    for day in 1..=length { days.push("{month}-{day.zero_pad(2)}") }
  }

  days
}

// Tries every digit in place of each X in the year.
pub fn years_that_fit(pattern: Str) -> List<Int> {
  var numbers: List<Int> = [0]
  for byte in pattern.trim_prefix("-").first_bytes(4).bytes {
    var longer = List<Int>()
    for number in numbers {
      for digit in 0..=9 {
        if byte == 'X' or byte.to_digit(10) == digit { longer.push(number * 10 + digit) }
      }
    }

    numbers = longer
  }

  if pattern.starts_with("-") {
    numbers.filter(n => n > 0).map(n => -n).reversed()
  } else {
    numbers
  }
}

pub fn has_day(pattern: Str, year: Int) -> Bool { days_of(year).any(day => fits(pattern, day)) }

// The one way to fill in the Xs that gives a real date, if there are any and there's just one.
pub fn single_reading(pattern: Str) -> Text? {
  var readings = List<Text>()
  for year in years_that_fit(pattern) {
    for day in days_of(year) {
      if fits(pattern, day) { readings.push_unique(day.first_bytes(pattern.size)) }
      if readings.size > 1 { return none }
    }
  }

  if pattern.has('X') { readings.pop() } else { none }
}

// Compares the two as far as both go.
pub fn fits(pattern: Str, date: Str) -> Bool {
  for at in 0..min(pattern.size, date.size) {
    if pattern[at] != 'X' and pattern[at] != date[at] { return false }
  }

  true
}

// Why no real day fits a date that needs --any-digit.
pub fn why_no_day_fits(pattern: Str) -> Text {
  (year, month, day) =
    (pattern[..pattern.size - 6], pattern.last_bytes(5)[..2], pattern.last_bytes(2))
  if not has_day("XXXX-{month}", 2000) { return "no month fits {month}" }
  if not has_day("XXXX-{month}-{day}", 2000) {
    return "no month that fits {month} ever has a day {day}"
  }

  "29 February needs a Gregorian leap year, and none fits {year}"
}
