// The options, dates and cells that the tests draw, and how the archivist would write each.
import ./model_calendar { days_of, month_lengths, spell_year }

// All of an entry's dates lie around the start of one year, so that they're often close or tied.
// 1860 begins a decade and has a leap day.
pub type Era = around_1860 | century(Century) | year(Year)
pub type Century = Int where -99 <= it <= 99
pub type Year = Int where -9998 <= it <= 9999
pub type Days = Int where 0 <= it <= 40

// The era of a register's dates, and the options that the command is given.
pub data Run { era: Era, leeway: Days?, any_digit: Bool, within: Days? }

// The same run, but with each marked date taken at its word.
pub fn Run.as_written(self) -> Run { Run { ..self, leeway: 0 } }

pub fn Run.arguments(self) -> Text {
  var options = List<Text>()
  if @any_digit { options.push("--any-digit") }
  if @leeway is some(days) { options.push("--leeway {days}") }
  if @within is some(days) { options.push("--within {days}") }
  options.join(" ")
}

pub fn Era.first_year(self) -> Int {
  match self {
    :around_1860 => 1860
    :century(century) => century * 100
    :year(year) => year
  }
}

// How many characters of a day are cut off, and what's written in their place.
pub table Form       | cut: Size | filler: Str {
  day                | 0         | ""
  month              | 3         | ""
  year               | 6         | ""
  some_day           | 2         | "XX"
  some_month         | 5         | "xx"
  some_month_and_day | 5         | "XX-XX"
  decade             | 7         | "X"
  century            | 8         | "xX"
}

pub table Mark | indent: Str | written: Str | normal: Str {
  sure         | ""          | ""           | ""
  padded       | ""          | " "          | ""
  indented     | " \t"       | "\r\n"       | ""
  uncertain    | ""          | "?"          | "?"
  approximate  | ""          | " ~"         | "~"
  both         | ""          | "~?"         | "%"
  percent      | " "         | "% ?"        | "%"
}

// Which characters of a date have a blot, counting back from its end. A blotted digit is an X.
pub type Spot = Int where 0 <= it <= 9
pub type Blots = clean | one(Spot) | two(Spot, Spot) | scattered([Bool; 10])

fn Blots.cover(self, spot: Int) -> Bool {
  match self {
    :clean => false
    :one(only) => spot == only
    :two(a, b) => spot == a or spot == b
    :scattered(has_blot) => has_blot[spot]
  }
}

// `offset` counts days from the era's 1 January. It has its blots only in a run with --any-digit.
pub type Offset = Int where -40 <= it <= 70
pub data Sample { offset: Offset, form: Form, mark: Mark, blots: Blots }
pub type When = on(Sample) | between(Sample, Sample) | from(Sample) | until(Sample)

// The days from the era's 1 January to the year's.
pub fn days_until(year: Int, run: Run) -> Int {
  var days = 0
  for passed in run.era.first_year()..year { days += month_lengths(passed).sum() }
  for passed in year..run.era.first_year() { days -= month_lengths(passed).sum() }
  days
}

pub fn Sample.digits(self, run: Run) -> Text {
  year = if @offset < 0 { run.era.first_year() - 1 } else { run.era.first_year() }
  full = days_of(year)[@offset - days_until(year, run)]
  clean = full[..full.size - @form.cut] + @form.filler
  var digits = ""
  for at, byte in clean.bytes {
    has_blot = run.any_digit and byte.is_digit() and @blots.cover(clean.size - 1 - at)
    digits.push_char(if has_blot { 'x' } else { Char(byte) })
  }

  digits
}

pub fn Sample.written(self, run: Run) -> Text { "{@mark.indent}{@digits(run)}{@mark.written}" }

pub fn When.text(self, spell: fn(Sample) -> Text) -> Text {
  match self {
    :on(date) => spell(date)
    :between(start, end) => "{spell(start)}/{spell(end)}"
    :from(start) => "{spell(start)}/.."
    :until(end) => "/{spell(end)}"
  }
}

fn When.written(self, run: Run) -> Text { @text(date => date.written(run)) }

// A date that has to be refused.
pub type Flaw =
  | day_zero(Month)
  | past_month_end(Month, Excess)
  | no_such_month(BadMonth, has_day: Bool)
  | season(Season)
  | time_of_day(Offset, Hour, Clock)
  | long_year(LongYear, YearPrefix)
  | short_day(Month)
  | split_day(Month)
  | blotted(BadBlot)

pub type Month = Int where 1 <= it <= 12
pub type Excess = Int where 1 <= it <= 3
pub type BadMonth = Int where 0 <= it <= 99 and (it == 0 or it > 12)
pub type Season = Int where 21 <= it <= 41
pub type Hour = Int where 0 <= it <= 23
pub type LongYear = Int where it >= 10_000

pub table Clock | before_hour: Str | after_hour: Str {
  local         | "T"              | ":20:30"
  utc           | "t"              | ":20:30z"
  west          | "T"              | ":20:30-04"
  east          | "T"              | ":20:30+04:30"
  hour_only     | "T"              | ""
  spreadsheet   | " "              | ":20"
}

pub table YearPrefix | written: Str {
  edtf               | "Y"
  edtf_negative      | "y-"
  bare               | ""
  negative           | "-"
  iso                | "+"
}

// Why each is refused with --any-digit. Without it, its X is misplaced.
pub table BadBlot | written: Str  | kind: Str     | reason: Str {
  month_13        | "185x-13"     | "impossible"  | "no month fits 13"
  fifties         | "1850-5X"     | "impossible"  | "no month fits 5X"
  twenties        | "1850-2X-04"  | "impossible"  | "no month fits 2X"
  february        | "1850-02-3X"  | "impossible"  | "no month that fits 02 ever has a day 3X"
  day_32          | "1850-XX-32"  | "impossible"  | "no month that fits XX ever has a day 32"
  leap_day        | "-18X1-02-29" | "impossible"  | "29 February needs a Gregorian leap year, and none fits -18X1"
  season          | "1850-4x"     | "unsupported" | "seasons aren't supported"
}

fn Flaw.written(self, run: Run) -> Text {
  year = run.era.first_year()
  yyyy = spell_year(year)
  match self {
    :day_zero(month) => "{yyyy}-{month.zero_pad(2)}-00"
    :past_month_end(month, excess) =>
      "{yyyy}-{month.zero_pad(2)}-{month_lengths(year)[month - 1] + excess}"
    :no_such_month(month, has_day) => {
      // Without a day, these numbers are seasons.
      day = if has_day or 21 <= month <= 41 { "-01" } else { "" }
      "{yyyy}-{month.zero_pad(2)}{day}"
    }
    :season(season) => "{yyyy}-{season}"
    :time_of_day(offset, hour, clock) => {
      day = Sample { offset, form: :day, mark: :sure, blots: :clean }.digits(run)
      "{day}{clock.before_hour}{hour.zero_pad(2)}{clock.after_hour}"
    }
    :long_year(long, prefix) => "{prefix.written}{long}"
    :short_day(month) => "{yyyy}-{month.zero_pad(2)}-1"
    :split_day(month) => "{yyyy}-{month.zero_pad(2)}-1 2"
    :blotted(date) => date.written
  }
}

// What's in one cell. A flawed date may be either end of an interval, or both.
pub type Cell = dated(When) | flawed(Flaw, Mark, Place) | blank(has_space: Bool)

pub type Place =
  | alone
  | start_of(end: Sample?)
  | end_of(start: Sample?)
  | start_of_flawed(end: Flaw)

pub fn Cell.written(self, run: Run) -> Text {
  match self {
    :dated(when) => when.written(run)
    :blank(has_space) => if has_space { " " } else { "" }
    :flawed(flaw, mark, place) => {
      date = "{mark.indent}{flaw.written(run)}{mark.written}"
      match place {
        :alone => date
        :start_of(end) => "{date}/{end.map(sample => sample.written(run)) else ""}"
        :end_of(start) => "{start.map(sample => sample.written(run)) else ".."}/{date}"
        :start_of_flawed(end) => "{date}/{end.written(run)}"
      }
    }
  }
}
