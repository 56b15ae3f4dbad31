// Compares the program with a slow model, which is written from the spec and shares none of its
// code, nor its calendar. The model finds a date's possible days by writing out days and years, and
// trying each against the date's digits.
import ./date { Date }
import ./options { Options }
import ./period { XRule }
import ./register
import ./report

// All of an entry's dates lie around the start of one year, so that they're often close or tied.
// 1860 begins a decade and has a leap day.
pub type Era = around_1860 | century(Century) | year(Year)
pub type Century = Int where -99 <= it <= 99
pub type Year = Int where -9998 <= it <= 9999
pub type Days = Int where 0 <= it <= 40

// The era of a register's dates, and the options that the command is given.
pub data Run { era: Era, leeway: Days?, any_digit: Bool, within: Days? }

// The same run, but with each marked date taken at its word.
pub fn Run.as_written(self) -> Run { Run { ..self, leeway: 0 } }

pub fn Run.arguments(self) -> Text {
  var options = List<Text>()
  if @any_digit { options.push("--any-digit") }
  if @leeway is some(days) { options.push("--leeway {days}") }
  if @within is some(days) { options.push("--within {days}") }
  options.join(" ")
}

pub fn Era.first_year(self) -> Int {
  match self {
    :around_1860 => 1860
    :century(century) => century * 100
    :year(year) => year
  }
}

// How many characters of a day are cut off, and what's written in their place.
pub table Form       | cut: Size | filler: Str {
  day                | 0         | ""
  month              | 3         | ""
  year               | 6         | ""
  some_day           | 2         | "XX"
  some_month         | 5         | "xx"
  some_month_and_day | 5         | "XX-XX"
  decade             | 7         | "X"
  century            | 8         | "xX"
}

pub table Mark | indent: Str | written: Str | normal: Str {
  sure         | ""          | ""           | ""
  padded       | ""          | " "          | ""
  indented     | " \t"       | "\r\n"       | ""
  uncertain    | ""          | "?"          | "?"
  approximate  | ""          | " ~"         | "~"
  both         | ""          | "~?"         | "%"
  percent      | " "         | "% ?"        | "%"
}

// Which characters of a date have a blot, counting back from its end. A blotted digit is an X.
pub type Spot = Int where 0 <= it <= 9
pub type Blots = clean | one(Spot) | two(Spot, Spot) | scattered([Bool; 10])

fn Blots.cover(self, spot: Int) -> Bool {
  match self {
    :clean => false
    :one(only) => spot == only
    :two(a, b) => spot == a or spot == b
    :scattered(has_blot) => has_blot[spot]
  }
}

// `offset` counts days from the era's 1 January. It has its blots only in a run with --any-digit.
pub type Offset = Int where -40 <= it <= 70
pub data Sample { offset: Offset, form: Form, mark: Mark, blots: Blots }
pub type When = on(Sample) | between(Sample, Sample) | from(Sample) | until(Sample)

fn month_lengths(year: Int) -> [Int; 12] {
  is_leap = year % 4 == 0 and (year % 100 != 0 or year % 400 == 0)
  [31, if is_leap { 29 } else { 28 }, 31, 30, 31, 30, 31, 31, 30, 31, 30, 31]
}

fn spell_year(year: Int) -> Text { "{if year < 0 { "-" } else { "" }}{year.abs().zero_pad(4)}" }

fn days_of(year: Int) -> List<Text> {
  var days = List<Text>()
  for at, length in month_lengths(year) {
    month = "{spell_year(year)}-{(at + 1).zero_pad(2)}"
    for day in 1..=length { days.push("{month}-{day.zero_pad(2)}") }
  }

  days
}

// The days from the era's 1 January to the year's.
fn days_until(year: Int, run: Run) -> Int {
  var days = 0
  for passed in run.era.first_year()..year { days += month_lengths(passed).sum() }
  for passed in year..run.era.first_year() { days -= month_lengths(passed).sum() }
  days
}

fn Sample.digits(self, run: Run) -> Text {
  year = if @offset < 0 { run.era.first_year() - 1 } else { run.era.first_year() }
  full = days_of(year)[@offset - days_until(year, run)]
  clean = full[..full.size - @form.cut] + @form.filler
  var digits = ""
  for at, byte in clean.bytes {
    has_blot = run.any_digit and byte.is_digit() and @blots.cover(clean.size - 1 - at)
    digits.push_char(if has_blot { 'x' } else { Char(byte) })
  }

  digits
}

fn Sample.written(self, run: Run) -> Text { "{@mark.indent}{@digits(run)}{@mark.written}" }

// Returns the first and last possible day, or none if it could be any day.
fn Sample.limits(self, run: Run) -> (Int, Int)? {
  slack = if @mark.normal == "" { 0 } else { try run.leeway }
  pattern = @digits(run).upper_ascii()
  years = years_that_fit(pattern)
  first_year = years.first_where(year => has_day(pattern, year)) else panic("a year fits")
  last_year = years.last_where(year => has_day(pattern, year)) else panic("a year fits")
  first = days_of(first_year).find_where(day => fits(pattern, day)) else panic("a day fits")
  last = days_of(last_year).find_last_where(day => fits(pattern, day)) else panic("a day fits")
  (days_until(first_year, run) + first - slack, days_until(last_year, run) + last + slack)
}

// Tries every digit in place of each X in the year.
fn years_that_fit(pattern: Str) -> List<Int> {
  var numbers: List<Int> = [0]
  for byte in pattern.trim_prefix("-").first_bytes(4).bytes {
    var longer = List<Int>()
    for number in numbers {
      for digit in 0..=9 {
        if byte == 'X' or byte.to_digit(10) == digit { longer.push(number * 10 + digit) }
      }
    }

    numbers = longer
  }

  if pattern.starts_with("-") {
    numbers.filter(n => n > 0).map(n => -n).reversed()
  } else {
    numbers
  }
}

fn has_day(pattern: Str, year: Int) -> Bool { days_of(year).any(day => fits(pattern, day)) }

// The one way to fill in the Xs that gives a real date, if there are any and there's just one.
fn single_reading(pattern: Str) -> Text? {
  var readings = List<Text>()
  for year in years_that_fit(pattern) {
    for day in days_of(year) {
      if fits(pattern, day) { readings.push_unique(day.first_bytes(pattern.size)) }
      if readings.size > 1 { return none }
    }
  }

  if pattern.has('X') { readings.pop() } else { none }
}

// Compares the two as far as both go.
fn fits(pattern: Str, date: Str) -> Bool {
  for at in 0..min(pattern.size, date.size) {
    if pattern[at] != 'X' and pattern[at] != date[at] { return false }
  }

  true
}

fn When.text(self, spell: fn(Sample) -> Text) -> Text {
  match self {
    :on(date) => spell(date)
    :between(start, end) => "{spell(start)}/{spell(end)}"
    :from(start) => "{spell(start)}/.."
    :until(end) => "/{spell(end)}"
  }
}

fn When.written(self, run: Run) -> Text { @text(date => date.written(run)) }

fn When.normal(self, run: Run) -> Text {
  @text(date => date.digits(run).upper_ascii() + date.mark.normal)
}

fn When.earliest(self, run: Run) -> Int? {
  match self {
    :on(start) | :between(start, _) | :from(start) => (try start.limits(run)).0
    :until(_) => none
  }
}

fn When.latest(self, run: Run) -> Int? {
  match self {
    :on(end) | :between(_, end) | :until(end) => (try end.limits(run)).1
    :from(_) => none
  }
}

fn When.reading_notes(self, quoted: Str, run: Run) -> List<Text> {
  dates: List<(Str, Sample)> = match self {
    :on(date) => [("", date)]
    :between(start, end) => [("the start of ", start), ("the end of ", end)]
    :from(start) => [("the start of ", start)]
    :until(end) => [("the end of ", end)]
  }

  dates.filter_map(((which, date)) => {
    reading = try single_reading(date.digits(run).upper_ascii())
    "note: {which}{quoted} can only be \"{reading}{date.mark.normal}\""
  })
}

fn is_before(a: When, b: When, run: Run) -> Bool {
  a.latest(run) is some(latest) and b.earliest(run) is some(earliest) and latest < earliest
}

// A date that has to be refused.
pub type Flaw =
  | day_zero(Month)
  | past_month_end(Month, Excess)
  | no_such_month(BadMonth, has_day: Bool)
  | season(Season)
  | time_of_day(Offset, Hour, Clock)
  | long_year(LongYear, YearPrefix)
  | short_day(Month)
  | split_day(Month)
  | blotted(BadBlot)

pub type Month = Int where 1 <= it <= 12
pub type Excess = Int where 1 <= it <= 3
pub type BadMonth = Int where 0 <= it <= 99 and (it == 0 or it > 12)
pub type Season = Int where 21 <= it <= 41
pub type Hour = Int where 0 <= it <= 23
pub type LongYear = Int where it >= 10_000

pub table Clock | before_hour: Str | after_hour: Str {
  local         | "T"              | ":20:30"
  utc           | "t"              | ":20:30z"
  west          | "T"              | ":20:30-04"
  east          | "T"              | ":20:30+04:30"
  hour_only     | "T"              | ""
  spreadsheet   | " "              | ":20"
}

pub table YearPrefix | written: Str {
  edtf               | "Y"
  edtf_negative      | "y-"
  bare               | ""
  negative           | "-"
  iso                | "+"
}

// Why each is refused with --any-digit. Without it, its X is misplaced.
pub table BadBlot | written: Str  | kind: Str     | reason: Str {
  month_13        | "185x-13"     | "impossible"  | "no month fits 13"
  fifties         | "1850-5X"     | "impossible"  | "no month fits 5X"
  twenties        | "1850-2X-04"  | "impossible"  | "no month fits 2X"
  february        | "1850-02-3X"  | "impossible"  | "no month that fits 02 ever has a day 3X"
  day_32          | "1850-XX-32"  | "impossible"  | "no month that fits XX ever has a day 32"
  leap_day        | "-18X1-02-29" | "impossible"  | "29 February needs a Gregorian leap year, and none fits -18X1"
  season          | "1850-4x"     | "unsupported" | "seasons aren't supported"
}

const misplaced_x = "X can only end a lone year (185X, 18XX), or be a whole month or day "
  + "(1850-03-XX, 1850-XX-XX), unless you give --any-digit"

// What the report says of a refused date.
data Refusal { kind: Str, reason: Text }

const month_names: List<Text> = [
  "January", "February", "March", "April", "May", "June", "July", "August", "September", "October",
  "November", "December",
]

// Returns the date's text, and why it's refused.
fn Flaw.describe(self, run: Run) -> (Text, Refusal) {
  year = run.era.first_year()
  yyyy = spell_year(year)
  (text, kind, reason): (Text, Str, Text) = match self {
    :day_zero(month) => ("{yyyy}-{month.zero_pad(2)}-00", "impossible", "there is no day 00")
    :past_month_end(month, excess) => {
      length = month_lengths(year)[month - 1]
      why: Text = if length + excess == 29 and year % 100 == 0 {
        "{year} is not a leap year in the Gregorian calendar, which EDTF uses"
      } else {
        "{month_names[month - 1]} {year} has {length} days"
      }

      ("{yyyy}-{month.zero_pad(2)}-{length + excess}", "impossible", why)
    }
    :no_such_month(month, has_day) => {
      // Without a day, these numbers are seasons.
      day = if has_day or 21 <= month <= 41 { "-01" } else { "" }
      ("{yyyy}-{month.zero_pad(2)}{day}", "impossible", "there is no month {month.zero_pad(2)}")
    }
    :season(season) => ("{yyyy}-{season}", "unsupported", "seasons aren't supported")
    :time_of_day(offset, hour, clock) => {
      day = Sample { offset, form: :day, mark: :sure, blots: :clean }.digits(run)
      time = "{clock.before_hour}{hour.zero_pad(2)}{clock.after_hour}"
      (day + time, "unsupported", "times of day aren't supported")
    }
    :long_year(long, prefix) =>
      ("{prefix.written}{long}", "unsupported", "years beyond four digits aren't supported")
    :short_day(month) => (
      "{yyyy}-{month.zero_pad(2)}-1",
      "malformed",
      "a year needs four digits, and a month or day needs two",
    )
    :split_day(month) => (
      "{yyyy}-{month.zero_pad(2)}-1 2",
      "malformed",
      "expected YYYY, YYYY-MM or YYYY-MM-DD, with X for unspecified digits",
    )
    :blotted(date) if run.any_digit => (date.written, date.kind, date.reason)
    :blotted(date) => (date.written, "unsupported", misplaced_x)
  }

  (text, Refusal { kind, reason })
}

// What's in one cell. A flawed date may be either end of an interval, or both.
pub type Cell = dated(When) | flawed(Flaw, Mark, Place) | blank(has_space: Bool)

pub type Place =
  | alone
  | start_of(end: Sample?)
  | end_of(start: Sample?)
  | start_of_flawed(end: Flaw)

pub fn Cell.written(self, run: Run) -> Text {
  match self {
    :dated(when) => when.written(run)
    :blank(has_space) => if has_space { " " } else { "" }
    :flawed(flaw, mark, place) => {
      date = "{mark.indent}{flaw.describe(run).0}{mark.written}"
      match place {
        :alone => date
        :start_of(end) => "{date}/{end.map(sample => sample.written(run)) else ""}"
        :end_of(start) => "{start.map(sample => sample.written(run)) else ".."}/{date}"
        :start_of_flawed(end) => "{date}/{end.describe(run).0}"
      }
    }
  }
}

fn Cell.valid(self, run: Run) -> When? {
  if self is :dated(when) and not is_before(when, when, run) { when } else { none }
}

// The cell as it should come back.
pub fn Cell.normal(self, run: Run) -> Text {
  if @valid(run) is some(when) { when.normal(run) } else { @written(run) }
}

fn Cell.quoted(self, column: Str, run: Run) -> Text {
  shown = @normal(run).replace("\t", "\u{fffd}").replace("\r\n", "\u{fffd}\u{fffd}")
  "{column} \"{shown}\""
}

fn Cell.remarks(self, column: Str, run: Run) -> List<Text> {
  quoted = @quoted(column, run)
  match self {
    :blank(_) => ["note: {column} is blank, so the dates weren't compared"]
    :flawed(flaw, _, place) => {
      var flaws: List<Flaw> = [flaw]
      if place is :start_of_flawed(end) { flaws.push(end) }
      var lines = List<Text>()
      for found in flaws {
        (_, refusal) = found.describe(run)
        lines.push_unique("{refusal.kind}: {quoted}: {refusal.reason}")
      }

      lines
    }
    :dated(when) if is_before(when, when, run) => [
      "impossible: {quoted}: the interval ends before it starts",
    ]
    :dated(when) => {
      var notes = when.reading_notes(quoted, run)
      if run.leeway is none and is_before(when, when, run.as_written()) {
        notes.push("note: give --leeway to decide whether {quoted} ends before it starts")
      }

      notes
    }
  }
}

fn order_remark(death: Cell, burial: Cell, run: Run) -> Text? {
  (died, buried) = (try death.valid(run), try burial.valid(run))
  quoted_death = death.quoted("death", run)
  quoted_burial = burial.quoted("burial", run)
  if is_before(buried, died, run) {
    "conflict: {quoted_burial} is before {quoted_death}"
  } else if run.leeway is none and is_before(buried, died, run.as_written()) {
    "note: give --leeway to decide the order of {quoted_death} and {quoted_burial}"
  } else {
    none
  }
}

fn is_late(died: When, buried: When, allowed: Days, run: Run) -> Bool {
  died.latest(run) is some(latest)
    and buried.earliest(run) is some(earliest)
    and earliest > latest + allowed
}

fn late_remark(death: Cell, burial: Cell, run: Run) -> Text? {
  allowed = try run.within
  (died, buried) = (try death.valid(run), try burial.valid(run))
  days: Text = if allowed == 1 { "1 day" } else { "{allowed} days" }
  gap = "{burial.quoted("burial", run)} is more than {days} " + "after {death.quoted("death", run)}"
  if is_late(died, buried, allowed, run) {
    "late: {gap}"
  } else if run.leeway is none and is_late(died, buried, allowed, run.as_written()) {
    "note: give --leeway to decide whether {gap}"
  } else {
    none
  }
}

// The report's lines about one entry, without their line number.
pub fn remarks(death: Cell, burial: Cell, run: Run) -> List<Text> {
  var lines = death.remarks("death", run) + burial.remarks("burial", run)
  if order_remark(death, burial, run) is some(line) { lines.push(line) }
  if late_remark(death, burial, run) is some(line) { lines.push(line) }
  lines
}

fn check(text: Str, run: Run) -> register.Checked {
  x_rule: XRule = if run.any_digit { :any_digit } else { :level_1 }
  register.check(text, Options { leeway: run.leeway, x_rule, within: run.within })
}

fn expect_as_modeled(death: Cell, burial: Cell, run: Run) {
  header = "death,burial,name\n"
  checked = check("{header}\"{death.written(run)}\",\"{burial.written(run)}\",Bell", run)
  report_lines = report.write(checked).lines().map(line => copy line)

  expect checked.normalized == "{header}\"{death.normal(run)}\",\"{burial.normal(run)}\",Bell"
  expect report_lines[..report_lines.size - 1]
    == remarks(death, burial, run).map(remark => "line 2: {remark}")
}

test "real dates are checked as the model says" (death: When, burial: When, run: Run) {
  expect_as_modeled(:dated(death), :dated(burial), run)
}

// Drawn dates are seldom exactly --within apart, so this puts a burial on each side of the limit.
test "a burial turns late on the day that the model says" (
  death: Sample,
  mark: Mark,
  era: Era,
  within: Days,
  leeway: Days?,
) {
  run = Run { era, leeway, any_digit: false, within }
  limits = death.limits(if leeway is none { run.as_written() } else { run })
  (_, latest) = limits else panic("with a leeway, any date has limits")
  last_in_time = latest + within + if mark.normal == "" { 0 } else { leeway else 0 }
  for offset in [last_in_time, last_in_time + 1].filter_map(day => Offset.of(day)) {
    burial = Sample { offset, form: :day, mark, blots: :clean }
    expect_as_modeled(:dated(:on(death)), :dated(:on(burial)), run)
  }
}

// This asks nothing of the model but the text of the dates.
test "no mark hides a conflict or a late burial in silence" (
  death: Sample,
  burial: Sample,
  era: Era,
  within: Days,
) {
  run = Run { era, leeway: none, any_digit: false, within }
  plain = "death,burial\n{death.digits(run)},{burial.digits(run)}"
  marked = "death,burial\n\"{death.written(run)}\",\"{burial.written(run)}\""
  expect check(marked, run).remarks.size == check(plain, run).remarks.size
}

test "a flawed date is left as written, and reported with its reason" (
  flaw: Flaw,
  mark: Mark,
  place: Place,
  other: Cell,
  run: Run,
) {
  expect_as_modeled(:flawed(flaw, mark, place), other, run)
  expect_as_modeled(other, :flawed(flaw, mark, place), run)
}

test "two flawed ends are each reported, and the same reason just once" (
  start: Flaw,
  end: Flaw,
  mark: Mark,
  run: Run,
) {
  expect_as_modeled(
    :flawed(start, mark, :start_of_flawed(end)),
    :flawed(end, mark, :start_of_flawed(end)),
    run,
  )
}

test "the day after each month's last is impossible, in common, leap and century years" {
  era = Era.year(each(1850, 1852, 1900, 2000, 0, -100, -400, 9999))
  run = Run { era, leeway: none, any_digit: each(false, true), within: none }
  flaw = Flaw.past_month_end(each(1..=12), 1)
  expect_as_modeled(:flawed(flaw, :sure, :alone), :blank(false), run)
}

// Each way to write two digits, from 00 to XX.
fn all_pairs() -> List<Text> {
  var pairs = List<Text>()
  for tens in "0123456789X".chars {
    for ones in "0123456789X".chars { pairs.push("{tens}{ones}") }
  }

  pairs
}

// Why no real day fits a date that needs --any-digit.
fn why_no_day_fits(pattern: Str) -> Text {
  (year, month, day) =
    (pattern[..pattern.size - 6], pattern.last_bytes(5)[..2], pattern.last_bytes(2))
  if not has_day("XXXX-{month}", 2000) { return "no month fits {month}" }
  if not has_day("XXXX-{month}-{day}", 2000) {
    return "no month that fits {month} ever has a day {day}"
  }

  "29 February needs a Gregorian leap year, and none fits {year}"
}

// `days` has all the real days that fit, in order.
fn expect_read_as(pattern: Str, days: [Text]) {
  date = Date.read(pattern, :any_digit) catch problem {
    expect days.is_empty() and problem is :impossible(_)
    if pattern.has('X') and not pattern.ends_with("XX") {
      expect problem.reason() == why_no_day_fits(pattern)
    }

    return
  }

  expect "{date.period.first}" == days[0] and "{date.period.last}" == days[days.size - 1]
  expect date.single_reading(pattern)
    == if pattern.has('X') and days.size == 1 { days[0] } else { none }
}

test "every way to write a month and a day is read as the real days that fit" {
  year = each("1850", "1852", "18X1", "-000X")
  real_days = years_that_fit(year).flat_map(number => days_of(number))
  for month in all_pairs() {
    in_month = real_days.filter(real => fits("{year}-{month}", real))
    for day in all_pairs() {
      pattern = "{year}-{month}-{day}"
      expect_read_as(pattern, in_month.filter(real => fits(pattern, real)))
    }
  }
}

test "every way to write the year of a 29 February is read as the leap years that fit" {
  sign = each("", "-")
  for century in all_pairs() {
    for ending in all_pairs() {
      pattern = "{sign}{century}{ending}-02-29"
      if pattern.starts_with("-0000") { continue }
      leap_years = years_that_fit(pattern).filter(year => month_lengths(year)[1] == 29)
      expect_read_as(pattern, leap_years.map(year => "{spell_year(year)}-02-29"))
    }
  }
}
