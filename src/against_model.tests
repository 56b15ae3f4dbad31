// Compares the program with the slow model, an entry or a date at a time.
import ./date { Date }
import ./model { normalized, remarks }
import ./model_calendar {
  days_of, fits, month_lengths, spell_year, why_no_day_fits, years_that_fit,
}
import ./model_inputs { Cell, Days, Era, Flaw, Mark, Offset, Place, Run, Sample, When }
import ./options { Options }
import ./period { XRule }
import ./register
import ./report

fn check(text: Str, run: Run) -> register.Checked {
  x_rule: XRule = if run.any_digit { :any_digit } else { :level_1 }
  register.check(text, Options { leeway: run.leeway, x_rule, within: run.within })
}

fn expect_as_modeled(death: Cell, burial: Cell, run: Run) {
  header = "death,burial,name\n"
  checked = check("{header}\"{death.written(run)}\",\"{burial.written(run)}\",Bell", run)
  report_lines = report.write(checked).lines().map(line => copy line)

  expect checked.normalized
    == "{header}\"{normalized(death, run)}\",\"{normalized(burial, run)}\",Bell"
  expect report_lines[..report_lines.size - 1]
    == remarks(death, burial, run).map(remark => "line 2: {remark}")
}

test "real dates are checked as the model says" (death: When, burial: When, run: Run) {
  expect_as_modeled(:dated(death), :dated(burial), run)
}

// Drawn dates are seldom exactly --within apart, so this puts a burial on each side of the limit.
test "a burial turns late on the day that the model says" (
  death: Sample,
  mark: Mark,
  era: Era,
  within: Days,
  leeway: Days?,
) {
  run = Run { era, leeway, any_digit: false, within }
  limits = model.limits(death, if leeway is none { run.as_written() } else { run })
  (_, latest) = limits else panic("with a leeway, any date has limits")
  last_in_time = latest + within + if mark.normal == "" { 0 } else { leeway else 0 }
  for offset in [last_in_time, last_in_time + 1].filter_map(day => Offset.of(day)) {
    burial = Sample { offset, form: :day, mark, blots: :clean }
    expect_as_modeled(:dated(:on(death)), :dated(:on(burial)), run)
  }
}

// This asks nothing of the model but the text of the dates.
test "no mark hides a conflict or a late burial in silence" (
  death: Sample,
  burial: Sample,
  era: Era,
  within: Days,
) {
  run = Run { era, leeway: none, any_digit: false, within }
  plain = "death,burial\n{death.digits(run)},{burial.digits(run)}"
  marked = "death,burial\n\"{death.written(run)}\",\"{burial.written(run)}\""
  expect check(marked, run).remarks.size == check(plain, run).remarks.size
}

test "a flawed date is left as written, and reported with its reason" (
  flaw: Flaw,
  mark: Mark,
  place: Place,
  other: Cell,
  run: Run,
) {
  expect_as_modeled(:flawed(flaw, mark, place), other, run)
  expect_as_modeled(other, :flawed(flaw, mark, place), run)
}

test "two flawed ends are each reported, and the same reason just once" (
  start: Flaw,
  end: Flaw,
  mark: Mark,
  run: Run,
) {
  expect_as_modeled(
    :flawed(start, mark, :start_of_flawed(end)),
    :flawed(end, mark, :start_of_flawed(end)),
    run,
  )
}

test "the day after each month's last is impossible, in common, leap and century years" {
  era = Era.year(each(1850, 1852, 1900, 2000, 0, -100, -400, 9999))
  run = Run { era, leeway: none, any_digit: each(false, true), within: none }
  flaw = Flaw.past_month_end(each(1..=12), 1)
  expect_as_modeled(:flawed(flaw, :sure, :alone), :blank(false), run)
}

// Each way to write two digits, from 00 to XX.
fn all_pairs() -> List<Text> {
  var pairs = List<Text>()
  for tens in "0123456789X".chars {
    for ones in "0123456789X".chars { pairs.push("{tens}{ones}") }
  }

  pairs
}

// `days` has all the real days that fit, in order.
fn expect_read_as(pattern: Str, days: [Text]) {
  date = Date.read(pattern, :any_digit) catch problem {
    expect days.is_empty() and problem is :impossible(_)
    if pattern.has('X') and not pattern.ends_with("XX") {
      expect problem.reason() == why_no_day_fits(pattern)
    }

    return
  }

  expect "{date.period.first}" == days[0] and "{date.period.last}" == days[days.size - 1]
  expect date.single_reading(pattern)
    == if pattern.has('X') and days.size == 1 { days[0] } else { none }
}

test "every way to write a month and a day is read as the real days that fit" {
  year = each("1850", "1852", "18X1", "-000X")
  real_days = years_that_fit(year).flat_map(number => days_of(number))
  for month in all_pairs() {
    in_month = real_days.filter(real => fits("{year}-{month}", real))
    for day in all_pairs() {
      pattern = "{year}-{month}-{day}"
      expect_read_as(pattern, in_month.filter(real => fits(pattern, real)))
    }
  }
}

test "every way to write the year of a 29 February is read as the leap years that fit" {
  sign = each("", "-")
  for century in all_pairs() {
    for ending in all_pairs() {
      pattern = "{sign}{century}{ending}-02-29"
      if pattern.starts_with("-0000") { continue }
      leap_years = years_that_fit(pattern).filter(year => month_lengths(year)[1] == 29)
      expect_read_as(pattern, leap_years.map(year => "{spell_year(year)}-02-29"))
    }
  }
}
