// The slow model of one entry: the cells that should come back, and the report's lines about them.
// It's written from the spec. No model file imports any of the program's code, so that one slip
// can't change both. The tests that compare them are in against_model.tests.
import ./model_calendar { days_of, fits, has_day, month_lengths, single_reading, years_that_fit }
import ./model_inputs { Cell, Days, Flaw, Run, Sample, When, days_until }

// Returns the first and last possible day, or none if it could be any day.
pub fn limits(date: Sample, run: Run) -> (Int, Int)? {
  slack = if date.mark.normal == "" { 0 } else { try run.leeway }
  pattern = date.digits(run).upper_ascii()
  years = years_that_fit(pattern)
  first_year = years.first_where(year => has_day(pattern, year)) else panic("a year fits")
  last_year = years.last_where(year => has_day(pattern, year)) else panic("a year fits")
  first = days_of(first_year).find_where(day => fits(pattern, day)) else panic("a day fits")
  last = days_of(last_year).find_last_where(day => fits(pattern, day)) else panic("a day fits")
  (days_until(first_year, run) + first - slack, days_until(last_year, run) + last + slack)
}

fn When.normal(self, run: Run) -> Text {
  @text(date => date.digits(run).upper_ascii() + date.mark.normal)
}

fn When.earliest(self, run: Run) -> Int? {
  match self {
    :on(start) | :between(start, _) | :from(start) => (try limits(start, run)).0
    :until(_) => none
  }
}

fn When.latest(self, run: Run) -> Int? {
  match self {
    :on(end) | :between(_, end) | :until(end) => (try limits(end, run)).1
    :from(_) => none
  }
}

fn When.reading_notes(self, quoted: Str, run: Run) -> List<Text> {
  dates: List<(Str, Sample)> = match self {
    :on(date) => [("", date)]
    :between(start, end) => [("the start of ", start), ("the end of ", end)]
    :from(start) => [("the start of ", start)]
    :until(end) => [("the end of ", end)]
  }

  dates.filter_map(((which, date)) => {
    reading = try single_reading(date.digits(run).upper_ascii())
    "note: {which}{quoted} can only be \"{reading}{date.mark.normal}\""
  })
}

fn is_before(a: When, b: When, run: Run) -> Bool {
  a.latest(run) is some(latest) and b.earliest(run) is some(earliest) and latest < earliest
}

const misplaced_x = "X can only end a lone year (185X, 18XX), or be a whole month or day "
  + "(1850-03-XX, 1850-XX-XX), unless you give --any-digit"

const month_names: List<Text> = [
  "January", "February", "March", "April", "May", "June", "July", "August", "September", "October",
  "November", "December",
]

// Returns the kind of problem that the report calls it, and the reason.
fn Flaw.refusal(self, run: Run) -> (Str, Text) {
  year = run.era.first_year()
  match self {
    :day_zero(_) => ("impossible", "there is no day 00")
    :past_month_end(month, excess) => {
      length = month_lengths(year)[month - 1]
      if length + excess == 29 and year % 100 == 0 {
        ("impossible", "{year} is not a leap year in the Gregorian calendar, which EDTF uses")
      } else {
        ("impossible", "{month_names[month - 1]} {year} has {length} days")
      }
    }
    :no_such_month(month, _) => ("impossible", "there is no month {month.zero_pad(2)}")
    :season(_) => ("unsupported", "seasons aren't supported")
    :time_of_day(_, _, _) => ("unsupported", "times of day aren't supported")
    :long_year(_, _) => ("unsupported", "years beyond four digits aren't supported")
    :short_day(_) => ("malformed", "a year needs four digits, and a month or day needs two")
    :split_day(_) =>
      ("malformed", "expected YYYY, YYYY-MM or YYYY-MM-DD, with X for unspecified digits")
    :blotted(date) if run.any_digit => (date.kind, date.reason)
    :blotted(_) => ("unsupported", misplaced_x)
  }
}

fn Cell.valid(self, run: Run) -> When? {
  if self is :dated(when) and not is_before(when, when, run) { when } else { none }
}

// The cell as it should come back.
pub fn normalized(cell: Cell, run: Run) -> Text {
  if cell.valid(run) is some(when) { when.normal(run) } else { cell.written(run) }
}

fn Cell.quoted(self, column: Str, run: Run) -> Text {
  shown = normalized(self, run).replace("\t", "\u{fffd}").replace("\r\n", "\u{fffd}\u{fffd}")
  "{column} \"{shown}\""
}

fn Cell.remarks(self, column: Str, run: Run) -> List<Text> {
  quoted = @quoted(column, run)
  match self {
    :blank(_) => ["note: {column} is blank, so the dates weren't compared"]
    :flawed(flaw, _, place) => {
      var flaws: List<Flaw> = [flaw]
      if place is :start_of_flawed(end) { flaws.push(end) }
      var lines = List<Text>()
      for found in flaws {
        (kind, reason) = found.refusal(run)
        lines.push_unique("{kind}: {quoted}: {reason}")
      }

      lines
    }
    :dated(when) if is_before(when, when, run) => [
      "impossible: {quoted}: the interval ends before it starts",
    ]
    :dated(when) => {
      var notes = when.reading_notes(quoted, run)
      if run.leeway is none and is_before(when, when, run.as_written()) {
        notes.push("note: give --leeway to decide whether {quoted} ends before it starts")
      }

      notes
    }
  }
}

fn order_remark(death: Cell, burial: Cell, run: Run) -> Text? {
  (died, buried) = (try death.valid(run), try burial.valid(run))
  quoted_death = death.quoted("death", run)
  quoted_burial = burial.quoted("burial", run)
  if is_before(buried, died, run) {
    "conflict: {quoted_burial} is before {quoted_death}"
  } else if run.leeway is none and is_before(buried, died, run.as_written()) {
    "note: give --leeway to decide the order of {quoted_death} and {quoted_burial}"
  } else {
    none
  }
}

fn is_late(died: When, buried: When, allowed: Days, run: Run) -> Bool {
  died.latest(run) is some(latest)
    and buried.earliest(run) is some(earliest)
    and earliest > latest + allowed
}

fn late_remark(death: Cell, burial: Cell, run: Run) -> Text? {
  allowed = try run.within
  (died, buried) = (try death.valid(run), try burial.valid(run))
  days: Text = if allowed == 1 { "1 day" } else { "{allowed} days" }
  gap = "{burial.quoted("burial", run)} is more than {days} after {death.quoted("death", run)}"
  if is_late(died, buried, allowed, run) {
    "late: {gap}"
  } else if run.leeway is none and is_late(died, buried, allowed, run.as_written()) {
    "note: give --leeway to decide whether {gap}"
  } else {
    none
  }
}

// The report's lines about one entry, without their line number.
pub fn remarks(death: Cell, burial: Cell, run: Run) -> List<Text> {
  var lines = death.remarks("death", run) + burial.remarks("burial", run)
  if order_remark(death, burial, run) is some(line) { lines.push(line) }
  if late_remark(death, burial, run) is some(line) { lines.push(line) }
  lines
}
