// Compares the program with a slow model, which is written from the spec and shares none of its
// code. The model finds a date's possible days by trying every day of a few years.
import time
import ./register

// How much of a day is written, and how much is X.
table Form           | kept: Size | filler: Str {
  day                | 10         | ""
  month              | 7          | ""
  year               | 4          | ""
  some_day           | 8          | "XX"
  some_month         | 5          | "xx"
  some_month_and_day | 5          | "XX-XX"
  decade             | 3          | "X"
}

table Mark    | written: Str | normal: Str {
  sure        | ""           | ""
  padded      | " "          | ""
  uncertain   | "?"          | "?"
  approximate | " ~"         | "~"
  both        | "~?"         | "%"
}

// The days lie around the start of 1860, which begins a decade and has a leap day.
type Offset = Int where -40 <= it <= 70
type Days = Int where 0 <= it <= 40
data Sample { offset: Offset, form: Form, mark: Mark }
type When = on(Sample) | between(Sample, Sample) | from(Sample) | until(Sample)

fn day(year: Int, month: Int, day_of_month: Int) -> time.Date {
  time.Date.of(year, month, day_of_month) else panic("that's a date")
}

fn Sample.digits(self) -> Text {
  full = "{day(1860, 1, 1).plus_days(@offset) else panic("that's a date")}"
  full[..@form.kept] + @form.filler
}

// Returns the first and last possible day, or none if it could be any day.
fn Sample.limits(self, leeway: Days?) -> (Int, Int)? {
  slack = if @mark.normal == "" { 0 } else { try leeway }
  pattern = @digits().upper_ascii()
  possible = day(1849, 12, 31).through(day(1870, 1, 1)).filter(date => fits(pattern, "{date}"))
  (possible[0].day_number() - slack, possible[possible.size - 1].day_number() + slack)
}

fn fits(pattern: Str, date: Str) -> Bool {
  for at, c in pattern.bytes {
    if c != 'X' and c != date[at] { return false }
  }

  true
}

fn When.text(self, spell: fn(Sample) -> Text) -> Text {
  match self {
    :on(date) => spell(date)
    :between(start, end) => "{spell(start)}/{spell(end)}"
    :from(start) => "{spell(start)}/.."
    :until(end) => "/{spell(end)}"
  }
}

fn When.written(self) -> Text { @text(date => date.digits() + date.mark.written) }

fn When.normal(self) -> Text {
  @text(date => date.digits().upper_ascii() + date.mark.normal)
}

fn When.earliest(self, leeway: Days?) -> Int? {
  match self {
    :on(start) | :between(start, _) | :from(start) => (try start.limits(leeway)).0
    :until(_) => none
  }
}

fn When.latest(self, leeway: Days?) -> Int? {
  match self {
    :on(end) | :between(_, end) | :until(end) => (try end.limits(leeway)).1
    :from(_) => none
  }
}

fn is_before(a: When, b: When, leeway: Days?) -> Bool {
  a.latest(leeway) is some(latest) and b.earliest(leeway) is some(earliest) and latest < earliest
}

test "a register is checked as the model says" (death: When, burial: When, leeway: Days?) {
  is_death_real = not is_before(death, death, leeway)
  is_burial_real = not is_before(burial, burial, leeway)
  death_cell = if is_death_real { death.normal() } else { death.written() }
  burial_cell = if is_burial_real { burial.normal() } else { burial.written() }

  checked = register.check("death,burial\n{death.written()},{burial.written()}\n", leeway)
  findings = checked.remarks.filter_map(remark => {
    if remark.topic is :dates(_, finding) { finding } else { none }
  })

  expect checked.normalized == "death,burial\n{death_cell},{burial_cell}\n"
  expect findings.has(:burial_before_death)
    == (is_death_real and is_burial_real and is_before(burial, death, leeway))
  expect findings.has(:refused(:death, :impossible(:ends_before_start))) == not is_death_real
  expect findings.has(:refused(:burial, :impossible(:ends_before_start))) == not is_burial_real
}
