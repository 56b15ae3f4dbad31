// Why a date can't be used, and how to say so.
import time
import ./calendar { Year }

pub type Problem = impossible(Impossible) | malformed(Malformed)

// It's well written, but there's no such date.
pub type Impossible = no_such_month(Int) | no_such_day(year: Year, month: time.Month, day: Int)

// It isn't EDTF.
pub table Malformed | reason: Str {
  negative_zero     | "the year 0000 has no minus sign"
  other             | "expected YYYY, YYYY-MM or YYYY-MM-DD, with X for unspecified digits"
}

pub fn Problem.reason(self) -> Text {
  match self {
    :impossible(impossible) => impossible.reason()
    :malformed(malformed) => malformed.reason
  }
}

fn Impossible.reason(self) -> Text {
  match self {
    :no_such_month(month) => "there is no month {month.zero_pad(2)}"
    :no_such_day(_, _, 0) => "there is no day 00"
    // A register kept by the Julian calendar really has these days, so say why they're refused.
    :no_such_day(year, 2, 29) if year % 100 == 0 =>
      "{year} is not a leap year in the Gregorian calendar, which EDTF uses"
    :no_such_day(year, month, _) =>
      "{time.month_names[month - 1]} {year} has {time.days_in_month(year, month)} days"
  }
}
