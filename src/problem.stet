// Why a date can't be used, and how to say so.
import time
import ./calendar { Year }
import ./pair { Pair }

pub type Problem = impossible(Impossible) | unsupported(Unsupported) | malformed(Malformed)

// It's well written, but there's no such date. Each case holds only what its reason says, so two
// that read the same are equal.
pub type Impossible =
  | no_such_month(Int)
  | day_zero
  | past_month_end(year: Year, month: time.Month)
  | julian_leap_day(Year)
  | no_month_fits(Pair)
  | no_day_fits(month: Pair, day: Pair)
  | no_leap_year_fits(is_negative: Bool, century: Pair, ending: Pair)
  | ends_before_start

// It's EDTF, but not a part that this program covers.
pub table Unsupported | reason: Str {
  season              | "seasons aren't supported"
  time_of_day         | "times of day aren't supported"
  long_year           | "years beyond four digits aren't supported"
  inner_x             | "X can only end a lone year (185X, 18XX), or be a whole month or day (1850-03-XX, 1850-XX-XX), unless you give --any-digit"
  inner_mark          | "a mark of doubt can only follow the whole date"
  set                 | "sets of dates aren't supported"
  significant_digits  | "significant digits aren't supported"
}

// It isn't EDTF. From a reader, `unrecognized` only means that the text has none of that reader's
// forms. So `Period.read` may then try X in any digit, and `diagnose` looks for a better reason.
// The archivist sees this one only if there's none.
pub table Malformed | reason: Str {
  negative_zero     | "the year 0000 has no minus sign"
  too_few_digits    | "a year needs four digits, and a month or day needs two"
  not_ascii         | "it has a character that EDTF doesn't use, such as a long dash or a no-break space"
  no_ends           | "an interval needs a date at one end or both"
  many_slashes      | "an interval has one slash, and a date is written YYYY-MM-DD"
  unrecognized      | "expected YYYY, YYYY-MM or YYYY-MM-DD, with X for unspecified digits"
}

pub fn Problem.reason(self) -> Text {
  match self {
    :impossible(impossible) => impossible.reason()
    :unsupported(unsupported) => unsupported.reason
    :malformed(malformed) => malformed.reason
  }
}

fn Impossible.reason(self) -> Text {
  match self {
    :no_such_month(month) => "there is no month {month.zero_pad(2)}"
    :day_zero => "there is no day 00"
    // A register kept by the Julian calendar really has these days, so say why they're refused.
    :julian_leap_day(year) => "{year} is not a leap year in the Gregorian calendar, which EDTF uses"
    :past_month_end(year, month) =>
      "{time.month_names[month - 1]} {year} has {time.days_in_month(year, month)} days"
    :no_month_fits(month) => "no month fits {month}"
    :no_day_fits(month, day) => "no month that fits {month} ever has a day {day}"
    :no_leap_year_fits(is_negative, century, ending) => {
      sign = if is_negative { "-" } else { "" }
      "29 February needs a Gregorian leap year, and none fits {sign}{century}{ending}"
    }
    :ends_before_start => "the interval ends before it starts"
  }
}
