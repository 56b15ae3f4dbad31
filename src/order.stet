// Decides whether one date definitely comes before another, and by how much.
import ./calendar { Day, is_before }
import ./date { Date }

// How many days a doubtful date may be off by, in either direction.
pub type Leeway = Int where it >= 0

pub type DayCount = Int where it >= 0

// With no leeway given, a doubtful date could be any day at all. So `needs_leeway` is the answer
// that would be yes for the dates as they're written, but for a mark.
pub type Verdict = definitely | needs_leeway | not_definitely

// Is even the earliest possible day of `b` more than `days` after the latest of `a`?
pub fn precedes_by_more_than(a: Date, b: Date, days: DayCount, leeway: Leeway?) -> Verdict {
  claim (result is :definitely)
    == (has_limits(a, leeway)
      and has_limits(b, leeway)
      and earliest(b, leeway) - latest(a, leeway) > days)
  claim if leeway is none and (a.is_doubtful or b.is_doubtful) { result is not :definitely }

  gap = b.period.first.number() - a.period.last.number()
  if gap <= days { return :not_definitely }

  doubtful_dates = Int(a.is_doubtful) + Int(b.is_doubtful)
  if doubtful_dates == 0 { return :definitely }

  each_way = leeway else return :needs_leeway
  if gap > i128(each_way) * doubtful_dates + days { :definitely } else { :not_definitely }
}

pub spec fn has_limits(date: Date, leeway: Leeway?) -> Bool {
  not date.is_doubtful or leeway is not none
}

pub spec fn earliest(date: Date, leeway: Leeway?) -> Int {
  date.period.first.number() - slack(date, leeway)
}

pub spec fn latest(date: Date, leeway: Leeway?) -> Int {
  date.period.last.number() + slack(date, leeway)
}

spec fn slack(date: Date, leeway: Leeway?) -> Int {
  if date.is_doubtful and leeway is some(days) { days } else { 0 }
}

spec fn could_be(date: Date, day: Day, leeway: Leeway?) -> Bool {
  date.period.holds(day)
    or not has_limits(date, leeway)
    or earliest(date, leeway) <= day.number() <= latest(date, leeway)
}

// Whichever days the two dates really were, they were in that order, and that far apart.
pub proof fn no_false_gap(
  a: Date,
  b: Date,
  days: DayCount,
  leeway: Leeway?,
  a_day: Day,
  b_day: Day,
) {
  require could_be(a, a_day, leeway), could_be(b, b_day, leeway)

  claim if precedes_by_more_than(a, b, days, leeway) is :definitely {
    is_before(a_day, b_day) and b_day.number() - a_day.number() > days
  }

  calendar.numbers_follow_the_calendar(a.period.last, a_day)
  calendar.numbers_follow_the_calendar(b_day, b.period.first)
}

pub proof fn more_leeway_proves_less(a: Date, b: Date, days: DayCount, less: Leeway, more: Leeway) {
  require less <= more

  claim if precedes_by_more_than(a, b, days, more) is :definitely {
    precedes_by_more_than(a, b, days, less) is :definitely
  }
}
