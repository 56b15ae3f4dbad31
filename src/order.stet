// Decides whether one date definitely comes before another, and by how much.
import ./calendar { Day, is_before }
import ./date { Date }

// How many days a doubtful date may be off by, in either direction.
pub type Leeway = Int where it >= 0

pub type DayCount = Int where it >= 0

// With no leeway given, a doubtful date could be any day at all.
pub fn definitely_precedes(a: Date, b: Date, leeway: Leeway?) -> Bool {
  claim result
    == (has_limits(a, leeway) and has_limits(b, leeway) and latest(a, leeway) < earliest(b, leeway))
  claim if leeway is none and (a.is_doubtful or b.is_doubtful) { not result }

  precedes_by_more_than(a, b, 0, leeway)
}

// Is even the earliest possible day of `b` more than `days` after the latest of `a`?
pub fn precedes_by_more_than(a: Date, b: Date, days: DayCount, leeway: Leeway?) -> Bool {
  claim result
    == (has_limits(a, leeway)
      and has_limits(b, leeway)
      and earliest(b, leeway) - latest(a, leeway) > days)

  doubtful_dates = Int(a.is_doubtful) + Int(b.is_doubtful)
  gap = b.period.first.number() - a.period.last.number()
  match leeway {
    some(each_way) => gap > i128(each_way) * doubtful_dates + days
    none => gap > days and doubtful_dates == 0
  }
}

// Is `a` more than `days` before `b` as they're written, with only the lack of a leeway leaving
// that unsettled?
pub fn needs_leeway(a: Date, b: Date, leeway: Leeway?, days: DayCount = 0) -> Bool {
  leeway is none
    and precedes_by_more_than(a, b, days, 0)
    and not precedes_by_more_than(a, b, days, none)
}

pub spec fn has_limits(date: Date, leeway: Leeway?) -> Bool {
  not date.is_doubtful or leeway is not none
}

pub spec fn earliest(date: Date, leeway: Leeway?) -> Int {
  date.period.first.number() - slack(date, leeway)
}

pub spec fn latest(date: Date, leeway: Leeway?) -> Int {
  date.period.last.number() + slack(date, leeway)
}

spec fn slack(date: Date, leeway: Leeway?) -> Int {
  if date.is_doubtful and leeway is some(days) { days } else { 0 }
}

spec fn could_be(date: Date, day: Day, leeway: Leeway?) -> Bool {
  date.period.holds(day)
    or not has_limits(date, leeway)
    or earliest(date, leeway) <= day.number() <= latest(date, leeway)
}

// Whichever days the two dates really were, they were in that order.
pub proof fn no_false_alarm(a: Date, b: Date, leeway: Leeway?, a_day: Day, b_day: Day) {
  require could_be(a, a_day, leeway), could_be(b, b_day, leeway)

  claim if definitely_precedes(a, b, leeway) { is_before(a_day, b_day) }

  calendar.numbers_follow_the_calendar(a.period.last, a_day)
  calendar.numbers_follow_the_calendar(b_day, b.period.first)
}

// Whichever days the two dates really were, they were that far apart.
pub proof fn no_false_gap(
  a: Date,
  b: Date,
  days: DayCount,
  leeway: Leeway?,
  a_day: Day,
  b_day: Day,
) {
  require could_be(a, a_day, leeway), could_be(b, b_day, leeway)

  claim if precedes_by_more_than(a, b, days, leeway) { b_day.number() - a_day.number() > days }

  calendar.numbers_follow_the_calendar(a.period.last, a_day)
  calendar.numbers_follow_the_calendar(b_day, b.period.first)
}

pub proof fn more_leeway_proves_less(a: Date, b: Date, less: Leeway, more: Leeway) {
  require less <= more

  claim if definitely_precedes(a, b, more) { definitely_precedes(a, b, less) }
}
