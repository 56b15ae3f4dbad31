// The rules that are claimed of an entry's findings, the terms that they use, and the lemmas that
// prove them. None of this runs. `death`, `burial` and `written` are cells as they were written.
part of entry

import ./calendar { Day }
import ./date
import ./diagnosis

// Two valid cells are a conflict by the spec's rule, and no others are.
spec fn conflict_follows_the_rule(
  findings: [Finding],
  death: Str,
  burial: Str,
  options: Options,
) -> Bool {
  findings.has(:burial_before_death) == any died: Span, buried: Span {
    are_valid_as(death, died, burial, buried, options) and buried.is_before(died, options.leeway)
  }
}

// It isn't a conflict if any two days that fit the written digits are in order. Without leeway, nor
// is it if there's a mark anywhere in either of the dates that are compared.
spec fn conflict_is_no_false_alarm(
  findings: [Finding],
  death: Str,
  burial: Str,
  options: Options,
) -> Bool {
  could_be_in_order = any died: Day, buried: Day {
    start_fits(death, died) and end_fits(burial, buried) and not calendar.is_before(buried, died)
  }

  not findings.has(:burial_before_death)
    or not (could_be_in_order or has_unlimited_doubt(burial, death, options.leeway))
}

// Two valid cells are late just by the rule for --within, and the finding has the number she gave.
spec fn lateness_follows_the_rule(
  findings: [Finding],
  death: Str,
  burial: Str,
  options: Options,
) -> Bool {
  every days: DayCount {
    findings.has(:late_burial(days))
      == (options.within == days and any died: Span, buried: Span {
        are_valid_as(death, died, burial, buried, options)
          and is_buried_late(died, buried, days, options.leeway)
      })
  }
}

// It isn't late if any two days that fit the written digits are in time. Without leeway, nor is it
// if there's a mark anywhere in either of those two dates.
spec fn lateness_is_no_false_alarm(
  findings: [Finding],
  death: Str,
  burial: Str,
  options: Options,
) -> Bool {
  days = options.within else return true
  could_be_in_time = any died: Day, buried: Day {
    end_fits(death, died) and start_fits(burial, buried) and buried.number() - died.number() <= days
  }

  not findings.has(:late_burial(days))
    or not (could_be_in_time or has_unlimited_doubt(death, burial, options.leeway))
}

// The note that asks for a leeway is given just when they're late as written, but for a mark.
spec fn lateness_note_follows_the_rule(
  findings: [Finding],
  death: Str,
  burial: Str,
  options: Options,
) -> Bool {
  every days: DayCount {
    findings.has(:lateness_needs_leeway(days))
      == (options.within == days and options.leeway is none and any died: Span, buried: Span {
        are_valid_as(death, died, burial, buried, options)
          and is_late_but_for_a_mark(died, buried, days)
      })
  }
}

// Leaving out the leeway never hides a burial that some leeway would show to be late.
spec fn no_mark_hides_lateness(
  findings: [Finding],
  death: Str,
  burial: Str,
  options: Options,
) -> Bool {
  every died: Span, buried: Span, other: Leeway {
    if options.leeway is none
        and options.within is some(days)
        and are_valid_as(death, died, burial, buried, options)
        and is_buried_late(died, buried, days, other) {
      findings.has(:late_burial(days)) != findings.has(:lateness_needs_leeway(days))
    }
  }
}

spec fn no_conflict_is_late(findings: [Finding]) -> Bool {
  every days: DayCount {
    not (findings.has(:burial_before_death) and findings.has(:late_burial(days)))
  }
}

// No impossible or unsupported date goes unreported, whatever else is wrong with the entry. But
// with more than one slash, as in 04/03/1850, there's no telling what the dates are.
spec fn reports_each_date(findings: [Finding], event: Event, written: Str, x_rule: XRule) -> Bool {
  cell = spelling.normal_spelling(written.bytes)
  end_of(cell).has('/')
    or (reports(findings, event, start_of(cell), x_rule)
      and reports(findings, event, end_of(cell), x_rule))
}

// The cell is a valid date or interval, and this is the span that it stands for.
pub spec fn is_valid_as(written: Str, span: Span, leeway: Leeway?, x_rule: XRule) -> Bool {
  span.is_written_as(spelling.normal_spelling(written.bytes), x_rule)
    and not span.runs_backward(leeway)
}

spec fn Cell.has_problem(self, problem: Problem) -> Bool {
  @state is :refused(problems) and problems.has(problem)
}

// The death has a latest possible day, and the burial's earliest is more than `days` after it.
spec fn is_buried_late(death: Span, burial: Span, days: Int, leeway: Leeway?) -> Bool {
  death.end is some(died)
    and burial.start is some(buried)
    and order.has_limits(died, leeway)
    and order.has_limits(buried, leeway)
    and order.earliest(buried, leeway) > order.latest(died, leeway) + days
}

// The burial's start is more than `days` after the death's end as written, and either has a mark.
spec fn is_late_but_for_a_mark(death: Span, burial: Span, days: Int) -> Bool {
  death.end is some(died)
    and burial.start is some(buried)
    and buried.period.first.number() - died.period.last.number() > days
    and (died.is_doubtful or buried.is_doubtful)
}

spec fn are_valid_as(death: Str, died: Span, burial: Str, buried: Span, options: Options) -> Bool {
  is_valid_as(death, died, options.leeway, options.x_rule)
    and is_valid_as(burial, buried, options.leeway, options.x_rule)
}

spec fn reports(findings: [Finding], event: Event, text: [u8], x_rule: XRule) -> Bool {
  unmarked = date.without_mark(text)
  if diagnosis.left_out_kind(unmarked, x_rule) is some(kind) {
    findings.has(:refused(event, :unsupported(kind)))
  } else {
    not period.is_impossible(unmarked, x_rule) or any problem: Problem {
      problem is :impossible(_) and findings.has(:refused(event, problem))
    }
  }
}

// A single date is both its own start and its own end.
spec fn start_of(cell: [u8]) -> [u8] { cell.cut('/').0 }

spec fn end_of(cell: [u8]) -> [u8] { cell.cut('/').1 else cell }

spec fn start_fits(written: Str, day: Day) -> Bool {
  period.agrees(date.without_mark(start_of(spelling.normal_spelling(written.bytes))), day)
}

spec fn end_fits(written: Str, day: Day) -> Bool {
  period.agrees(date.without_mark(end_of(spelling.normal_spelling(written.bytes))), day)
}

// The end of one cell or the start of the other has a mark, and no leeway says how far off it may
// be.
spec fn has_unlimited_doubt(earlier: Str, later: Str, leeway: Leeway?) -> Bool {
  leeway is none and (has_mark(end_of(earlier.bytes)) or has_mark(start_of(later.bytes)))
}

spec fn has_mark(text: [u8]) -> Bool { text.has('?') or text.has('~') or text.has('%') }

proof fn each_date_is_reported(
  findings: [Finding],
  event: Event,
  state: CellState,
  written: Str,
  x_rule: XRule,
) {
  spec cell = spelling.normal_spelling(written.bytes)

  require match state {
    :blank => cell == []
    :valid(valid) => valid.is_written_as(cell, x_rule)
    :refused(problems) => span.are_reasons_for(problems, cell, x_rule)
      and every problem in problems { findings.has(:refused(event, problem)) }
  }

  claim reports_each_date(findings, event, written, x_rule)

  an_end_needs_no_report(findings, event, start_of(cell), x_rule)
  an_end_needs_no_report(findings, event, end_of(cell), x_rule)
}

proof fn an_end_needs_no_report(findings: [Finding], event: Event, text: [u8], x_rule: XRule) {
  claim if span.is_end(text, x_rule) { reports(findings, event, text, x_rule) }
}

// A definite gap between two spans is a gap between any days that fit their cells' digits.
proof fn gap_is_as_written(
  earlier: Str,
  a: Span,
  later: Str,
  b: Span,
  days: DayCount,
  options: Options,
) {
  spec has_gap = a.precedes_by_more_than(b, days, options.leeway) is :definitely

  require is_valid_as(earlier, a, options.leeway, options.x_rule)
  require is_valid_as(later, b, options.leeway, options.x_rule)

  claim if has_gap { not has_unlimited_doubt(earlier, later, options.leeway) }
  claim every a_day: Day, b_day: Day {
    if has_gap and end_fits(earlier, a_day) and start_fits(later, b_day) {
      calendar.is_before(a_day, b_day) and b_day.number() - a_day.number() > days
    }
  } by {
    // Any days that fit lie within the two periods, so they're at least as far apart.
    if a.end is some(end) and b.start is some(start) {
      order.no_false_gap(end, start, days, options.leeway, a_day, b_day)
    }
  }

  marks_are_kept(earlier, a, options.x_rule)
  marks_are_kept(later, b, options.x_rule)
}

proof fn marks_are_kept(written: Str, span: Span, x_rule: XRule) {
  require span.is_written_as(spelling.normal_spelling(written.bytes), x_rule)

  claim if span.start is some(start) and has_mark(start_of(written.bytes)) { start.is_doubtful }
  claim if span.end is some(end) and has_mark(end_of(written.bytes)) { end.is_doubtful }
}
