// Checks one entry's two dates, each by itself and then against each other.
import ./calendar { Day }
import ./date { Date }
import ./diagnosis
import ./options { Options }
import ./order { DayCount, Leeway }
import ./period { XRule }
import ./problem { Problem }
import ./span { Part, Span }
import ./spelling

pub data Entry { death: Cell, burial: Cell }
pub type Event = death | burial

// `text` is what goes in the normalized register.
pub data Cell { text: Text, reading: Reading }
pub type Reading = blank | refused(List<Problem>) | valid(Span)

pub type Finding =
  | blank(Event)
  | refused(Event, Problem)
  | single_reading(Event, Part, Text)
  | interval_needs_leeway(Event)
  | burial_before_death
  | order_needs_leeway
  | late_burial(DayCount)
  | lateness_needs_leeway(DayCount)

// Takes the two cells as the archivist wrote them, so that the claims reach from her text to the
// findings.
pub fn Entry.check(death: Str, burial: Str, options: Options) -> (Entry, List<Finding>) {
  spec leeway = options.leeway
  spec x_rule = options.x_rule
  spec within = options.within

  claim result.0.death == Cell.read(death, leeway, x_rule)
    and result.0.burial == Cell.read(burial, leeway, x_rule)
  claim result.1 == result.0.findings(options)

  // Two valid cells are a conflict by the spec's rule, and no others are.
  spec is_conflict = result.1.has(:burial_before_death)
  claim is_conflict == any died: Span, buried: Span {
    is_valid_as(death, died, leeway, x_rule)
      and is_valid_as(burial, buried, leeway, x_rule)
      and buried.is_before(died, leeway)
  }

  // If any two days that fit the written digits are in order, it isn't a conflict.
  claim every died: Day, buried: Day {
    if fits(start_of(spelling.normal_spelling(death.bytes)), died)
        and fits(end_of(spelling.normal_spelling(burial.bytes)), buried)
        and not calendar.is_before(buried, died) {
      not is_conflict
    }
  }

  // Without leeway, a mark anywhere in either of the dates that are compared rules out a conflict.
  claim if leeway is none and (has_mark(start_of(death.bytes)) or has_mark(end_of(burial.bytes))) {
    not is_conflict
  }

  // Two valid cells are late just by the rule for --within, and the finding has the number she
  // gave.
  claim every days: DayCount {
    result.1.has(:late_burial(days))
      == (within == days and any died: Span, buried: Span {
        is_valid_as(death, died, leeway, x_rule)
          and is_valid_as(burial, buried, leeway, x_rule)
          and is_buried_late(died, buried, days, leeway)
      })
  }

  // If any two days that fit the written digits are in time, it isn't late.
  spec is_late = within is some(allowed) and result.1.has(:late_burial(allowed))
  claim every died: Day, buried: Day {
    if fits(end_of(spelling.normal_spelling(death.bytes)), died)
        and fits(start_of(spelling.normal_spelling(burial.bytes)), buried)
        and within is some(days)
        and buried.number() - died.number() <= days {
      not is_late
    }
  }

  // Without leeway, a mark anywhere in either of those two dates rules out a late burial.
  claim if leeway is none and (has_mark(end_of(death.bytes)) or has_mark(start_of(burial.bytes))) {
    not is_late
  }

  claim not (is_late and is_conflict)

  // The note that asks for a leeway is given just when they're late as written, but for a mark.
  claim every days: DayCount {
    result.1.has(:lateness_needs_leeway(days))
      == (within == days and leeway is none and any died: Span, buried: Span {
        is_valid_as(death, died, leeway, x_rule)
          and is_valid_as(burial, buried, leeway, x_rule)
          and is_late_but_for_a_mark(died, buried, days)
      })
  }

  // Leaving out the leeway never hides a burial that some leeway would show to be late.
  claim every died: Span, buried: Span, other: Leeway {
    if leeway is none
        and within is some(days)
        and is_valid_as(death, died, leeway, x_rule)
        and is_valid_as(burial, buried, leeway, x_rule)
        and is_buried_late(died, buried, days, other) {
      is_late != result.1.has(:lateness_needs_leeway(days))
    }
  }

  // No impossible or unsupported date goes unreported, whatever else is wrong with the entry.
  claim reports_each_date(result.1, :death, spelling.normal_spelling(death.bytes), x_rule)
  claim reports_each_date(result.1, :burial, spelling.normal_spelling(burial.bytes), x_rule)

  entry = Entry {
    death: Cell.read(death, options.leeway, options.x_rule),
    burial: Cell.read(burial, options.leeway, options.x_rule),
  }

  findings = entry.findings(options)

  proof each_date_is_reported(
    findings,
    :death,
    entry.death.reading,
    spelling.normal_spelling(death.bytes),
    x_rule,
  )
  proof each_date_is_reported(
    findings,
    :burial,
    entry.burial.reading,
    spelling.normal_spelling(burial.bytes),
    x_rule,
  )

  proof if entry.death.reading is :valid(died) and entry.burial.reading is :valid(buried) {
    gap_is_as_written(burial, death, buried, died, 0, leeway, x_rule)
    if within is some(days) {
      gap_is_as_written(death, burial, died, buried, days, leeway, x_rule)
    }
  }

  (entry, findings)
}

pub fn Cell.read(written: Str, leeway: Leeway?, x_rule: XRule = :level_1) -> Cell {
  spec spelled = spelling.normal_spelling(written.bytes)
  claim every span: Span {
    is_valid_as(written, span, leeway, x_rule) == (result.reading == :valid(span))
  }

  claim (result.reading is :blank) == every c in written.bytes { c is ' ' | '\t' | '\r' | '\n' }
  claim if result.reading is :refused(problems) { span.are_reasons_for(problems, spelled, x_rule) }
  claim if result.reading is :valid(_) { result.text.bytes == spelled }
  claim if result.reading is not :valid(_) { result.text == written }
  claim spelling.is_faithful(result.text, written)

  normal = spelling.normalize(written)
  if normal.is_empty() { return Cell { text: written, reading: :blank } }
  span = Span.read(normal, leeway, x_rule) catch refusal {
    return Cell { text: written, reading: :refused(refusal.problems) }
  }

  Cell { text: normal, reading: :valid(span) }
}

pub fn Entry.cell(self, event: Event) -> read Cell {
  match event {
    :death => @death
    :burial => @burial
  }
}

fn Entry.findings(self, options: Options) -> List<Finding> {
  claim result.has(:burial_before_death)
    == (@death.reading is :valid(died)
      and @burial.reading is :valid(buried)
      and buried.is_before(died, options.leeway))

  claim every days: DayCount {
    result.has(:late_burial(days))
      == (options.within == days
        and @death.reading is :valid(died)
        and @burial.reading is :valid(buried)
        and is_buried_late(died, buried, days, options.leeway))
  }

  claim every days: DayCount {
    result.has(:lateness_needs_leeway(days))
      == (options.within == days
        and options.leeway is none
        and @death.reading is :valid(died)
        and @burial.reading is :valid(buried)
        and is_late_but_for_a_mark(died, buried, days))
  }

  claim every problem: Problem {
    result.has(:refused(:death, problem)) == @death.has_problem(problem)
      and result.has(:refused(:burial, problem)) == @burial.has_problem(problem)
  }

  var findings = @death.findings(:death, options) + @burial.findings(:burial, options)
  :valid(died) = @death.reading else return findings
  :valid(buried) = @burial.reading else return findings
  match buried.precedes(died, options.leeway) {
    :definitely => findings.push(:burial_before_death)
    :needs_leeway => findings.push(:order_needs_leeway)
    :not_definitely => {}
  }

  days = options.within else return findings
  match died.precedes_by_more_than(buried, days, options.leeway) {
    :definitely => findings.push(:late_burial(days))
    :needs_leeway => findings.push(:lateness_needs_leeway(days))
    :not_definitely => {}
  }

  findings
}

fn Cell.findings(self, event: Event, options: Options) -> List<Finding> {
  // It finds each of the cell's problems, and otherwise only notes on the cell.
  claim every problem: Problem {
    result.has(:refused(event, problem)) == @has_problem(problem)
  }

  claim every finding in result {
    match finding {
      :refused(about, _) => about == event
      :blank(_) | :single_reading(_, _, _) | :interval_needs_leeway(_) => true
      else => false
    }
  }

  match @reading {
    :blank => [:blank(event)]
    :refused(problems) => problems.map(problem => Finding.refused(event, problem))
    :valid(span) => {
      var notes = List<Finding>()

      // Level 1's Xs always have several readings, so don't spend time looking.
      if options.x_rule is :any_digit {
        for (part, reading) in span.single_readings(@text) {
          notes.push(:single_reading(event, part, reading))
        }
      }

      if span.ends_before_start(options.leeway) is :needs_leeway {
        notes.push(:interval_needs_leeway(event))
      }

      notes
    }
  }
}

// The cell is a valid date or interval, and this is the span that it stands for.
pub spec fn is_valid_as(written: Str, span: Span, leeway: Leeway?, x_rule: XRule) -> Bool {
  span.is_written_as(spelling.normal_spelling(written.bytes), x_rule)
    and not span.runs_backward(leeway)
}

spec fn Cell.has_problem(self, problem: Problem) -> Bool {
  @reading is :refused(problems) and problems.has(problem)
}

// The death has a latest possible day, and the burial's earliest is more than `days` after it.
spec fn is_buried_late(death: Span, burial: Span, days: Int, leeway: Leeway?) -> Bool {
  death.end is some(died)
    and burial.start is some(buried)
    and order.has_limits(died, leeway)
    and order.has_limits(buried, leeway)
    and order.earliest(buried, leeway) > order.latest(died, leeway) + days
}

// The burial's start is more than `days` after the death's end as written, and either has a mark.
spec fn is_late_but_for_a_mark(death: Span, burial: Span, days: Int) -> Bool {
  death.end is some(died)
    and burial.start is some(buried)
    and buried.period.first.number() - died.period.last.number() > days
    and (died.is_doubtful or buried.is_doubtful)
}

// With more than one slash, as in 04/03/1850, there's no telling what the dates are.
spec fn reports_each_date(findings: [Finding], event: Event, cell: [u8], x_rule: XRule) -> Bool {
  end_of(cell).has('/')
    or (reports(findings, event, start_of(cell), x_rule)
      and reports(findings, event, end_of(cell), x_rule))
}

spec fn reports(findings: [Finding], event: Event, text: [u8], x_rule: XRule) -> Bool {
  unmarked = date.without_mark(text)
  if diagnosis.left_out_kind(unmarked, x_rule) is some(kind) {
    findings.has(:refused(event, :unsupported(kind)))
  } else {
    not period.is_impossible(unmarked, x_rule) or any problem: Problem {
      problem is :impossible(_) and findings.has(:refused(event, problem))
    }
  }
}

// A single date is both its own start and its own end.
spec fn start_of(cell: [u8]) -> [u8] { cell.cut('/').0 }

spec fn end_of(cell: [u8]) -> [u8] { cell.cut('/').1 else cell }

spec fn fits(text: [u8], day: Day) -> Bool { period.agrees(date.without_mark(text), day) }

spec fn has_mark(text: [u8]) -> Bool { text.has('?') or text.has('~') or text.has('%') }

proof fn each_date_is_reported(
  findings: [Finding],
  event: Event,
  reading: Reading,
  cell: [u8],
  x_rule: XRule,
) {
  require match reading {
    :blank => cell == []
    :valid(valid) => valid.is_written_as(cell, x_rule)
    :refused(problems) => span.are_reasons_for(problems, cell, x_rule)
      and every problem in problems { findings.has(:refused(event, problem)) }
  }

  claim reports_each_date(findings, event, cell, x_rule)

  an_end_needs_no_report(findings, event, start_of(cell), x_rule)
  an_end_needs_no_report(findings, event, end_of(cell), x_rule)
}

proof fn an_end_needs_no_report(findings: [Finding], event: Event, text: [u8], x_rule: XRule) {
  claim if span.is_end(text, x_rule) { reports(findings, event, text, x_rule) }
}

// A definite gap between two spans is a gap between any days that fit their cells' digits.
proof fn gap_is_as_written(
  a_cell: Str,
  b_cell: Str,
  a: Span,
  b: Span,
  days: DayCount,
  leeway: Leeway?,
  x_rule: XRule,
) {
  spec a_text = spelling.normal_spelling(a_cell.bytes)
  spec b_text = spelling.normal_spelling(b_cell.bytes)
  spec has_gap = a.precedes_by_more_than(b, days, leeway) is :definitely

  require a.is_written_as(a_text, x_rule), b.is_written_as(b_text, x_rule)

  claim if has_gap and leeway is none {
    not has_mark(end_of(a_cell.bytes)) and not has_mark(start_of(b_cell.bytes))
  }

  claim every a_day: Day, b_day: Day {
    if has_gap and fits(end_of(a_text), a_day) and fits(start_of(b_text), b_day) {
      calendar.is_before(a_day, b_day) and b_day.number() - a_day.number() > days
    }
  } by {
    // Any days that fit lie within the two periods, so they're at least as far apart.
    if a.end is some(end) and b.start is some(start) {
      order.no_false_gap(end, start, days, leeway, a_day, b_day)
    }
  }

  marks_are_kept(a_cell, a, x_rule)
  marks_are_kept(b_cell, b, x_rule)
}

proof fn marks_are_kept(written: Str, span: Span, x_rule: XRule) {
  require span.is_written_as(spelling.normal_spelling(written.bytes), x_rule)

  claim if span.start is some(start) and has_mark(start_of(written.bytes)) { start.is_doubtful }
  claim if span.end is some(end) and has_mark(end_of(written.bytes)) { end.is_doubtful }
}
