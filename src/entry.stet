// Checks one entry's two dates, each by itself and then against each other.
part entry_rules

import ./options { Options }
import ./order { DayCount, Leeway }
import ./period { XRule }
import ./problem { Problem }
import ./span { Part, Span }
import ./spelling

pub data Entry { death: Cell, burial: Cell }
pub type Event = death | burial

// `text` is what goes in the normalized register.
pub data Cell { text: Text, state: CellState }
pub type CellState = blank | refused(List<Problem>) | valid(Span)

pub type Finding =
  | blank(Event)
  | refused(Event, Problem)
  | single_reading(Event, Part, Text)
  | interval_needs_leeway(Event)
  | burial_before_death
  | order_needs_leeway
  | late_burial(DayCount)
  | lateness_needs_leeway(DayCount)

// Takes the two cells as the archivist wrote them, so that the claims reach from her text to the
// findings. entry_rules.stet spells out the rules that they name.
pub fn Entry.check(death: Str, burial: Str, options: Options) -> (Entry, List<Finding>) {
  claim result.0.death == Cell.read(death, options.leeway, options.x_rule)
    and result.0.burial == Cell.read(burial, options.leeway, options.x_rule)
  claim result.1 == result.0.findings(options)

  claim conflict_follows_the_rule(result.1, death, burial, options)
  claim conflict_is_no_false_alarm(result.1, death, burial, options)
  claim lateness_follows_the_rule(result.1, death, burial, options)
  claim lateness_is_no_false_alarm(result.1, death, burial, options)
  claim lateness_note_follows_the_rule(result.1, death, burial, options)
  claim no_mark_hides_lateness(result.1, death, burial, options)
  claim no_conflict_is_late(result.1)
  claim reports_each_date(result.1, :death, death, options.x_rule)
  claim reports_each_date(result.1, :burial, burial, options.x_rule)

  entry = Entry {
    death: Cell.read(death, options.leeway, options.x_rule),
    burial: Cell.read(burial, options.leeway, options.x_rule),
  }

  findings = entry.findings(options)

  proof each_date_is_reported(findings, :death, entry.death.state, death, options.x_rule)
  proof each_date_is_reported(findings, :burial, entry.burial.state, burial, options.x_rule)
  proof if entry.death.state is :valid(died) and entry.burial.state is :valid(buried) {
    gap_is_as_written(burial, buried, death, died, days: 0, options: options)
    if options.within is some(days) {
      gap_is_as_written(death, died, burial, buried, days, options)
    }
  }

  (entry, findings)
}

pub fn Cell.read(written: Str, leeway: Leeway?, x_rule: XRule) -> Cell {
  spec spelled = spelling.normal_spelling(written.bytes)
  claim every span: Span {
    is_valid_as(written, span, leeway, x_rule) == (result.state == :valid(span))
  }

  claim (result.state is :blank) == every c in written.bytes { c is ' ' | '\t' | '\r' | '\n' }
  claim if result.state is :refused(problems) { span.are_reasons_for(problems, spelled, x_rule) }
  claim if result.state is :valid(_) { result.text.bytes == spelled }
  claim if result.state is not :valid(_) { result.text == written }
  claim spelling.is_faithful(result.text, written)

  normal = spelling.normalize(written)
  if normal.is_empty() { return Cell { text: written, state: :blank } }
  span = Span.read(normal, leeway, x_rule) catch refusal {
    return Cell { text: written, state: :refused(refusal.problems) }
  }

  Cell { text: normal, state: :valid(span) }
}

pub fn Entry.cell(self, event: Event) -> read Cell {
  match event {
    :death => @death
    :burial => @burial
  }
}

fn Entry.findings(self, options: Options) -> List<Finding> {
  claim result.has(:burial_before_death)
    == (@death.state is :valid(died)
      and @burial.state is :valid(buried)
      and buried.is_before(died, options.leeway))

  claim every days: DayCount {
    result.has(:late_burial(days))
      == (options.within == days
        and @death.state is :valid(died)
        and @burial.state is :valid(buried)
        and is_buried_late(died, buried, days, options.leeway))
  }

  claim every days: DayCount {
    result.has(:lateness_needs_leeway(days))
      == (options.within == days
        and options.leeway is none
        and @death.state is :valid(died)
        and @burial.state is :valid(buried)
        and is_late_but_for_a_mark(died, buried, days))
  }

  claim every problem: Problem {
    result.has(:refused(:death, problem)) == @death.has_problem(problem)
      and result.has(:refused(:burial, problem)) == @burial.has_problem(problem)
  }

  var findings = @death.findings(:death, options) + @burial.findings(:burial, options)
  :valid(died) = @death.state else return findings
  :valid(buried) = @burial.state else return findings
  match buried.precedes(died, options.leeway) {
    :definitely => findings.push(:burial_before_death)
    :needs_leeway => findings.push(:order_needs_leeway)
    :not_definitely => {}
  }

  days = options.within else return findings
  match died.precedes_by_more_than(buried, days, options.leeway) {
    :definitely => findings.push(:late_burial(days))
    :needs_leeway => findings.push(:lateness_needs_leeway(days))
    :not_definitely => {}
  }

  findings
}

fn Cell.findings(self, event: Event, options: Options) -> List<Finding> {
  // It finds each of the cell's problems, and otherwise only notes on the cell.
  claim every problem: Problem {
    result.has(:refused(event, problem)) == @has_problem(problem)
  }

  claim every finding in result {
    match finding {
      :refused(about, _) => about == event
      :blank(_) | :single_reading(_, _, _) | :interval_needs_leeway(_) => true
      else => false
    }
  }

  match @state {
    :blank => [:blank(event)]
    :refused(problems) => problems.map(problem => Finding.refused(event, problem))
    :valid(span) => {
      var notes = List<Finding>()

      // Level 1's Xs always have several readings, so don't spend time looking.
      if options.x_rule is :any_digit {
        for (part, reading) in span.single_readings(@text) {
          notes.push(:single_reading(event, part, reading))
        }
      }

      if span.ends_before_start(options.leeway) is :needs_leeway {
        notes.push(:interval_needs_leeway(event))
      }

      notes
    }
  }
}
