// Checks one entry's two dates, each by itself and then against each other.
import ./date { Date }
import ./order { Leeway }
import ./problem { Problem }
import ./span { Span }
import ./spelling

pub data Entry { death: Cell, burial: Cell }
pub type Event = death | burial

// `text` is what goes in the normalized register.
pub data Cell { text: Text, reading: Reading }
pub type Reading = blank | refused(Problem) | valid(Span)

pub type Finding =
  | blank(Event)
  | refused(Event, Problem)
  | interval_needs_leeway(Event)
  | burial_before_death
  | order_needs_leeway

pub fn Cell.read(written: Str, leeway: Leeway?) -> Cell {
  spec spelled = spelling.normal_spelling(written.bytes)
  claim every span: Span {
    is_valid_as(written, span, leeway) == (result.reading == :valid(span))
  }

  claim (result.reading is :blank) == every c in written.bytes { c is ' ' | '\t' | '\r' | '\n' }
  claim if result.reading is :valid(_) { result.text.bytes == spelled }
  claim if result.reading is not :valid(_) { result.text == written }
  claim spelling.is_faithful(result.text, written)

  normal = spelling.normalize(written)
  if normal.is_empty() { return Cell { text: written, reading: :blank } }
  span = Span.read(normal, leeway) catch problem {
    return Cell { text: written, reading: :refused(problem) }
  }

  Cell { text: normal, reading: :valid(span) }
}

pub fn Entry.cell(self, event: Event) -> read Cell {
  match event {
    :death => @death
    :burial => @burial
  }
}

pub fn Entry.findings(self, leeway: Leeway?) -> List<Finding> {
  claim result.has(:burial_before_death) == is_buried_before_death(self, leeway)
  claim if @death.reading is :refused(problem) { result.has(:refused(:death, problem)) }
  claim if @burial.reading is :refused(problem) { result.has(:refused(:burial, problem)) }

  var findings = List<Finding>()
  if @death.finding(:death, leeway) is some(finding) { findings.push(finding) }
  if @burial.finding(:burial, leeway) is some(finding) { findings.push(finding) }
  if @order_finding(leeway) is some(finding) { findings.push(finding) }
  findings
}

fn Cell.finding(self, event: Event, leeway: Leeway?) -> Finding? {
  match @reading {
    :blank => :blank(event)
    :refused(problem) => :refused(event, problem)
    :valid(span) => if span.needs_leeway(leeway) { :interval_needs_leeway(event) } else { none }
  }
}

fn Entry.order_finding(self, leeway: Leeway?) -> Finding? {
  :valid(burial) = @burial.reading else return none
  :valid(death) = @death.reading else return none
  latest_burial = try burial.end
  earliest_death = try death.start
  if order.definitely_precedes(latest_burial, earliest_death, leeway) {
    :burial_before_death
  } else if order.needs_leeway(latest_burial, earliest_death, leeway) {
    :order_needs_leeway
  } else {
    none
  }
}

// The cell is a valid date or interval, and this is the span that it stands for.
pub spec fn is_valid_as(written: Str, span: Span, leeway: Leeway?) -> Bool {
  span.is_written_as(spelling.normal_spelling(written.bytes)) and not span.runs_backward(leeway)
}

// The burial has a latest possible day, the death has an earliest, and the first is the earlier.
spec fn is_buried_before_death(entry: Entry, leeway: Leeway?) -> Bool {
  entry.burial.reading is :valid(burial)
    and burial.end is some(buried)
    and entry.death.reading is :valid(death)
    and death.start is some(died)
    and order.has_limits(buried, leeway)
    and order.has_limits(died, leeway)
    and order.latest(buried, leeway) < order.earliest(died, leeway)
}
