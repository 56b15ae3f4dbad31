// The report's wording: a line for each remark, and then a summary.
import printf
import ./entry { Event, Finding }
import ./register { Checked, DateTexts, Remark, Unreadable }

// Each line names its kind, so that the report can be searched. A note is about something
// that couldn't be checked or is worth a second look, and needn't be a mistake.
type Kind = conflict | late | impossible | unsupported | malformed | note

pub fn has_problems(checked: Checked) -> Bool {
  checked.remarks.any(remark => kind_of(remark) != :note)
}

pub fn write(checked: Checked) -> Text {
  var report = ""
  for remark in checked.remarks {
    report.add("line {remark.line}: {kind_of(remark).name}: {describe(remark)}\n")
  }

  report + "{summary(checked)}\n"
}

fn summary(checked: Checked) -> Text {
  conflicts = checked.remarks.count(remark => kind_of(remark) == :conflict)
  notes = checked.remarks.count(remark => kind_of(remark) == :note)
  others = checked.remarks.size - conflicts - notes
  counts = [
    conflicts.with_noun("burial before death", "burials before death"),
    others.with_noun("other problem", "other problems"),
    notes.with_noun("note", "notes"),
  ]
  "{checked.entry_count.with_noun("entry", "entries")}: {counts.join(", ")}"
}

fn kind_of(remark: Remark) -> Kind {
  match remark.topic {
    :cell_count(_, _) | :suspected_ditto(_) => :malformed
    :dates(_, finding) => match finding {
      :burial_before_death => :conflict
      :late_burial(_) => :late
      :refused(_, :impossible(_)) => :impossible
      :refused(_, :unsupported(_)) => :unsupported
      :refused(_, :malformed(_)) => :malformed
      :blank(_) | :single_reading(_, _, _) => :note
      :interval_needs_leeway(_) | :order_needs_leeway | :lateness_needs_leeway(_) => :note
    }
  }
}

fn describe(remark: Remark) -> Text {
  match remark.topic {
    :cell_count(found, expected) => "{found.with_noun("cell", "cells")} where the header has {expected}, so the entry wasn't checked"
    :suspected_ditto(last_line) => "{ditto_joins(remark.line, last_line)} into one entry, so those lines weren't checked. {ditto_advice}"
    :dates(texts, finding) => describe_finding(texts, finding)
  }
}

const ditto_advice = `Write do. or """" instead`

fn ditto_joins(line: Int, last_line: Int) -> Text {
  "a suspected ditto mark (\") joins lines {line} to {last_line}"
}

fn describe_finding(texts: DateTexts, finding: Finding) -> Text {
  match finding {
    :blank(event) => "{event.name} is blank, so the dates weren't compared"
    :refused(event, problem) => "{quote(texts, event)}: {problem.reason()}"
    :single_reading(event, part, reading) => {
      which: Text = if part is :whole { "" } else { "the {part.name} of " }
      "{which}{quote(texts, event)} can only be \"{reading}\""
    }
    :interval_needs_leeway(event) =>
      "give --leeway to decide whether {quote(texts, event)} ends before it starts"
    :order_needs_leeway =>
      "give --leeway to decide the order of {quote(texts, :death)} and {quote(texts, :burial)}"
    :burial_before_death => "{quote(texts, :burial)} is before {quote(texts, :death)}"
    :late_burial(days) => describe_lateness(texts, days)
    :lateness_needs_leeway(days) =>
      "give --leeway to decide whether {describe_lateness(texts, days)}"
  }
}

fn describe_lateness(texts: DateTexts, days: Int) -> Text {
  unit = if days == 1 { "day" } else { "days" }
  "{quote(texts, :burial)} is more than {days} {unit} after {quote(texts, :death)}"
}

fn quote(texts: DateTexts, event: Event) -> Text {
  text = if event is :death { texts.death } else { texts.burial }
  "{event.name} {in_quotes(text)}"
}

// A cell may hold a line break or a terminal's escape code, and neither may reach the report.
fn in_quotes(cell: Str) -> Text { "\"{printf.replace_control_chars(cell)}\"" }

pub fn describe_unreadable(unreadable: Unreadable) -> Text {
  match unreadable {
    :not_utf8(line) => "line {line}: the text isn't UTF-8"
    :not_csv(line, error) if error.line > line =>
      "line {line}: a quote joins this line to line {error.line}, where {error.kind.message()}"
    :not_csv(line, error) => "line {line}: {error.kind.message()}"
    :ditto_in_header(line, last_line) =>
      "line {line}: {ditto_joins(line, last_line)} into the header. {ditto_advice}"
    :missing_column(event) => "the header has no column named {event.name}"
    :misnamed_column(event, heading) =>
      "the header has no column named {event.name}, only {in_quotes(heading)}. "
        + "Put commas between the columns, and name this one just {event.name}"
    :repeated_column(event) => "the header has more than one column named {event.name}"
  }
}
