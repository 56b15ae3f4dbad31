// A register is a CSV file whose header has the columns "death" and "burial", among any others.
import csv
import ./entry { Entry, Event, Finding }
import ./options { Options }

pub data Checked { normalized: Text, entry_count: Int, remarks: List<Remark> }

// `line` is where the entry starts, since a quoted cell may have line breaks.
pub data Remark { line: Int, topic: Topic }

pub type Topic =
  | dates(Cells, Finding)
  | cell_count(found: Int, expected: Int)
  | suspected_ditto(last_line: Int)

// An entry's two dates, as they come back. There may be millions of remarks, so they keep no more.
pub data Cells { death: Text, burial: Text }

// Why the file as a whole can't be checked.
pub type Unreadable =
  | not_utf8(line: Int)
  | not_csv(row_line: Int, csv.ParseError)
  | ditto_in_header(line: Int, last_line: Int)
  | missing_column(Event)
  | misnamed_column(Event, heading: Text)
  | repeated_column(Event)

pub fn check(contents: [u8], options: Options) -> Checked fails Unreadable {
  text = contents.utf8() else fail Unreadable.not_utf8(first_line_not_utf8(contents))
  var rows = csv.reader(text, ',')
  header: List<Text> = if next_filled_row(edit rows) { copy rows.row } else { [] }
  if header.any(cell => is_suspected_ditto(cell)) {
    fail Unreadable.ditto_in_header(rows.line, last_line(rows))
  }

  death_column = find_column(header, :death)
  burial_column = find_column(header, :burial)

  var entry_count = 0, remarks = List<Remark>(), changes = List<csv.Change>()
  while next_filled_row(edit rows) {
    entry_count += 1

    // This may be several entries run together, so nothing else about it can be trusted.
    if rows.row.any(cell => is_suspected_ditto(cell)) {
      remarks.push(Remark { line: rows.line, topic: :suspected_ditto(last_line(rows)) })
      continue
    }

    // A stray or missing comma shifts the columns, so there's no telling which cells are the dates.
    if rows.row.size != header.size {
      remarks.push(Remark { line: rows.line, topic: :cell_count(rows.row.size, header.size) })
      continue
    }

    (entry, findings) = Entry.check(rows.row[death_column], rows.row[burial_column], options)
    for finding in take findings {
      cells = Cells { death: entry.death.text, burial: entry.burial.text }
      remarks.push(Remark { line: rows.line, topic: :dates(cells, finding) })
    }

    for (column, event) in [(death_column, Event.death), (burial_column, Event.burial)] {
      normal = entry.cell(event).text
      if normal != rows.row[column] { changes.push(:set(rows.row_number, column, normal)) }
    }
  }

  normalized = csv.with_changes(text, csv.Writer.for_programs(','), changes) catch _ {
    panic("the whole text was just read, and each change is to one of its rows")
  }

  Checked { normalized, entry_count, remarks }
}

// A row whose cells are all blank is neither the header nor an entry.
fn next_filled_row(edit rows: csv.Reader) -> Bool {
  loop {
    // The error has the line on which the reader gave up, which may be far below the stray quote.
    has_row = rows.next() catch error { fail Unreadable.not_csv(rows.line, error) }
    if not has_row { return false }
    if not rows.row.all(cell => cell.is_blank()) { return true }
  }
}

const padding = ascii_set(" \t")

// A bare " that's typed as a ditto mark opens a quoted cell, which runs on to the next one. That
// cell begins with what followed the mark: the next comma, or the end of its line.
fn is_suspected_ditto(cell: Str) -> Bool {
  rest = cell.bytes[cell.bytes.skip(0, padding)..]
  (rest.starts_with(",") or rest.starts_with("\n") or rest.starts_with("\r\n")) and rest.has('\n')
}

// The line on which the current row ends.
fn last_line(rows: csv.Reader) -> Int { rows.line + rows.row.sum(cell => cell.count("\n")) }

fn find_column(header: [Text], event: Event) -> Size {
  column =
    header.find_where(name => is_column_for(name, event)) else fail why_missing(header, event)
  if header[column + 1..].any(name => is_column_for(name, event)) {
    fail Unreadable.repeated_column(event)
  }

  column
}

fn why_missing(header: [Text], event: Event) -> Unreadable {
  match header.first_where(name => name.lower_ascii().contains(event.name)) {
    some(heading) => :misnamed_column(event, heading)
    none => :missing_column(event)
  }
}

fn is_column_for(name: Str, event: Event) -> Bool { name.trim().equals_no_case_ascii(event.name) }

fn first_line_not_utf8(contents: [u8]) -> Int {
  var number = 1
  for line in contents.split('\n') {
    if line.utf8() is none { break }
    number += 1
  }

  number
}
