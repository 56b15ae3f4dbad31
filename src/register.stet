// A register is a CSV file whose header has the columns "death" and "burial", among any others.
import csv
import ./entry { Entry, Event, Finding }
import ./options { Options }

pub data Checked { normalized: Text, entry_count: Int, remarks: List<Remark> }

// `line` is where the entry starts, since a quoted cell may have line breaks.
pub data Remark { line: Int, topic: Topic }

pub type Topic =
  | dates(DateTexts, Finding)
  | cell_count(found: Int, expected: Int)
  | suspected_ditto(last_line: Int)

// An entry's two dates, as they come back. There may be millions of remarks, so they keep no more.
pub data DateTexts { death: Text, burial: Text }

// Why the file as a whole can't be checked.
pub type Unreadable =
  | not_utf8(line: Int)
  | not_csv(row_line: Int, csv.ParseError)
  | ditto_in_header(line: Int, last_line: Int)
  | missing_column(Event)
  | misnamed_column(Event, heading: Text)
  | repeated_column(Event)

// Where the header puts the two dates, and how many columns it has in all.
data Columns { death: Size, burial: Size, count: Size }

pub fn check(contents: [u8], options: Options) -> Checked fails Unreadable {
  text = decode(contents)
  var rows = csv.reader(text, ',')
  columns = read_header(edit rows)

  var entry_count = 0, remarks = List<Remark>(), changes = List<csv.Change>()
  while next_filled_row(edit rows) {
    entry_count += 1
    match why_set_aside(rows, columns) {
      some(topic) => remarks.push(Remark { line: rows.line, topic })
      none => check_dates(rows, columns, options, edit remarks, edit changes)
    }
  }

  Checked { normalized: rewrite(text, changes), entry_count, remarks }
}

fn decode(contents: [u8]) -> Str {
  contents.utf8() else fail Unreadable.not_utf8(first_line_not_utf8(contents))
}

fn first_line_not_utf8(contents: [u8]) -> Int {
  var number = 1
  for line in contents.split('\n') {
    if line.utf8() is none { break }
    number += 1
  }

  number
}

fn read_header(edit rows: csv.Reader) -> Columns {
  if not next_filled_row(edit rows) { fail Unreadable.missing_column(:death) }
  if has_suspected_ditto(rows.row) { fail Unreadable.ditto_in_header(rows.line, last_line(rows)) }

  death = find_column(rows.row, :death)
  burial = find_column(rows.row, :burial)
  Columns { death, burial, count: rows.row.size }
}

fn find_column(header: [Text], event: Event) -> Size {
  column =
    header.find_where(name => is_column_for(name, event)) else fail why_missing(header, event)
  if header[column + 1..].any(name => is_column_for(name, event)) {
    fail Unreadable.repeated_column(event)
  }

  column
}

fn why_missing(header: [Text], event: Event) -> Unreadable {
  match header.first_where(name => name.lower_ascii().contains(event.name)) {
    some(heading) => :misnamed_column(event, heading)
    none => :missing_column(event)
  }
}

fn is_column_for(name: Str, event: Event) -> Bool { name.trim().equals_no_case_ascii(event.name) }

// Why the current row's dates can't be checked, if they can't.
fn why_set_aside(rows: csv.Reader, columns: Columns) -> Topic? {
  // This may be several entries run together, so nothing else about it can be trusted.
  if has_suspected_ditto(rows.row) { return :suspected_ditto(last_line(rows)) }

  // A stray or missing comma shifts the columns, so there's no telling which cells are the dates.
  if rows.row.size != columns.count { return :cell_count(rows.row.size, columns.count) }

  none
}

// Adds a remark for each finding about the current row, and a change for each date that's
// respelled.
fn check_dates(
  rows: csv.Reader,
  columns: Columns,
  options: Options,
  edit remarks: List<Remark>,
  edit changes: List<csv.Change>,
) {
  (entry, findings) = Entry.check(rows.row[columns.death], rows.row[columns.burial], options)
  for finding in take findings {
    texts = DateTexts { death: entry.death.text, burial: entry.burial.text }
    remarks.push(Remark { line: rows.line, topic: :dates(texts, finding) })
  }

  for (column, event) in [(columns.death, Event.death), (columns.burial, Event.burial)] {
    normal = entry.cell(event).text
    if normal != rows.row[column] { changes.push(:set(rows.row_number, column, normal)) }
  }
}

fn rewrite(text: Str, changes: [csv.Change]) -> Text {
  csv.with_changes(text, csv.Writer.for_programs(','), changes) catch _ {
    panic("the whole text was just read, and each change is to one of its rows")
  }
}

// A row whose cells are all blank is neither the header nor an entry.
fn next_filled_row(edit rows: csv.Reader) -> Bool {
  loop {
    // The error has the line on which the reader gave up, which may be far below the stray quote.
    has_row = rows.next() catch error { fail Unreadable.not_csv(rows.line, error) }
    if not has_row { return false }
    if not rows.row.all(cell => cell.is_blank()) { return true }
  }
}

fn has_suspected_ditto(row: [Text]) -> Bool { row.any(cell => is_suspected_ditto(cell)) }

const padding = ascii_set(" \t")

// A bare " that's typed as a ditto mark opens a quoted cell, which runs on to the next one. That
// cell begins with what followed the mark: the next comma, or the end of its line.
fn is_suspected_ditto(cell: Str) -> Bool {
  rest = cell.bytes[cell.bytes.skip(0, padding)..]
  (rest.starts_with(",") or rest.starts_with("\n") or rest.starts_with("\r\n")) and rest.has('\n')
}

// The line on which the current row ends.
fn last_line(rows: csv.Reader) -> Int { rows.line + rows.row.sum(cell => cell.count("\n")) }
