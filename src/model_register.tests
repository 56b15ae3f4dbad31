// Models a whole register: the file, and all that the command should print for it. It writes the
// CSV by hand, and leaves each entry's dates to the model in model.tests.
import server/scenarios { CommandResult }
import ./model
import ./model_inputs { Cell, Run, When }

// A cell in a column that isn't a date, as it stands in the file.
pub table Other     | written: Str {
  name              | "Bell"
  empty             | ""
  padded            | "  Zoë "
  needless_quotes   | `"Cole"`
  comma             | `"Bell, Ann"`
  quote             | `"""Nan"""`
  line_break        | "\"of\nEly\""
  blank_line_inside | "\"of\r\n\r\nEly\n\""
  like_a_row        | "\"of\n1851,1850\n\""
  comma_first       | `" , near Ely"`
  comma_at_break    | "\"fever,\n,and ague\""
  like_a_date       | "185x ?~"
  formula           | "=A1"
}

// A suspected ditto, as it stands in the file.
pub table Suspect | written: Str {
  comma           | "\",1850\nCy,\""
  padded_comma    | "\" \t,\r\n\r\n\""
  lf              | "\"\n1851,1850\n\""
  padded_crlf     | "\"\t \r\n185x\""
}

// A suspect takes the place of the cell in this column, or is an extra one if there's none.
pub type Column = Int where 0 <= it <= 8

pub table LineEnd | written: Str {
  lf              | "\n"
  crlf            | "\r\n"
}

// How many other columns stand before, between and after the two dates.
pub type Few = Int where 0 <= it <= 2
pub data Layout { before: Few, between: Few, after: Few, is_burial_first: Bool }

// A row that isn't an entry, and that may stand above the header too.
pub table BlankRow | written: Str {
  empty_line       | ""
  spaces           | " \t"
  commas           | ",,"
  blank_cells      | ` ,"",`
  line_break       | "\"\n\","
}

pub data Line { row: Row, others: [Other; 6], quotes_dates: Bool, end: LineEnd }

// Real dates have a case of their own, so that conflicts are common.
pub type Row =
  | dated(death: When, burial: When)
  | mixed(death: Cell, burial: Cell)
  | extra_cell(Cell)
  | one_cell
  | suspected(Cell, Suspect, Column)
  | blank(BlankRow)

pub data Register {
  has_bom: Bool,
  above_header: List<(BlankRow, LineEnd)>,
  layout: Layout,
  headings: [Other; 6],
  lines: List<Line>,
  ends_last_line: Bool,
}

fn Layout.width(self) -> Int { @before + @between + @after + 2 }

fn Layout.arrange(self, death: Str, burial: Str, others: [Other]) -> List<Text> {
  var cells: List<Text> = others[..@width() - 2].map(other => copy other.written)
  cells.insert(@before + @between, if @is_burial_first { death } else { burial })
  cells.insert(@before, if @is_burial_first { burial } else { death })
  cells
}

fn Line.text(self, layout: Layout, spell: fn(Cell) -> Text, run: Run) -> Text {
  match @row {
    :dated(death, burial) => @entry_text(:dated(death), :dated(burial), layout, spell, run)
    :mixed(death, burial) => @entry_text(death, burial, layout, spell, run)
    :extra_cell(cell) => @entry_text(cell, cell, layout, same => same.written(run), run) + ",x"
    :one_cell => "185x"
    :suspected(cell, suspect, column) => {
      date = "\"{cell.written(run)}\""
      var cells = layout.arrange(date, date, @others)
      if column < cells.size {
        cells[column] = suspect.written
      } else {
        cells.push(suspect.written)
      }

      cells.join(",")
    }
    :blank(row) => row.written
  }
}

// A date that had quotes keeps them, even once it has lost the line break that needed them.
fn Line.entry_text(
  self,
  death: Cell,
  burial: Cell,
  layout: Layout,
  spell: fn(Cell) -> Text,
  run: Run,
) -> Text {
  cells = [death, burial].map(cell => {
    if @quotes_dates or cell.written(run).has('\n') { "\"{spell(cell)}\"" } else { spell(cell) }
  })

  layout.arrange(cells[0], cells[1], @others).join(",")
}

// The report's lines about this row, which starts on line `first`, or none if it isn't an entry.
fn Line.remarks(self, first: Int, layout: Layout, run: Run) -> List<Text>? {
  unchecked = "where the header has {layout.width()}, so the entry wasn't checked"
  match @row {
    :blank(_) => none
    :mixed(:blank(_), :blank(_)) if @others[..layout.width() - 2].all(other => other == :empty) =>
      none
    :dated(death, burial) => model.remarks(:dated(death), :dated(burial), run)
    :mixed(death, burial) => model.remarks(death, burial, run)
    :extra_cell(_) => ["malformed: {layout.width() + 1} cells {unchecked}"]
    :one_cell => ["malformed: 1 cell {unchecked}"]
    :suspected(_, _, _) => {
      last = first + @text(layout, cell => cell.written(run), run).count("\n")
      [ditto_remark(first, last)]
    }
  }
}

pub const ditto_advice = `Write do. or """" instead`

pub fn ditto_remark(first: Int, last: Int) -> Text {
  "malformed: a suspected ditto mark (\") joins lines {first} to {last} into one entry, "
    + "so those lines weren't checked. {ditto_advice}"
}

// Returns the file, and what the command should make of it.
pub fn Register.predict(self, run: Run) -> (Text, CommandResult) {
  var header: Text = if @has_bom { "\u{feff}" } else { "" }
  for (row, end) in @above_header { header.add(row.written + end.written) }
  header.add("{@layout.arrange("death", " Burial", @headings).join(",")}\n")

  var input = header, stdout = header, report = List<Text>(), entries = 0
  for at, line in @lines {
    number = input.count("\n") + 1
    if line.remarks(number, @layout, run) is some(remarks) {
      entries += 1
      for remark in remarks { report.push("line {number}: {remark}") }
    }

    end = if at + 1 < @lines.size or @ends_last_line { line.end.written } else { "" }
    input.add(line.text(@layout, cell => cell.written(run), run) + end)
    stdout.add(line.text(@layout, cell => model.normalized(cell, run), run) + end)
  }

  (input, outcome(stdout, report.map(remark => remark[..]), entries))
}

// Adds the summary and the exit code to remarks that read "line N: KIND: …".
pub fn outcome(stdout: Str, remarks: [Str], entries: Int) -> CommandResult {
  var stderr = "", kinds = List<Str>()
  for remark in remarks {
    stderr.add("{remark}\n")
    kind = remark.split(':').get(1) else panic("a remark names its kind")
    kinds.push(kind.trim())
  }

  conflicts = kinds.count(kind => kind == "conflict")
  problems = kinds.count(kind => kind is "late" | "impossible" | "unsupported" | "malformed")
  stderr.add("{entries.with_noun("entry", "entries")}: ")
  stderr.add("{conflicts.with_noun("burial before death", "burials before death")}, ")
  stderr.add("{problems.with_noun("other problem", "other problems")}, ")
  stderr.add("{kinds.count(kind => kind == "note").with_noun("note", "notes")}\n")
  CommandResult { exit_code: if conflicts + problems > 0 { 1 } else { 0 }, stdout, stderr }
}
