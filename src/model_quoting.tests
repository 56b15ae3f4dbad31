// Models a register that's sound as far as one row, whose quoting is broken. It writes the CSV by
// hand, and counts the lines as it goes.
import ./model_ditto { Gap }
import ./model_register { BlankRow, LineEnd, Other, Suspect }

// How the row goes wrong. Whole entries may stand between `opening` and `rest`, if a quote is open.
// The reader gives up on the last line of `rest`, or at the opening quote if that's never closed.
pub table Break    | opening: Str | rest: Str              | reason: Str {
  text_after_quote | ""           | `"Leeds" parish`       | "there's text after a cell's closing quote"
  inner_quote      | ""           | `5'2"`                 | "an unquoted cell contains a quote"
  lone_cr          | ""           | "\"Leeds\"\rparish"    | "a CR isn't followed by an LF"
  ditto_then_word  | `",1850`     | `Di,"Kirkgate, Leeds"` | "there's text after a cell's closing quote"
  word_then_word   | `"Leeds`     | `Di,"Kirkgate, Leeds"` | "there's text after a cell's closing quote"
  ditto_then_comma | `"`          | `Di,", near Leeds"`    | "an unquoted cell contains a quote"
  ditto_then_cr    | `"`          | "Di,\"\rLeeds"         | "a CR isn't followed by an LF"
  never_closed     | `",1850`     | `Di,""Nan"",1850`      | "a quote isn't closed"
}

pub type Above = blank(BlankRow) | entry(List<Other>) | suspected(Suspect)

// `cells` are the broken row's sound cells, which come before the break.
pub data Broken {
  has_bom: Bool,
  above_header: List<BlankRow>,
  above_entry: List<Above>?,  // none if it's the header that's broken
  cells: List<Other>,
  how: Break,
  gap: Gap,
  end: LineEnd,
}

fn Above.written(self) -> Text {
  match self {
    :blank(row) => row.written
    :entry(cells) => cells.map(cell => cell.written).join(",")
    :suspected(suspect) => suspect.written
  }
}

// Returns the file, and the message that should stop the run.
pub fn Broken.predict(self) -> (Text, Text) {
  end = @end.written
  var text: Text = if @has_bom { "\u{feff}" } else { "" }
  for row in @above_header { text.add(row.written + end) }
  if @above_entry is some(rows) {
    text.add("name,death,burial{end}")
    for row in rows { text.add(row.written() + end) }
  }

  row_line = current_line(text)
  for cell in @cells { text.add("{cell.written},") }

  opening_line = current_line(text)
  if @how.opening != "" {
    text.add(@how.opening + end + "Cy,1850,1851{end}".repeat(@gap))
  }

  text.add(@how.rest)

  found_line = if @how is :never_closed { opening_line } else { current_line(text) }
  joins: Text = if found_line == row_line {
    ""
  } else {
    "a quote joins this line to line {found_line}, where "
  }

  (text + "{end}Eve,1850,1851{end}", "line {row_line}: {joins}{@how.reason}")
}

fn current_line(text: Str) -> Int { text.count("\n") + 1 }
