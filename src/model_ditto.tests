// Models a register that's typed by hand, one entry to a line, with bare ditto marks anywhere. It
// knows nothing of cells or of how a ditto is suspected: each mark just opens or closes a quote.
import ./model_register { LineEnd }

pub type Column = Int where 0 <= it <= 4
pub type Gap = Int where 0 <= it <= 40

pub table Padding | written: Str {
  nothing         | ""
  space           | " "
  mixed           | "\t \t"
}

// A line with marks in these columns, and how many lines without any come after it.
pub data Marked { columns: List<Column>, padding: Padding, end: LineEnd, gap: Gap }

// If a quote would be left open, a last line has a mark in the column `closing`.
pub data Typed { header_mark: Column?, lines: List<Marked>, closing: Column }

// `joins` has the first and last line of each run of lines that the marks join.
pub data Page { text: Text = "", joins: List<(Int, Int)> = [], opened_on: Int? = none }

const headings = ["name", "death", "abode", "burial", "cause"]
const sound_entry = ["Ann", "1850-03-01", "Leeds", "1850-03-04", "fever"]

pub fn Typed.page(self) -> Page {
  var page = Page {}
  page.add_line(headings, if @header_mark is some(column) { [column] } else { [] })
  for line in @lines {
    page.add_line(sound_entry, line.columns, line.padding, line.end)
    for _ in 0..line.gap { page.add_line(sound_entry, []) }
  }

  if page.opened_on is not none { page.add_line(sound_entry, [@closing]) }
  page
}

// Padding goes inside the quote. Outside, it would be broken quoting, which stops the run.
fn Page.add_line(
  edit self,
  words: [Str],
  marks: [Column],
  padding: Padding = :nothing,
  end: LineEnd = :lf,
) {
  var is_open = @opened_on is not none, cells = List<Text>()
  for column, word in words {
    if marks.has(column) {
      cells.push(if is_open { "{padding.written}\"" } else { "\"{padding.written}" })
      is_open = not is_open
    } else {
      cells.push(word)
    }
  }

  number = @text.count("\n") + 1
  @text.add(cells.join(",") + end.written)
  if is_open {
    @opened_on = @opened_on else number
  } else if @opened_on.take() is some(first) {
    @joins.push((first, number))
  }
}
