// Models a header whose names may have other text around them, and the reason why it's refused.

// `column` is the one that the word names, if any.
pub table Word | written: Str | column: Str {
  death        | "death"      | "death"
  loud_death   | "DEATH"      | "death"
  burial       | "burial"     | "burial"
  mixed_burial | "BuriAL"     | "burial"
  name         | "name"       | ""
  buried       | "buried"     | ""
}

// `shown` is how it's quoted in a message.
pub table Extra  | written: Str | shown: Str {
  nothing        | ""           | ""
  space          | " "          | " "
  semicolons     | ";age;"      | ";age;"
  tab            | "age\t"      | "age\u{fffd}"
  no_break_space | "\u{a0}"     | "\u{a0}"
  line_break     | "of\n"       | "of\u{fffd}"
  escape         | "\u{1b}[2J"  | "\u{fffd}[2J"
  quote          | `\""`        | `\"`
}

pub data Heading { before: Extra, word: Word, after: Extra }

fn Heading.is_bare(self) -> Bool { @before is :nothing | :space and @after is :nothing | :space }

pub fn header(headings: [Heading]) -> Text {
  headings.map(cell => "\"{cell.before.written}{cell.word.written}{cell.after.written}\"").join(",")
}

// The message that should stop the run, if any.
pub fn complaint(headings: [Heading]) -> Text? {
  for column in ["death", "burial"] {
    mentions = headings.filter(heading => heading.word.column == column)
    bare_count = mentions.count(heading => heading.is_bare())
    if bare_count == 1 { continue }
    if bare_count > 1 { return "the header has more than one column named {column}" }

    first = mentions.first() else return "the header has no column named {column}"
    return "the header has no column named {column}, "
      + "only \"{first.before.shown}{first.word.written}{first.after.shown}\". "
      + "Put commas between the columns, and name this one just {column}"
  }

  none
}
