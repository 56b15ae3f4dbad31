// Draws the text that follows a bracket or a date, and checks what the cell is called.
import ./entry { Cell }

table Piece | written: Str {
  zero      | "0"
  year      | "1859"
  small_x   | "x"
  capital_x | "X"
  letter    | "c"
  first     | "A"
  last      | "z"
  word      | "see"
  accented  | "é"
  colon     | ":"
  clock     | "9:30"
  space     | " "
  dots      | ".."
  comma     | ","
  hyphen    | "-"
}

fn Piece.has_digit(self) -> Bool { self is :zero | :year | :clock }

fn spell(pieces: [Piece]) -> Text { pieces.map(piece => piece.written).join("") }

// It's called `kind`, or if there's none, it's malformed as any other words are.
fn expect_called(text: Str, kind: Unsupported?, x_rule: XRule) {
  problem: Problem = match kind {
    some(unsupported) => :unsupported(unsupported)
    none => :malformed(if text.is_ascii() { :unrecognized } else { :not_ascii })
  }

  expect Cell.read(text, none, x_rule).state == :refused([problem])
}

test "text in brackets is a set only if it has a digit and no word" (
  pieces: List<Piece>,
  has_braces: Bool,
  x_rule: XRule,
) {
  text: Text = if has_braces { "\{{spell(pieces)}}" } else { "[{spell(pieces)}]" }
  is_set = pieces.any(piece => piece.has_digit())
    and not pieces.any(piece => piece is :letter | :first | :last | :word)
  expect_called(text, if is_set { :set } else { none }, x_rule)
}

test "text after a date is a time only if it has a colon between two digits" (
  pieces: List<Piece>,
  x_rule: XRule,
) {
  var is_time = pieces.has(:clock)
  for at in 0..pieces.size {
    if pieces[at..] is [before, :colon, after, ..] and before.has_digit() and after.has_digit() {
      is_time = true
    }
  }

  for date in ["1850", "1850-03-04", "-185x-03"] {
    expect_called("{date} {spell(pieces)}.", if is_time { :time_of_day } else { none }, x_rule)
  }
}
