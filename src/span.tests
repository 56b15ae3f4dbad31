fn read(text: Str) -> Span { Span.read(text, none, :level_1) }

fn problems(text: Str, leeway: Leeway? = none) -> List<Problem> {
  _ = Span.read(text, leeway, :level_1) catch refusal { return refusal.problems }
  []
}

expect read("1850-03?")
  == Span { start: Date.read("1850-03?", :level_1), end: Date.read("1850-03?", :level_1) }

test "each end has its own precision and its own doubt" {
  expect read("1850-03-04/1851~")
    == Span { start: Date.read("1850-03-04", :level_1), end: Date.read("1851~", :level_1) }
  expect read("184X?/1850-03-XX")
    == Span { start: Date.read("184X?", :level_1), end: Date.read("1850-03-XX", :level_1) }
}

test "an open or unknown end sets no limit" {
  expect read(each("1850/..", "1850/")) == Span { start: Date.read("1850", :level_1), end: none }
  expect read(each("../1850", "/1850")) == Span { start: none, end: Date.read("1850", :level_1) }
}

test "the ends may overlap" {
  span = read(each("1850-03-04/1850-03-04", "1850-12-31/1850", "1850/1850-01-01", "1859/185X"))
  expect span.ends_before_start(none) == :not_definitely
}

test "an interval that definitely runs backward is impossible" {
  expect problems(each("1850-03-05/1850-03-04", "1851/1850-12"))
    == [:impossible(:ends_before_start)]
  expect problems("1850-03-10~/1850-03-04", 5) == [:impossible(:ends_before_start)]
}

test "doubt may account for an interval that runs backward" {
  expect Span.read("1850-03-10~/1850-03-04", 6, :level_1).ends_before_start(6) == :not_definitely
  expect read("1850-03-10~/1850-03-04").ends_before_start(none) == :needs_leeway
}

test "a problem at either end is the interval's" {
  expect problems(each("1850-13/1851", "1849/1850-13")) == [:impossible(:no_such_month(13))]
  expect problems(each("1850-21/..", "/1850-21")) == [:unsupported(:season)]
  expect problems("1700/01") == [:malformed(:too_few_digits)]
}

test "a reason that both ends share is given once" {
  expect problems("1860-01-00/1860-02-00") == [:impossible(:day_zero)]
  expect problems("1850-02-30/1850-02-31") == [:impossible(:past_month_end(1850, 2))]
  expect problems("1850-21/1850-22") == [:unsupported(:season)]
}

expect problems(each("/", "../..", "/..", "../")) == [:malformed(:no_ends)]
expect problems(each("04/03/1850", "1850//", "1850/1851/1852")) == [:malformed(:many_slashes)]
expect problems(each("..", "1850/...", "1850/..?", "1850/?")) == [:malformed(:unrecognized)]
