fn verdict(a: Str, b: Str, days: DayCount, leeway: Leeway?) -> Verdict {
  precedes_by_more_than(Date.read(a, :level_1), Date.read(b, :level_1), days, leeway)
}

fn precedes(a: Str, b: Str, leeway: Leeway? = none) -> Bool {
  verdict(a, b, days: 0, leeway: leeway) is :definitely
}

test "a date precedes another only if all of its days do" {
  expect precedes("1850-03-03", "1850-03-04")
  expect precedes("1850-02", "1850-03-01")
  expect precedes("184X", "1850-XX-XX")
  expect precedes("-0001", "0000")
  expect not precedes("1850-03-04", "1850-03-04")
  expect not precedes("1850-03-05", "1850-03-04")
  expect not precedes("1850-03-XX", "1850-03-31")
  expect not precedes("1850-01-01", "185X")
}

test "doubt proves nothing without leeway, however wide the gap" {
  mark = each("?", "~", "%")
  expect not precedes("0001{mark}", "9999")
  expect not precedes("0001", "9999{mark}")
}

test "leeway widens each doubtful date, and no other" {
  expect precedes("1850-03-01", "1850-03-02", 1000)
  expect precedes("1850-03-01?", "1850-03-02", 0)
  expect precedes("1850-03-01~", "1850-03-11", 9)
  expect not precedes("1850-03-01~", "1850-03-11", 10)
  expect precedes("1850-03-01", "1850-03-11%", 9)
  expect not precedes("1850-03-01", "1850-03-11%", 10)
  expect precedes("1850-03-01?", "1850-03-11~", 4)
  expect not precedes("1850-03-01?", "1850-03-11~", 5)
}

test "leeway counts a leap day" {
  expect precedes("1852-02-28~", "1852-03-01", 1)
  expect not precedes("1850-02-28~", "1850-03-01", 1)
}

expect not precedes("-9999?", "9999?", Int.max_value())

test "leeway is asked for only where it could settle something" {
  expect verdict("1849?", "1850", days: 0, leeway: none) == :needs_leeway
  expect verdict("1849?", "1850", days: 0, leeway: 30) == :not_definitely
  expect verdict("1849", "1850", days: 0, leeway: none) == :definitely
  expect verdict("1850?", "1850", days: 0, leeway: none) == :not_definitely
}

// `a` precedes `b` by more than any fewer days than this, and by no more.
fn expect_gap(a: Str, b: Str, days: DayCount, leeway: Leeway? = none) {
  expect verdict(a, b, days - 1, leeway) == :definitely
  expect verdict(a, b, days, leeway) == :not_definitely
}

test "a gap is counted in real days, from one date's last to the other's first" {
  expect_gap("1850-03-04", "1850-03-05", 1)
  expect_gap("1850-03", "1850-04-08", 8)
  expect_gap("184X", "1850-02", 32)
  expect_gap("1852-02-25", "1852-03-04", 8)
  expect_gap("1900-02-25", "1900-03-04", 7)
  expect_gap("-0001-12-28", "0000-01-04", 7)
  expect_gap("-9999-01-01", "9999-12-31", 7_304_483)
}

test "leeway comes off a gap once for each doubtful date" {
  expect_gap("1850-03-01", "1850-03-21", 20, 3)
  expect_gap("1850-03-01?", "1850-03-21", 17, 3)
  expect_gap("1850-03-01", "1850-03-21%", 17, 3)
  expect_gap("1850-03-01~", "1850-03-21?", 14, 3)
}

test "no gap is proved by doubt without leeway, or against the largest numbers" {
  (first, last, most) = ("-9999?", "9999?", Int.max_value())
  expect verdict(first, last, days: each(0, 30), leeway: none) == :needs_leeway
  expect verdict(first, last, days: most, leeway: each(0, most)) == :not_definitely
  expect verdict(last, first, days: most, leeway: each(0, most)) == :not_definitely
}
