test "each mark makes a date doubtful, and leaves its days alone" {
  text = each("1850", "1850-03", "1850-03-04", "185X", "1850-03-XX", "-0044")
  plain = Date.read(text, :level_1)
  expect not plain.is_doubtful
  expect Date.read(text + each("?", "~", "%"), :level_1) == Date { ..plain, is_doubtful: true }
}

test "a mark doesn't excuse an impossible date" {
  text = each("1850-02-30?", "1850-02-30~")
  expect Date.read(text, :level_1) fails :impossible(:past_month_end(1850, 2))
}

test "seasons are unsupported" {
  text = each("1850-21", "1850-24", "1850-22?", "1850-41", "-0044-21", "185X-21")
  expect Date.read(text, :level_1) fails :unsupported(:season)
}

test "other months that don't exist are impossible" {
  text = each("1850-20", "1850-42", "1850-21-01", "1850-21-XX")
  expect Date.read(text, :level_1) fails :impossible(:no_such_month(_))
}

test "times of day are unsupported" {
  time = each("T23:20:30", "T23:20:30Z", "T23:20:30-04", "T23:20:30+04:30", "T10", " 10:30")
  expect Date.read("1850-03-04{time}", :level_1) fails :unsupported(:time_of_day)
}

test "years beyond four digits are unsupported" {
  text = each("Y170000002", "Y-170000002", "Y17E7", "12345", "-12345", "+12345-01-01", "18500304")
  expect Date.read(text, :level_1) fails :unsupported(:long_year)
}

test "level 2 is unsupported" {
  blotted = each("1850-03-1X", "185X-03", "1850-XX-04", "18X0", "1XXX", "XXXX-XX-XX")
  expect Date.read(blotted, :level_1) fails :unsupported(:inner_x)
  marked = each("1850?-03-04", "?1850", "1850-~03-04?")
  expect Date.read(marked, :level_1) fails :unsupported(:inner_mark)
  expect Date.read(each("[1850,1851]", "\{1850..1852}"), :level_1) fails :unsupported(:set)
  expect Date.read("1950S2", :level_1) fails :unsupported(:significant_digits)
}

test "with X in any digit, a date may still have a mark" {
  text = each("1850-03-1X", "185X-03", "1850-XX-04", "18X0", "1XXX", "XXXX-XX-XX", "-00X0")
  plain = Date.read(text, :any_digit)
  expect not plain.is_doubtful
  expect Date.read(text + each("?", "~", "%"), :any_digit) == Date { ..plain, is_doubtful: true }
}

test "with X in any digit, a month of 2X, 3X or 4X is a season unless a day follows" {
  month = each("2X", "3X", "4X", "21", "41")
  year = each("1850", "185X", "-XXXX", "-0000")
  expect Date.read("{year}-{month}{each("", "?")}", :any_digit) fails :unsupported(:season)
  expect Date.read("185X-{month}-{each("04", "XX")}", :any_digit) fails :impossible(
    :no_month_fits(_)
  )
}

expect Date.read(each("1850-2X", "1850-3X", "185X-13"), :level_1) fails :unsupported(:inner_x)
expect Date.read(each("185X-20", "185X-42", "1850-5X"), :any_digit) fails :impossible(_)

test "with X in any digit, other dates are refused as they are without it" {
  text = each(
    "-0000-03-1X",
    "-0000-XX-04",
    "-0000-5X",
    "1850-03-1XT10:00",
    "1850-03-1X 10:30",
    "XXXXX",
    "Y17X",
    "185X?-03",
    "[185X-03]",
    "185XS2",
    "1850-X",
    "1850-13-XX",
    "1850-02-30",
    "1700-02-29",
  )
  _ = Date.read(text, :level_1) catch problem {
    expect Date.read(text, :any_digit) fails problem
    return
  }

  panic("it isn't a date")
}

expect Date.read("-0000-03-1X", :any_digit) fails :malformed(:negative_zero)

test "what isn't EDTF is malformed" {
  short = each("1850-3-4", "850", "185?", "1850-03-1?")
  expect Date.read(short, :level_1) fails :malformed(:too_few_digits)
  expect Date.read(each("1850–03", "1850\u{a0}"), :level_1) fails :malformed(:not_ascii)
  other = each("?", "Y", "YULE", "C. 1850", "04-03-1850", "18?0", "1850-03-04T", "1850-")
  expect Date.read(other, :level_1) fails :malformed(:unrecognized)
}

fn single_reading_of(text: Str) -> Text? { Date.read(text, :any_digit).single_reading(text) }

test single_reading_of {
  "1850-11-3X"   => "1850-11-30"
  "1850-X3?"     => "1850-03?"
  "1850-X0"      => "1850-10"
  "1850-X1-31%"  => "1850-01-31%"
  "1850-X2-29"   => "1850-12-29"
  "-0044-X4-3X~" => "-0044-04-30~"
  "1852-X2-29"   => none
  "1850-12-3X"   => none
  "1850-X3-XX"   => none
  "1850-03-XX"   => none
  "1850-XX"      => none
  "185X-02-29"   => none
  "-000X"        => none
  "1850-11-30"   => none
}
