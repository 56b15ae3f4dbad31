fn days_of(text: Str) -> Text {
  period = Period.read(text, :level_1) catch problem { return problem.reason() }
  "{period.first} to {period.last}"
}

expect days_of("1850-03-04") == "1850-03-04 to 1850-03-04"
expect days_of("1852-02-29") == "1852-02-29 to 1852-02-29"
expect days_of("1850-02") == "1850-02-01 to 1850-02-28"
expect days_of("1850") == "1850-01-01 to 1850-12-31"

test "X stands for every digit that could be there" {
  expect days_of("1852-02-XX") == "1852-02-01 to 1852-02-29"
  expect days_of(each("1850-XX", "1850-XX-XX")) == "1850-01-01 to 1850-12-31"
  expect days_of("185X") == "1850-01-01 to 1859-12-31"
  expect days_of("18XX") == "1800-01-01 to 1899-12-31"
}

test "years reach from -9999 to 9999" {
  expect days_of("99XX") == "9900-01-01 to 9999-12-31"
  expect days_of("0000-02") == "0000-02-01 to 0000-02-29"
  expect days_of("-0044-03-15") == "-0044-03-15 to -0044-03-15"
  expect days_of("-99XX") == "-9999-01-01 to -9900-12-31"
  expect days_of("-000X") == "-0009-01-01 to -0001-12-31"
  expect days_of("-0000") == "the year 0000 has no minus sign"
}

test "an impossible date has its reason" {
  expect days_of("1850-02-29") == "February 1850 has 28 days"
  expect days_of("1850-04-31") == "April 1850 has 30 days"
  expect days_of("1850-04-00") == "there is no day 00"
  expect days_of("1850-00") == "there is no month 00"
  expect days_of(each("1850-13", "1850-13-XX", "1850-13-01")) == "there is no month 13"
  expect days_of("1700-02-29")
    == "1700 is not a leap year in the Gregorian calendar, which EDTF uses"
}

test "nothing else is read as a date" {
  text = each("", "-", "850", "1850-3", "1850-03-4", "1850-", "+1850", "--1850", "18S0", "1850.03")
  expect Period.read(text, :level_1) fails :malformed(:unrecognized)
}
