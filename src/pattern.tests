import ./problem { Problem }

fn days_of(text: Str) -> Text {
  pattern = Pattern.read(text) else return "not a date"
  first = pattern.find_day(:first) else return Problem.impossible(pattern.why_impossible()).reason()
  last = pattern.find_day(:last) else panic("there's a first day")
  "{first} to {last}"
}

test days_of {
  "1850-03-1X" => "1850-03-10 to 1850-03-19"
  "1850-02-2X" => "1850-02-20 to 1850-02-28"
  "1850-03-X0" => "1850-03-10 to 1850-03-30"
  "1850-XX-31" => "1850-01-31 to 1850-12-31"
  "1850-0X-31" => "1850-01-31 to 1850-08-31"
  "1850-X1"    => "1850-01-01 to 1850-11-30"
  "185X-02"    => "1850-02-01 to 1859-02-28"
  "18X2-02"    => "1802-02-01 to 1892-02-29"
  "1XXX"       => "1000-01-01 to 1999-12-31"
  "XXXX-XX-XX" => "0000-01-01 to 9999-12-31"
}

test "29 February fits only in a leap year" {
  expect days_of("18XX-02-29") == "1804-02-29 to 1896-02-29"
  expect days_of("1X00-02-29") == "1200-02-29 to 1600-02-29"
  expect days_of("XXXX-02-29") == "0000-02-29 to 9996-02-29"
  expect days_of("1850-X2-29") == "1850-12-29 to 1850-12-29"
  expect days_of("18X2-X2-29") == "1802-12-29 to 1892-12-29"
  expect days_of("18X0-02-X9") == "1800-02-09 to 1890-02-19"
}

test "a minus sign means the year -0001 or earlier" {
  expect days_of("-00X0") == "-0090-01-01 to -0010-12-31"
  expect days_of("-XXXX") == "-9999-01-01 to -0001-12-31"
  expect days_of("-X000-03") == "-9000-03-01 to -1000-03-31"
  expect days_of("-0X00-02-29") == "-0800-02-29 to -0400-02-29"
}

test "an impossible date is told which part doesn't fit, with its Xs" {
  expect days_of("185X-13") == "no month fits 13"
  expect days_of("1850-5X") == "no month fits 5X"
  expect days_of(each("1850-2X-04", "1850-2X-32")) == "no month fits 2X"
  expect days_of("1850-02-3X") == "no month that fits 02 ever has a day 3X"
  expect days_of("185X-04-31") == "no month that fits 04 ever has a day 31"
  expect days_of("1850-XX-32") == "no month that fits XX ever has a day 32"
  expect days_of("1850-X1-00") == "no month that fits X1 ever has a day 00"
  year = each("18X1", "X700", "XXX1", "-X100")
  expect days_of("{year}-02-29") == "29 February needs a Gregorian leap year, and none fits {year}"
}

expect days_of(each("", "-", "XXX", "185X-X", "185X-03-", "18?X", "--185X", "185x")) == "not a date"
