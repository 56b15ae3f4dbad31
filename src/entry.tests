fn check(death: Str, burial: Str, leeway: Leeway? = none) -> List<Finding> {
  Entry.check(death, burial, Options { leeway, x_rule: :level_1, within: none }).1
}

expect Cell.read(" 1850-03-xx ?~", none, :level_1).text == "1850-03-XX%"

test "what isn't a valid date stays as it was written" {
  written = each(" 1850-13-xx ?~", "1850-21 ", "1851 / 1850", "illegible", " ")
  expect Cell.read(written, none, :level_1).text == written
}

test "a burial that could be on the day of death, or after it, is in order" {
  expect check("1850-03-04", each("1850-03-04", "1850-03-07", "1850-03", "1850", "18XX")) == []
  expect check(each("1850-03", "1850-XX-XX", "185X"), "1850-03-01") == []
}

expect check("1850-03-04", "1850-03-03") == [:burial_before_death]
expect check("185X", "1849-12-XX") == [:burial_before_death]

test "the end of the burial's interval is compared with the start of the death's" {
  expect check("1850-03-04/1850-03-09", "1850-03-01/1850-03-04") == []
  expect check("1850-03-04/1850-03-09", "1850-03-01/1850-03-03") == [:burial_before_death]
  expect check(each("1850/..", "1850/"), each("../1849", "/1849")) == [:burial_before_death]
  expect check(each("../1850", "/1850"), "1700") == []
  expect check("1850", each("1700/..", "1700/")) == []
}

test "doubt needs leeway to prove a conflict" {
  expect check("1850-03-11~", "1850-03-01") == [:order_needs_leeway]
  expect check("1850-03-11~", "1850-03-01", 9) == [:burial_before_death]
  expect check("1850-03-11~", "1850-03-01", 10) == []
}

test "only the doubt of the ends that are compared counts" {
  expect check("1850/1851?", "1848~/1849") == [:burial_before_death]
  expect check("1850?/1851", "1848/1849") == [:order_needs_leeway]
  expect check("1850/1851", "1848/1849~") == [:order_needs_leeway]
}

test "a date that's blank or refused is reported, and isn't compared" {
  expect check(" ", "1850") == [:blank(:death)]
  expect check("1851-13", "1850") == [:refused(:death, :impossible(:no_such_month(13)))]
  expect check("1851-21", "") == [:refused(:death, :unsupported(:season)), :blank(:burial)]
}

expect check("1850", "1852?/1851") == [:interval_needs_leeway(:burial)]
