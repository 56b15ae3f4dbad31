// Runs the real main on dates that are impossible, unsupported or malformed.
import server/scenarios
import ./command { checked, expect_remarks, lines, run_tool }

test "a date that's unsupported or malformed is told why" with scenarios {
  input = lines([
    "name,death,burial", "Ann,Y170000002,1850?-03", "Ben,1950S2,1850-03-1", "Cy,[illégible],-0000",
  ])
  expect run_tool("", input) == checked(input, [
    `line 2: unsupported: death "Y170000002": years beyond four digits aren't supported`,
    `line 2: unsupported: burial "1850?-03": a mark of doubt can only follow the whole date`,
    `line 3: unsupported: death "1950S2": significant digits aren't supported`,
    `line 3: malformed: burial "1850-03-1": a year needs four digits, and a month or day needs two`,
    `line 4: malformed: death "[illégible]": `
      + "it has a character that EDTF doesn't use, such as a long dash or a no-break space",
    `line 4: malformed: burial "-0000": the year 0000 has no minus sign`,
  ])
}

test "words aren't called a set of dates or a time of day" with scenarios {
  input = lines([
    "name,death,burial",
    "Ann,[illegible],1850 see: note",
    "Ben,[c. 1850],[...]",
    "Cy,[185x..1861],1850-03-04 9:30",
  ])
  usual = "expected YYYY, YYYY-MM or YYYY-MM-DD, with X for unspecified digits"
  expect run_tool("", input) == checked(input, [
    "line 2: malformed: death \"[illegible]\": {usual}",
    "line 2: malformed: burial \"1850 see: note\": {usual}",
    "line 3: malformed: death \"[c. 1850]\": {usual}",
    "line 3: malformed: burial \"[...]\": {usual}",
    `line 4: unsupported: death "[185x..1861]": sets of dates aren't supported`,
    `line 4: unsupported: burial "1850-03-04 9:30": times of day aren't supported`,
  ])
}

test "a bad start doesn't hide an interval's bad end" with scenarios {
  rows = ["1853-21/1853-02-30,1853-02-30/1853-13-01"]
  expect_remarks("", rows, [
    `line 2: unsupported: death "1853-21/1853-02-30": seasons aren't supported`,
    `line 2: impossible: death "1853-21/1853-02-30": February 1853 has 28 days`,
    `line 2: impossible: burial "1853-02-30/1853-13-01": February 1853 has 28 days`,
    `line 2: impossible: burial "1853-02-30/1853-13-01": there is no month 13`,
  ])
}

test "an interval has each of its ends' reasons once, or else one of its own" with scenarios {
  input = lines([
    "name,death,burial", "Ann,1700-21/1700-02-29,1850-02-30/1850-02-31", "Ben,04/03/1850,../..",
  ])
  expect run_tool("", input) == checked(input, [
    `line 2: unsupported: death "1700-21/1700-02-29": seasons aren't supported`,
    `line 2: impossible: death "1700-21/1700-02-29": `
      + "1700 is not a leap year in the Gregorian calendar, which EDTF uses",
    `line 2: impossible: burial "1850-02-30/1850-02-31": February 1850 has 28 days`,
    `line 3: malformed: death "04/03/1850": `
      + "an interval has one slash, and a date is written YYYY-MM-DD",
    `line 3: malformed: burial "../..": an interval needs a date at one end or both`,
  ])
}
