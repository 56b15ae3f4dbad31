// These tests run the real main on a simulated machine.
import server/scenarios { CommandResult, run_command, start_command, write_file }
import ./command { checked, expect_remarks, lines, refusal, run_on_file, run_tool, with_tool }
import ./model_inputs { Days, Run }
import ./model_ditto { Typed }
import ./model_header { Heading }
import ./model_quoting { Broken }
import ./model_register { Register, ditto_advice, ditto_remark }

const tidy = "death,burial\n1850-03-04,1850-03-07\n"

test "a register comes from a file or from standard input" with scenarios {
  expected = CommandResult {
    stdout: tidy,
    stderr: "1 entry: 0 burials before death, 0 other problems, 0 notes\n",
  }

  expect run_on_file("", tidy) == expected
  expect run_tool("", tidy) == expected
  expect run_tool("-", tidy) == expected
}

test "each kind of remark has its line, its column and its reason" with scenarios {
  rows = [
    "1850-03-04,1850-02", "1850-02-30,1850-21", "1850-3-4,", "1850?,1849", "1851~/1850,1852",
    "1850",
  ]
  input = "death,burial\n" + lines(rows)
  report = lines([
    `line 2: conflict: burial "1850-02" is before death "1850-03-04"`,
    `line 3: impossible: death "1850-02-30": February 1850 has 28 days`,
    `line 3: unsupported: burial "1850-21": seasons aren't supported`,
    `line 4: malformed: death "1850-3-4": a year needs four digits, and a month or day needs two`,
    `line 4: note: burial is blank, so the dates weren't compared`,
    `line 5: note: give --leeway to decide the order of death "1850?" and burial "1849"`,
    `line 6: note: give --leeway to decide whether death "1851~/1850" ends before it starts`,
    `line 7: malformed: 1 cell where the header has 2, so the entry wasn't checked`,
    `6 entries: 1 burial before death, 4 other problems, 3 notes`,
  ])
  expect run_tool("", input) == CommandResult { exit_code: 1, stdout: input, stderr: report }
}

test "words aren't called a set of dates or a time of day" with scenarios {
  input = lines([
    "name,death,burial",
    "Ann,[illegible],1850 see: note",
    "Ben,[c. 1850],[...]",
    "Cy,[185x..1861],1850-03-04 9:30",
  ])
  usual = "expected YYYY, YYYY-MM or YYYY-MM-DD, with X for unspecified digits"
  expect run_tool("", input) == checked(input, [
    "line 2: malformed: death \"[illegible]\": {usual}",
    "line 2: malformed: burial \"1850 see: note\": {usual}",
    "line 3: malformed: death \"[c. 1850]\": {usual}",
    "line 3: malformed: burial \"[...]\": {usual}",
    `line 4: unsupported: death "[185x..1861]": sets of dates aren't supported`,
    `line 4: unsupported: burial "1850-03-04 9:30": times of day aren't supported`,
  ])
}

test "a bad start doesn't hide an interval's bad end" with scenarios {
  rows = ["1853-21/1853-02-30,1853-02-30/1853-13-01"]
  expect_remarks("", rows, [
    `line 2: unsupported: death "1853-21/1853-02-30": seasons aren't supported`,
    `line 2: impossible: death "1853-21/1853-02-30": February 1853 has 28 days`,
    `line 2: impossible: burial "1853-02-30/1853-13-01": February 1853 has 28 days`,
    `line 2: impossible: burial "1853-02-30/1853-13-01": there is no month 13`,
  ])
}

test "leeway decides a doubtful conflict, and a note alone isn't a failure" with scenarios {
  input = "death,burial\n1850-03-11 ?~,1850-03-01\n"
  expect run_tool("", input).exit_code == 0
  expect run_tool("--leeway 10", input).exit_code == 0
  expect run_tool("--leeway 9", input) == checked("death,burial\n1850-03-11%,1850-03-01\n", [
    `line 2: conflict: burial "1850-03-01" is before death "1850-03-11%"`,
  ])
}

test "with --any-digit, an entry that could be in order passes" with scenarios {
  unmarked = [
    "1850-03-1x,1850-03-10", "185x-03,1850-03-01", "1850-xx-31,1850-01-31", "1xxx,xxxx-xx-04",
    "-00x0,-0090-01-01", "1850-11-30,1850-x1",
  ]
  expect_remarks("--any-digit", unmarked, [])

  rough = [
    "1850-03-2x~,1850-03-17", "1850-03-19,1850-03-15/1850-03-1x", "1850-03-2x/..,1850-03-1x?",
  ]
  expect_remarks("--leeway 3 --any-digit", rough, [])

  expect run_on_file("--any-digit", "name,death,burial\nBen, 18x0-03-04 ?~,1850-03-07\n")
    == checked("name,death,burial\nBen,18X0-03-04%,1850-03-07\n", [])
}

test "with --any-digit, only real days can put an entry in order" with scenarios {
  expect_remarks(
    "--any-digit",
    ["18xx-02-29,1804-02-28"],
    [`line 2: conflict: burial "1804-02-28" is before death "18XX-02-29"`],
  )
}

test "with --any-digit, a refused date comes back as written, with its reason" with scenarios {
  refused = lines([
    "death,burial", "1850-02-3x,185x-04-31", "18x1-02-29,x700-02-29", "185x-13,1850-2x-04",
    "1850-03-2x/1850-03-1x,1850-xx-32", "1850-2x,1850-03-1xT10:00",
  ])
  no_leap_year = "29 February needs a Gregorian leap year, and none fits"
  remarks = [
    `line 2: impossible: death "1850-02-3x": no month that fits 02 ever has a day 3X`,
    `line 2: impossible: burial "185x-04-31": no month that fits 04 ever has a day 31`,
    "line 3: impossible: death \"18x1-02-29\": {no_leap_year} 18X1",
    "line 3: impossible: burial \"x700-02-29\": {no_leap_year} X700",
    `line 4: impossible: death "185x-13": no month fits 13`,
    `line 4: impossible: burial "1850-2x-04": no month fits 2X`,
    `line 5: impossible: death "1850-03-2x/1850-03-1x": the interval ends before it starts`,
    `line 5: impossible: burial "1850-xx-32": no month that fits XX ever has a day 32`,
    `line 6: unsupported: death "1850-2x": seasons aren't supported`,
    `line 6: unsupported: burial "1850-03-1xT10:00": times of day aren't supported`,
    `line 7: unsupported: death "185x-21": seasons aren't supported`,
  ]
  expect run_tool("--any-digit", refused + "185x-21,1850-0x-04\n1x00-02-29,1850-0x\n")
    == checked(refused + "185x-21,1850-0X-04\n1X00-02-29,1850-0X\n", remarks)
}

test "a single reading gets a note, which isn't a problem, and keeps its X" with scenarios {
  input = "death,burial\n1850-11-3x,1850-12-02\n1850-x3 ?,1850-04\n"
  expect run_tool("--any-digit", input)
    == checked("death,burial\n1850-11-3X,1850-12-02\n1850-X3?,1850-04\n", [
      `line 2: note: death "1850-11-3X" can only be "1850-11-30"`,
      `line 3: note: death "1850-X3?" can only be "1850-03?"`,
    ])
}

test "each end with a single reading has its note, unless the cell is refused" with scenarios {
  rows = [
    "1850-X2-29,1850-12-28", "1850-X3/1850-X3,../1850-X4~",
    "1850-X4/1850-X3,1850-X3/1850-13", "1850-X4?/1850-03,", "1850-03-19/1850-03-1X,1850-03-X9",
  ]
  expect_remarks("--any-digit", rows, [
    `line 2: note: death "1850-X2-29" can only be "1850-12-29"`,
    `line 2: conflict: burial "1850-12-28" is before death "1850-X2-29"`,
    `line 3: note: the start of death "1850-X3/1850-X3" can only be "1850-03"`,
    `line 3: note: the end of death "1850-X3/1850-X3" can only be "1850-03"`,
    `line 3: note: the end of burial "../1850-X4~" can only be "1850-04~"`,
    `line 4: impossible: death "1850-X4/1850-X3": the interval ends before it starts`,
    `line 4: impossible: burial "1850-X3/1850-13": there is no month 13`,
    `line 5: note: the start of death "1850-X4?/1850-03" can only be "1850-04?"`,
    `line 5: note: give --leeway to decide whether death "1850-X4?/1850-03" ends before it starts`,
    `line 5: note: burial is blank, so the dates weren't compared`,
  ])
}

test "without --any-digit, a misplaced X is refused, and I'm told of the option" with scenarios {
  expect run_tool("", "death,burial\n1850-03-1x,1850-03-xx\n")
    == checked("death,burial\n1850-03-1x,1850-03-XX\n", [
      `line 2: unsupported: death "1850-03-1x": X can only end a lone year (185X, 18XX), or be `
        + "a whole month or day (1850-03-XX, 1850-XX-XX), unless you give --any-digit",
    ])
}

test "with --within, a slip in the burial's year is pointed out" with scenarios {
  before = "name,death,burial\nAnn,1850-03-01,1850-03-04\nBen,1850-03-04,"
  expect run_on_file("--within 30", "{before} 1950-03-07\n") == checked("{before}1950-03-07\n", [
    `line 3: late: burial "1950-03-07" is more than 30 days after death "1850-03-04"`,
  ])
  expect_remarks("", ["1850-03-04,1950-03-07", "-9999,9999"], [])
}

test "an entry that could be in time isn't late" with scenarios {
  exact = [
    "1852-02-25,1852-03-03", "1900-02-25,1900-03-04", "1850-12-28,1851-01-04",
    "-0001-12-28,0000-01-04",
  ]
  expect_remarks("--within 7", exact, [])

  rough = [
    "1850-03,1850-04-07", "185x,1860-01-07", "1850-12-25,1851",
    "1850-03-01/1850-03-10,1850-03-17/1850-06", "1850/..,1950", "1850/,1950", "1850,../1950",
    "1850,/1950",
  ]
  expect_remarks("--within 7", rough, [])

  most = Int.max_value()
  expect_remarks("--within {most} --leeway {most}", ["-9999,9999", "1850?,1950~"], [])
}

test "one day more is late, and a conflict is still just a conflict" with scenarios {
  rows = ["1852-02-25,1852-03-04", "1850-12-28,1851-01-05", "1950-03-04,1850-03-07"]
  expect_remarks("--within 7", rows, [
    `line 2: late: burial "1852-03-04" is more than 7 days after death "1852-02-25"`,
    `line 3: late: burial "1851-01-05" is more than 7 days after death "1850-12-28"`,
    `line 4: conflict: burial "1850-03-07" is before death "1950-03-04"`,
  ])
  expect_remarks(
    "--within 0",
    ["1850-03-04,1850-03-04", "1850-03-04,1850-03-05"],
    [`line 3: late: burial "1850-03-05" is more than 0 days after death "1850-03-04"`],
  )
  expect_remarks(
    "--within 1000",
    ["1850-01-01,1852-09-27", "1850-01-01,1852-09-28"],
    [`line 3: late: burial "1852-09-28" is more than 1000 days after death "1850-01-01"`],
  )
}

test "a rough date can be late, and a blank or refused one can't" with scenarios {
  rows = [
    "1850-03,1850-04-08", "1850-12-24,1851", "../1850-03-10,1850-03-18/..", ",1950",
    "1850-02-30,1950",
  ]
  expect_remarks("--within 7", rows, [
    `line 2: late: burial "1850-04-08" is more than 7 days after death "1850-03"`,
    `line 3: late: burial "1851" is more than 7 days after death "1850-12-24"`,
    `line 4: late: burial "1850-03-18/.." is more than 7 days after death "../1850-03-10"`,
    `line 5: note: death is blank, so the dates weren't compared`,
    `line 6: impossible: death "1850-02-30": February 1850 has 28 days`,
  ])
}

fn late_note(line: Int, burial: Str, days: Str, death: Str) -> Text {
  "line {line}: note: give --leeway to decide whether burial \"{burial}\" is more than {days} "
    + "after death \"{death}\""
}

test "doubt needs leeway to prove a burial late" with scenarios {
  rows = ["1850-03-04?,1950-03-07", "1850-03-04,1950-03-07~/1951"]
  expect_remarks("--within 7", rows, [
    late_note(2, "1950-03-07", "7 days", "1850-03-04?"),
    late_note(3, "1950-03-07~/1951", "7 days", "1850-03-04"),
  ])

  expect_remarks(
    "--within 7 --leeway 3",
    ["1850-03-01~,1850-03-14?", "1850-03-01~,1850-03-15?"],
    [`line 3: late: burial "1850-03-15?" is more than 7 days after death "1850-03-01~"`],
  )
}

test "a mark doesn't hide a burial that's late as written" with scenarios {
  input = lines([
    "name,death,burial", "Ann,1850-03-04?,1950-03-07", "Ben,1850-03-04?,1850-04-03",
    "Cy,1850-03-04,1850-04-04~", "Di,1850?/..,1950",
  ])
  expect run_tool("--within 30", input) == checked(input, [
    late_note(2, "1950-03-07", "30 days", "1850-03-04?"),
    late_note(4, "1850-04-04~", "30 days", "1850-03-04"),
  ])
}

test "a note that asks for leeway stands where the late line would" with scenarios {
  ben = "Ben,1850-03-01?/1850-03-04,1850-03-06/1850-03-09~"
  input = lines(["name,death,burial", "Ann,1850-11-3x ?~,1850-12-02", ben])
  expect run_tool("--any-digit --within 1", input)
    == checked(lines(["name,death,burial", "Ann,1850-11-3X%,1850-12-02", ben]), [
      `line 2: note: death "1850-11-3X%" can only be "1850-11-30%"`,
      late_note(2, "1850-12-02", "1 day", "1850-11-3X%"),
      `line 3: late: burial "1850-03-06/1850-03-09~" is more than 1 day after death `
        + `"1850-03-01?/1850-03-04"`,
    ])
}

test "a late entry's line comes after its notes" with scenarios {
  expect_remarks(
    "--any-digit --within 1",
    ["1850-03-1x,1850-03-20", "1850-11-3x,1850-12-02"],
    [
      `line 3: note: death "1850-11-3X" can only be "1850-11-30"`,
      `line 3: late: burial "1850-12-02" is more than 1 day after death "1850-11-3X"`,
    ],
  )

  // The mark is on the death's start, which has no bearing on its latest day.
  expect_remarks(
    "--within 7",
    ["1852?/1850,1851-02"],
    [
      `line 2: note: give --leeway to decide whether death "1852?/1850" ends before it starts`,
      `line 2: note: give --leeway to decide the order of death "1852?/1850" and burial "1851-02"`,
      `line 2: late: burial "1851-02" is more than 7 days after death "1852?/1850"`,
    ],
  )
}

test "--within takes only a whole number, 0 or more" with scenarios {
  for days in ["-1", "1.5", "7d", "1e3", "99999999999999999999", ""] {
    ran = run_tool("--within {days}", tidy)
    expect ran is CommandResult { exit_code: 2, stdout: "", .. }
    expect ran.stderr.contains("--within")
  }
}

test "every row comes back in order, and each remark has its line" (register: Register, run: Run)
    with scenarios {
  (input, expected) = register.predict(run)
  expect run_tool(run.arguments(), input) == expected
}

// The report's lines, apart from its summary and those about entries that are or may be late.
fn other_remarks(ran: CommandResult) -> List<Text> {
  remarks = ran.stderr.lines().filter(line => line.starts_with("line "))
  remarks.filter(line => not line.contains(" after death ")).map(line => copy line)
}

test "--within changes neither the register nor any other remark" (
  register: Register,
  run: Run,
  within: Days,
) with scenarios {
  (input, _) = register.predict(run)
  plain = run_tool(Run { ..run, within: none }.arguments(), input)
  strict = run_tool(Run { ..run, within }.arguments(), input)
  expect strict.stdout == plain.stdout
  expect other_remarks(strict) == other_remarks(plain)
  expect not plain.stderr.contains(": late: ") and not plain.stderr.contains(" after death ")
}

test "a cell can't add a line to the report, or drive the terminal" with scenarios {
  report = run_tool("", "death,burial\n\"a\nline 9\u{1b}[2J\",1850\n").stderr
  expect report.lines().size == 2 and not report.contains("\u{1b}")
}

test "what can't be read prints no register, and exits with 2" with scenarios {
  expect run_tool("x", "") == refusal(`"x": no such file or folder`)
  expect run_tool("", "") == refusal("the header has no column named death")
  expect run_tool("", "death,burial,burial")
    == refusal("the header has more than one column named burial")
  expect run_tool("", [0xff]) == refusal("line 1: the text isn't UTF-8")
  expect run_tool("", tidy + "\"") == refusal("line 3: a quote isn't closed")
  for leeway in ["-1", "1.5", "1y", "99999999999999999999"] {
    expect run_on_file("--leeway {leeway}", tidy) is CommandResult { exit_code: 2, stdout: "", .. }
  }
}

fn near_miss(column: Str, shown: Str) -> CommandResult {
  refusal(
    "the header has no column named {column}, only \"{shown}\". "
      + "Put commas between the columns, and name this one just {column}"
  )
}

test "a missing column's name is pointed out in the first cell that has it" with scenarios {
  expect run_tool("", "name;death;burial\nAnn;1850-03-01;1850-03-04\n")
    == near_miss("death", "name;death;burial")
  expect run_tool("", "name,Death,Date of Burial,burial place\nAnn,1850-03-01,1850-03-04,Leeds\n")
    == near_miss("burial", "Date of Burial")
}

test "I'm never just told that a column is missing, if I can see its name" (headings: List<Heading>)
    with scenarios {
  ran = run_tool("", model_header.header(headings))
  match model_header.complaint(headings) {
    some(message) => expect ran == refusal(message)
    none => expect ran.exit_code == 0
  }
}

fn ditto_line(first: Int, last: Int) -> Text { "line {first}: {ditto_remark(first, last)}" }

fn ditto_refusal(first: Int, last: Int) -> CommandResult {
  refusal(
    "line {first}: a suspected ditto mark (\") joins lines {first} to {last} "
      + "into the header. {ditto_advice}"
  )
}

test "ditto marks that hide an entry are reported" with scenarios {
  input = lines([
    `name,abode,death,burial`,
    `Ann,Leeds,1850-03-01,1850-03-04`,
    `Ben,",1850-03-10,1850-03-05`,
    `Cy,",1850-04-01,1850-04-03`,
  ])
  expect run_on_file("", input) == checked(input, [ditto_line(3, 4)], entries: 2)
}

test "joined lines come back as they were, and the entries around them are checked" with scenarios {
  before = "name,death,burial,cause\r\nAnn,1850-03-"
  joined = ",1850-03-04,fever\r\nBen,1850-03-xx,1850-03-15,\"\r\nCy,1850-04-05,1850-04-03,\"\r\n"
  padded = lines([
    `name,abode,death,burial`,
    `Ben," ,1850-03-01,1850-03-05`,
    `Di,York,1850-02-30,1850-03-01`,
    `Cy,",185x,1860`,
    `Eve,Hull,1851-06,1851-05-30`,
  ])
  expect run_tool("", "{before}xx{joined}Di,1850?~,1851,age\r\n")
    == checked("{before}XX{joined}Di,1850%,1851,age\r\n", [ditto_line(3, 4)], entries: 3)

  expect run_tool("", padded) == checked(
    padded,
    [ditto_line(2, 4), `line 5: conflict: burial "1851-05-30" is before death "1851-06"`],
    entries: 2,
  )
}

test "ditto marks in different columns are reported, and not the number of cells" with scenarios {
  input = lines([`name,abode,death,burial`, `Ben,",1850-03-10,1850-03-15`, `Cy,Leeds,1850-04-01,"`])
  expect run_tool("", input) == checked(input, [ditto_line(2, 3)], entries: 1)
}

test "a long remark, a leading comma and a quoted ditto are ordinary cells" with scenarios {
  remark = "name,death,burial,cause\nAnn,1850-03-xx,1850-03-04,\"fever,\nand ague\"\n"
  quoted = lines([
    `name,abode,death,burial`,
    `Ann,", near Leeds",1850-03-01,1850-03-04`,
    `Ben,"""",185x,1860`,
    `Cy,"""",1850-04-01,1850-04-03`,
  ])
  expect run_tool("", remark) == checked(remark.replace("x", "X"), [], entries: 1)
  expect run_tool("", quoted) == checked(quoted.replace("x", "X"), [])
}

// README.md gives this limit, so it has to change if the limit does.
test "a quote before anything else joins entries, and only their count shows it" with scenarios {
  (first, second) = each((`" Smith`, `John "`), (`"?`, `"`), (`"""`, `"""`), ("\"\u{a0}", `"`))
  input =
    lines(["name,death,burial", "{first},1850-03-10,1850-03-05", "{second},1850-04-01,1850-04-03"])
  expect run_tool("", input) == CommandResult {
    stdout: input,
    stderr: "1 entry: 0 burials before death, 0 other problems, 0 notes\n",
  }
}

test "a ditto mark that's left open is broken quoting, even after a pair" with scenarios {
  input = lines([`name,death,burial`, `",1850,1851`, `",1850,1851`, `",1850,1851`])
  expect run_tool("", input) == refusal("line 4: a quote isn't closed")
}

test "a ditto mark isn't blamed on the next quoted cell" with scenarios {
  before = lines([`name,abode,death,burial`, `Ben,",1850-03-10,1850-03-05`])
  sound = "Cy,York,1850-04-01,1850-04-03\n"
  quoted = lines([`Di,"Kirkgate, Leeds",1850-05-01,1850-05-03`])
  reason = "there's text after a cell's closing quote"
  expect run_on_file("", before + sound + quoted)
    == refusal("line 2: a quote joins this line to line 4, where {reason}")
  expect run_tool("", before + sound.repeat(5000) + quoted)
    == refusal("line 2: a quote joins this line to line 5003, where {reason}")
}

test "a sound cell of several lines isn't blamed for a later row's quotes" with scenarios {
  before = "name,abode,death,burial\nAnn,\"Mill\nLane\",1850-03-01,1850-03-04\n"
  joined = lines([
    "",
    `Ben,",1850-03-10,1850-03-05`,
    `Cy,York,1850-04-01,1850-04-03`,
    `Di,", near Leeds",1850-05-01,1850-05-03`,
  ])
  expect run_tool("", (before + joined).replace("\n", "\r\n"))
    == refusal("line 5: a quote joins this line to line 7, where an unquoted cell contains a quote")
  expect run_tool("", before + lines([`Ben,"Leeds" parish,1850-03-10,1850-03-15`]))
    == refusal("line 4: there's text after a cell's closing quote")
}

test "however the quoting is broken, I'm told where its row starts" (broken: Broken)
    with scenarios {
  (input, message) = broken.predict()
  expect run_tool("", input) == refusal(message)
}

test "ditto marks that hide an entry in the header stop the run" with scenarios {
  input = lines([`name,death,burial,"`, `Ben,1850-03-10,1850-03-05,"`, `Cy,1850,1851,age`])
  expect run_tool("", input) == ditto_refusal(1, 2)
}

test "wherever ditto marks join lines, I'm told where, and the register never passes" (typed: Typed)
    with scenarios {
  page = typed.page()
  ran = run_tool("", page.text)
  if page.joins is [(1, last), ..] {
    expect ran == ditto_refusal(1, last)
  } else {
    expect ran.stderr.lines().filter(line => line.contains("ditto")).join("\n")
      == page.joins.map(((first, last)) => ditto_line(first, last)).join("\n")
    expect ran.exit_code == 1 or page.joins.is_empty()
    expect ran.stdout == page.text
  }
}

test "a reader that goes away ends the tool with 141" with scenarios {
  with_tool(() => {
    write_file("tidy.csv", tidy)
    process = start_command("tidy.csv")
    process.close_output()
    expect process.wait_for_exit(1m) == 141
  })
}

test "leeway puts off a late burial once for each marked date" with scenarios {
  input = lines([
    "name,death,burial", "Ann,1850-03-01~,1850-03-11", "Ben,1850-03-01%,1850-03-12",
    "Cy,1850-03-01~,1850-03-14?", "Di,1850-03-01~,1850-03-15?",
  ])
  expect run_tool("--within 7 --leeway 3", input) == checked(input, [
    `line 3: late: burial "1850-03-12" is more than 7 days after death "1850-03-01%"`,
    `line 5: late: burial "1850-03-15?" is more than 7 days after death "1850-03-01~"`,
  ])
}

test "leeway widens just the marked dates, in a conflict and in an interval" with scenarios {
  input = lines([
    "name,death,burial", "Ann,1850-03-11~,1850-03-02?", "Ben,1850-03-11~,1850-03-03?",
    "Cy,1850-03-10/1850-03-20~,1850-03-09", "Di,1850-03-10~/1850-03-05,1851",
    "Eve,1850-03-10~/1850-03-06,1851",
  ])
  expect run_tool("--leeway 4", input) == checked(input, [
    `line 2: conflict: burial "1850-03-02?" is before death "1850-03-11~"`,
    `line 4: conflict: burial "1850-03-09" is before death "1850-03-10/1850-03-20~"`,
    `line 5: impossible: death "1850-03-10~/1850-03-05": the interval ends before it starts`,
  ])
}

test "a register that has only notes passes" with scenarios {
  input = lines(["name,death,burial", "Ann,1950?,1850", "Ben,1849,1851~/1850", "Cy,1850, "])
  expect run_tool("", input) == CommandResult {
    exit_code: 0,
    stdout: input,
    stderr: lines([
      `line 2: note: give --leeway to decide the order of death "1950?" and burial "1850"`,
      `line 3: note: give --leeway to decide whether burial "1851~/1850" ends before it starts`,
      `line 4: note: burial is blank, so the dates weren't compared`,
      `3 entries: 0 burials before death, 0 other problems, 3 notes`,
    ]),
  }
}

test "an untidy file keeps its layout, and only its checked dates change" with scenarios {
  before = "\u{feff},,\r\nBurial,name, DEATH \r\n185x,Bell, Ann,1860\r\n\r\n185x\r\n"
  remarks = [
    `line 3: malformed: 4 cells where the header has 3, so the entry wasn't checked`,
    `line 5: malformed: 1 cell where the header has 3, so the entry wasn't checked`,
    `line 6: conflict: burial "185X" is before death "1860"`,
  ]
  expect run_tool("", before + `"185x",Cole,1860 `)
    == checked(before + `"185X",Cole,1860`, remarks, entries: 3)
}

test "an interval has each of its ends' reasons once, or else one of its own" with scenarios {
  input = lines([
    "name,death,burial", "Ann,1700-21/1700-02-29,1850-02-30/1850-02-31", "Ben,04/03/1850,../..",
  ])
  expect run_tool("", input) == checked(input, [
    `line 2: unsupported: death "1700-21/1700-02-29": seasons aren't supported`,
    `line 2: impossible: death "1700-21/1700-02-29": `
      + "1700 is not a leap year in the Gregorian calendar, which EDTF uses",
    `line 2: impossible: burial "1850-02-30/1850-02-31": February 1850 has 28 days`,
    `line 3: malformed: death "04/03/1850": `
      + "an interval has one slash, and a date is written YYYY-MM-DD",
    `line 3: malformed: burial "../..": an interval needs a date at one end or both`,
  ])
}

test "a date that's unsupported or malformed is told why" with scenarios {
  input = lines([
    "name,death,burial", "Ann,Y170000002,1850?-03", "Ben,1950S2,1850-03-1", "Cy,[illégible],-0000",
  ])
  expect run_tool("", input) == checked(input, [
    `line 2: unsupported: death "Y170000002": years beyond four digits aren't supported`,
    `line 2: unsupported: burial "1850?-03": a mark of doubt can only follow the whole date`,
    `line 3: unsupported: death "1950S2": significant digits aren't supported`,
    `line 3: malformed: burial "1850-03-1": a year needs four digits, and a month or day needs two`,
    `line 4: malformed: death "[illégible]": `
      + "it has a character that EDTF doesn't use, such as a long dash or a no-break space",
    `line 4: malformed: burial "-0000": the year 0000 has no minus sign`,
  ])
}

test "a cell's single readings come before its other note" with scenarios {
  input = lines(["name,death,burial", "Ann,1850-x4?/1850-x3,../1850-11-3x"])
  expect run_tool("--any-digit", input) == checked(input.replace("x", "X"), [
    `line 2: note: the start of death "1850-X4?/1850-X3" can only be "1850-04?"`,
    `line 2: note: the end of death "1850-X4?/1850-X3" can only be "1850-03"`,
    `line 2: note: give --leeway to decide whether death "1850-X4?/1850-X3" ends before it starts`,
    `line 2: note: the end of burial "../1850-11-3X" can only be "1850-11-30"`,
  ])
}

test "a repeated death column is reported before a missing burial column" with scenarios {
  expect run_tool("", "death,Death,burial date\n1850,1850,1851\n")
    == refusal("the header has more than one column named death")
}
