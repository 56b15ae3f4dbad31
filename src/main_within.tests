// Runs the real main on burials that may be late, with --within.
import server/scenarios { CommandResult }
import ./command { checked, expect_remarks, lines, run_on_file, run_tool, tidy }
import ./model_inputs { Days, Run }
import ./model_register { Register }

fn late_note(line: Int, burial: Str, days: Str, death: Str) -> Text {
  "line {line}: note: give --leeway to decide whether burial \"{burial}\" is more than {days} "
    + "after death \"{death}\""
}

// The report's lines, apart from its summary and those about entries that are or may be late.
fn other_remarks(ran: CommandResult) -> List<Text> {
  remarks = ran.stderr.lines().filter(line => line.starts_with("line "))
  remarks.filter(line => not line.contains(" after death ")).map(line => copy line)
}

test "with --within, a slip in the burial's year is pointed out" with scenarios {
  before = "name,death,burial\nAnn,1850-03-01,1850-03-04\nBen,1850-03-04,"
  expect run_on_file("--within 30", "{before} 1950-03-07\n") == checked("{before}1950-03-07\n", [
    `line 3: late: burial "1950-03-07" is more than 30 days after death "1850-03-04"`,
  ])
  expect_remarks("", ["1850-03-04,1950-03-07", "-9999,9999"], [])
}

test "an entry that could be in time isn't late" with scenarios {
  exact = [
    "1852-02-25,1852-03-03", "1900-02-25,1900-03-04", "1850-12-28,1851-01-04",
    "-0001-12-28,0000-01-04",
  ]
  expect_remarks("--within 7", exact, [])

  rough = [
    "1850-03,1850-04-07", "185x,1860-01-07", "1850-12-25,1851",
    "1850-03-01/1850-03-10,1850-03-17/1850-06", "1850/..,1950", "1850/,1950", "1850,../1950",
    "1850,/1950",
  ]
  expect_remarks("--within 7", rough, [])

  most = Int.max_value()
  expect_remarks("--within {most} --leeway {most}", ["-9999,9999", "1850?,1950~"], [])
}

test "one day more is late, and a conflict is still just a conflict" with scenarios {
  rows = ["1852-02-25,1852-03-04", "1850-12-28,1851-01-05", "1950-03-04,1850-03-07"]
  expect_remarks("--within 7", rows, [
    `line 2: late: burial "1852-03-04" is more than 7 days after death "1852-02-25"`,
    `line 3: late: burial "1851-01-05" is more than 7 days after death "1850-12-28"`,
    `line 4: conflict: burial "1850-03-07" is before death "1950-03-04"`,
  ])
  expect_remarks(
    "--within 0",
    ["1850-03-04,1850-03-04", "1850-03-04,1850-03-05"],
    [`line 3: late: burial "1850-03-05" is more than 0 days after death "1850-03-04"`],
  )
  expect_remarks(
    "--within 1000",
    ["1850-01-01,1852-09-27", "1850-01-01,1852-09-28"],
    [`line 3: late: burial "1852-09-28" is more than 1000 days after death "1850-01-01"`],
  )
}

test "a rough date can be late, and a blank or refused one can't" with scenarios {
  rows = [
    "1850-03,1850-04-08", "1850-12-24,1851", "../1850-03-10,1850-03-18/..", ",1950",
    "1850-02-30,1950",
  ]
  expect_remarks("--within 7", rows, [
    `line 2: late: burial "1850-04-08" is more than 7 days after death "1850-03"`,
    `line 3: late: burial "1851" is more than 7 days after death "1850-12-24"`,
    `line 4: late: burial "1850-03-18/.." is more than 7 days after death "../1850-03-10"`,
    `line 5: note: death is blank, so the dates weren't compared`,
    `line 6: impossible: death "1850-02-30": February 1850 has 28 days`,
  ])
}

test "doubt needs leeway to prove a burial late" with scenarios {
  rows = ["1850-03-04?,1950-03-07", "1850-03-04,1950-03-07~/1951"]
  expect_remarks("--within 7", rows, [
    late_note(2, "1950-03-07", "7 days", "1850-03-04?"),
    late_note(3, "1950-03-07~/1951", "7 days", "1850-03-04"),
  ])

  expect_remarks(
    "--within 7 --leeway 3",
    ["1850-03-01~,1850-03-14?", "1850-03-01~,1850-03-15?"],
    [`line 3: late: burial "1850-03-15?" is more than 7 days after death "1850-03-01~"`],
  )
}

test "leeway puts off a late burial once for each marked date" with scenarios {
  input = lines([
    "name,death,burial", "Ann,1850-03-01~,1850-03-11", "Ben,1850-03-01%,1850-03-12",
    "Cy,1850-03-01~,1850-03-14?", "Di,1850-03-01~,1850-03-15?",
  ])
  expect run_tool("--within 7 --leeway 3", input) == checked(input, [
    `line 3: late: burial "1850-03-12" is more than 7 days after death "1850-03-01%"`,
    `line 5: late: burial "1850-03-15?" is more than 7 days after death "1850-03-01~"`,
  ])
}

test "a mark doesn't hide a burial that's late as written" with scenarios {
  input = lines([
    "name,death,burial", "Ann,1850-03-04?,1950-03-07", "Ben,1850-03-04?,1850-04-03",
    "Cy,1850-03-04,1850-04-04~", "Di,1850?/..,1950",
  ])
  expect run_tool("--within 30", input) == checked(input, [
    late_note(2, "1950-03-07", "30 days", "1850-03-04?"),
    late_note(4, "1850-04-04~", "30 days", "1850-03-04"),
  ])
}

test "a late entry's line comes after its notes" with scenarios {
  expect_remarks(
    "--any-digit --within 1",
    ["1850-03-1x,1850-03-20", "1850-11-3x,1850-12-02"],
    [
      `line 3: note: death "1850-11-3X" can only be "1850-11-30"`,
      `line 3: late: burial "1850-12-02" is more than 1 day after death "1850-11-3X"`,
    ],
  )

  // The mark is on the death's start, which has no bearing on its latest day.
  expect_remarks(
    "--within 7",
    ["1852?/1850,1851-02"],
    [
      `line 2: note: give --leeway to decide whether death "1852?/1850" ends before it starts`,
      `line 2: note: give --leeway to decide the order of death "1852?/1850" and burial "1851-02"`,
      `line 2: late: burial "1851-02" is more than 7 days after death "1852?/1850"`,
    ],
  )
}

test "a note that asks for leeway stands where the late line would" with scenarios {
  ben = "Ben,1850-03-01?/1850-03-04,1850-03-06/1850-03-09~"
  input = lines(["name,death,burial", "Ann,1850-11-3x ?~,1850-12-02", ben])
  expect run_tool("--any-digit --within 1", input)
    == checked(lines(["name,death,burial", "Ann,1850-11-3X%,1850-12-02", ben]), [
      `line 2: note: death "1850-11-3X%" can only be "1850-11-30%"`,
      late_note(2, "1850-12-02", "1 day", "1850-11-3X%"),
      `line 3: late: burial "1850-03-06/1850-03-09~" is more than 1 day after death `
        + `"1850-03-01?/1850-03-04"`,
    ])
}

test "--within takes only a whole number, 0 or more" with scenarios {
  for days in ["-1", "1.5", "7d", "1e3", "99999999999999999999", ""] {
    ran = run_tool("--within {days}", tidy)
    expect ran is CommandResult { exit_code: 2, stdout: "", .. }
    expect ran.stderr.contains("--within")
  }
}

test "--within changes neither the register nor any other remark" (
  register: Register,
  run: Run,
  within: Days,
) with scenarios {
  (input, _) = register.predict(run)
  plain = run_tool(Run { ..run, within: none }.arguments(), input)
  strict = run_tool(Run { ..run, within }.arguments(), input)
  expect strict.stdout == plain.stdout
  expect other_remarks(strict) == other_remarks(plain)
  expect not plain.stderr.contains(": late: ") and not plain.stderr.contains(" after death ")
}
