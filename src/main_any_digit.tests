// Runs the real main on dates that need --any-digit.
import server/scenarios
import ./command { checked, expect_remarks, lines, run_on_file, run_tool }

test "without --any-digit, a misplaced X is refused, and I'm told of the option" with scenarios {
  expect run_tool("", "death,burial\n1850-03-1x,1850-03-xx\n")
    == checked("death,burial\n1850-03-1x,1850-03-XX\n", [
      `line 2: unsupported: death "1850-03-1x": X can only end a lone year (185X, 18XX), or be `
        + "a whole month or day (1850-03-XX, 1850-XX-XX), unless you give --any-digit",
    ])
}

test "with --any-digit, an entry that could be in order passes" with scenarios {
  unmarked = [
    "1850-03-1x,1850-03-10", "185x-03,1850-03-01", "1850-xx-31,1850-01-31", "1xxx,xxxx-xx-04",
    "-00x0,-0090-01-01", "1850-11-30,1850-x1",
  ]
  expect_remarks("--any-digit", unmarked, [])

  rough = [
    "1850-03-2x~,1850-03-17", "1850-03-19,1850-03-15/1850-03-1x", "1850-03-2x/..,1850-03-1x?",
  ]
  expect_remarks("--leeway 3 --any-digit", rough, [])

  expect run_on_file("--any-digit", "name,death,burial\nBen, 18x0-03-04 ?~,1850-03-07\n")
    == checked("name,death,burial\nBen,18X0-03-04%,1850-03-07\n", [])
}

test "with --any-digit, only real days can put an entry in order" with scenarios {
  expect_remarks(
    "--any-digit",
    ["18xx-02-29,1804-02-28"],
    [`line 2: conflict: burial "1804-02-28" is before death "18XX-02-29"`],
  )
}

test "with --any-digit, a refused date comes back as written, with its reason" with scenarios {
  refused = lines([
    "death,burial", "1850-02-3x,185x-04-31", "18x1-02-29,x700-02-29", "185x-13,1850-2x-04",
    "1850-03-2x/1850-03-1x,1850-xx-32", "1850-2x,1850-03-1xT10:00",
  ])
  no_leap_year = "29 February needs a Gregorian leap year, and none fits"
  remarks = [
    `line 2: impossible: death "1850-02-3x": no month that fits 02 ever has a day 3X`,
    `line 2: impossible: burial "185x-04-31": no month that fits 04 ever has a day 31`,
    "line 3: impossible: death \"18x1-02-29\": {no_leap_year} 18X1",
    "line 3: impossible: burial \"x700-02-29\": {no_leap_year} X700",
    `line 4: impossible: death "185x-13": no month fits 13`,
    `line 4: impossible: burial "1850-2x-04": no month fits 2X`,
    `line 5: impossible: death "1850-03-2x/1850-03-1x": the interval ends before it starts`,
    `line 5: impossible: burial "1850-xx-32": no month that fits XX ever has a day 32`,
    `line 6: unsupported: death "1850-2x": seasons aren't supported`,
    `line 6: unsupported: burial "1850-03-1xT10:00": times of day aren't supported`,
    `line 7: unsupported: death "185x-21": seasons aren't supported`,
  ]
  expect run_tool("--any-digit", refused + "185x-21,1850-0x-04\n1x00-02-29,1850-0x\n")
    == checked(refused + "185x-21,1850-0X-04\n1X00-02-29,1850-0X\n", remarks)
}

test "a single reading gets a note, which isn't a problem, and keeps its X" with scenarios {
  input = "death,burial\n1850-11-3x,1850-12-02\n1850-x3 ?,1850-04\n"
  expect run_tool("--any-digit", input)
    == checked("death,burial\n1850-11-3X,1850-12-02\n1850-X3?,1850-04\n", [
      `line 2: note: death "1850-11-3X" can only be "1850-11-30"`,
      `line 3: note: death "1850-X3?" can only be "1850-03?"`,
    ])
}

test "each end with a single reading has its note, unless the cell is refused" with scenarios {
  rows = [
    "1850-X2-29,1850-12-28", "1850-X3/1850-X3,../1850-X4~",
    "1850-X4/1850-X3,1850-X3/1850-13", "1850-X4?/1850-03,", "1850-03-19/1850-03-1X,1850-03-X9",
  ]
  expect_remarks("--any-digit", rows, [
    `line 2: note: death "1850-X2-29" can only be "1850-12-29"`,
    `line 2: conflict: burial "1850-12-28" is before death "1850-X2-29"`,
    `line 3: note: the start of death "1850-X3/1850-X3" can only be "1850-03"`,
    `line 3: note: the end of death "1850-X3/1850-X3" can only be "1850-03"`,
    `line 3: note: the end of burial "../1850-X4~" can only be "1850-04~"`,
    `line 4: impossible: death "1850-X4/1850-X3": the interval ends before it starts`,
    `line 4: impossible: burial "1850-X3/1850-13": there is no month 13`,
    `line 5: note: the start of death "1850-X4?/1850-03" can only be "1850-04?"`,
    `line 5: note: give --leeway to decide whether death "1850-X4?/1850-03" ends before it starts`,
    `line 5: note: burial is blank, so the dates weren't compared`,
  ])
}

test "a cell's single readings come before its other note" with scenarios {
  input = lines(["name,death,burial", "Ann,1850-x4?/1850-x3,../1850-11-3x"])
  expect run_tool("--any-digit", input) == checked(input.replace("x", "X"), [
    `line 2: note: the start of death "1850-X4?/1850-X3" can only be "1850-04?"`,
    `line 2: note: the end of death "1850-X4?/1850-X3" can only be "1850-03"`,
    `line 2: note: give --leeway to decide whether death "1850-X4?/1850-X3" ends before it starts`,
    `line 2: note: the end of burial "../1850-11-3X" can only be "1850-11-30"`,
  ])
}
