// Runs the real main, for its input, its output and the report as a whole. Each other subject has a
// main_*.tests file of its own.
import server/scenarios { CommandResult, start_command, write_file }
import ./command { checked, lines, refusal, run_on_file, run_tool, tidy, with_tool }
import ./model_inputs { Run }
import ./model_register { Register }

test "a register comes from a file or from standard input" with scenarios {
  expected = CommandResult {
    stdout: tidy,
    stderr: "1 entry: 0 burials before death, 0 other problems, 0 notes\n",
  }

  expect run_on_file("", tidy) == expected
  expect run_tool("", tidy) == expected
  expect run_tool("-", tidy) == expected
}

test "what can't be read prints no register, and exits with 2" with scenarios {
  expect run_tool("x", "") == refusal(`"x": no such file or folder`)
  expect run_tool("", "") == refusal("the header has no column named death")
  expect run_tool("", "death,burial,burial")
    == refusal("the header has more than one column named burial")
  expect run_tool("", [0xff]) == refusal("line 1: the text isn't UTF-8")
  expect run_tool("", tidy + "\"") == refusal("line 3: a quote isn't closed")
  for leeway in ["-1", "1.5", "1y", "99999999999999999999"] {
    expect run_on_file("--leeway {leeway}", tidy) is CommandResult { exit_code: 2, stdout: "", .. }
  }
}

test "a reader that goes away ends the tool with 141" with scenarios {
  with_tool(() => {
    write_file("tidy.csv", tidy)
    process = start_command("tidy.csv")
    process.close_output()
    expect process.wait_for_exit(1m) == 141
  })
}

test "each kind of remark has its line, its column and its reason" with scenarios {
  rows = [
    "1850-03-04,1850-02", "1850-02-30,1850-21", "1850-3-4,", "1850?,1849", "1851~/1850,1852",
    "1850",
  ]
  input = "death,burial\n" + lines(rows)
  report = lines([
    `line 2: conflict: burial "1850-02" is before death "1850-03-04"`,
    `line 3: impossible: death "1850-02-30": February 1850 has 28 days`,
    `line 3: unsupported: burial "1850-21": seasons aren't supported`,
    `line 4: malformed: death "1850-3-4": a year needs four digits, and a month or day needs two`,
    `line 4: note: burial is blank, so the dates weren't compared`,
    `line 5: note: give --leeway to decide the order of death "1850?" and burial "1849"`,
    `line 6: note: give --leeway to decide whether death "1851~/1850" ends before it starts`,
    `line 7: malformed: 1 cell where the header has 2, so the entry wasn't checked`,
    `6 entries: 1 burial before death, 4 other problems, 3 notes`,
  ])
  expect run_tool("", input) == CommandResult { exit_code: 1, stdout: input, stderr: report }
}

test "a register that has only notes passes" with scenarios {
  input = lines(["name,death,burial", "Ann,1950?,1850", "Ben,1849,1851~/1850", "Cy,1850, "])
  expect run_tool("", input) == CommandResult {
    exit_code: 0,
    stdout: input,
    stderr: lines([
      `line 2: note: give --leeway to decide the order of death "1950?" and burial "1850"`,
      `line 3: note: give --leeway to decide whether burial "1851~/1850" ends before it starts`,
      `line 4: note: burial is blank, so the dates weren't compared`,
      `3 entries: 0 burials before death, 0 other problems, 3 notes`,
    ]),
  }
}

test "a cell can't add a line to the report, or drive the terminal" with scenarios {
  report = run_tool("", "death,burial\n\"a\nline 9\u{1b}[2J\",1850\n").stderr
  expect report.lines().size == 2 and not report.contains("\u{1b}")
}

test "an untidy file keeps its layout, and only its checked dates change" with scenarios {
  before = "\u{feff},,\r\nBurial,name, DEATH \r\n185x,Bell, Ann,1860\r\n\r\n185x\r\n"
  remarks = [
    `line 3: malformed: 4 cells where the header has 3, so the entry wasn't checked`,
    `line 5: malformed: 1 cell where the header has 3, so the entry wasn't checked`,
    `line 6: conflict: burial "185X" is before death "1860"`,
  ]
  expect run_tool("", before + `"185x",Cole,1860 `)
    == checked(before + `"185X",Cole,1860`, remarks, entries: 3)
}

test "every row comes back in order, and each remark has its line" (register: Register, run: Run)
    with scenarios {
  (input, expected) = register.predict(run)
  expect run_tool(run.arguments(), input) == expected
}
