// Runs the real main on marked dates that are out of order, with --leeway.
import server/scenarios
import ./command { checked, lines, run_tool }

test "leeway decides a doubtful conflict, and a note alone isn't a failure" with scenarios {
  input = "death,burial\n1850-03-11 ?~,1850-03-01\n"
  expect run_tool("", input).exit_code == 0
  expect run_tool("--leeway 10", input).exit_code == 0
  expect run_tool("--leeway 9", input) == checked("death,burial\n1850-03-11%,1850-03-01\n", [
    `line 2: conflict: burial "1850-03-01" is before death "1850-03-11%"`,
  ])
}

test "leeway widens just the marked dates, in a conflict and in an interval" with scenarios {
  input = lines([
    "name,death,burial", "Ann,1850-03-11~,1850-03-02?", "Ben,1850-03-11~,1850-03-03?",
    "Cy,1850-03-10/1850-03-20~,1850-03-09", "Di,1850-03-10~/1850-03-05,1851",
    "Eve,1850-03-10~/1850-03-06,1851",
  ])
  expect run_tool("--leeway 4", input) == checked(input, [
    `line 2: conflict: burial "1850-03-02?" is before death "1850-03-11~"`,
    `line 4: conflict: burial "1850-03-09" is before death "1850-03-10/1850-03-20~"`,
    `line 5: impossible: death "1850-03-10~/1850-03-05": the interval ends before it starts`,
  ])
}
