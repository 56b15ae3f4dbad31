// Runs the real main on headers that lack a column, or repeat one.
import server/scenarios { CommandResult }
import ./command { refusal, run_tool }
import ./model_header { Heading }

fn near_miss(column: Str, shown: Str) -> CommandResult {
  refusal(
    "the header has no column named {column}, only \"{shown}\". "
      + "Put commas between the columns, and name this one just {column}"
  )
}

test "a missing column's name is pointed out in the first cell that has it" with scenarios {
  expect run_tool("", "name;death;burial\nAnn;1850-03-01;1850-03-04\n")
    == near_miss("death", "name;death;burial")
  expect run_tool("", "name,Death,Date of Burial,burial place\nAnn,1850-03-01,1850-03-04,Leeds\n")
    == near_miss("burial", "Date of Burial")
}

test "a repeated death column is reported before a missing burial column" with scenarios {
  expect run_tool("", "death,Death,burial date\n1850,1850,1851\n")
    == refusal("the header has more than one column named death")
}

test "I'm never just told that a column is missing, if I can see its name" (headings: List<Heading>)
    with scenarios {
  ran = run_tool("", model_header.header(headings))
  match model_header.complaint(headings) {
    some(message) => expect ran == refusal(message)
    none => expect ran.exit_code == 0
  }
}
