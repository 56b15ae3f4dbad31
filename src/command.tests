// Helpers for the tests that run the real main on a simulated machine.
import server/scenarios { CommandResult, run_command, write_file }
import ./main
import ./model_register

pub const tidy = "death,burial\n1850-03-04,1850-03-07\n"

pub fn with_tool(scene: fn()) { scenarios.run(main.main, autostart: false, scene) }

// Gives the command the register on standard input.
pub fn run_tool(arguments: Str, register: [u8]) -> CommandResult {
  var ran = CommandResult {}
  with_tool(() => { ran = run_command(arguments, input: register) })
  ran
}

// Gives the command the register in a file.
pub fn run_on_file(arguments: Str, register: Str) -> CommandResult {
  var ran = CommandResult {}
  with_tool(() => {
    write_file("register.csv", register)
    ran = run_command("{arguments} register.csv")
  })

  ran
}

pub fn lines(texts: [Str]) -> Text { texts.join("\n") + "\n" }

// A run that prints this register and these remarks, with the summary and the exit code that go
// with them. Unless `entries` says otherwise, each line below the header is an entry.
pub fn checked(register: Str, remarks: [Str], entries: Int? = none) -> CommandResult {
  model_register.outcome(register, remarks, entries else (register.lines().size - 1))
}

// A run that stops with this message, and prints no register.
pub fn refusal(message: Str) -> CommandResult {
  CommandResult { exit_code: 2, stderr: "burial-dates: {message}\n" }
}

// Each row is a death and a burial. They get just these remarks, and come back with only their x in
// capitals.
pub fn expect_remarks(arguments: Str, rows: [Str], remarks: [Str]) {
  input = "death,burial\n" + lines(rows)
  expect run_tool(arguments, input) == checked(input.replace("x", "X"), remarks)
}
