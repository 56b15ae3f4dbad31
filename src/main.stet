// burial-dates [--leeway DAYS] [--any-digit] [--within DAYS] [FILE]
import cli
import io
import system
import unix { Stderr }
import ./options { Options }
import ./order { DayCount, Leeway }
import ./register
import ./report

// Checks and normalizes the EDTF dates in a burial register: a CSV file with the columns "death"
// and "burial". Prints the normalized register, and reports its problems on standard error.
data CommandLine {
  file: cli.FileOrDash?,  // the register, or standard input if it's left out
  // how many days a date marked ?, ~ or % may be off by. Without this, such dates prove no conflict
  leeway: Leeway?,
  // let X stand for any digit, as in 1850-03-1X or 18X0-03-04, which takes EDTF level 2
  any_digit: Bool,
  // report a burial as late if it's definitely more than this many days after the death
  within: DayCount?,
}

CommandLine is cli.Cli {
  file as "FILE", leeway as "--leeway DAYS", any_digit as "--any-digit", within as "--within DAYS"
}

fn CommandLine.options(self) -> Options {
  Options {
    leeway: @leeway,
    x_rule: if @any_digit { :any_digit } else { :level_1 },
    within: @within,
  }
}

const exit_clean: u8 = 0
const exit_problems: u8 = 1
const exit_unreadable: u8 = 2
const exit_output_lost: u8 = 3

fn main() -> u8 {
  // The exit code gives a verdict only if the register and the report were both written.
  claim if result == exit_clean or result == exit_problems {
    after register.check(_, _) returned _ {
      io.with_stdout returned _ and last Stderr.write returned :done
    }
  }

  command_line = cli.read<CommandLine>("burial-dates") catch e { return cli.report(e) }
  contents = read_register(command_line.file) catch e { return stop(exit_unreadable, "{e}") }
  checked = register.check(contents, command_line.options()) catch e {
    return stop(exit_unreadable, report.describe_unreadable(e))
  }

  io.with_stdout(add => add(checked.normalized)) catch e {
    return stop(exit_output_lost, "the normalized register is incomplete: {e}")
  }

  // `io.print_error` would ignore a failure. The report has no control characters to escape.
  if Stderr.write(report.write(checked)) is :failed(_) {
    return stop(exit_output_lost, "the report is incomplete")
  }

  if report.has_problems(checked) { exit_problems } else { exit_clean }
}

fn read_register(file: cli.FileOrDash?) -> List<u8> { io.reader_or_stdin(file?.path()).read_all() }

fn stop(exit_code: u8, message: Str) -> u8 {
  io.report(exit_code, "burial-dates: {system.unquoted_line(message)}")
}
