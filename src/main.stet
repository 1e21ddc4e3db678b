// loancheck [--fit FIT] [--without NAME]... [--tolerance MM] BEFORE AFTER
//
// Reads two damage maps of a painting, and prints what has changed. Only this module uses ports.
import cli
import io
import system
import ./advice
import ./comparison
import ./fits { Fit }
import ./loan { Loan, Request }
import ./map_file { MapFile, Millimeters }
import ./report

// Compares the damage maps of a painting from before and after a loan.
data Options {
  before: cli.File,            // the first survey's map
  after: cli.File,             // the second survey's map
  fit: Fit = :plain,           // how the second map may be distorted
  without: List<cli.AnyText>,  // ignore this shared mark
  tolerance: Millimeters?,     // the drawing tolerance, no finer than the maps state
}

Options is cli.Cli {
  before as "BEFORE",
  after as "AFTER",
  fit as "--fit",
  without as "--without NAME",
  tolerance as "--tolerance MM"
}

// The ways that a run can fail. Each one holds the message for the user.
type Failure = refused(Text) | misused(Text) | read_failed(Text) | write_failed(Text)

fn read_map(file: cli.File) -> MapFile {
  bytes = io.read(file.path()) catch e { fail Failure.read_failed("{e}") }
  map_file.parse(bytes) catch e { fail Failure.refused("{file.text()}: {e.reason}") }
}

fn run(options: Options) {
  before = read_map(options.before)
  after = read_map(options.after)
  without = options.without.map(name => name.text())
  request = Request { fit: options.fit, without, tolerance: options.tolerance }
  placed = Loan(before, after, request) catch e {
    if e is :not_shared(_) | :too_fine(_) { fail Failure.misused(e.text()) }
    if e is :unaligned(:marks_disagree(_))
        and advice.option_to_try(before, after, request) is some(option) {
      fail Failure.refused("{e.text()}; the maps would be accepted with {option}")
    }

    fail Failure.refused(e.text())
  }

  output = report.write(placed, comparison.compare(placed))
  io.with_stdout(printer => printer(output)) catch e {
    fail Failure.write_failed("the report is incomplete: {e.text()}")
  }
}

// Prints the message on standard error, with any control characters escaped, and returns the code.
fn report_error(exit_code: u8, message: Str) -> u8 {
  io.report(exit_code, "loancheck: {system.unquoted_line(message)}")
}

fn main() -> u8 {
  options = cli.read<Options>("loancheck") catch e { return cli.report(e) }
  run(options) catch failure {
    return match failure {
      :refused(message) => report_error(1, message)
      :misused(message) | :read_failed(message) => report_error(2, message)
      :write_failed(message) => report_error(3, message)
    }
  }

  0
}
