// forest [LAYOUT] [--seed N] [--summary]
//
// Simulates the layout in the named file, or on standard input if there's none, and prints a
// report.
import cli
import io
import system
import ./layout { Layout }
import ./layout_file
import ./ledger
import ./network
import ./report
import ./summary

// Simulates forest sensors that route their readings to a station, and reports what happened.
data Options {
  layout: cli.File?,
  seed: Int = 1,     // decides which transmissions get through
  is_summary: Bool,  // leave out the lists of switches, checks and readings
}

Options is cli.Cli {
  layout as "LAYOUT", seed as "--seed N", is_summary as "--summary"
}

// The ways that a run can fail. Each one holds the message for the user.
type Failure = invalid_layout(Text) | read_failed(Text) | write_failed(Text)

fn read_layout(file: cli.File?) -> Layout {
  bytes = io.reader_or_stdin(file?.path()).read_all() catch e { fail Failure.read_failed("{e}") }
  text = bytes.utf8() else fail Failure.invalid_layout("the layout isn't UTF-8")
  layout_file.parse(text) catch e {
    fail Failure.invalid_layout(
      if e.line is some(line) { "line {line}: {e.message}" } else { e.message }
    )
  }
}

fn run(options: Options) {
  forest = network.run(read_layout(options.layout), options.seed)
  entries = ledger.entries(forest)
  io.with_stdout(add => {
    add(summary.text(forest, entries))
    if options.is_summary { return }
    report.switches(forest, text => add(text))
    report.checks(forest, text => add(text))
    report.readings(entries, forest.layout, text => add(text))
  }) catch e {
    fail Failure.write_failed("the report is incomplete: {e.text()}")
  }
}

// Prints the message on standard error, with any control characters escaped, and returns the code.
fn report_error(exit_code: u8, message: Str) -> u8 {
  io.report(exit_code, "forest: {system.unquoted_line(message)}")
}

fn main() -> u8 {
  options = cli.read<Options>("forest") catch e { return cli.report(e) }
  run(options) catch failure {
    return match failure {
      :invalid_layout(message) => report_error(1, message)
      :read_failed(message) => report_error(2, message)
      :write_failed(message) => report_error(3, message)
    }
  }

  0
}
