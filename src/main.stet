// The command itself: it reads the files, and turns each failure into a message and an exit code.
import cli
import io
import system
import ./chip
import ./lines { Mistake }
import ./report
import ./trace { Trace }

// Prints how long each of a chip's power domains spent in each state.
data Options {
  chip: cli.File,   // the [states] with their depths, and an indented tree of [domains]
  trace: cli.File,  // a line TIME DOMAIN STATE for each change, and optionally TIME end
}

Options is cli.Cli { chip as "CHIP", trace as "TRACE" }

data Failure { exit_code: u8, message: Text }

fn bad_input(file: Path, mistake: Mistake) -> Failure {
  place = if mistake.line_number is some(number) { "{file}:{number}" } else { "{file}" }
  Failure { exit_code: 1, message: "{place}: {mistake.message}" }
}

fn read_trace(chip_file: Path, trace_file: Path) -> Trace {
  described = chip.parse(io.read(chip_file)) catch Mistake(e) { fail bad_input(chip_file, e) }
  var reader = trace.Reader(described)
  {
    io.reader(trace_file).each_line(line => reader.add_line(line))
    reader.finish()
  } catch Mistake(e) {
    fail bad_input(trace_file, e)
  }
}

fn run(options: Options) {
  recorded = read_trace(options.chip.path(), options.trace.path()) catch io.Error(e) {
    fail Failure { exit_code: 2, message: e.unquoted() }
  }

  io.with_stdout(add => add(report.text(recorded))) catch e {
    fail Failure { exit_code: 3, message: "the report is incomplete: {e.text()}" }
  }
}

fn main() -> u8 {
  options = cli.read<Options>("residency") catch e { return cli.report(e) }
  run(options) catch e {
    return io.report(e.exit_code, "residency: {system.unquoted_line(e.message)}")
  }

  0
}
