// The command itself: it reads the files, and turns each failure into a message and an exit code.
import cli
import io
import system
import ./chip
import ./island { Rows }
import ./lines { Mistake }
import ./picture
import ./report
import ./timeline { Interval }
import ./times { Instant, Length }
import ./trace { Trace }
import ./zoom

// Prints how long each of a chip's power domains spent in each state, and draws them as an SVG.
data Options {
  chip: cli.File,   // the [states] with their depths, and an indented tree of [domains]
  trace: cli.File,  // a line TIME DOMAIN STATE for each change, and optionally TIME end
  out: cli.File,    // where to save the picture
  from: Instant?,   // where the window starts: a timestamp, or a time since the start like +24.5s
  to: Instant?,     // where the window ends, which it doesn't include
  around: Text?,    // choose the window around this domain's first violation against its parent
  nth: zoom.Nth?,   // take its Nth violation instead
  margin: Length?,  // the time on each side, like 1.5ms, instead of the violation's own length
  only: Text?,      // show just this domain and all that's nested in it
}
  where around is none or (from is none and to is none), "--around can't go with --from or --to",
    around is not none or (nth is none and margin is none), "--nth and --margin need --around"

Options is cli.Cli {
  chip as "CHIP",
  trace as "TRACE",
  out as "-o --out SVG",
  from as "--from TIME",
  to as "--to TIME",
  around as "--around CHILD",
  nth as "--nth N",
  margin as "--margin LENGTH",
  only as "--only DOMAIN"
}

data Failure { exit_code: u8, message: Text }

fn bad_input(file: Path, mistake: Mistake) -> Failure {
  place = if mistake.line_number is some(number) { "{file}:{number}" } else { "{file}" }
  Failure { exit_code: 1, message: "{place}: {mistake.message}" }
}

fn read_trace(chip_file: Path, trace_file: Path) -> Trace {
  // No refusal is swallowed.
  claim if succeeds { chip.parse returned _ and trace.Reader.add_line never failed }

  // Nor is a failed read, which would make part of a trace pass for all of it.
  claim if succeeds { io.read returned _ and io.Reader.each_line returned _ }

  described = chip.parse(io.read(chip_file)) catch Mistake(e) { fail bad_input(chip_file, e) }
  var reader = trace.Reader(described)
  {
    io.reader(trace_file).each_line(line => reader.add_line(line))
    reader.finish()
  } catch Mistake(e) {
    fail bad_input(trace_file, e)
  }
}

fn refuse_to_overwrite(input: Path, out: Path) {
  if io.is_same_file(input, out) {
    fail Failure { exit_code: 2, message: "{out}: the picture would overwrite an input" }
  }
}

fn choose_rows(options: Options, recorded: Trace) -> Rows {
  name = options.only else return island.all_rows(recorded.chip)
  island.named(recorded.chip, name)
    else fail Failure { exit_code: 2, message: "the chip has no domain '{name}'" }
}

fn choose_window(options: Options, recorded: Trace) -> Interval {
  {
    match options.around {
      some(child) => zoom.around(recorded, child, options.nth else 1, options.margin)
      none => zoom.between(recorded, options.from, options.to)
    }
  } catch e {
    fail Failure { exit_code: 2, message: e.message }
  }
}

fn run(options: Options) {
  // Refused input leaves the picture's file untouched, and gets no report.
  claim before io.save_or_print(_, _) { read_trace returned _ }
  claim before io.with_stdout(_) { read_trace returned _ }

  // So does a window that's refused, and the trace's own mistakes are found first.
  claim before io.save_or_print(_, _) { choose_window returned _ }
  claim before io.with_stdout(_) { choose_window returned _ }
  claim before choose_window(_, _) { read_trace returned _ }

  // The same goes for a domain that --only can't find.
  claim before io.save_or_print(_, _) { choose_rows returned _ }
  claim before io.with_stdout(_) { choose_rows returned _ }
  claim before choose_rows(_, _) { read_trace returned _ }

  // Success means that the picture was saved and the report was printed.
  claim if succeeds { io.save_or_print returned _ and io.with_stdout returned _ }

  // Those are the only ways out.
  claim never uses files except [files.read, io.save_or_print]
  claim never uses Stdout except [io.save_or_print, io.with_stdout]

  out = options.out.path()
  recorded = {
    refuse_to_overwrite(options.chip.path(), out)
    refuse_to_overwrite(options.trace.path(), out)
    read_trace(options.chip.path(), options.trace.path())
  } catch io.Error(e) {
    fail Failure { exit_code: 2, message: e.unquoted() }
  }

  shown = choose_rows(options, recorded)
  window = choose_window(options, recorded)

  // The picture comes first, so that it's still saved if the report is piped to `head`.
  io.save_or_print(out, add => add(picture.svg(recorded, window, shown))) catch e {
    fail Failure { exit_code: 3, message: e.unquoted() }
  }

  io.with_stdout(add => add(report.text(recorded, window, shown))) catch e {
    fail Failure { exit_code: 3, message: "the report is incomplete: {e.text()}" }
  }
}

fn main() -> u8 {
  options = cli.read<Options>("residency") catch e { return cli.report(e) }
  run(options) catch e {
    return io.report(e.exit_code, "residency: {system.unquoted_line(e.message)}")
  }

  0
}
