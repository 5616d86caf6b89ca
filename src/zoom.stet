// Chooses the window of a trace that's reported and drawn.
import ./timeline { Interval }
import ./times { Instant }
import ./trace { Trace }

// The trace has no such window as the command line asks for.
pub data NoWindow { message: Text }

fn bad_times(recorded: Trace, problem: Str) -> NoWindow {
  NoWindow { message: "{problem}; the trace runs from {recorded.start} to {recorded.end}" }
}

// The timestamp that a TIME stands for, or `otherwise` if none was given.
spec fn meant(instant: Instant?, recorded: Trace, otherwise: Int) -> Int {
  match instant {
    none => otherwise
    some(:timestamp(time)) => time
    some(:elapsed(length)) => recorded.start + length.microseconds
  }
}

fn locate(recorded: Trace, instant: Instant, option: Str) -> Int {
  time = match instant {
    :timestamp(time) => i128(time)
    :elapsed(length) => i128(recorded.start) + i128(length.microseconds)
  }

  if time < recorded.start or time > recorded.end {
    fail bad_times(recorded, "{option} is outside the trace")
  }

  Int(time)
}

pub fn between(recorded: Trace, from: Instant?, to: Instant?) -> Interval {
  spec first = meant(from, recorded, recorded.start)
  spec last = meant(to, recorded, recorded.end)
  claim succeeds == (recorded.start <= first < last <= recorded.end)
  claim if succeeds { result.from == first and result.to == last }

  start = if from is some(instant) { locate(recorded, instant, "--from") } else { recorded.start }
  end = if to is some(instant) { locate(recorded, instant, "--to") } else { recorded.end }
  if start >= end {
    problem = if start == end { "empty" } else { "backward" }
    fail bad_times(recorded, "the window from {start} to {end} is {problem}")
  }

  Interval { from: start, to: end }
}
