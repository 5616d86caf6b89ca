// Chooses the window of a trace that's reported and drawn.
import ./rules { is_violated_at }
import ./timeline { Interval }
import ./times { Instant, Length }
import ./trace { Trace }
import ./violations

// The trace has no such window as the command line asks for.
pub data NoWindow { message: Text }

fn bad_times(recorded: Trace, problem: Str) -> NoWindow {
  NoWindow { message: "{problem}; the trace runs from {recorded.start} to {recorded.end}" }
}

// The timestamp that a TIME stands for, or `otherwise` if none was given.
spec fn meant(instant: Instant?, recorded: Trace, otherwise: Int) -> Int {
  match instant {
    none => otherwise
    some(:timestamp(time)) => time
    some(:elapsed(length)) => recorded.start + length.microseconds
  }
}

fn locate(recorded: Trace, instant: Instant, option: Str) -> Int {
  time = match instant {
    :timestamp(time) => i128(time)
    :elapsed(length) => i128(recorded.start) + i128(length.microseconds)
  }

  if time < recorded.start or time > recorded.end {
    fail bad_times(recorded, "{option} is outside the trace")
  }

  Int(time)
}

pub fn between(recorded: Trace, from: Instant?, to: Instant?) -> Interval {
  spec first = meant(from, recorded, recorded.start)
  spec last = meant(to, recorded, recorded.end)
  claim succeeds == (recorded.start <= first < last <= recorded.end)
  claim if succeeds { result.from == first and result.to == last }

  start = if from is some(instant) { locate(recorded, instant, "--from") } else { recorded.start }
  end = if to is some(instant) { locate(recorded, instant, "--to") } else { recorded.end }
  if start >= end {
    problem = if start == end { "empty" } else { "backward" }
    fail bad_times(recorded, "the window from {start} to {end} is {problem}")
  }

  Interval { from: start, to: end }
}

// A position that counts from one.
pub type Nth = Int where it >= 1

fn nth_violation(recorded: Trace, child: Str, nth: Nth) -> Interval {
  // It's a violation throughout, and by the domain that was named.
  claim if succeeds {
    every row, domain in recorded.chip.domains {
      if domain.name == child {
        every time in result.from..result.to { is_violated_at(recorded, row, time) }
      }
    }
  }

  domains = recorded.chip.domains
  row = domains.find_where(domain => domain.name == child)
    else fail NoWindow { message: "the chip has no domain '{child}'" }
  if domains[row].parent is none {
    fail NoWindow { message: "'{child}' has no parent, so it has no violations" }
  }

  found = violations.of_child(recorded, row, recorded.whole()).violations
  if nth > found.size {
    noun = if found.size == 1 { "violation" } else { "violations" }
    fail NoWindow { message: "'{child}' has only {found.size} {noun}" }
  }

  found[nth - 1]
}

fn widened(violation: Interval, margin: Length?, whole: Interval) -> Interval {
  spec wanted = if margin is some(length) {
    Int(length.microseconds)
  } else {
    violation.to - violation.from
  }

  require whole.contains(violation)
  claim result.from == max(violation.from - wanted, whole.from)
  claim result.to == min(violation.to + wanted, whole.to)

  // No margin loses any of the violation, or leaves the trace.
  claim result.contains(violation) and whole.contains(result)

  reach = if margin is some(length) { i128(length.microseconds) } else { i128(violation.length()) }
  Interval {
    from: Int(max(i128(violation.from) - reach, i128(whole.from))),
    to: Int(min(i128(violation.to) + reach, i128(whole.to))),
  }
}

// One of a domain's violations against its parent, with `margin` or its own length on each side.
pub fn around(recorded: Trace, child: Str, nth: Nth, margin: Length?) -> Interval {
  widened(nth_violation(recorded, child, nth), margin, recorded.whole())
}
