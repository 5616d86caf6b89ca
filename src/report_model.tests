// A slow model of the report, which is written from the spec and looks at one microsecond at a
// time. Nothing here calls the program.
import ./model { Sample }

fn time_in(sample: Sample, row: Int, state: Size?) -> Int {
  var count = 0
  for moment in sample.from..sample.to {
    if sample.state_at(row, moment) == state { count += 1 }
  }

  count
}

// Returns each run of violating microseconds in the window, as its start and its end.
pub fn violations(sample: Sample, child: Int) -> List<(Int, Int)> {
  var runs = List<(Int, Int)>()
  for moment in sample.from..sample.to {
    if not sample.is_violated_at(child, moment) { continue }
    if runs.last() is some((_, end)) and end == moment {
      runs[runs.size - 1].1 += 1
    } else {
      runs.push((moment, moment + 1))
    }
  }

  runs
}

fn marked_times(sample: Sample, child: Int, run: (Int, Int)) -> Text {
  (from, to) = sample.violations(child).first_where(whole => whole.0 <= run.0 < whole.1)
    else panic("a run is part of one of the whole trace's")
  "{if from < run.0 { "<" } else { "" }}{run.0}..{run.1}{if to > run.1 { ">" } else { "" }}"
}

fn violation_lines(sample: Sample) -> List<Text> {
  var expected = List<Text>()
  for row in sample.shown() {
    child = sample.domains[row]
    parent = child.parent else continue
    runs = violations(sample, row)
    first = runs.first() else continue
    var longest = first, total = 0
    for (from, to) in runs {
      total += to - from
      if to - from > longest.1 - longest.0 { longest = (from, to) }
    }

    times = "{total} {marked_times(sample, row, first)} {marked_times(sample, row, longest)}"
    expected.push("{sample.domains[parent].name} {child.name} {runs.size} {times}")
  }

  if expected.is_empty() { return [] }
  headings: List<Text> = [
    "",
    "Violations, where a parent slept while its child was active",
    "",
    "parent child count total first longest",
  ]
  headings + expected
}

fn unchecked_lines(sample: Sample) -> List<Text> {
  var expected = List<Text>()
  for row in sample.shown() {
    child = sample.domains[row]
    parent = child.parent else continue
    var total = 0
    for moment in sample.from..sample.to {
      if sample.is_unchecked_at(row, moment) { total += 1 }
    }

    if total > 0 {
      expected.push("{sample.domains[parent].name} {child.name} {total}")
    }
  }

  if expected.is_empty() { return [] }
  headings: List<Text> = [
    "",
    "Unchecked, where an unknown state could hide a violation",
    "",
    "parent child total",
  ]
  headings + expected
}

fn ending_lines(sample: Sample) -> List<Text> {
  if sample.to < sample.end { return [] }
  var expected = List<Text>()
  for row in sample.shown() {
    child = sample.domains[row]
    parent = child.parent else continue
    if not sample.is_violated_at(row, sample.end) { continue }
    if expected.is_empty() { expected.push("") }
    expected.push(
      "The trace ends with {sample.domains[parent].name} asleep and {child.name} active"
    )
  }

  expected
}

fn outside_lines(sample: Sample) -> List<Text> {
  var count = 0
  for row in sample.shown() {
    count += sample.violations(row).size - violations(sample, row).size
  }

  if count == 0 { [] } else { ["", "Violations outside this window: {count}"] }
}

// Whether a pair that isn't shown has a violation, unchecked time or such an ending in the window.
fn hides_something(sample: Sample) -> Bool {
  for row in 0..sample.domains.size {
    if sample.is_shown(row) { continue }
    if sample.to == sample.end and sample.is_violated_at(row, sample.end) { return true }
    for moment in sample.from..sample.to {
      if sample.is_violated_at(row, moment) or sample.is_unchecked_at(row, moment) { return true }
    }
  }

  false
}

fn all_clear(sample: Sample, has_doubts: Bool) -> Text {
  var limits = List<Text>()
  if hides_something(sample) { limits.push(" in the domains shown") }
  if has_doubts {
    limits.push(" in the time that could be checked")
  } else if not sample.is_whole() {
    limits.push(" in this window")
  }

  "No violations" + limits.join(",")
}

// The report's lines, with one space between their columns.
pub fn lines(sample: Sample) -> List<Text> {
  states = sample.shallowest_first()
  names = states.map(state => copy sample.states[state].name).join(" ")
  context = if sample.is_whole() { "" } else { ", in a trace from {sample.start} to {sample.end}" }
  var expected: List<Text> = [
    "Residency in microseconds, from {sample.from} to {sample.to}{context}",
    "",
    if sample.has_unknown() {
      "domain {names} (unknown) (total)"
    } else {
      "domain {names} (total)"
    },
  ]
  for row in sample.shown() {
    var line = "  ".repeat(sample.indent(row)) + sample.domains[row].name
    for state in states { line.add(" {time_in(sample, row, state)}") }
    if sample.has_unknown() { line.add(" {time_in(sample, row, none)}") }
    expected.push("{line} {sample.to - sample.from}")
  }

  violated = violation_lines(sample)
  doubts = unchecked_lines(sample) + ending_lines(sample)
  if violated.is_empty() {
    expected.push("")
    expected.push(all_clear(sample, has_doubts: not doubts.is_empty()))
  }

  expected + violated + doubts + outside_lines(sample)
}
