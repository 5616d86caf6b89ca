// The text that the command prints.
import unicode { Align }
import ./island { Rows }
import ./timeline { Interval }
import ./trace { Trace }
import ./violations {
  Findings, Outside, ends_in_violation, is_clear, is_violated_at, rules_out_violations,
}

pub fn text(recorded: Trace, window: Interval, shown: Rows) -> Text {
  var heading = "Residency in microseconds, from {window.from} to {window.to}"
  if window != recorded.whole() {
    heading.add(", in a trace from {recorded.start} to {recorded.end}")
  }

  "{heading}\n\n"
    + residency_table(recorded, window, shown)
    + "\n"
    + findings(recorded, window, shown)
}

// The last headings are in parentheses, to tell them from a state called "unknown" or "total".
fn residency_table(recorded: Trace, window: Interval, shown: Rows) -> Text {
  domains = recorded.chip.domains
  residencies = List.filled_by(shown.size(), at => recorded.residency(shown.first + at, window))
  has_unknown = residencies.any(residency => residency.unknown > 0)

  var headings: List<Text> = ["domain"]
  for state in recorded.chip.states { headings.push(state.name) }
  if has_unknown { headings.push("(unknown)") }
  headings.push("(total)")

  var rows: List<List<Text>> = [headings]
  for at, residency in residencies {
    row = shown.first + at
    var cells: List<Text> = ["  ".repeat(shown.indent(domains, row)) + domains[row].name]
    for time in residency.by_state { cells.push("{time}") }
    if has_unknown { cells.push("{residency.unknown}") }
    cells.push("{residency.total()}")
    rows.push(cells)
  }

  format_table(rows, name_columns: 1)
}

// There's a line for each pair of domains, since one bug can repeat a million times in a trace.
fn findings(recorded: Trace, window: Interval, shown: Rows) -> Text {
  spec rows = recorded.chip.domains.size
  spec is_whole = window == recorded.whole()
  spec are_shown_clear = every child in shown.first..shown.end { is_clear(recorded, child, window) }
  spec are_hidden_clear = every child in 0..rows {
    shown.first <= child < shown.end or is_clear(recorded, child, window)
  }

  spec is_shown_violated = any child in shown.first..shown.end {
    any time in window.from..window.to { is_violated_at(recorded, child, time) }
  }

  require shown.end <= recorded.chip.domains.size

  // An all-clear is true of every pair, hidden or not, unless it says that it isn't.
  claim if result.starts_with("No violations") {
    every child in 0..rows {
      every time in window.from..window.to {
        if is_violated_at(recorded, child, time) {
          not shown.has(child) and result.starts_with("No violations in the domains shown")
        }
      }
    }
  }

  // A bare all-clear speaks for the whole chip, whichever rows are shown.
  claim if result == "No violations\n" { rules_out_violations(recorded) }
  claim if result == "No violations\n" {
    every child in 0..rows { not ends_in_violation(recorded, child) }
  }

  claim (result == "No violations\n") == (is_whole and are_shown_clear and are_hidden_clear)
  claim (result == "No violations in the domains shown\n")
    == (is_whole and are_shown_clear and not are_hidden_clear)

  // Between them, these give the first line in every other case.
  claim if is_shown_violated { result.starts_with("Violations, ") }
  claim if are_shown_clear and not is_whole {
    if are_hidden_clear {
      result.starts_with("No violations in this window\n")
    } else {
      result.starts_with("No violations in the domains shown, in this window\n")
    }
  }

  claim if not are_shown_clear and not is_shown_violated {
    if are_hidden_clear {
      result.starts_with("No violations in the time that could be checked\n")
    } else {
      result.starts_with("No violations in the domains shown, in the time that could be checked\n")
    }
  }

  // If that's all it says, the shown domains have no violation in the rest of the trace either.
  claim if result == "No violations in this window\n"
      or result == "No violations in the domains shown, in this window\n" {
    every child in shown.first..shown.end {
      every time: Int { not is_violated_at(recorded, child, time) }
    }
  }

  domains = recorded.chip.domains
  var violated: List<List<Text>> = [["parent", "child", "count", "total", "first", "longest"]]
  var unchecked: List<List<Text>> = [["parent", "child", "total"]]
  var endings = "", left_out = 0
  for row in shown.first..shown.end {
    invariant (violated.size == 1 and unchecked.size == 1 and endings.is_empty())
      == every child in shown.first..row { is_clear(recorded, child, window) }

    invariant left_out >= 0
    invariant (violated.size > 1) == any child in shown.first..row {
      any time in window.from..window.to { is_violated_at(recorded, child, time) }
    }

    // Each violation so far is either in the table or counted as outside the window.
    invariant if violated.size == 1 and left_out == 0 {
      every child in shown.first..row {
        every time: Int { not is_violated_at(recorded, child, time) }
      }
    }

    domain = domains[row]
    parent = domain.parent else continue
    pair: List<Text> = [domains[parent].name, domain.name]
    found = violations.of_child(recorded, row, window)
    outside = violations.outside(recorded, row, window)
    left_out += outside.count
    if not found.violations.is_empty() {
      violated.push(pair + summary(found.violations, window, outside))
    }

    if found.unchecked > 0 { unchecked.push(pair + ["{found.unchecked}"]) }
    if found.ends_in_violation {
      endings.add("The trace ends with {domains[parent].name} asleep and {domain.name} active\n")
    }
  }

  var doubts = ""
  if unchecked.size > 1 {
    doubts.add("\nUnchecked, where an unknown state could hide a violation\n\n")
    doubts.add(format_table(unchecked, name_columns: 2))
  }

  if not endings.is_empty() { doubts.add("\n" + endings) }

  inside = if violated.size > 1 {
    "Violations, where a parent slept while its child was active\n\n"
      + format_table(violated, name_columns: 2)
      + doubts
  } else {
    all_clear(is_rest_clear(recorded, window, shown), doubts.is_empty(), window == recorded.whole())
      + doubts
  }

  if left_out > 0 { inside + "\nViolations outside this window: {left_out}\n" } else { inside }
}

// The line that says how far the absence of violations goes.
table all_clear(hides_nothing: Bool, is_sure: Bool, is_whole: Bool) -> Str {
  true  | true  | true  => "No violations\n"
  true  | true  | false => "No violations in this window\n"
  true  | false | _     => "No violations in the time that could be checked\n"
  false | true  | true  => "No violations in the domains shown\n"
  false | true  | false => "No violations in the domains shown, in this window\n"
  false | false | _     => "No violations in the domains shown, in the time that could be checked\n"
}

// Whether the window has nothing to list for the rows that aren't shown.
fn is_rest_clear(recorded: Trace, window: Interval, shown: Rows) -> Bool {
  claim result == every child in 0..recorded.chip.domains.size {
    shown.first <= child < shown.end or is_clear(recorded, child, window)
  }

  for row in 0..recorded.chip.domains.size {
    if shown.has(row) { continue }
    if violations.of_child(recorded, row, window) != Findings {} { return false }
  }

  true
}

// The count, the total, the first and the longest of a pair's violations.
fn summary(found: [Interval], window: Interval, outside: Outside) -> List<Text> {
  longest = found.max_by(interval => interval.length()) else panic("there's a violation")
  [
    "{found.size}",
    "{found.sum(interval => interval.length())}",
    marked(found[0], window, outside),
    marked(longest, window, outside),
  ]
}

// A violation's times, with < if it began before the window and > if it goes on after it.
fn marked(during: Interval, window: Interval, outside: Outside) -> Text {
  opening = if during.from == window.from and outside.is_just_before { "<" } else { "" }
  closing = if during.to == window.to and outside.is_just_after { ">" } else { "" }
  "{opening}{during.from}..{during.to}{closing}"
}

// Aligns the names in the first columns to the left, and the numbers after them to the right.
fn format_table(rows: [List<Text>], name_columns: Size) -> Text {
  alignments =
    List.filled_by(rows[0].size, at => if at < name_columns { Align.left } else { Align.right })
  unicode.format_table(rows, alignments)
}
