// The text that the command prints.
import unicode { Align }
import ./island { Rows }
import ./rules { is_clear, is_violated_at, rules_out_violations }
import ./timeline { Interval }
import ./trace { Trace }
import ./violations { Findings, Outside }

pub fn text(recorded: Trace, window: Interval, shown: Rows) -> Text {
  var heading = "Residency in microseconds, from {window.from} to {window.to}"
  if window != recorded.whole() {
    heading.add(", in a trace from {recorded.start} to {recorded.end}")
  }

  "{heading}\n\n"
    + residency_table(recorded, window, shown)
    + "\n"
    + findings(recorded, window, shown)
}

// The last headings are in parentheses, to tell them from a state called "unknown" or "total".
fn residency_table(recorded: Trace, window: Interval, shown: Rows) -> Text {
  domains = recorded.chip.domains
  residencies = List.filled_by(shown.size(), at => recorded.residency(shown.first + at, window))
  has_unknown = residencies.any(residency => residency.unknown > 0)

  var headings: List<Text> = ["domain"]
  for state in recorded.chip.states { headings.push(state.name) }
  if has_unknown { headings.push("(unknown)") }
  headings.push("(total)")

  var rows: List<List<Text>> = [headings]
  for at, residency in residencies {
    row = shown.first + at
    var cells: List<Text> = ["  ".repeat(shown.indent(domains, row)) + domains[row].name]
    for time in residency.by_state { cells.push("{time}") }
    if has_unknown { cells.push("{residency.unknown}") }
    cells.push("{residency.total()}")
    rows.push(cells)
  }

  format_table(rows, name_columns: 1)
}

spec fn are_shown_clear(recorded: Trace, window: Interval, shown: Rows) -> Bool {
  every child in shown.first..shown.end { is_clear(recorded, child, window) }
}

spec fn are_hidden_clear(recorded: Trace, window: Interval, shown: Rows) -> Bool {
  every child in 0..recorded.chip.domains.size {
    shown.first <= child < shown.end or is_clear(recorded, child, window)
  }
}

spec fn is_shown_violated(recorded: Trace, window: Interval, shown: Rows) -> Bool {
  any child in shown.first..shown.end {
    any time in window.from..window.to { is_violated_at(recorded, child, time) }
  }
}

// Whether the shown pairs have no violation anywhere in the trace.
spec fn is_shown_never_violated(recorded: Trace, shown: Rows) -> Bool {
  every child in shown.first..shown.end {
    every time: Int { not is_violated_at(recorded, child, time) }
  }
}

// All that follows the residencies.
fn findings(recorded: Trace, window: Interval, shown: Rows) -> Text {
  spec is_whole = window == recorded.whole()
  spec shown_clear = are_shown_clear(recorded, window, shown)
  spec hidden_clear = are_hidden_clear(recorded, window, shown)
  spec shown_violated = is_shown_violated(recorded, window, shown)

  require shown.end <= recorded.chip.domains.size

  // Between them, these give the first line in every case.
  claim if shown_violated { result.starts_with("Violations, ") }
  claim (result == "No violations\n") == (is_whole and shown_clear and hidden_clear)
  claim (result == "No violations in the domains shown\n")
    == (is_whole and shown_clear and not hidden_clear)

  claim if shown_clear and not is_whole {
    if hidden_clear {
      result.starts_with("No violations in this window\n")
    } else {
      result.starts_with("No violations in the domains shown, in this window\n")
    }
  }

  claim if not shown_clear and not shown_violated {
    if hidden_clear {
      result.starts_with("No violations in the time that could be checked\n")
    } else {
      result.starts_with("No violations in the domains shown, in the time that could be checked\n")
    }
  }

  lists = gather(recorded, window, shown)
  opening: Text = if lists.violated.is_empty() {
    all_clear(
      check_hidden_clear(recorded, window, shown),
      lists.is_empty(),
      window == recorded.whole(),
    )
  } else {
    violations_section(lists.violated)
  }

  opening
    + unchecked_section(lists.unchecked)
    + endings_section(lists.endings)
    + outside_section(lists.left_out)
}

pub proof fn an_all_clear_never_misleads(recorded: Trace, window: Interval, shown: Rows) {
  require shown.end <= recorded.chip.domains.size

  // An all-clear is true of every pair, hidden or not, unless it says that it isn't.
  claim if findings(recorded, window, shown) returns printed
      and printed.starts_with("No violations") {
    every child in 0..recorded.chip.domains.size {
      every time in window.from..window.to {
        if is_violated_at(recorded, child, time) {
          not shown.has(child) and printed.starts_with("No violations in the domains shown")
        }
      }
    }
  }

  // A bare all-clear speaks for the whole chip, whichever rows are shown.
  claim if findings(recorded, window, shown) returns printed and printed == "No violations\n" {
    rules_out_violations(recorded)
  }

  // If nothing follows a window's all-clear, it's true of the shown pairs in the whole trace.
  claim if findings(recorded, window, shown) returns printed
      and (printed == "No violations in this window\n"
        or printed == "No violations in the domains shown, in this window\n") {
    is_shown_never_violated(recorded, shown)
  }
}

// What there is to list about the pairs whose child is shown, without the headings. A list has at
// most one line for a pair, since one bug can repeat a million times in a trace.
data Lists {
  violated: List<List<Text>> = [],
  unchecked: List<List<Text>> = [],
  endings: List<Text> = [],
  left_out: Int = 0,  // how many violations have no time in the window
}

fn Lists.is_empty(self) -> Bool {
  @violated.is_empty() and @unchecked.is_empty() and @endings.is_empty()
}

fn gather(recorded: Trace, window: Interval, shown: Rows) -> Lists {
  require shown.end <= recorded.chip.domains.size
  claim result.is_empty() == are_shown_clear(recorded, window, shown)
  claim result.violated.is_empty() == not is_shown_violated(recorded, window, shown)
  claim result.left_out >= 0
  claim if window == recorded.whole() { result.left_out == 0 }

  // Each violation is either listed or counted as outside the window.
  claim if result.violated.is_empty() and result.left_out == 0 {
    is_shown_never_violated(recorded, shown)
  }

  domains = recorded.chip.domains
  var lists = Lists {}
  for row in shown.first..shown.end {
    invariant lists.is_empty()
      == every child in shown.first..row { is_clear(recorded, child, window) }
    invariant lists.violated.is_empty() == not any child in shown.first..row {
      any time in window.from..window.to { is_violated_at(recorded, child, time) }
    }

    invariant lists.left_out >= 0
    invariant if window == recorded.whole() { lists.left_out == 0 }
    invariant if lists.violated.is_empty() and lists.left_out == 0 {
      every child in shown.first..row {
        every time: Int { not is_violated_at(recorded, child, time) }
      }
    }

    domain = domains[row]
    parent = domain.parent else continue
    pair: List<Text> = [domains[parent].name, domain.name]
    found = violations.of_child(recorded, row, window)
    outside = violations.outside(recorded, row, window)
    lists.left_out += outside.count
    if not found.violations.is_empty() {
      lists.violated.push(pair + summary(found.violations, window, outside))
    }

    if found.unchecked > 0 { lists.unchecked.push(pair + ["{found.unchecked}"]) }
    if found.ends_in_violation {
      lists.endings.push(
        "The trace ends with {domains[parent].name} asleep and {domain.name} active"
      )
    }
  }

  lists
}

// This walks every hidden pair, so it's only called if there's an all-clear to give.
fn check_hidden_clear(recorded: Trace, window: Interval, shown: Rows) -> Bool {
  claim result == are_hidden_clear(recorded, window, shown)

  for row in 0..recorded.chip.domains.size {
    if shown.has(row) { continue }
    if violations.of_child(recorded, row, window) != Findings {} { return false }
  }

  true
}

// The line that says how far the absence of violations goes.
table all_clear(hidden_clear: Bool, shown_clear: Bool, is_whole: Bool) -> Str {
  true  | true  | true  => "No violations\n"
  true  | true  | false => "No violations in this window\n"
  true  | false | _     => "No violations in the time that could be checked\n"
  false | true  | true  => "No violations in the domains shown\n"
  false | true  | false => "No violations in the domains shown, in this window\n"
  false | false | _     => "No violations in the domains shown, in the time that could be checked\n"
}

fn violations_section(take rows: List<List<Text>>) -> Text {
  rows.insert(0, ["parent", "child", "count", "total", "first", "longest"])
  "Violations, where a parent slept while its child was active\n\n"
    + format_table(rows, name_columns: 2)
}

fn unchecked_section(take rows: List<List<Text>>) -> Text {
  if rows.is_empty() { return "" }
  rows.insert(0, ["parent", "child", "total"])
  "\nUnchecked, where an unknown state could hide a violation\n\n"
    + format_table(rows, name_columns: 2)
}

fn endings_section(endings: [Text]) -> Text {
  if endings.is_empty() { "" } else { "\n" + endings.join("\n") + "\n" }
}

fn outside_section(count: Int) -> Text {
  if count == 0 { "" } else { "\nViolations outside this window: {count}\n" }
}

// The count, the total, the first and the longest of a pair's violations.
fn summary(found: [Interval], window: Interval, outside: Outside) -> List<Text> {
  longest = found.max_by(interval => interval.length()) else panic("there's a violation")
  [
    "{found.size}",
    "{found.sum(interval => interval.length())}",
    marked(found[0], window, outside),
    marked(longest, window, outside),
  ]
}

// A violation's times, with < if it began before the window and > if it goes on after it.
fn marked(during: Interval, window: Interval, outside: Outside) -> Text {
  opening = if during.from == window.from and outside.is_just_before { "<" } else { "" }
  closing = if during.to == window.to and outside.is_just_after { ">" } else { "" }
  "{opening}{during.from}..{during.to}{closing}"
}

// Aligns the names in the first columns to the left, and the numbers after them to the right.
fn format_table(rows: [List<Text>], name_columns: Size) -> Text {
  alignments =
    List.filled_by(rows[0].size, at => if at < name_columns { Align.left } else { Align.right })
  unicode.format_table(rows, alignments)
}
