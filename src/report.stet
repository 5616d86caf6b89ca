// The text that the command prints.
import unicode { Align }
import ./timeline { Interval }
import ./trace { Trace }
import ./violations { ends_in_violation, is_clear, rules_out_violations }

pub fn text(recorded: Trace, window: Interval) -> Text {
  var heading = "Residency in microseconds, from {window.from} to {window.to}"
  if window != recorded.whole() {
    heading.add(", in a trace from {recorded.start} to {recorded.end}")
  }

  "{heading}\n\n" + residency_table(recorded, window) + "\n" + findings(recorded, window)
}

// The last headings are in parentheses, to tell them from a state called "unknown" or "total".
fn residency_table(recorded: Trace, window: Interval) -> Text {
  residencies = List.filled_by(recorded.timelines.size, row => recorded.residency(row, window))
  has_unknown = residencies.any(residency => residency.unknown > 0)

  var headings: List<Text> = ["domain"]
  for state in recorded.chip.states { headings.push(state.name) }
  if has_unknown { headings.push("(unknown)") }
  headings.push("(total)")

  var rows: List<List<Text>> = [headings]
  for row, domain in recorded.chip.domains {
    residency = residencies[row]
    var cells: List<Text> = ["  ".repeat(domain.level) + domain.name]
    for time in residency.by_state { cells.push("{time}") }
    if has_unknown { cells.push("{residency.unknown}") }
    cells.push("{residency.total()}")
    rows.push(cells)
  }

  format_table(rows, name_columns: 1)
}

// There's a line for each pair of domains, since one bug can repeat a million times in a trace.
fn findings(recorded: Trace, window: Interval) -> Text {
  claim if result == "No violations\n" { rules_out_violations(recorded) }
  claim if result == "No violations\n" {
    every child in 0..recorded.chip.domains.size { not ends_in_violation(recorded, child) }
  }

  claim (result == "No violations\n")
    == (window == recorded.whole()
      and every child in 0..recorded.chip.domains.size { is_clear(recorded, child, window) })
  claim (result == "No violations in this window\n")
    == (window != recorded.whole()
      and every child in 0..recorded.chip.domains.size { is_clear(recorded, child, window) })

  domains = recorded.chip.domains
  var violated: List<List<Text>> = [["parent", "child", "count", "total", "first", "longest"]]
  var unchecked: List<List<Text>> = [["parent", "child", "total"]]
  var endings = ""
  for row, domain in domains {
    invariant (violated.size == 1 and unchecked.size == 1 and endings.is_empty())
      == every child in 0..row { is_clear(recorded, child, window) }

    parent = domain.parent else continue
    pair: List<Text> = [domains[parent].name, domain.name]
    found = violations.of_child(recorded, row, window)
    if not found.violations.is_empty() { violated.push(pair + summary(found.violations)) }
    if found.unchecked > 0 { unchecked.push(pair + ["{found.unchecked}"]) }
    if found.ends_in_violation {
      endings.add("The trace ends with {domains[parent].name} asleep and {domain.name} active\n")
    }
  }

  var doubts = ""
  if unchecked.size > 1 {
    doubts.add("\nUnchecked, where an unknown state could hide a violation\n\n")
    doubts.add(format_table(unchecked, name_columns: 2))
  }

  if not endings.is_empty() { doubts.add("\n" + endings) }

  if violated.size > 1 {
    "Violations, where a parent slept while its child was active\n\n"
      + format_table(violated, name_columns: 2)
      + doubts
  } else if doubts.is_empty() {
    if window == recorded.whole() { "No violations\n" } else { "No violations in this window\n" }
  } else {
    "No violations in the time that could be checked\n" + doubts
  }
}

// The count, the total, the first and the longest of a pair's violations.
fn summary(found: [Interval]) -> List<Text> {
  longest = found.max_by(interval => interval.length()) else panic("there's a violation")
  [
    "{found.size}",
    "{found.sum(interval => interval.length())}",
    "{found[0].from}..{found[0].to}",
    "{longest.from}..{longest.to}",
  ]
}

// Aligns the names in the first columns to the left, and the numbers after them to the right.
fn format_table(rows: [List<Text>], name_columns: Size) -> Text {
  alignments =
    List.filled_by(rows[0].size, at => if at < name_columns { Align.left } else { Align.right })
  unicode.format_table(rows, alignments)
}
