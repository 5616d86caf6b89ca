// The text that the command prints.
import unicode { Align }
import ./trace { Trace }
import ./violations

pub fn text(recorded: Trace) -> Text {
  "Residency in microseconds, from {recorded.start} to {recorded.end}\n\n"
    + residency_table(recorded)
    + "\n"
    + violation_table(recorded)
}

// The last headings are in parentheses, to tell them from a state called "unknown" or "total".
fn residency_table(recorded: Trace) -> Text {
  residencies = List.filled_by(recorded.timelines.size, row => recorded.residency(row))
  has_unknown = residencies.any(residency => residency.unknown > 0)

  var headings: List<Text> = ["domain"]
  for state in recorded.chip.states { headings.push(state.name) }
  if has_unknown { headings.push("(unknown)") }
  headings.push("(total)")

  var rows: List<List<Text>> = [headings]
  for row, domain in recorded.chip.domains {
    residency = residencies[row]
    var cells: List<Text> = ["  ".repeat(domain.level) + domain.name]
    for time in residency.by_state { cells.push("{time}") }
    if has_unknown { cells.push("{residency.unknown}") }
    cells.push("{residency.total()}")
    rows.push(cells)
  }

  format_table(rows, name_columns: 1)
}

// There's a line for each pair of domains, since one bug can repeat a million times in a trace.
fn violation_table(recorded: Trace) -> Text {
  claim if result == "No violations\n" { violations.rules_out_violations(recorded) }

  domains = recorded.chip.domains
  var rows: List<List<Text>> = [["parent", "child", "count", "total", "first", "longest"]]
  for row, domain in domains {
    parent = domain.parent else continue
    found = violations.of_child(recorded, row)
    longest = found.max_by(interval => interval.length()) else continue
    rows.push([
      domains[parent].name,
      domain.name,
      "{found.size}",
      "{found.sum(interval => interval.length())}",
      "{found[0].from}..{found[0].to}",
      "{longest.from}..{longest.to}",
    ])
  }

  if rows.size == 1 { return "No violations\n" }
  "Violations, where a parent slept while its child was active\n\n"
    + format_table(rows, name_columns: 2)
}

// Aligns the names in the first columns to the left, and the numbers after them to the right.
fn format_table(rows: [List<Text>], name_columns: Size) -> Text {
  alignments =
    List.filled_by(rows[0].size, at => if at < name_columns { Align.left } else { Align.right })
  unicode.format_table(rows, alignments)
}
