import ./samples { read_trace }

const cpu = 1
const core = 2

fn in_all(text: Str, row: Size) -> Findings {
  recorded = read_trace(text)
  of_child(recorded, row, recorded.whole())
}

fn found(text: Str, row: Size) -> Text {
  in_all(text, row).violations.map(interval => "{interval.from}..{interval.to}").join(" ")
}

test "a violation lasts while the child is active and the parent sleeps" {
  expect found("0 soc on\n0 cpu on\n3 soc off\n5 cpu nap\n8 cpu on\n9 end", cpu) == "3..5 8..9"
}

test "a change of sleep state or of active state doesn't split a violation" {
  expect found("0 soc nap\n0 cpu on\n2 soc off\n4 cpu boost\n6 soc on\n9 end", cpu) == "0..6"
}

test "a parent may sleep more deeply than a sleeping child" {
  expect found("0 soc off\n0 cpu nap\n9 end", cpu) == ""
}

test "changes at the same time are no violation, in either order" {
  changes =
    each("4 soc off\n4 cpu off\n6 cpu on\n6 soc on", "4 cpu off\n4 soc off\n6 soc on\n6 cpu on")
  expect found("0 soc on\n0 cpu on\n{changes}\n9 end", cpu) == ""
}

test "an unknown state is neither active nor asleep" {
  expect found(each("0 soc off\n5 cpu on\n9 end", "0 cpu on\n5 soc off\n9 end"), cpu) == "5..9"
}

test "a domain is only compared with its own parent" {
  text = "0 soc off\n0 cpu on\n0 core on\n4 cpu off\n9 end"
  expect [found(text, 0), found(text, cpu), found(text, core)] == ["", "0..4", "4..9"]
}

test "an unknown state can't hide a violation under an active parent, or over a sleeping child" {
  (lines, unchecked) = each(
    ("", 9),
    ("0 soc nap\n", 9),
    ("0 cpu boost\n", 9),
    ("0 soc boost\n", 0),
    ("0 cpu nap\n", 0),
    ("0 soc off\n4 cpu on\n", 4),
  )
  expect in_all("0 gpu off\n{lines}9 end", cpu).unchecked == unchecked
}

test "the longest possible trace can be unchecked throughout" {
  expect in_all("0 soc off\n{Int.max_value()} end", cpu) == Findings { unchecked: Int.max_value() }
}

test "how a trace ends goes by each domain's last line, and needs both states to be known" {
  (lines, expected) = each(
    ("0 cpu on\n9 soc on\n9 soc off", true),
    ("0 cpu on\n9 soc off\n9 soc on", false),
    ("0 soc off\n0 cpu on\n9 end", true),
    ("0 soc on\n9 soc off", false),
    ("0 cpu off\n9 cpu on", false),
  )
  expect in_all(lines, cpu).ends_in_violation == expected
}

test "a window has only its own time, and the ending only if it reaches the end" {
  recorded = read_trace("0 soc off\n4 cpu on\n6 cpu off\n7 cpu on\n9 end")
  expect of_child(recorded, cpu, Interval { from: 1, to: 5 })
    == Findings { violations: [Interval { from: 4, to: 5 }], unchecked: 3 }
  expect of_child(recorded, cpu, Interval { from: 6, to: 7 }) == Findings {}
  expect of_child(recorded, cpu, Interval { from: 8, to: 9 })
    == Findings { violations: [Interval { from: 8, to: 9 }], ends_in_violation: true }
}
