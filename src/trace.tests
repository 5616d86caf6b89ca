import ./samples { read_trace }

fn refusal(text: Str) -> Text {
  _ = read_trace(text) catch e { return "{e.line_number else 0}: {e.message}" }
  "accepted"
}

fn Trace.in_all(self, row: Size) -> Residency { @residency(row, @whole()) }

test "a state lasts until the domain's next change, or the end" {
  recorded = read_trace("100 soc on\n110 cpu nap # late\n\n130 soc off\n200 end\n# done")
  expect recorded.whole().length() == 100
  expect recorded.in_all(0) == Residency { by_state: [30, 0, 0, 70], unknown: 0 }
  expect recorded.in_all(1) == Residency { by_state: [0, 0, 90, 0], unknown: 10 }
  expect recorded.in_all(3) == Residency { by_state: [0, 0, 0, 0], unknown: 100 }
}

test "a window keeps the states that were in force at its start" {
  recorded = read_trace("100 soc on\n110 cpu nap\n130 soc off\n200 end")
  window = Interval { from: 105, to: 140 }
  expect recorded.residency(0, window) == Residency { by_state: [25, 0, 0, 10], unknown: 0 }
  expect recorded.residency(1, window) == Residency { by_state: [0, 0, 30, 0], unknown: 5 }
}

test "without an end line, the trace stops at its last change" {
  expect read_trace("5 soc on\n9 soc off").in_all(0).by_state == [4, 0, 0, 0]
}

test "of a domain's changes at one time, the last one holds" {
  expect read_trace("0 soc on\n0 soc off\n0 soc nap\n4 end").in_all(0).by_state == [0, 0, 4, 0]
}

test "a domain may be called end" {
  recorded = read_trace("0 end on\n3 end", "[states]\non 0\n[domains]\nend")
  expect recorded.in_all(0).by_state == [3]
}

test "each mistake is refused with its line" {
  expect refusal("0 soc on\n\n5 npu on") == "3: the chip has no domain 'npu'"
  expect refusal("0 soc ON") == "1: the chip has no state 'ON'"
  expect refusal(each("0 soc", "0", "0 soc on now")) == "1: expected TIME DOMAIN STATE, or TIME end"
  expect refusal("9 soc on\n8 {each("cpu on", "end")}") == "2: time goes backward, from 9 to 8"
  expect refusal("0 soc on\n5 end\n6 soc off") == "3: the trace has already ended"
  expect refusal("# nothing") == "0: it's empty"
  expect refusal("3 soc on\n3 cpu on") == "0: it covers no time; close it with a line TIME end"
  time = each("-1", "1.5", "9223372036854775808")
  expect refusal("{time} soc on")
    == "1: '{time}' isn't a time in whole microseconds, from 0 to 2^63 - 1"
}
