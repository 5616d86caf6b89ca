// What a trace's lines say, once their names have been looked up. The claims about timelines,
// residency and violations are all stated in these terms.
import ./timeline { Time }

// `row` is a position in the chip's domains, and `state` is one in its states.
pub data Change { row: Size, state: Size }

// A line that isn't blank. The line `TIME end` has no change.
pub data Entry { time: Time, change: Change? }

// The state that a domain was really in: the one on its last line at or before `time`, if any.
pub spec fn state_at(entries: [Entry], row: Int, time: Int) -> Size? {
  last = entries.last() else return none
  if last.time <= time and last.change is some(change) and change.row == row { return change.state }
  state_at(entries[..entries.size - 1], row, time)
}

// How many of the microseconds from `from` up to `to` a domain spent in `state`.
pub spec fn time_spent(entries: [Entry], row: Int, state: Size?, from: Int, to: Int) -> Int {
  range_list(from, to).count(time => state_at(entries, row, time) == state)
}
