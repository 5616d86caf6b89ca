// Finds the times when a domain is active although its parent is asleep.
import ./chip { State }
import ./entries { state_at }
import ./timeline { Interval, Span, Timeline, covers, is_in_state }
import ./trace { Trace }

// A span's depth, or -1 if its state isn't known.
spec fn depth_of(span: Span, states: [State]) -> Int {
  if span.state is some(state) and state < states.size { states[state].depth } else { -1 }
}

pub spec fn is_active_at(history: Timeline, states: [State], time: Int) -> Bool {
  any span in history.spans { covers(span.during, time) and depth_of(span, states) == 0 }
}

pub spec fn is_asleep_at(history: Timeline, states: [State], time: Int) -> Bool {
  any span in history.spans { covers(span.during, time) and depth_of(span, states) > 0 }
}

pub spec fn includes(intervals: [Interval], time: Int) -> Bool {
  any interval in intervals { covers(interval, time) }
}

// The intervals are in order, and no two of them touch.
pub spec fn are_separate(intervals: [Interval]) -> Bool {
  every at in 1..intervals.size { intervals[at - 1].to < intervals[at].from }
}

// The spec's rule, in terms of the trace's lines and not of the spans that were made from them.
pub spec fn is_violated_at(recorded: Trace, child: Int, time: Int) -> Bool {
  chip = recorded.chip
  recorded.start <= time < recorded.end
    and chip.domains.get(child)?.parent is some(parent)
    and state_at(recorded.entries, child, time) is some(below)
    and state_at(recorded.entries, parent, time) is some(above)
    and chip.states.get(below)?.depth == 0
    and (chip.states.get(above)?.depth else 0) > 0
}

// Whether the lines leave it open that a domain was in `state`.
spec fn may_be_in(recorded: Trace, row: Int, state: Int, time: Int) -> Bool {
  (state_at(recorded.entries, row, time) else state) == state
}

// Whether there would be no violation, whatever states filled the unknown time.
pub spec fn rules_out_violations(recorded: Trace) -> Bool {
  states = recorded.chip.states
  every child, domain in recorded.chip.domains {
    every time in recorded.start..recorded.end {
      not (domain.parent is some(parent)
        and (any at, state in states { state.depth == 0 and may_be_in(recorded, child, at, time) })
        and any at, state in states { state.depth > 0 and may_be_in(recorded, parent, at, time) })
    }
  }
}

// Returns the intervals in which the domain in `row` is active under its sleeping parent.
pub fn of_child(recorded: Trace, row: Size) -> List<Interval> {
  require row < recorded.timelines.size
  claim are_separate(result)
  claim every time: Int {
    includes(result, time)
      == (recorded.chip.domains[row].parent is some(parent)
        and is_active_at(recorded.timelines[row], recorded.chip.states, time)
        and is_asleep_at(recorded.timelines[parent], recorded.chip.states, time))
  }

  claim every time: Int {
    includes(result, time) == is_violated_at(recorded, row, time)
  }

  parent = recorded.chip.domains[row].parent else return []
  between(recorded.timelines[parent], recorded.timelines[row], recorded.chip.states)
}

fn is_violation(parent: Span, child: Span, states: [State]) -> Bool {
  parent_state = parent.state else return false
  child_state = child.state else return false
  states[child_state].depth == 0 and states[parent_state].depth > 0
}

// Walks both timelines at once, stopping wherever either of them changes.
fn between(parent: Timeline, child: Timeline, states: [State]) -> List<Interval> {
  require parent.start == child.start and parent.end == child.end
  claim are_separate(result)
  claim every time: Int {
    includes(result, time)
      == (is_active_at(child, states, time) and is_asleep_at(parent, states, time))
  }

  var found = List<Interval>(), now = parent.start, in_parent = 0, in_child = 0
  while now < parent.end {
    invariant if now < parent.end {
      in_parent < parent.spans.size
        and covers(parent.spans[in_parent].during, now)
        and in_child < child.spans.size
        and covers(child.spans[in_child].during, now)
    }

    invariant every time: Int {
      includes(found, time)
        == (time < now and is_active_at(child, states, time) and is_asleep_at(parent, states, time))
    }

    above = parent.spans[in_parent]
    below = child.spans[in_child]
    next = min(above.during.to, below.during.to)
    if is_violation(above, below, states) { add(edit found, Interval { from: now, to: next }) }
    if above.during.to == next { in_parent += 1 }
    if below.during.to == next { in_child += 1 }
    now = next
  }

  found
}

// Joins the interval to the last one if they touch, as when a parent goes from one sleep state to
// another.
fn add(edit found: List<Interval>, interval: Interval) {
  proved require are_separate(found) and every earlier in found { earlier.to <= interval.from }
  claim are_separate(found) and every each_one in found { each_one.to <= interval.to }
  claim every time: Int {
    includes(found, time) == (includes(old found, time) or covers(interval, time))
  }

  if found.last() is some(last) and last.to == interval.from {
    found[found.size - 1] = Interval { from: last.from, to: interval.to }
  } else {
    found.push(interval)
  }
}
