// Finds the times when a domain is active although its parent is asleep, and the times when the
// trace can't tell. The rules themselves are in rules.stet.
import ./chip { State }
import ./entries { state_at }
import ./rules {
  ends_in_violation, is_clear, is_unchecked_at, is_violated_at, unchecked_time, violated_time,
}
import ./timeline { Interval, covers }
import ./trace { Trace, make_up }

// This and the next two only describe a list of intervals, for the claims below.
spec fn includes(intervals: [Interval], time: Int) -> Bool {
  any interval in intervals { covers(interval, time) }
}

// The intervals are in order, and no two of them touch.
spec fn are_separate(intervals: [Interval]) -> Bool {
  every at in 1..intervals.size { intervals[at - 1].to < intervals[at].from }
}

spec fn total(intervals: [Interval]) -> Int {
  intervals.sum(interval => interval.to - interval.from)
}

// What a window of a trace shows of a domain and its parent.
pub data Findings {
  violations: List<Interval> = [],  // cut at the window's edges
  unchecked: Int = 0,               // microseconds in which an unknown state could hide a violation
  ends_in_violation: Bool = false,  // only if the window reaches the trace's end
}

// Compares the domain in `row` with its parent. It walks both timelines at once, stopping wherever
// either of them changes.
pub fn of_child(recorded: Trace, row: Size, window: Interval) -> Findings {
  require row < recorded.timelines.size, recorded.whole().contains(window)
  claim are_separate(result.violations)
  claim every time: Int {
    includes(result.violations, time)
      == (covers(window, time) and is_violated_at(recorded, row, time))
  }

  claim total(result.violations) == violated_time(recorded, row, window.from, window.to)
  claim result.unchecked == unchecked_time(recorded, row, window.from, window.to)
  claim result.ends_in_violation == (window.to == recorded.end and ends_in_violation(recorded, row))
  claim is_clear(recorded, row, window)
    == (result.violations.is_empty() and result.unchecked == 0 and not result.ends_in_violation)

  // Unchecked time is never counted as a violation.
  claim every time: Int {
    not (is_unchecked_at(recorded, row, time) and includes(result.violations, time))
  }

  parent_row = recorded.chip.domains[row].parent else return Findings {}
  parent = recorded.timeline(parent_row, window)
  child = recorded.timeline(row, window)
  states = recorded.chip.states
  var found = List<Interval>(), unchecked = 0, now = parent.start, in_parent = 0, in_child = 0
  while now < parent.end {
    invariant if now < parent.end {
      in_parent < parent.spans.size
        and covers(parent.spans[in_parent].during, now)
        and in_child < child.spans.size
        and covers(child.spans[in_child].during, now)
    }

    invariant every time: Int {
      includes(found, time) == (window.from <= time < now and is_violated_at(recorded, row, time))
    }

    invariant parent.start <= now <= parent.end
      and unchecked == unchecked_time(recorded, row, window.from, now)
    invariant total(found) == violated_time(recorded, row, window.from, now)
    invariant (unchecked > 0)
      == any time in window.from..now { is_unchecked_at(recorded, row, time) }

    above = parent.spans[in_parent]
    below = child.spans[in_child]
    next = min(above.during.to, below.during.to)
    proof range_list_join(window.from, now, next)
    prove every time in now..next {
      state_at(recorded.entries, parent_row, time) == above.state
        and state_at(recorded.entries, row, time) == below.state
    }

    match judge(above.state, below.state, states) {
      :fine => {}
      :violation => add(edit found, Interval { from: now, to: next })
      :unchecked => unchecked += next - now
    }

    if above.during.to == next { in_parent += 1 }
    if below.during.to == next { in_child += 1 }
    now = next
  }

  prove every time: Int {
    includes(found, time) == (covers(window, time) and is_violated_at(recorded, row, time))
  }

  prove if found.first() is some(first) {
    includes(found, first.from) and is_violated_at(recorded, row, first.from)
  }

  ending = judge(recorded.final_states[parent_row], recorded.final_states[row], states)
  Findings {
    violations: found,
    unchecked,
    ends_in_violation: window.to == recorded.end and ending == :violation,
  }
}

// The violating and the unchecked time of two adjoining windows add up to those of the two joined.
pub proof fn findings_add_up(
  recorded: Trace,
  row: Size,
  earlier: Interval,
  later: Interval,
  joined: Interval,
) {
  require row < recorded.timelines.size, recorded.whole().contains(joined)
  require make_up(earlier, later, joined)
  claim if of_child(recorded, row, earlier) returns first
      and of_child(recorded, row, later) returns second
      and of_child(recorded, row, joined) returns both {
    first.unchecked + second.unchecked == both.unchecked
      and total(first.violations) + total(second.violations) == total(both.violations)
  }

  // Each is a count of microseconds, and those of the joined window are the other two's.
  range_list_join(joined.from, earlier.to, joined.to)
}

// What a window leaves out of a pair's violations.
pub data Outside {
  count: Int = 0,                // of those that have no time in the window
  is_just_before: Bool = false,  // whether the microsecond before the window is a violation
  is_just_after: Bool = false,
}

pub fn outside(recorded: Trace, row: Size, window: Interval) -> Outside {
  require row < recorded.timelines.size
  claim result.is_just_before == is_violated_at(recorded, row, window.from - 1)
  claim result.is_just_after == is_violated_at(recorded, row, window.to)
  claim result.count >= 0
  claim if window == recorded.whole() { result.count == 0 }

  // A window that has none of a pair's violations can't hide that there are some.
  claim if every time in window.from..window.to { not is_violated_at(recorded, row, time) } {
    (result.count > 0) == any time: Int { is_violated_at(recorded, row, time) }
  }

  if window == recorded.whole() { return Outside {} }
  found = of_child(recorded, row, recorded.whole()).violations
  prove every during in found {
    includes(found, max(during.from, window.from)) or during.to <= window.from
  }

  Outside {
    count: found.count(during => during.to <= window.from or window.to <= during.from),
    is_just_before: found.any(during => during.from < window.from <= during.to),
    is_just_after: found.any(during => during.from <= window.to < during.to),
  }
}

type Verdict = fine | violation | unchecked

fn judge(parent: Size?, child: Size?, states: [State]) -> Verdict {
  if child is some(state) and states[state].depth > 0 { return :fine }
  if parent is some(state) and states[state].depth == 0 { return :fine }
  if parent is none or child is none { :unchecked } else { :violation }
}

// Joins the interval to the last one if they touch, as when a parent goes from one sleep state to
// another.
fn add(edit found: List<Interval>, interval: Interval) {
  proved require are_separate(found) and every earlier in found { earlier.to <= interval.from }
  claim total(found) == total(old found) + interval.to - interval.from
  claim are_separate(found) and every each_one in found { each_one.to <= interval.to }
  claim every time: Int {
    includes(found, time) == (includes(old found, time) or covers(interval, time))
  }

  if found.last() is some(last) and last.to == interval.from {
    found[found.size - 1] = Interval { from: last.from, to: interval.to }
  } else {
    found.push(interval)
  }
}
