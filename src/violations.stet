// Finds the times when a domain is active although its parent is asleep, and the times when the
// trace can't tell.
import ./chip { State }
import ./entries { state_at }
import ./timeline { Interval, Span, Timeline, covers, is_in_state }
import ./trace { Trace, agrees_with, make_up }

// A span's depth, or -1 if its state isn't known.
spec fn depth_of(span: Span, states: [State]) -> Int {
  if span.state is some(state) and state < states.size { states[state].depth } else { -1 }
}

pub spec fn is_active_at(history: Timeline, states: [State], time: Int) -> Bool {
  any span in history.spans { covers(span.during, time) and depth_of(span, states) == 0 }
}

pub spec fn is_asleep_at(history: Timeline, states: [State], time: Int) -> Bool {
  any span in history.spans { covers(span.during, time) and depth_of(span, states) > 0 }
}

pub spec fn includes(intervals: [Interval], time: Int) -> Bool {
  any interval in intervals { covers(interval, time) }
}

// The intervals are in order, and no two of them touch.
pub spec fn are_separate(intervals: [Interval]) -> Bool {
  every at in 1..intervals.size { intervals[at - 1].to < intervals[at].from }
}

// The spec's rule, in terms of the trace's lines and not of the spans that were made from them.
pub spec fn is_violated_at(recorded: Trace, child: Int, time: Int) -> Bool {
  chip = recorded.chip
  recorded.start <= time < recorded.end
    and chip.domains.get(child)?.parent is some(parent)
    and state_at(recorded.entries, child, time) is some(below)
    and state_at(recorded.entries, parent, time) is some(above)
    and chip.states.get(below)?.depth == 0
    and (chip.states.get(above)?.depth else 0) > 0
}

// The depth that the lines give a domain, or -1 if its state isn't known.
spec fn depth_at(recorded: Trace, row: Int, time: Int) -> Int {
  state = state_at(recorded.entries, row, time) else return -1
  recorded.chip.states.get(state)?.depth else -1
}

// Either is unknown, unless the parent is known to be active or the child is known to be asleep.
spec fn is_unchecked(parent_depth: Int, child_depth: Int) -> Bool {
  (parent_depth == -1 or child_depth == -1) and not (parent_depth == 0 or child_depth > 0)
}

spec fn is_unchecked_at(recorded: Trace, child: Int, time: Int) -> Bool {
  recorded.chip.domains.get(child)?.parent is some(parent)
    and is_unchecked(depth_at(recorded, parent, time), depth_at(recorded, child, time))
}

// How many of a pair's microseconds from `from` up to `to` are unchecked.
spec fn unchecked_time(recorded: Trace, child: Int, from: Int, to: Int) -> Int {
  range_list(from, to).count(time => is_unchecked_at(recorded, child, time))
}

// And how many are violations.
spec fn violated_time(recorded: Trace, child: Int, from: Int, to: Int) -> Int {
  range_list(from, to).count(time => is_violated_at(recorded, child, time))
}

spec fn total(intervals: [Interval]) -> Int {
  intervals.sum(interval => interval.to - interval.from)
}

// Whether a child is active under its sleeping parent once all the lines have taken effect.
pub spec fn ends_in_violation(recorded: Trace, child: Int) -> Bool {
  recorded.chip.domains.get(child)?.parent is some(parent)
    and depth_at(recorded, child, recorded.end) == 0
    and depth_at(recorded, parent, recorded.end) > 0
}

// Whether a window has nothing to report about a domain and its parent.
pub spec fn is_clear(recorded: Trace, child: Int, window: Interval) -> Bool {
  not (window.to == recorded.end and ends_in_violation(recorded, child))
    and every time in window.from..window.to {
      not is_violated_at(recorded, child, time) and not is_unchecked_at(recorded, child, time)
    }
}

// Whether the lines leave it open that a domain was in `state`.
spec fn may_be_in(recorded: Trace, row: Int, state: Int, time: Int) -> Bool {
  (state_at(recorded.entries, row, time) else state) == state
}

// Whether there would be no violation, whatever states filled the unknown time.
pub spec fn rules_out_violations(recorded: Trace) -> Bool {
  states = recorded.chip.states
  every child, domain in recorded.chip.domains {
    every time in recorded.start..recorded.end {
      not (domain.parent is some(parent)
        and (any at, state in states { state.depth == 0 and may_be_in(recorded, child, at, time) })
        and any at, state in states { state.depth > 0 and may_be_in(recorded, parent, at, time) })
    }
  }
}

// What a window of a trace shows of a domain and its parent.
pub data Findings {
  violations: List<Interval> = [],  // cut at the window's edges
  unchecked: Int = 0,               // microseconds in which an unknown state could hide a violation
  ends_in_violation: Bool = false,  // only if the window reaches the trace's end
}

// Compares the domain in `row` with its parent. It walks both timelines at once, stopping wherever
// either of them changes.
pub fn of_child(recorded: Trace, row: Size, window: Interval) -> Findings {
  require row < recorded.timelines.size, recorded.whole().contains(window)
  claim are_separate(result.violations)
  claim every time: Int {
    includes(result.violations, time)
      == (covers(window, time)
        and recorded.chip.domains[row].parent is some(parent)
        and is_active_at(recorded.timelines[row], recorded.chip.states, time)
        and is_asleep_at(recorded.timelines[parent], recorded.chip.states, time))
  }

  claim every time: Int {
    includes(result.violations, time)
      == (covers(window, time) and is_violated_at(recorded, row, time))
  }

  claim total(result.violations) == violated_time(recorded, row, window.from, window.to)
  claim result.unchecked == unchecked_time(recorded, row, window.from, window.to)
  claim result.ends_in_violation == (window.to == recorded.end and ends_in_violation(recorded, row))
  claim is_clear(recorded, row, window)
    == (result.violations.is_empty() and result.unchecked == 0 and not result.ends_in_violation)

  // Unchecked time is never counted as a violation.
  claim every time: Int {
    not (is_unchecked_at(recorded, row, time) and includes(result.violations, time))
  }

  parent_row = recorded.chip.domains[row].parent else return Findings {}
  parent = recorded.timeline(parent_row, window)
  child = recorded.timeline(row, window)
  states = recorded.chip.states
  proof same_depths(child, recorded.timelines[row], recorded, row)
  proof same_depths(parent, recorded.timelines[parent_row], recorded, parent_row)
  var found = List<Interval>(), unchecked = 0, now = parent.start, in_parent = 0, in_child = 0
  while now < parent.end {
    invariant if now < parent.end {
      in_parent < parent.spans.size
        and covers(parent.spans[in_parent].during, now)
        and in_child < child.spans.size
        and covers(child.spans[in_child].during, now)
    }

    invariant every time: Int {
      includes(found, time)
        == (time < now and is_active_at(child, states, time) and is_asleep_at(parent, states, time))
    }

    invariant parent.start <= now <= parent.end
      and unchecked == unchecked_time(recorded, row, window.from, now)
    invariant total(found) == violated_time(recorded, row, window.from, now)
    invariant (unchecked > 0)
      == any time in window.from..now { is_unchecked_at(recorded, row, time) }

    above = parent.spans[in_parent]
    below = child.spans[in_child]
    next = min(above.during.to, below.during.to)
    proof range_list_join(window.from, now, next)
    prove every time in now..next {
      state_at(recorded.entries, parent_row, time) == above.state
        and state_at(recorded.entries, row, time) == below.state
    }

    match judge(above.state, below.state, states) {
      :fine => {}
      :violation => add(edit found, Interval { from: now, to: next })
      :unchecked => unchecked += next - now
    }

    if above.during.to == next { in_parent += 1 }
    if below.during.to == next { in_child += 1 }
    now = next
  }

  prove every time: Int {
    includes(found, time) == (covers(window, time) and is_violated_at(recorded, row, time))
  }

  prove if found.first() is some(first) {
    includes(found, first.from) and is_violated_at(recorded, row, first.from)
  }

  ending = judge(recorded.final_states[parent_row], recorded.final_states[row], states)
  Findings {
    violations: found,
    unchecked,
    ends_in_violation: window.to == recorded.end and ending == :violation,
  }
}

// A part of a domain's timeline has it active, or asleep, just when the whole does.
proof fn same_depths(part: Timeline, whole: Timeline, recorded: Trace, row: Int) {
  spec states = recorded.chip.states

  require agrees_with(part, recorded.entries, row), agrees_with(whole, recorded.entries, row)
  require whole.start <= part.start and part.end <= whole.end

  claim every time in part.start..part.end {
    is_active_at(part, states, time) == is_active_at(whole, states, time)
      and is_asleep_at(part, states, time) == is_asleep_at(whole, states, time)
  }

  prove every time in part.start..part.end {
    is_in_state(part.spans, state_at(recorded.entries, row, time), time)
      and is_in_state(whole.spans, state_at(recorded.entries, row, time), time)
  }
}

// The violating and the unchecked time of two adjoining windows add up to those of the two joined.
pub proof fn findings_add_up(
  recorded: Trace,
  row: Size,
  earlier: Interval,
  later: Interval,
  joined: Interval,
) {
  require row < recorded.timelines.size, recorded.whole().contains(joined)
  require make_up(earlier, later, joined)
  claim if of_child(recorded, row, earlier) returns first
      and of_child(recorded, row, later) returns second
      and of_child(recorded, row, joined) returns both {
    first.unchecked + second.unchecked == both.unchecked
      and total(first.violations) + total(second.violations) == total(both.violations)
  }

  // Each is a count of microseconds, and those of the joined window are the other two's.
  range_list_join(joined.from, earlier.to, joined.to)
}

// What a window leaves out of a pair's violations.
pub data Outside {
  count: Int = 0,                // of those that have no time in the window
  is_just_before: Bool = false,  // whether the microsecond before the window is a violation
  is_just_after: Bool = false,
}

pub fn outside(recorded: Trace, row: Size, window: Interval) -> Outside {
  require row < recorded.timelines.size
  claim result.is_just_before == is_violated_at(recorded, row, window.from - 1)
  claim result.is_just_after == is_violated_at(recorded, row, window.to)
  claim result.count >= 0
  claim if window == recorded.whole() { result.count == 0 }

  // A window that has none of a pair's violations can't hide that there are some.
  claim if every time in window.from..window.to { not is_violated_at(recorded, row, time) } {
    (result.count > 0) == any time: Int { is_violated_at(recorded, row, time) }
  }

  if window == recorded.whole() { return Outside {} }
  found = of_child(recorded, row, recorded.whole()).violations
  prove every during in found {
    includes(found, max(during.from, window.from)) or during.to <= window.from
  }

  prove every during in found {
    includes(found, during.from) and is_violated_at(recorded, row, during.from)
  }

  prove if every time in window.from..window.to { not is_violated_at(recorded, row, time) } {
    every during in found { during.to <= window.from or window.to <= during.from }
  }

  Outside {
    count: found.count(during => during.to <= window.from or window.to <= during.from),
    is_just_before: found.any(during => during.from < window.from <= during.to),
    is_just_after: found.any(during => during.from <= window.to < during.to),
  }
}

type Verdict = fine | violation | unchecked

fn judge(parent: Size?, child: Size?, states: [State]) -> Verdict {
  if child is some(state) and states[state].depth > 0 { return :fine }
  if parent is some(state) and states[state].depth == 0 { return :fine }
  if parent is none or child is none { :unchecked } else { :violation }
}

// Joins the interval to the last one if they touch, as when a parent goes from one sleep state to
// another.
fn add(edit found: List<Interval>, interval: Interval) {
  proved require are_separate(found) and every earlier in found { earlier.to <= interval.from }
  claim total(found) == total(old found) + interval.to - interval.from
  claim are_separate(found) and every each_one in found { each_one.to <= interval.to }
  claim every time: Int {
    includes(found, time) == (includes(old found, time) or covers(interval, time))
  }

  if found.last() is some(last) and last.to == interval.from {
    found[found.size - 1] = Interval { from: last.from, to: interval.to }
  } else {
    found.push(interval)
  }
}
