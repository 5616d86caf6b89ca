// What a violation is, what unchecked time is, and what an all-clear means. These speak of the
// trace's lines, one microsecond at a time, and not of the spans that were made from them. They
// never run: the code in violations.stet, zoom.stet and report.stet is proved to agree with them.
import ./entries { state_at }
import ./timeline { Interval }
import ./trace { Trace }

// The depth that the lines give a domain, or none if its state isn't known.
spec fn depth_at(recorded: Trace, row: Int, time: Int) -> Int? {
  state = state_at(recorded.entries, row, time) else return none
  recorded.chip.states.get(state)?.depth
}

spec fn is_asleep(depth: Int?) -> Bool { depth is some(known) and known > 0 }

// The spec's rule: a child is at depth zero, and its parent's depth is above zero.
spec fn is_active_under_sleeping_parent(recorded: Trace, child: Int, time: Int) -> Bool {
  recorded.chip.domains.get(child)?.parent is some(parent)
    and depth_at(recorded, child, time) == 0
    and is_asleep(depth_at(recorded, parent, time))
}

pub spec fn is_violated_at(recorded: Trace, child: Int, time: Int) -> Bool {
  recorded.start <= time < recorded.end and is_active_under_sleeping_parent(recorded, child, time)
}

// The same, once all the lines have taken effect.
pub spec fn ends_in_violation(recorded: Trace, child: Int) -> Bool {
  is_active_under_sleeping_parent(recorded, child, recorded.end)
}

// Either is unknown, unless the parent is known to be active or the child is known to be asleep.
spec fn is_unchecked(parent_depth: Int?, child_depth: Int?) -> Bool {
  (parent_depth is none or child_depth is none)
    and not (parent_depth == 0 or is_asleep(child_depth))
}

pub spec fn is_unchecked_at(recorded: Trace, child: Int, time: Int) -> Bool {
  recorded.chip.domains.get(child)?.parent is some(parent)
    and is_unchecked(depth_at(recorded, parent, time), depth_at(recorded, child, time))
}

// How many of a pair's microseconds from `from` up to `to` are violations.
pub spec fn violated_time(recorded: Trace, child: Int, from: Int, to: Int) -> Int {
  range_list(from, to).count(time => is_violated_at(recorded, child, time))
}

// And how many are unchecked.
pub spec fn unchecked_time(recorded: Trace, child: Int, from: Int, to: Int) -> Int {
  range_list(from, to).count(time => is_unchecked_at(recorded, child, time))
}

// Whether a window has nothing to report about a domain and its parent.
pub spec fn is_clear(recorded: Trace, child: Int, window: Interval) -> Bool {
  not (window.to == recorded.end and ends_in_violation(recorded, child))
    and every time in window.from..window.to {
      not is_violated_at(recorded, child, time) and not is_unchecked_at(recorded, child, time)
    }
}

// Whether the lines leave it open that a domain was in `state`.
spec fn may_be_in(recorded: Trace, row: Int, state: Int, time: Int) -> Bool {
  (state_at(recorded.entries, row, time) else state) == state
}

// Whether there would be no violation, whatever states filled the unknown time.
pub spec fn rules_out_violations(recorded: Trace) -> Bool {
  states = recorded.chip.states
  every child, domain in recorded.chip.domains {
    every time in recorded.start..recorded.end {
      not (domain.parent is some(parent)
        and (any at, state in states { state.depth == 0 and may_be_in(recorded, child, at, time) })
        and any at, state in states { state.depth > 0 and may_be_in(recorded, parent, at, time) })
    }
  }
}
