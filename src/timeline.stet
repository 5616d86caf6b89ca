// One domain's history, and how long it spent in each state.

// A timestamp, in microseconds.
pub type Time = Int where it >= 0

// It includes `from`, but not `to`.
pub data Interval { from: Time, to: Time } where from < to

pub fn Interval.length(self) -> Int { @to - @from }

pub fn Interval.contains(self, other: Interval) -> Bool { @from <= other.from and other.to <= @to }

pub spec fn covers(interval: Interval, time: Int) -> Bool { interval.from <= time < interval.to }

// `state` is a position in the chip's states, or none if the trace hasn't given one yet.
pub data Span { during: Interval, state: Size? }

pub type Timeline {
  pub readonly start: Time,
  pub readonly end: Time,
  pub readonly spans: List<Span>,
}
  // The spans fill the time from start to end, with no gap and no overlap.
  claim every at, span in @spans { span.during.from == boundary(@start, @spans, at) }
  claim @end == boundary(@start, @spans, @spans.size)
  claim every later in 0..@spans.size {
    every earlier in 0..later { @spans[earlier].during.to <= @spans[later].during.from }
  }
  claim every span in @spans { @start <= span.during.from and span.during.to <= @end }
  claim @spans.sum(span => span.during.to - span.during.from) == @end - @start

// Where the first `count` spans end.
pub spec fn boundary(start: Int, spans: [Span], count: Int) -> Int {
  if 0 < count <= spans.size { spans[count - 1].during.to } else { start }
}

pub fn Timeline.new(start: Time) -> Timeline { Timeline { start, end: start, spans: [] } }

// Records that the domain was in `state` from the timeline's end until `until`.
pub fn Timeline.extend(edit self, until: Time, state: Size?) {
  require until >= @end
  claim @start == old @start and @end == until
  claim every time: Int {
    every wanted: Size? {
      is_in_state(@spans, wanted, time)
        == if old @end <= time < until {
          wanted == state
        } else {
          is_in_state(old @spans, wanted, time)
        }
    }
  }

  claim every wanted: Size? {
    time_in(@spans, wanted)
      == time_in(old @spans, wanted) + if wanted == state { until - old @end } else { 0 }
  }

  if until == @end { return }
  var from = @end
  if @spans.last() is some(last) and last.state == state {
    from = last.during.from
    _ = @spans.pop()
  }

  @spans.push(Span { during: Interval { from, to: until }, state })
  @end = until
}

pub fn Timeline.span_at(self, time: Time) -> Span {
  require @start <= time < @end
  claim @spans.has(result) and covers(result.during, time)

  @spans[@spans.partition_point(span => span.during.to <= time)]
}

// The spans that have any of their time in `during`.
pub fn Timeline.overlapping(self, during: Interval) -> [Span] {
  first = @spans.partition_point(span => span.during.to <= during.from)
  @spans[first..@spans.partition_point(span => span.during.from < during.to)]
}

// The part of the timeline that's in `window`, with the spans at its edges cut there.
pub fn Timeline.within(self, window: Interval) -> Timeline {
  require @start <= window.from and window.to <= @end
  claim result.start == window.from and result.end == window.to
  claim every time: Int {
    every state: Size? {
      is_in_state(result.spans, state, time)
        == (covers(window, time) and is_in_state(@spans, state, time))
    }
  }

  var part = Timeline(window.from)
  for at, span in @spans {
    invariant part.end == max(window.from, min(boundary(@start, @spans, at), window.to))

    // As far as it has got, the part has the same states as the whole.
    invariant every time: Int {
      every state: Size? {
        is_in_state(part.spans, state, time)
          == (window.from <= time < part.end and is_in_state(@spans, state, time))
      }
    }

    until = min(span.during.to, window.to)
    if until > part.end { part.extend(until, span.state) }
  }

  part
}

pub spec fn is_in_state(spans: [Span], state: Size?, time: Int) -> Bool {
  any span in spans { covers(span.during, time) and span.state == state }
}

pub spec fn time_in(spans: [Span], state: Size?) -> Int {
  spans.sum(span => if span.state == state { span.during.to - span.during.from } else { 0 })
}

// Microseconds in each of the chip's states, and before the domain's state was known.
pub data Residency { by_state: List<Int>, unknown: Int }

pub fn Residency.total(self) -> Int { @by_state.sum() + @unknown }

pub fn residency(spans: [Span], state_count: Size) -> Residency {
  claim result.by_state.size == state_count
  claim every state in 0..state_count { result.by_state[state] == time_in(spans, state) }
  claim result.unknown == time_in(spans, none)
  claim result.by_state.sum() + result.unknown
    == spans.sum(span => span.during.to - span.during.from)

  var by_state = List.filled(state_count, 0), unknown = 0
  for span in spans {
    match span.state {
      some(state) => by_state[state] += span.during.length()
      none => unknown += span.during.length()
    }
  }

  Residency { by_state, unknown }
}
