fn span(from: Time, to: Time, state: Size?) -> Span {
  Span { during: Interval { from, to }, state }
}

test "a repeated state makes one span, and a state that lasts no time makes none" {
  var timeline = Timeline(10)
  timeline.extend(12, none)
  timeline.extend(15, 0)
  timeline.extend(15, 1)
  timeline.extend(20, 0)
  timeline.extend(21, 1)
  expect timeline.spans == [span(10, 12, none), span(12, 20, 0), span(20, 21, 1)]
  expect residency(timeline.spans, 3) == Residency { by_state: [8, 1, 0], unknown: 2 }
}

test "the longest possible trace adds up" {
  var timeline = Timeline(0)
  timeline.extend(1, 0)
  timeline.extend(Int.max_value(), 1)
  expect residency(timeline.spans, 2).total() == Int.max_value()
}

test "a window cuts the spans that cross its edges, and leaves out those that only touch it" {
  var timeline = Timeline(10)
  timeline.extend(12, none)
  timeline.extend(20, 0)
  timeline.extend(30, 1)
  expect timeline.within(Interval { from: 11, to: 21 }).spans
    == [span(11, 12, none), span(12, 20, 0), span(20, 21, 1)]
  expect timeline.within(Interval { from: 12, to: 20 }).spans == [span(12, 20, 0)]
  expect timeline.within(Interval { from: 14, to: 15 }).spans == [span(14, 15, 0)]
}
