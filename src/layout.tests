fn interval(from: Time, to: Time) -> Interval { Interval { from, to } }

fn scale_of(from: Time, to: Time) -> Scale { Scale { whole: interval(from, to) } }

fn blocks_of(lengths: [Int]) -> List<Block> {
  var spans = List<Span>(), time = 7
  for length in lengths {
    spans.push(Span { during: interval(time, time + length), state: none })
    time += length
  }

  scale_of(7, time).blocks(spans)
}

fn block(left: Int, right: Int, first: Size, end: Size) -> Block {
  Block { left, right, first, end }
}

test "long spans are drawn to scale" {
  expect blocks_of([1, 3]) == [block(0, 250, 0, 1), block(250, 1000, 1, 2)]
}

test "a brief span gets a column, even at either edge" {
  expect blocks_of([1, 499_999, 1, 499_998, 1]).map(shown => shown.right)
    == [1, 500, 501, 999, 1000]
}

test "a burst of brief spans shares a block" {
  expect blocks_of([500_000, 1, 1, 1, 499_997])[1] == block(500, 501, 1, 4)
  expect blocks_of(List.filled(10_000, 1)).size == 500
}

// Lengths of very different sizes put many of them near one column's width.
type Magnitude = Int where 0 <= it <= 12

test "blocks fill the strip and show every span, within a column of its place" (
  first: Magnitude,
  others: List<Magnitude>,
) {
  lengths = others.map(magnitude => 1 << magnitude) + [1 << first]
  var left = 0, shown = 0
  for each_block in blocks_of(lengths) {
    expect each_block.left == left and each_block.right > left
    expect each_block.first == shown and each_block.end > shown
    left = each_block.right
    shown = each_block.end
    expect 0 <= left - lengths[..shown].sum() * 1000 / lengths.sum() <= 1
  }

  expect left == 1000 and shown == lengths.size
}

test "violations that are close together share a mark, and others don't" {
  expect scale_of(0, 100_000).marks([interval(100, 101), interval(250, 251), interval(900, 2000)])
    == [
      Mark { left: 1, right: 4, during: interval(100, 251), count: 2 },
      Mark { left: 9, right: 20, during: interval(900, 2000), count: 1 },
    ]
}

fn labels(from: Time, to: Time) -> Text {
  scale_of(from, to).ticks().map(tick => tick.label).join(", ")
}

test "ticks are round times since the start" {
  expect labels(41, 42) == "0 µs, 1 µs"
  expect labels(5, 24_005) == "0 ms, 5 ms, 10 ms, 15 ms, 20 ms"
  expect scale_of(5, 24_005).ticks()[3].column == 625
  expect labels(0, Int.max_value()).ends_with(", 9000000000000 s")
}
