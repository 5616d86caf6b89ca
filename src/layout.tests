fn interval(from: Time, to: Time) -> Interval { Interval { from, to } }

fn scale_of(from: Time, to: Time) -> Scale { Scale { window: interval(from, to) } }

fn blocks_of(lengths: [Int]) -> List<Block> {
  var history = Timeline(7)
  for at, length in lengths { history.extend(history.end + length, at % 2) }
  scale_of(7, history.end).blocks(history)
}

// Its times count from the start of the first span.
fn block(left: Int, right: Int, from: Time, to: Time) -> Block {
  Block { left, right, during: interval(7 + from, 7 + to) }
}

test "long spans are drawn to scale" {
  expect blocks_of([1, 3]) == [block(0, 250, 0, 1), block(250, 1000, 1, 4)]
}

test "a brief span shares a column with the time beside it, even at either edge" {
  expect blocks_of([1, 499_999, 1, 499_998, 1]) == [
    block(0, 1, 0, 1000),
    block(1, 500, 1000, 500_000),
    block(500, 501, 500_000, 501_000),
    block(501, 999, 501_000, 999_000),
    block(999, 1000, 999_000, 1_000_000),
  ]
}

test "a burst of brief spans shares a block" {
  expect blocks_of([500_000, 1, 1, 1, 499_997])[1] == block(500, 501, 500_000, 501_000)
  expect blocks_of(List.filled(10_000, 1)).size == 500
}

test "a brief span at the end joins the stack before it, if that has no time to spare" {
  expect blocks_of([997_300, 900, 900, 900])
    == [block(0, 997, 0, 997_300), block(997, 1000, 997_300, 1_000_000)]
}

test "the longest possible trace has room for brief spans at both ends" {
  expect blocks_of([1, Int.max_value() - 9, 1]).map(shown => shown.right) == [1, 998, 1000]
}

test "up to four states get three pixels each, five or six get two, and more get one" {
  expect band_heights([1, 1_000_000]) == [3, 25] and band_heights([3, 8]) == [9, 19]
  for (count, sure, rest) in [
    (4, 3, 19),
    (5, 2, 20),
    (6, 2, 18),
    (7, 1, 22),
    (9, 1, 20),
    (10, 1, 19),
  ] {
    brief = List.filled(count - 1, 1)
    expect band_heights(brief + [1_000_000]) == List.filled(count - 1, sure) + [rest]
  }
}

// Lengths of very different sizes put many of them near one column's width.
type Magnitude = Int where 0 <= it <= 12

test "blocks fill the strip and show every microsecond, at its place" (
  first: Magnitude,
  others: List<Magnitude>,
) {
  lengths = others.map(magnitude => 1 << magnitude) + [1 << first]
  var left = 0, shown = 0
  for each_block in blocks_of(lengths) {
    expect each_block.left == left and each_block.right > left
    expect each_block.during.from == 7 + shown
    left = each_block.right
    shown += each_block.during.length()
    expect left == shown * 1000 / lengths.sum()
  }

  expect left == 1000 and shown == lengths.sum()
}

test "violations that are close together share a mark, and others don't" {
  expect scale_of(0, 100_000).marks([interval(100, 101), interval(250, 251), interval(900, 2000)])
    == [
      Mark { left: 1, right: 4, during: interval(100, 251), count: 2, time: 2 },
      Mark {
        left: 9,
        right: 20,
        during: interval(900, 2000),
        count: 1,
        time: 1100,
        stripes: [Stripe { left: 9, right: 20 }],
      },
    ]
}

test "half of a column is told from a microsecond less, in the longest windows too" {
  half = each(500, Int.max_value() / 2000)
  scale = scale_of(Int.max_value() - 2000 * half, Int.max_value())
  last = Int.max_value() - 2 * half
  for (short, stripes) in [(0, 1), (1, 0)] {
    found = [interval(last, last + 1), interval(last + 2, last + 1 + half - short)]
    expect scale.marks(found)[0].stripes == List.filled(stripes, Stripe { left: 999, right: 1000 })
  }
}

fn labels(from: Time, to: Time) -> Text {
  scale_of(from, to).ticks(interval(from, to)).map(tick => tick.label).join(", ")
}

test "ticks are round times since the start" {
  expect labels(41, 42) == "0 µs, 1 µs"
  expect labels(5, 24_005) == "0 ms, 5 ms, 10 ms, 15 ms, 20 ms"
  expect scale_of(5, 24_005).ticks(interval(5, 24_005))[3].column == 625
  expect labels(0, Int.max_value()).ends_with(", 9000000000000 s")
}

test "a window's ticks still count from the trace's start, and are fewer if their labels are long" {
  (from, to, expected) = each(
    (355, 625, "350 µs, 400 µs, 450 µs, 500 µs, 550 µs, 600 µs"),
    (1005, 1006, "1000 µs, 1001 µs"),
    (
      24_499_000,
      24_503_000,
      "24499000 µs, 24499500 µs, 24500000 µs, 24500500 µs, 24501000 µs, "
        + "24501500 µs, 24502000 µs, 24502500 µs",
    ),
    (
      28_800_000_006,
      28_800_000_106,
      "28800000020 µs, 28800000040 µs, 28800000060 µs, " + "28800000080 µs, 28800000100 µs",
    ),
  )
  ticks = scale_of(from, to).ticks(interval(5, 30_000_000_000))
  expect ticks.map(tick => tick.label).join(", ") == expected
}
