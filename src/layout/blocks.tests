import ../samples { interval, scale_of }

fn blocks_of(lengths: [Int]) -> List<Block> {
  var history = Timeline(7)
  for at, length in lengths { history.extend(history.end + length, at % 2) }
  divide(scale_of(7, history.end), history)
}

// Its times count from the start of the first span.
fn block(left: Int, right: Int, from: Time, to: Time) -> Block {
  Block { left, right, during: interval(7 + from, 7 + to) }
}

test "long spans are drawn to scale" {
  expect blocks_of([1, 3]) == [block(0, 250, 0, 1), block(250, 1000, 1, 4)]
}

test "a brief span shares a column with the time beside it, even at either edge" {
  expect blocks_of([1, 499_999, 1, 499_998, 1]) == [
    block(0, 1, 0, 1000),
    block(1, 500, 1000, 500_000),
    block(500, 501, 500_000, 501_000),
    block(501, 999, 501_000, 999_000),
    block(999, 1000, 999_000, 1_000_000),
  ]
}

test "a burst of brief spans shares a block" {
  expect blocks_of([500_000, 1, 1, 1, 499_997])[1] == block(500, 501, 500_000, 501_000)
  expect blocks_of(List.filled(10_000, 1)).size == 500
}

test "a brief span at the end joins the stack before it, if that has no time to spare" {
  expect blocks_of([997_300, 900, 900, 900])
    == [block(0, 997, 0, 997_300), block(997, 1000, 997_300, 1_000_000)]
}

test "the longest possible trace has room for brief spans at both ends" {
  expect blocks_of([1, Int.max_value() - 9, 1]).map(shown => shown.right) == [1, 998, 1000]
}

// Lengths of very different sizes put many of them near one column's width.
type Magnitude = Int where 0 <= it <= 12

test "blocks fill the strip and show every microsecond, at its place" (
  first: Magnitude,
  others: List<Magnitude>,
) {
  lengths = others.map(magnitude => 1 << magnitude) + [1 << first]
  var left = 0, shown = 0
  for each_block in blocks_of(lengths) {
    expect each_block.left == left and each_block.right > left
    expect each_block.during.from == 7 + shown
    left = each_block.right
    shown += each_block.during.length()
    expect left == shown * 1000 / lengths.sum()
  }

  expect left == 1000 and shown == lengths.sum()
}
