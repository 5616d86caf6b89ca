import ../samples { interval, scale_of }

test "violations that are close together share a mark, and others don't" {
  found = [interval(100, 101), interval(250, 251), interval(900, 2000)]
  expect for_violations(scale_of(0, 100_000), found) == [
    Mark {
      bar: Bar { left: 1, right: 4, during: interval(100, 251), count: 2, time: 2 },
      stripes: [],
    },
    Mark {
      bar: Bar { left: 9, right: 20, during: interval(900, 2000), count: 1, time: 1100 },
      stripes: [Columns { left: 9, right: 20 }],
    },
  ]
}

test "half of a column is told from a microsecond less, in the longest windows too" {
  half = each(500, Int.max_value() / 2000)
  scale = scale_of(Int.max_value() - 2000 * half, Int.max_value())
  last = Int.max_value() - 2 * half
  for (short, stripes) in [(0, 1), (1, 0)] {
    found = [interval(last, last + 1), interval(last + 2, last + 1 + half - short)]
    expect for_violations(scale, found)[0].stripes
      == List.filled(stripes, Columns { left: 999, right: 1000 })
  }
}
