import ../samples { interval, scale_of }
import ../timeline { Time }

fn labels(from: Time, to: Time) -> Text {
  ticks(scale_of(from, to), interval(from, to)).map(tick => tick.label).join(", ")
}

test "ticks are round times since the start" {
  expect labels(41, 42) == "0 µs, 1 µs"
  expect labels(5, 24_005) == "0 ms, 5 ms, 10 ms, 15 ms, 20 ms"
  expect ticks(scale_of(5, 24_005), interval(5, 24_005))[3].column == 625
  expect labels(0, Int.max_value()).ends_with(", 9000000000000 s")
}

test "a window's ticks still count from the trace's start, and are fewer if their labels are long" {
  (from, to, expected) = each(
    (355, 625, "350 µs, 400 µs, 450 µs, 500 µs, 550 µs, 600 µs"),
    (1005, 1006, "1000 µs, 1001 µs"),
    (
      24_499_000,
      24_503_000,
      "24499000 µs, 24499500 µs, 24500000 µs, 24500500 µs, 24501000 µs, "
        + "24501500 µs, 24502000 µs, 24502500 µs",
    ),
    (
      28_800_000_006,
      28_800_000_106,
      "28800000020 µs, 28800000040 µs, 28800000060 µs, " + "28800000080 µs, 28800000100 µs",
    ),
  )
  placed = ticks(scale_of(from, to), interval(5, 30_000_000_000))
  expect placed.map(tick => tick.label).join(", ") == expected
}
