fn microseconds(text: Str) -> u64? { Length.read(text)?.microseconds }

test "a length is digits, perhaps with a point, and a unit" {
  (text, expected): (Str, u64) = each(
    ("0us", 0),
    ("58us", 58),
    ("007.000us", 7),
    ("0.65ms", 650),
    ("1.001ms", 1001),
    ("0.002s", 2000),
    ("24.5s", 24_500_000),
    ("0.000001000000000000000000000000s", 1),
    ("9223372036854.775807s", 9_223_372_036_854_775_807),
  )
  expect microseconds(text) == expected
}

test "a length has to come to whole microseconds" {
  expect microseconds(each("0.5us", "1.0005ms", "0.0000001s", "1.00000000000000000000001s")) is none
}

test "anything else isn't a length" {
  expect microseconds(each("", "5", "s", "ms", ".5s", "5.s", "1.2.3s", "5 s", " 5s", "5s ")) is none
  expect microseconds(each("+5s", "-5s", "1.-5s", "1e3us", "1_0us", "1,0us", "٥s")) is none
  expect microseconds(each("5S", "5µs", "5ns", "5m", "5h", "5ss", "5mus", "1s5ms")) is none
}

test "any number of microseconds reads back exactly, in each unit" (count: u64) {
  expect microseconds("{count}us") == count
  expect microseconds("{count / 1000}.{Int(count % 1000).zero_pad(3)}ms") == count
  expect microseconds("{count / 1_000_000}.{Int(count % 1_000_000).zero_pad(6)}s") == count
}

test "a number that's too large for any trace doesn't wrap around" {
  expect microseconds(each("18446744073709551617us", "18446744073710s")) == u64.max_value()
  expect Instant.read("18446744073709551617") == :timestamp(u64.max_value())
}

test "a time is a timestamp, or + and a length" {
  expect Instant.read("5350") == :timestamp(5350)
  expect Instant.read("+0.65ms") == :elapsed(Length { microseconds: 650 })
  expect Instant.read(each("", "+", "+5", "-5", "5us", "5.0", "++5us", "+0.5us", "5 ")) is none
}
