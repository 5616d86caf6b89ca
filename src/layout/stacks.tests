test "up to four states get three pixels each, five or six get two, and more get one" {
  expect band_heights([1, 1_000_000]) == [3, 25] and band_heights([3, 8]) == [9, 19]
  for (count, sure, rest) in [
    (4, 3, 19),
    (5, 2, 20),
    (6, 2, 18),
    (7, 1, 22),
    (9, 1, 20),
    (10, 1, 19),
  ] {
    brief = List.filled(count - 1, 1)
    expect band_heights(brief + [1_000_000]) == List.filled(count - 1, sure) + [rest]
  }
}
