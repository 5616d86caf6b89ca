fn palette_of(depths: [Int]) -> Palette {
  Palette(depths.map(depth => State { name: "state", depth }))
}

test "shades are spread evenly, however the depths are numbered" {
  depths = each([0, 1, 2], [0, 5, Int.max_value()])
  palette = palette_of(depths)
  expect depths.map(depth => palette.shade(depth).css()) == ["#dcf0cf", "#4a9db0", "#131f4a"]
}

test "the palest shade is kept for depth zero" {
  expect palette_of([0]).shade(0).css() == "#dcf0cf"
  expect palette_of([3, 3]).shade(3).css() == "#131f4a"
}

test "up to 100 sleep depths each get a shade of their own" {
  depths = List.filled_by(each(2..=101), depth => Int(depth))
  palette = palette_of(depths)
  for depth in 1..depths.size { expect palette.shade(depth) != palette.shade(depth - 1) }
}

test "no shade can be mistaken for a warning" {
  expect ramp.all(color => color.red < color.green)
  expect [warning, warning_tint].all(color => Int(color.red) > Int(color.green) + 64)
}
