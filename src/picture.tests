// These tests read the SVG back, and look at what's in it.
import ./drawing { Group, Shape }
import ./samples { read_trace }

fn rows_in(source: Str) -> List<Group> { drawing.read(source).rows }

fn drawn(text: Str) -> List<Group> { rows_in(svg(read_trace(text))) }

const active = "#dcf0cf"
const napping = "#4a9db0"
const off = "#131f4a"

test "there's a row for each domain, from the top down in tree order" {
  rows = drawn("0 gpu on\n0 core on\n9 end")
  expect rows.map(row => row.label().text).join(" ") == "soc cpu core gpu"
  for at in 1..rows.size { expect rows[at].top >= rows[at - 1].top + strip_height }
}

test "each span has its place, its shade and its exact times" {
  rects = drawn("100 soc on\n110 gpu boost\n125 gpu off\n175 gpu nap\n200 end")[3].rects()
  expect rects.map(rect => "{rect.x}+{rect.width} {rect.fill} {rect.text}").join("\n") == """
    0+100 url(#unknown) (unknown) for 10 µs in 100..110 µs
    100+150 {active} boost for 15 µs in 110..125 µs
    250+500 {off} off for 50 µs in 125..175 µs
    750+250 {napping} nap for 25 µs in 175..200 µs
    """
  expect rects.all(rect => rect.y == 0 and rect.height == 28)
}

test "spans that share a column are stacked by their share of its time" {
  rects = drawn(
    "0 soc nap\n500000 soc off\n500024 soc on\n500025 soc off\n500026 soc nap\n1000000 end"
  )[0].rects()
  expect rects[1..3]
      .map(rect => "{rect.x},{rect.y} {rect.width}x{rect.height} {rect.fill}")
      .join(" ")
    == "500,0 1x2 {active} 500,2 1x26 {off}"
}

test "stacked states leave no gap, even if there are more of them than pixels" {
  count = each(3, 27, 28, 29, 60)
  var states = "[states]\n", text = ""
  for depth in 0..count {
    states.add("s{depth} {depth}\n")
    text.add("{depth * depth} soc s{depth}\n")
  }

  text.add("{count * count} soc s0\n100000000 end")
  rects = rows_in(svg(read_trace(text, states + "[domains]\nsoc")))[0].rects()
  expect rects.size == count + 1
  var bottom = 0
  for rect in rects[..count] {
    expect rect.y == bottom
    expect rect.height >= 1 or count > 28
    bottom += rect.height
  }

  expect bottom == 28
}

test "names can't break the markup" {
  name = "</text><b>&\"é"
  source = svg(read_trace("0 {name} {name}\n1 end", "[states]\n{name} 0\n[domains]\n{name}"))
  expect not source.contains("<b>")
  expect rows_in(source)[0].label().text == name
}

fn filled(row: Group, color: palette.Color) -> List<Shape> {
  row.rects().filter(rect => rect.fill == color.css())
}

test "a one-microsecond violation in an hour is marked on the parent and on the child" {
  rows = drawn("0 soc on\n0 gpu on\n1800000000 soc off\n1800000001 gpu off\n3600000000 end")
  tip = "1 violation in 1800000000..1800000001 µs: soc asleep, gpu active"
  expect filled(rows[0], palette.warning)
    == [Shape { element: "rect", x: 500, y: 28, width: 2, height: 6, fill: "#f03214", text: tip }]
  expect filled(rows[3], palette.warning_tint)
      .map(rect => "{rect.x}+{rect.width} {rect.text}")
      .join("")
    == "500+2 {tip}"
  expect rows[1].rects().size == 1 and rows[2].rects().size == 1
}

test "only a thin mark gets a pointer" {
  expect svg(read_trace("0 gpu on\n500 soc off\n501 soc on\n1000 end"))
    .contains(`<polygon points="501,28 507,38 495,38"`)
  expect not svg(read_trace("0 gpu on\n500 soc off\n1000 end")).contains("<polygon")
}

table Sample | shade: Str {
  on         | active
  nap        | napping
  off        | off
}

fn has_column(rect: Shape, column: Int) -> Bool { rect.x <= column < rect.x + rect.width }

// Ten moments, of 100 columns each. The rows are soc, cpu, core and gpu.
test "shades and warnings are where the spec puts them, and nowhere else" (
  moments: [[Sample; 4]; 10],
) {
  names = ["soc", "cpu", "core", "gpu"]
  pairs = [(0, 1), (1, 2), (0, 3)]
  var text = ""
  for time, states in moments {
    for at, state in states { text.add("{time} {names[at]} {state.name}\n") }
  }

  for at, row in drawn(text + "10 end") {
    for time, states in moments {
      broken = pairs.filter(((parent, child)) => states[child] == :on and states[parent] != :on)
      var expected: Set<Text> = Set()
      expected.add(states[at].shade)
      if broken.any(pair => pair.0 == at) {
        expected.add("url(#stripes)")
        expected.add(palette.warning.css())
      }

      if broken.any(pair => pair.1 == at) { expected.add(palette.warning_tint.css()) }
      for column in [time * 100, time * 100 + 99] {
        expect Set.of(row.rects().filter(rect => has_column(rect, column)).map(rect => rect.fill))
          == expected
      }
    }
  }
}
