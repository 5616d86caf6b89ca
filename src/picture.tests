// These tests read the SVG back, and look at what's in it.
import ./drawing { Area, Drawing, Group, Shape }
import ./model { Draft, Edge, Sample }
import ./picture_model { place, sure_pixels }
import ./samples { read_trace }

fn window_svg(recorded: Trace, window: Interval) -> Text {
  svg(recorded, window, island.all_rows(recorded.chip))
}

fn whole_svg(recorded: Trace) -> Text { window_svg(recorded, recorded.whole()) }

fn rows_in(source: Str) -> List<Group> { drawing.read(source).rows }

fn drawn(text: Str) -> List<Group> { rows_in(whole_svg(read_trace(text))) }

const active = "#dcf0cf"
const napping = "#4a9db0"
const off = "#131f4a"

test "there's a row for each domain, from the top down in tree order" {
  rows = drawn("0 gpu on\n0 core on\n9 end")
  expect rows.map(row => row.label().text).join(" ") == "soc cpu core gpu"
  for at in 1..rows.size { expect rows[at].top >= rows[at - 1].top + strip_height }
}

test "each span has its place, its shade and its exact times" {
  rects = drawn("100 soc on\n110 gpu boost\n125 gpu off\n175 gpu nap\n200 end")[3].rects()
  expect rects.map(rect => "{rect.x}+{rect.width} {rect.fill} {rect.text}").join("\n") == """
    0+100 url(#unknown) (unknown) for 10 µs in 100..110 µs
    100+150 {active} boost for 15 µs in 110..125 µs
    250+500 {off} off for 50 µs in 125..175 µs
    750+250 {napping} nap for 25 µs in 175..200 µs
    """
  expect rects.all(rect => rect.y == 0 and rect.height == 28)
}

test "spans that share a column are stacked by their share of its time" {
  rects = drawn(
    "0 soc nap\n500000 soc off\n500240 soc on\n500250 soc off\n500500 soc nap\n1000000 end"
  )[0].rects()
  expect rects[1..]
      .map(rect => "{rect.x},{rect.y} {rect.width}x{rect.height} {rect.fill} {rect.text}")
      .join("\n")
    == """
      500,0 1x3 {active} on for 10 µs in 500240..500250 µs
      500,3 1x13 {napping} nap for 500 µs in 500500..501000 µs
      500,16 1x12 {off} off for 490 µs in 500000..501000 µs
      501,0 499x28 {napping} nap for 499000 µs in 501000..1000000 µs
      """
}

// The bands of a domain that wakes for `length` µs in every `period`, the first time at `phase`.
fn wakeups(length: Int, period: Int, phase: Int, duration: Int = 100_000_000) -> List<Shape> {
  var text = "0 soc off\n"
  for at in 0..(duration - phase - length) / period + 1 {
    text.add("{phase + at * period} soc on\n{phase + at * period + length} soc off\n")
  }

  drawn(text + "{duration} end")[0].rects()
}

// In pixels, of the strip's 28,000.
fn active_area(bands: [Shape]) -> Int {
  bands.filter(band => band.fill == active).sum(band => band.width * band.height)
}

test "brief wakeups are drawn under 12% active, and rarer ones no more than commoner ones" {
  // A column is about 100 ms, so the last two phases put wakeups at its end and across its edge.
  (phase, duration) = (each(0, 50_000, 99_900, 99_950), each(100_000_000, 100_000_100))
  areas = [1, 2, 5, 50].map(rate => {
    period = 1_000_000 / rate
    active_area(wakeups(100, period, phase % period, duration))
  })

  expect areas.is_sorted() and areas[0] >= 100 * 3 and areas[3] < 28_000 * 12 / 100
}

test "a domain that's active for half of every 200 ms is drawn about half active" {
  (phase, duration) = (each(0, 50_000, 99_950), each(99_900_000, 100_000_000, 100_000_100))
  expect (active_area(wakeups(100_000, 200_000, phase, duration)) - 14_000).abs() <= 280
}

test "a lone wakeup is three pixels tall, and its tooltip gives its own start and end" {
  from = each(0, 1, 50_000_000, 50_099_950, 99_899_950, 99_999_899, 99_999_900)
  [band] = wakeups(100, 100_000_000, from).filter(rect => rect.fill == active)
    else panic("a lone wakeup has one band")
  expect band.text == "on for 100 µs in {from}..{from + 100} µs"
  expect band.height == 3 and band.width <= 2 and (band.x - from / 100_000).abs() <= 1
}

// The bands of a domain that steps down from C0 to C8, a microsecond at a time, in every `period`.
fn stepping_down(period: Int, duration: Int) -> List<Shape> {
  states = List.filled_by(9, depth => "C{depth} {depth}\n").join("")
  var text = ""
  for at in 0..duration / period {
    for depth in 0..9 { text.add("{at * period + depth} cpu C{depth}\n") }
  }

  recorded = read_trace(text + "{duration} end", "[states]\n{states}[domains]\ncpu")
  rows_in(whole_svg(recorded))[0].rects()
}

test "a domain that steps down through nine states is drawn mostly in the one where it stays" {
  expect stepping_down(10_000_000, 10_000_000).map(band => band.height)
    == List.filled(8, 1) + [20, 28]
  deepest = stepping_down(10_000, 20_000_000).filter(band => band.fill == off)
  expect deepest.sum(band => band.width) == 1000 and deepest.all(band => band.height == 20)
}

test "stacked states leave no gap, even if there are more of them than pixels" {
  count = each(3, 4, 5, 6, 7, 9, 10, 27, 28, 29, 60)
  var states = "[states]\n", text = ""
  for depth in 0..count {
    states.add("s{depth} {depth}\n")
    text.add("{depth * depth} soc s{depth}\n")
  }

  text.add("{count * count} soc s0\n100000000 end")
  rects = rows_in(whole_svg(read_trace(text, states + "[domains]\nsoc")))[0].rects()
  expect rects.size == count + 1
  var bottom = 0
  for rect in rects[..count] {
    expect rect.y == bottom
    expect rect.height >= sure_pixels(count)
    bottom += rect.height
  }

  expect bottom == 28
}

test "names can't break the markup" {
  name = "</text><b>&\"é"
  source = whole_svg(read_trace("0 {name} {name}\n1 end", "[states]\n{name} 0\n[domains]\n{name}"))
  expect not source.contains("<b>")
  expect rows_in(source)[0].label().text == name
}

fn filled(row: Group, color: palette.Color) -> List<Shape> {
  row.rects().filter(rect => rect.fill == color.css())
}

test "a one-microsecond violation in an hour is marked on the parent and on the child" {
  rows = drawn("0 soc on\n0 gpu on\n1800000000 soc off\n1800000001 gpu off\n3600000000 end")
  tip = "1 violation in 1800000000..1800000001 µs: soc asleep, gpu active"
  expect filled(rows[0], palette.warning)
    == [Shape { element: "rect", x: 500, y: 28, width: 2, height: 6, fill: "#f03214", text: tip }]
  expect filled(rows[3], palette.warning_tint)
      .map(rect => "{rect.x}+{rect.width} {rect.text}")
      .join("")
    == "500+2 {tip}"
  expect rows[1].rects().size == 1 and rows[2].rects().size == 1
}

test "a window fills the strips, and a sliver of a long span at its edge is stacked" {
  recorded = read_trace("0 soc off\n0 gpu on\n500001 soc on\n550000 soc nap\n1000000 end")
  rects = rows_in(window_svg(recorded, Interval { from: 500_000, to: 600_000 }))[0].rects()
  expect rects
      .filter(rect => rect.text != "")
      .map(rect => "{rect.x}+{rect.width} {rect.text}")
      .join("\n")
    == """
      0+1 on for 99 µs in 500001..500100 µs
      0+1 off for 1 µs in 500000..500001 µs
      1+499 on for 49900 µs in 500100..550000 µs
      500+500 nap for 50000 µs in 550000..600000 µs
      0+2 1 violation in 500000..500001 µs: soc asleep, gpu active
      500+500 1 violation in 550000..600000 µs: soc asleep, gpu active
      """
}

test "only a thin mark gets a triangle" {
  expect whole_svg(read_trace("0 gpu on\n500 soc off\n501 soc on\n1000 end"))
    .contains(`<polygon points="501,28 507,38 495,38"`)
  expect not whole_svg(read_trace("0 gpu on\n500 soc off\n1000 end")).contains("<polygon")
}

// Each of the first two rows' warnings, with its columns and its tooltip.
fn warnings_of(text: Str) -> Text {
  drawn(text)[..2]
    .flat_map(row => row.shapes.filter(shape => is_warning(shape)))
    .map(shape => "{shape.x}+{shape.width} {shape.fill} {shape.text}")
    .join("\n")
    .replace(" \n", "\n")
}

test "brief, regular violations have bars that give their total time, and no stripes" {
  var text = "0 soc off\n0 cpu off\n"
  for second in 1..600 { text.add("{second}000000 cpu on\n{second}000001 cpu off\n") }
  tip = "599 violations for 599 µs in 1000000..599000001 µs: soc asleep, cpu active"
  expect warnings_of(text + "600000000 end") == "1+999 #f03214 {tip}\n1+999 #f48f8a {tip}"
}

test "of a mark that a long violation shares with brief ones, only its part is striped" {
  var text = "0 soc off\n0 cpu off\n"
  for at in 100..110 { text.add("{at}00 cpu on\n{at}01 cpu off\n") }
  tip = "11 violations for 30010 µs in 10000..41000 µs: soc asleep, cpu active"
  expect warnings_of(text + "11000 cpu on\n41000 cpu off\n100000 end") == """
    110+300 url(#stripes)
    100+310 #f03214 {tip}
    100+310 #f48f8a {tip}
    """
}

// Three of the small chip's states.
table SmallState | shade: Str {
  on             | active
  nap            | napping
  off            | off
}

fn has_column(rect: Shape, column: Int) -> Bool { rect.x <= column < rect.x + rect.width }

// Ten moments, of 100 columns each. The rows are soc, cpu, core and gpu.
test "shades and warnings are where the spec puts them, and nowhere else" (
  moments: [[SmallState; 4]; 10],
) {
  names = ["soc", "cpu", "core", "gpu"]
  pairs = [(0, 1), (1, 2), (0, 3)]
  var text = ""
  for time, states in moments {
    for at, state in states { text.add("{time} {names[at]} {state.name}\n") }
  }

  for at, row in drawn(text + "10 end") {
    for time, states in moments {
      broken = pairs.filter(((parent, child)) => states[child] == :on and states[parent] != :on)
      var expected: Set<Text> = Set()
      expected.add(states[at].shade)
      if broken.any(pair => pair.0 == at) {
        expected.add("url(#stripes)")
        expected.add(palette.warning.css())
      }

      if broken.any(pair => pair.1 == at) { expected.add(palette.warning_tint.css()) }
      for column in [time * 100, time * 100 + 99] {
        expect Set.of(row.rects().filter(rect => has_column(rect, column)).map(rect => rect.fill))
          == expected
      }
    }
  }
}

// Lengths of very different sizes make spans that are far below, near and above a column's width.
fn sample_of(draft: Draft) -> Sample {
  draft.sample(delays: [0, 1, 3, 40, 900, 2500, 70_000, 31_000_000])
}

// A test that calls this runs with the whole chip, and again with one island of it.
fn each_part(draft: Draft, only: u8) -> Sample {
  if each(false, true) { sample_of(draft).with_only(only) } else { sample_of(draft) }
}

// One that calls this runs with the whole trace, and again with a window of it.
fn each_window(sample: Sample, window: [Edge; 2]) -> Sample {
  if each(false, true) { sample.zoomed(window) } else { sample }
}

// And one that calls this runs in all four of those ways.
fn each_view(draft: Draft, window: [Edge; 2], only: u8) -> Sample {
  each_window(each_part(draft, only), window)
}

fn drawing_of(sample: Sample) -> Drawing {
  recorded = read_trace(sample.trace_file(), sample.chip_file())
  shown = match sample.only {
    some(top) => island.named(recorded.chip, sample.domains[top].name) else panic("it's a domain")
    none => island.all_rows(recorded.chip)
  }

  drawing.read(svg(recorded, Interval { from: sample.from, to: sample.to }, shown))
}

fn expect_everything_in_view(shown: Drawing) {
  background = shown.page.shapes[0]
  expect shown.page.area(background) == shown.view and background.fill == "#ffffff"

  var labels = List<Area>(), others = List<Area>()
  for group in [shown.page, shown.legend] + shown.rows {
    for shape in group.shapes {
      expect shown.view.contains(group.area(shape))
      if shape.element == "text" {
        expect shape.fill is "#1d2433" | "#5b6474" and shape.height >= 11
        labels.push(group.area(shape))
      } else if shape != background {
        others.push(group.area(shape))
      }
    }
  }

  for at, label in labels {
    expect not labels[..at].any(other => other.overlaps(label))
    expect not others.any(other => other.overlaps(label))
  }
}

test "nothing is cut off, and nothing covers a label" (draft: Draft, window: [Edge; 2], only: u8) {
  expect_everything_in_view(drawing_of(each_view(draft, window, only)))
}

test "long names and the longest trace fit too" {
  (domain, state) = each(("d".repeat(300), "on"), ("soc", "s".repeat(300)))
  expect_everything_in_view(
    drawing.read(
      whole_svg(
        read_trace(
          "0 {domain} {state}\n{Int.max_value()} end",
          "[states]\n{state} 0\noff 1\n[domains]\n{domain}",
        )
      )
    )
  )
}

test "rows are in tree order, and each name is indented under its parent's" (
  draft: Draft,
  only: u8,
) {
  sample = each_part(draft, only)
  shown = drawing_of(sample)
  expect shown.rows.map(row => row.label().text)
    == sample.shown().map(row => sample.domains[row].name)
  for at, row in shown.rows {
    label = row.label()
    expect label.x == shown.rows[0].label().x + 18 * sample.indent(sample.shown()[at])
    expect label.x + label.width < 0 and 0 <= label.y and label.y + label.height <= 28

    // All of a row is above the next one's bars, or above the legend.
    limit = if shown.rows.get(at + 1) is some(next) { next.top - 6 } else { shown.legend.top }
    expect row.shapes.all(shape => row.area(shape).bottom <= limit)
  }
}

test "an elbow leads from below a parent's name to its child's" (draft: Draft, only: u8) {
  sample = each_part(draft, only)
  rows = drawing_of(sample).rows
  for at, row in rows {
    elbows = row.all("polyline")
    parent_at =
      sample.shown().find_where(other => other == sample.domains[sample.shown()[at]].parent)
    expect elbows.size == Int(parent_at is not none)
    parent = rows[parent_at else continue]
    (above, own) = (parent.area(parent.label()), row.area(row.label()))
    [start, corner, end] = elbows[0].points else panic("an elbow has three points")
    expect above.left < start.0 < above.left + 8 and 0 < row.top + start.1 - above.bottom < 8
    expect corner == (start.0, end.1)
    expect 0 < own.left - end.0 < 8 and own.top < row.top + end.1 < own.bottom
  }
}

fn microseconds(label: Str) -> Int {
  (digits, unit) = label.cut(' ')
  scale = match unit {
    some("µs") => 1
    some("ms") => 1000
    some("s") => 1_000_000
    else => panic("'{label}' has no unit")
  }

  (digits.to_int() else panic("'{label}' has no number")) * scale
}

test "each label on the axis is over a line, at the time that it names" (draft: Draft) {
  sample = sample_of(draft)
  duration = sample.end - sample.start
  shown = drawing_of(sample)
  texts = shown.page.all("text")
  expect texts[0].text == "Power domain residency"
  expect texts[1].text
    == "{duration.with_commas()} µs in all. The axis counts from timestamp {sample.start}."

  (labels, rules) = (texts[2..], shown.page.rects()[1..])
  expect 2 <= labels.size <= 11 and rules.size == labels.size
  step = microseconds(labels[1].text)
  expect labels.size == duration / step + 1
  for at, label in labels {
    rule = shown.page.area(rules[at])
    expect microseconds(label.text) == at * step
    expect rule.left == place(sample, sample.start + at * step) and rule.right == rule.left + 1
    expect label.x + label.width / 2 == rule.left and 0 <= rule.top - (label.y + label.height) < 8
    expect shown.rows.all(row => rule.top < row.top and row.top + 28 <= rule.bottom)
  }
}

// `from` and `to` are times since the trace's start.
fn expect_window_axis(shown: Drawing, from: Int, to: Int) {
  labels = shown.page.all("text")[2..]
  rules = shown.page.rects().filter(rect => rect.width == 1)
  expect 2 <= labels.size <= 11 and rules.size == labels.size

  // There's a tick at every multiple of a round step.
  named = labels.map(label => microseconds(label.text))
  step = named[1] - named[0]
  expect "{step}".trim_chars("0") is "1" | "2" | "5"
  expect named[0] % step == 0 and 0 <= named[0] - from < step
  expect 0 <= to - named[named.size - 1] < step
  for at, label in labels {
    expect named[at] == named[0] + at * step
    expect rules[at].x == Int(i128(named[at] - from) * 1000 / i128(to - from))
    expect label.x + label.width / 2 == rules[at].x
  }

  expect_everything_in_view(shown)
}

test "a window's axis counts from the trace's start" (draft: Draft, window: [Edge; 2]) {
  sample = sample_of(draft).zoomed(window)
  expect_window_axis(drawing_of(sample), sample.from - sample.start, sample.to - sample.start)
}

// The bar that stands for the whole trace, and the window's part of it.
fn overview_of(shown: Drawing) -> (Shape, Shape) {
  [_, bar, part] = shown.page.rects().filter(rect => rect.width > 1) else panic("there's no bar")
  (bar, part)
}

test "the subtitle and a bar above the axis say where a window is" (
  draft: Draft,
  window: [Edge; 2],
) {
  sample = sample_of(draft).zoomed(window)
  if sample.is_whole() { return }
  shown = drawing_of(sample)
  texts = shown.page.all("text")
  expect texts[1].text
    == "{(sample.to - sample.from).with_commas()} µs, from {sample.from} to "
      + "{sample.to}, in a trace from {sample.start} to {sample.end}. "
      + "The axis counts from the trace's start."

  (bar, part) = overview_of(shown)
  expect bar.x == 0 and bar.width == 1000 and bar.fill != part.fill
  expect [bar, part].all(rect => texts[1].y < rect.y and rect.y + rect.height < texts[2].y)

  left = (sample.from - sample.start) * 1000 / (sample.end - sample.start)
  right = (sample.to - sample.start) * 1000 / (sample.end - sample.start)
  expect part.x == min(left, 998) and part.width == max(right - left, 2)
}

test "a microsecond's part of the bar is two pixels wide, and on the bar at either end" {
  (from, x) = each((0, 0), (1_800_000_000, 500), (3_599_999_999, 998))
  source = window_svg(read_trace("0 soc on\n3600000000 end"), Interval { from, to: from + 1 })
  (_, part) = overview_of(drawing.read(source))
  expect part.x == x and part.width == 2
}

test "an axis has two exact labels or more that fit, however short the window and however late" {
  // A name of one letter leaves the least room on the left.
  last = Int.max_value() - 7
  recorded = read_trace("7 x on\n{7 + last} end", "[states]\non 0\n[domains]\nx")
  for power in 0..18 {
    for digits in [1, 2, 3, 7, 10, 11, 21, 22, 54, 55] {
      length = digits * 10.pow(power)
      for from in [
        0,
        1,
        28_800_000_000,
        28_800_000_003,
        10.pow(18),
        last - 800 - length,
        last - length,
      ] {
        shown =
          drawing.read(window_svg(recorded, Interval { from: 7 + from, to: 7 + from + length }))
        expect_window_axis(shown, from, from + length)
      }
    }
  }
}

// Each key's label and fill, in reading order.
fn legend_of(shown: Drawing) -> List<(Text, Text)> {
  var keys = List<(Text, Text)>(), before = (-1, -1)
  for pair in shown.legend.shapes.chunks(2) {
    [swatch, label] = pair else panic("a key has a swatch and a label")
    expect swatch.element == "rect" and swatch.width == 14 and swatch.height == 14
    expect 0 < label.x - (swatch.x + swatch.width) < 8 and (label.y - swatch.y).abs() <= 2
    expect label.x + label.width <= 1000
    expect before < (swatch.y, swatch.x)
    before = (swatch.y, swatch.x)
    keys.push((label.text, swatch.fill))
  }

  keys
}

test "the legend has each state's shade, and the marks that are used" {
  expect legend_of(drawing.read(whole_svg(read_trace("0 soc off\n0 cpu on\n9 end"))))
      .map(((label, fill)) => "{label} {fill}")
      .join("\n")
    == """
      on (active) {active}
      boost (active) {active}
      nap (depth 1) {napping}
      off (depth 7) {off}
      (unknown) url(#unknown)
      violation (parent) #f03214
      violation (child) #f48f8a
      """
}

fn channels(fill: Str) -> List<Int> {
  [1, 3, 5].map(at => Int(fill[at..at + 2].parse_digits(16) else panic("{fill} isn't a color")))
}

test "the legend goes from the shallowest state to the deepest, and from light to dark" (
  draft: Draft,
  window: [Edge; 2],
  only: u8,
) {
  sample = each_view(draft, window, only)
  keys = legend_of(drawing_of(sample))
  states = sample.shallowest_first().map(state => copy sample.states[state])
  var labels = states.map(state => {
    if state.depth == 0 { "{state.name} (active)" } else { "{state.name} (depth {state.depth})" }
  })

  if sample.has_unknown() { labels.push("(unknown)") }
  if sample.has_violation() { labels += ["violation (parent)", "violation (child)"] }
  expect keys.map(key => copy key.0) == labels

  for at, state in states {
    expect (keys[at].1 == active) == (state.depth == 0)
    if at == 0 { continue }
    (shade, shallower) = (channels(keys[at].1), channels(keys[at - 1].1))
    expect [0, 1, 2].all(channel => shade[channel] <= shallower[channel])
    expect (shade == shallower) == (state.depth == states[at - 1].depth)
  }
}

test "the patterns that the strips use are defined, and the stripes let a shade show through" {
  patterns = drawing.read(whole_svg(read_trace("0 soc off\n0 cpu on\n9 end"))).patterns
  expect patterns["unknown"].shapes.map(shape => copy shape.fill) == ["#ffffff", "#b4b9c2"]
  expect patterns["stripes"].shapes
    == [Shape { element: "rect", x: 0, y: 0, width: 4, height: 8, fill: "#f03214" }]
}

fn is_warning(shape: Shape) -> Bool { shape.fill is "#f03214" | "#f48f8a" | "url(#stripes)" }

// The times at the end of a band's tooltip.
fn times_of(band: Shape) -> (Int, Int) {
  (from, to) = (band.text.trim_suffix(" µs").cut_last(' ').1 else "").cut_text("..")
  (from.to_int() else panic("{band.text}"), to?.to_int() else panic("{band.text}"))
}

test "a strip shows every microsecond in its place, in the legend's shade for its state" (
  draft: Draft,
  window: [Edge; 2],
  only: u8,
) {
  sample = each_view(draft, window, only)
  shown = drawing_of(sample)
  keys = legend_of(shown)
  for position, group in shown.rows {
    row = sample.shown()[position]
    bands = group.rects().filter(rect => not is_warning(rect))
    var left = 0, now = sample.from
    for stack in bands.chunks_by(band => band.x) {
      edges = stack.flat_map(band => [times_of(band).0, times_of(band).1]).sorted()
      (from, to) = (edges[0], edges[edges.size - 1])
      right = left + stack[0].width
      expect from == now and right > left and right == place(sample, to)
      expect (to - from) * 1000 >= sample.to - sample.from

      // States are only stacked if their spans are too brief to draw side by side.
      expect stack.size == 1 or right - left <= if right == 1000 { 3 } else { 2 }

      expected = picture_model.bands(sample, keys, row, from, to)
      expect stack.size == expected.size
      var top = 0
      for at, band in stack {
        expect band.text == expected[at].tip and band.fill == expected[at].fill
        expect band.x == left and band.width == right - left and band.y == top

        // Each band gets its sure pixels, and its share of the rest to within one more.
        sure = sure_pixels(stack.size)
        share = expected[at].time * (28 - sure * stack.size)
        expect band.height >= sure
        expect ((band.height - sure) * (to - from) - share).abs() <= to - from
        top += band.height
      }

      expect top == 28
      (left, now) = (right, to)
    }

    expect left == 1000 and now == sample.to
  }
}

// A span's length in eighths of a column, or one microsecond if it's zero.
type Eighths = Int where 0 <= it <= 24
type Burst = List<Eighths> where it.size <= 12

// A burst at each end of `duration`, and one long span between them.
fn span_lengths(opening: Burst, closing: Burst, duration: Int) -> List<Int> {
  head = opening.map(eighths => max(eighths * duration / 8000, 1))
  tail = closing.map(eighths => max(eighths * duration / 8000, 1))
  head + [duration - head.sum() - tail.sum()] + tail
}

// The spans are around a column's time long, and at both ends of the strip. In most of these
// durations, a column isn't a whole number of microseconds.
test "a span shorter than a column's time never fills a column, and is in one stack" (
  opening: Burst,
  closing: Burst,
) {
  for duration in [1000, 1001, 1500, 1999, 2000, 2001, 8000, 10_007, 999_999] {
    var text = "", now = 0, brief = List<(Int, Int, SmallState)>()
    for at, length in span_lengths(opening, closing, duration) {
      state = SmallState.all[at % 3]
      text.add("{now} soc {state.name}\n")
      if length * 1000 < duration { brief.push((now, now + length, state)) }
      now += length
    }

    bands = drawn(text + "{duration} end")[0].rects()
    for (from, to, state) in brief {
      [band] = bands.filter(rect => {
        rect.fill == state.shade and times_of(rect).0 < to and from < times_of(rect).1
      }) else panic("{from}..{to} isn't in exactly one band")

      expect 3 <= band.height <= 25
      expect times_of(band).0 <= from and to <= times_of(band).1
    }
  }
}

fn expect_warnings(sample: Sample) {
  for position, group in drawing_of(sample).rows {
    expected = picture_model.warnings(sample, sample.shown()[position])
    expect group.shapes.count(shape => is_warning(shape)) == expected.size
    expect group.shapes.last_items(expected.size) == expected
  }
}

test "every violation is marked on top of the shades, however brief, and nothing else is" (
  draft: Draft,
  window: [Edge; 2],
  only: u8,
) {
  expect_warnings(each_view(draft, window, only))
}

test "one triangle points out each thin mark, whichever domains are shown" (
  draft: Draft,
  window: [Edge; 2],
) {
  all = each_window(sample_of(draft), window)
  for top in 0..all.domains.size {
    shapes = drawing_of(all.with_only(top)).rows.flat_map(row => copy row.shapes)
    thin = shapes.filter(shape => shape.fill == "#f48f8a" and shape.width < 6)
    triangles = shapes.filter(shape => shape.element == "polygon")
    expect triangles.map(shape => (shape.points[0].0, copy shape.text)).sorted()
      == thin.map(bar => (bar.x + bar.width / 2, copy bar.text)).sorted()
  }
}

test "a triangle above the first strip covers no label, right below one or at either end" {
  at = each(0, 50_000, 99_999)
  recorded = read_trace("0 soc off\n0 gpu off\n{at} gpu on\n{at + 1} gpu off\n100000 end")
  rows = island.named(recorded.chip, "gpu") else panic("it's a domain")
  shown = drawing.read(svg(recorded, recorded.whole(), rows))
  expect shown.rows[0].all("polygon").size == 1
  expect_everything_in_view(shown)
}

// The parent sleeps throughout, and the child wakes and sleeps in bursts at both ends of the
// window. Many columns are in violation for exactly half of their time, or very nearly.
test "a shared mark is striped just where its violations take half of a column's time" (
  opening: Burst,
  closing: Burst,
) {
  for duration in [600, 999, 1000, 1001, 1500, 2000, 8000, 10_007, 999_999] {
    var lines: List<model.Line> = [model.Line { time: 0, row: 0, state: 1 }], time = 7
    for at, length in span_lengths(opening, closing, duration) {
      lines.push(model.Line { time, row: 1, state: at % 2 })
      time += length
    }

    expect_warnings(Sample {
      domains: [
        model.Domain { name: "soc", parent: none, level: 0 },
        model.Domain { name: "cpu", parent: 0, level: 1 },
      ],
      states: [model.State { name: "on", depth: 0 }, model.State { name: "off", depth: 1 }],
      lines,
      start: 0,
      end: time + 7,
      from: 7,
      to: time,
      has_end_line: true,
    })
  }
}

// A row's strip and its warnings, without its label, its elbow and a hidden parent's triangles.
fn strip_of(row: Group) -> List<Shape> {
  row.shapes.filter(shape => {
    shape.element == "rect" or (shape.element == "polygon" and shape.y >= 0)
  })
}

test "an island's strips, shades, subtitle and axis are those of the whole chip's picture" (
  draft: Draft,
  window: [Edge; 2],
  only: u8,
) {
  sample = each_window(sample_of(draft), window)
  alone = sample.with_only(only)
  (all, part) = (drawing_of(sample), drawing_of(alone))
  expect part.rows.map(row => strip_of(row)) == alone.shown().map(row => strip_of(all.rows[row]))

  states = sample.states.size
  expect legend_of(part)[..states] == legend_of(all)[..states]
  expect part.page.all("text")[1].text == all.page.all("text")[1].text
  expect part.page.all("text")[2..] == all.page.all("text")[2..]
}

test "an island's picture is laid out as if the chip had no other domains" {
  states = "[states]\non 0\noff 1\n[domains]\n"
  inside = "0 radio on\n0 phy on\n4 radio off\n6 phy off\n9 end"
  recorded = read_trace(
    "0 bus on\n" + inside,
    states + "soc\n a_domain_with_a_long_name\n bus\n  radio\n   phy\n  uart\npmic",
  )
  shown = island.named(recorded.chip, "radio") else panic("it's a domain")
  expect svg(recorded, recorded.whole(), shown)
    == whole_svg(read_trace(inside, states + "radio\n phy"))
}

// This has one of everything, and was checked by eye in a browser. It pins what the other tests
// don't read: strokes, the patterns' tiles, the namespace, and which shapes the pointer can reach.
const golden: [u8] = embed "golden/small.svg"

test "a small picture is just as it was when it was looked at" {
  recorded = read_trace(
    "0 soc off\n200 cpu on\n500 soc on\n700 soc off\n701 cpu off\n1200 end",
    "[states]\non 0\noff 1\n[domains]\nsoc\n  cpu",
  )
  expect whole_svg(recorded) == golden.utf8()
}
