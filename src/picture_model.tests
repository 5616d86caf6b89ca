// A slow model of what a strip shows: its bands and its warnings. It's written from the rules in
// README.md and NOTES.md, and nothing here calls the program.
import ./drawing { Shape }
import ./model { Sample }

// The column in which a time falls.
pub fn place(sample: Sample, time: Int) -> Int {
  (time - sample.from) * 1000 / (sample.to - sample.from)
}

// The pixels that each state is sure of, in a stack of this many.
pub table sure_pixels(count: Int) -> Int {
  1..=4  => 3
  5..=6  => 2
  7..=28 => 1
  else   => 0
}

// What a row's stack should show for some stretch of time, from the top down.
pub data Band { tip: Text, fill: Text, time: Int }

// A state that comes once gives its own times, and one that comes again gives the whole stack's.
fn band_for(sample: Sample, row: Int, state: Size?, fill: Str, from: Int, to: Int) -> Band {
  time = sample.time_in(row, state, from, to)
  first = sample.edges(from, to).first_where(edge => sample.state_at(row, edge) == state) else from
  is_unbroken = sample.time_in(row, state, first, first + time) == time
  times = if is_unbroken { "{first}..{first + time}" } else { "{from}..{to}" }
  name = if state is some(known) { sample.states[known].name[..] } else { "(unknown)" }
  Band { tip: "{name} for {time} µs in {times} µs", fill, time }
}

// `keys` has the legend's labels and fills.
pub fn bands(sample: Sample, keys: [(Text, Text)], row: Int, from: Int, to: Int) -> List<Band> {
  var stack: List<Band> = [band_for(sample, row, none, "url(#unknown)", from, to)]
  for at, state in sample.shallowest_first() {
    stack.push(band_for(sample, row, state, keys[at].1, from, to))
  }

  stack.filter(band => band.time > 0)
}

// `is_striped` has an item for each of its columns.
data Mark { left: Int, width: Int, tip: Text, is_striped: List<Bool> }

// Whether some violations take at least half of a column's time. In thousandths of a microsecond,
// a column lasts the window's duration.
fn take_half(sample: Sample, found: [(Int, Int)], column: Int) -> Bool {
  duration = sample.to - sample.from
  start = sample.from * 1000 + column * duration
  taken =
    found.sum(((from, to)) => max(min(to * 1000, start + duration) - max(from * 1000, start), 0))
  2 * taken >= duration
}

// Colors each violation's columns, at least two of them, and makes a mark of each colored run.
fn marks(sample: Sample, child: Int) -> List<Mark> {
  parent = sample.domains[child].parent else return []
  found = sample.violations_inside(child)
  var is_colored = List.filled(1002, false)
  for (from, to) in found {
    is_colored[place(sample, from)..max(place(sample, to), place(sample, from) + 2)].fill(true)
  }

  var made = List<Mark>(), left = 0
  for run in is_colored.chunks_by(colored => colored) {
    if run[0] {
      inside = found.filter(((from, _)) => left <= place(sample, from) < left + run.size)
      total = inside.sum(((from, to)) => to - from)
      count = if inside.size == 1 {
        "1 violation"
      } else {
        "{inside.size} violations for {total} µs"
      }

      names = "{sample.domains[parent].name} asleep, {sample.domains[child].name} active"
      tip = "{count} in {inside[0].0}..{inside[inside.size - 1].1} µs: {names}"
      is_striped =
        List.filled_by(run.size, at => inside.size == 1 or take_half(sample, inside, left + at))
      made.push(Mark { left, width: run.size, tip, is_striped })
    }

    left += run.size
  }

  made
}

fn Mark.rect(self, y: Int, height: Int, fill: Str, text: Str) -> Shape {
  Shape { element: "rect", x: @left, y, width: @width, height, fill, text }
}

fn Mark.stripes(self) -> List<Shape> {
  var rects = List<Shape>(), x = @left
  for run in @is_striped.chunks_by(striped => striped) {
    if run[0] {
      rects.push(Shape { ..@rect(0, 28, "url(#stripes)", ""), x, width: run.size })
    }

    x += run.size
  }

  rects
}

fn Mark.triangle(self, tip_y: Int, base_y: Int) -> Shape {
  x = @left + @width / 2
  points: List<(Int, Int)> = [(x, tip_y), (x + 6, base_y), (x - 6, base_y)]
  Shape {
    element: "polygon",
    x: x - 6,
    y: min(tip_y, base_y),
    width: 12,
    height: 10,
    fill: "#f03214",
    points,
    text: @tip,
  }
}

// The shapes that a row ends with, in the order that they're painted.
pub fn warnings(sample: Sample, row: Int) -> List<Shape> {
  var expected = marks(sample, row).map(mark => mark.rect(-6, 6, "#f48f8a", mark.tip))
  if sample.domains[row].parent is some(parent) and not sample.is_shown(parent) {
    thin = marks(sample, row).filter(mark => mark.width < 6)
    expected.append(thin.map(mark => mark.triangle(0, -10)))
  }

  for child, domain in sample.domains {
    if domain.parent != row { continue }
    for mark in marks(sample, child) {
      expected.append(mark.stripes())
      expected.push(mark.rect(28, 6, "#f03214", mark.tip))
      if mark.width < 6 { expected.push(mark.triangle(28, 38)) }
    }
  }

  expected
}
