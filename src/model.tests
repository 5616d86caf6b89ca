// Generated chips and traces, and what the spec says about them. Nothing here calls the program.

// The names are out of alphabetical order, and differ in width. Some need escaping in an SVG.
const domain_names: List<Text> = [
  "soc", "end", "a&b", "核心", "Soc", "x", "<io>", "always_on_sensor_island",
]

const state_names: List<Text> = [
  "run", "off", "end", "retention_with_clocks_gated", "\"nap\"", "休眠", "soc", "Run",
]

// Zero is here several times, so that violations are common.
const depths = [0, 1, 0, 2, 0, 10, 9, Int.max_value()]

type Choice = Int where 0 <= it < 8
type Choices = List<Choice> where it.size < 8
data Step { delay: Choice, domain: Choice, state: Choice }

// The choices that make up a sample. Every value of this type gives valid input.
pub data Draft {
  outdents: Choices,
  depths: Choices,
  last_depth: Choice,
  start: u32,
  opening_states: [Choice?; 8],
  steps: List<Step>,
  last_step: Step,
  has_end_line: Bool,
}

pub data Domain { name: Text, parent: Size?, level: Int }
pub data State { name: Text, depth: Int }
pub data Line { time: Int, row: Size, state: Size }

// `states` is in the file's order. The trace runs from its first line's time until `end`, and the
// window from `from` up to `to`. `only` is the row that --only names.
pub data Sample {
  domains: List<Domain>,
  states: List<State>,
  lines: List<Line>,
  start: Int,
  end: Int,
  from: Int,
  to: Int,
  only: Size? = none,
  has_end_line: Bool,
}

// Each domain is a child of the one above, or else is some levels further out.
fn forest(outdents: [Choice]) -> List<Domain> {
  var domains: List<Domain> = [Domain { name: domain_names[0], parent: none, level: 0 }]
  for above, outdent in outdents {
    level = domains[above].level + 1 - outdent % (domains[above].level + 2)
    parent = domains.find_last_where(domain => domain.level < level)
    domains.push(Domain { name: domain_names[above + 1], parent, level })
  }

  domains
}

// `delays` has the microseconds that may pass between two lines.
pub fn Draft.sample(self, delays: [Int]) -> Sample {
  domains = forest(@outdents)
  var states = List<State>()
  for at, choice in @depths + [@last_depth] {
    states.push(State { name: state_names[at], depth: depths[choice] })
  }

  // A chip needs an active state.
  shallowest = states.find_min_by(state => state.depth) else panic("there's a state")
  states[shallowest].depth = 0

  start = Int(@start)
  var lines = List<Line>(), time = start
  for row, choice in @opening_states[..domains.size] {
    if choice is some(state) { lines.push(Line { time, row, state: state % states.size }) }
  }

  for step in @steps + [@last_step] {
    if not lines.is_empty() { time += delays[step.delay % delays.size] }
    lines.push(Line { time, row: step.domain % domains.size, state: step.state % states.size })
  }

  has_end_line = @has_end_line or time == start
  end = if has_end_line {
    max(time + delays[@last_step.state % delays.size], start + 1)
  } else {
    time
  }

  Sample { domains, states, lines, start, end, from: start, to: end, has_end_line }
}

// A window's edge, which is some way past the start, a line or the end. It's often exactly on one.
pub data Edge { after: u8, by: u32? }

fn Sample.time_of(self, edge: Edge) -> Int {
  times = @edges(@start, @end)
  time = times[Int(edge.after) % times.size] + Int(edge.by else 0)
  @start + (time - @start) % (@end - @start + 1)
}

// The same sample, with a window between two edges, or one microsecond long if they're the same.
pub fn Sample.zoomed(self, edges: [Edge; 2]) -> Sample {
  (one, other) = (@time_of(edges[0]), @time_of(edges[1]))
  from = min(min(one, other), @end - 1)
  Sample { ..self, from, to: max(max(one, other), from + 1) }
}

pub fn Sample.is_whole(self) -> Bool { @from == @start and @to == @end }

// The same sample, with just one domain's island shown.
pub fn Sample.with_only(self, position: Size) -> Sample {
  Sample { ..self, only: position % @domains.size }
}

pub fn Sample.is_shown(self, row: Int) -> Bool {
  top = @only else return true
  row == top or (@domains[row].parent is some(parent) and @is_shown(parent))
}

// The rows that are shown, from the top down.
pub fn Sample.shown(self) -> List<Size> {
  List.filled_by(@domains.size, row => Size(row)).filter(row => @is_shown(row))
}

// How many of a row's ancestors are shown.
pub fn Sample.indent(self, row: Int) -> Int {
  if @domains[row].parent is some(parent) and @is_shown(parent) { @indent(parent) + 1 } else { 0 }
}

pub fn Sample.chip_file(self) -> Text {
  "[states]\n"
    + @states.map(state => "{state.name} {state.depth}\n").join("")
    + "[domains]\n"
    + @domains.map(domain => " ".repeat(domain.level) + "{domain.name}\n").join("")
}

pub fn Sample.trace_file(self) -> Text {
  changes = @lines.map(line => "{line.time} {@domains[line.row].name} {@states[line.state].name}\n")
  changes.join("") + if @has_end_line { "{@end} end\n" } else { "" }
}

// The states' positions, in the order that they're shown.
pub fn Sample.shallowest_first(self) -> List<Size> {
  List.filled_by(@states.size, state => Size(state)).sorted_by(state => @states[state].depth)
}

pub fn Sample.state_at(self, row: Int, moment: Int) -> Size? {
  @lines.last_where(line => line.row == row and line.time <= moment)?.state
}

pub fn Sample.has_unknown(self) -> Bool { @shown().any(row => @state_at(row, @from) is none) }

pub fn Sample.is_violated_at(self, child: Int, moment: Int) -> Bool {
  parent = @domains[child].parent else return false
  below = @state_at(child, moment) else return false
  above = @state_at(parent, moment) else return false
  @states[below].depth == 0 and @states[above].depth > 0
}

pub fn Sample.is_unchecked_at(self, child: Int, moment: Int) -> Bool {
  parent = @domains[child].parent else return false
  (above, below) = (@state_at(parent, moment), @state_at(child, moment))
  is_parent_active = above is some(state) and @states[state].depth == 0
  is_child_asleep = below is some(state) and @states[state].depth > 0
  (above is none or below is none) and not is_parent_active and not is_child_asleep
}

// The times from `from` up to `to` at which anything can change, and then `to`.
pub fn Sample.edges(self, from: Int, to: Int) -> List<Int> {
  var edges: List<Int> = [from]
  for line in @lines {
    if from < line.time < to { edges.push_unique(line.time) }
  }

  edges + [to]
}

// Each unbroken violation by `child`, as its start and its end.
pub fn Sample.violations(self, child: Int) -> List<(Int, Int)> {
  var runs = List<(Int, Int)>()
  edges = @edges(@start, @end)
  for at in 1..edges.size {
    if not @is_violated_at(child, edges[at - 1]) { continue }
    if runs.last()?.1 == edges[at - 1] {
      runs[runs.size - 1].1 = edges[at]
    } else {
      runs.push((edges[at - 1], edges[at]))
    }
  }

  runs
}

// The parts of those that are in the window.
pub fn Sample.violations_inside(self, child: Int) -> List<(Int, Int)> {
  @violations(child).map(run => (max(run.0, @from), min(run.1, @to))).filter(run => run.0 < run.1)
}

pub fn Sample.has_violation(self) -> Bool {
  for row in @shown() {
    if not @violations_inside(row).is_empty() { return true }
  }

  false
}

pub fn Sample.time_in(self, row: Int, state: Size?, from: Int, to: Int) -> Int {
  var total = 0
  edges = @edges(from, to)
  for at in 1..edges.size {
    if @state_at(row, edges[at - 1]) == state { total += edges[at] - edges[at - 1] }
  }

  total
}
