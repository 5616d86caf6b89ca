// The chip file, which gives each state's sleep depth and the tree of power domains:
//
//     [states]
//     on   0
//     off  1
//
//     [domains]
//     soc
//       cpu
import unicode
import ./lines { Mistake, mistake }

// Zero means active.
pub type Depth = Int where it >= 0

pub data State { name: Text, depth: Depth }

// `parent` is a position in the chip's domains, and `level` counts the domain's ancestors.
pub data Domain { name: Text, parent: Size?, level: Size }

// The states are listed from the shallowest to the deepest. The domains are the rows of the report
// and the picture, from the top down.
pub type Chip { pub readonly states: List<State>, pub readonly domains: List<Domain> }
  claim every row in 0..@domains.size { is_in_tree_order(@domains, row) }
  // A name in a trace can only mean one domain, or one state.
  claim every later in 0..@domains.size {
    every earlier in 0..later { @domains[earlier].name != @domains[later].name }
  }
  claim every later in 0..@states.size {
    every earlier in 0..later { @states[earlier].name != @states[later].name }
  }
  // No name can pass for a section's heading, or for one of the report's own columns.
  claim every domain in @domains { not domain.name.starts_with("[") }
  claim every state in @states {
    not state.name.starts_with("[") and state.name != "(unknown)" and state.name != "(total)"
  }

// A domain is below its parent, and only the parent's other descendants come between the two.
pub spec fn is_in_tree_order(domains: [Domain], row: Int) -> Bool {
  if row < 0 or row >= domains.size { return false }
  parent = domains[row].parent else return domains[row].level == 0
  parent < row
    and domains[row].level == domains[parent].level + 1
    and every between in parent + 1..row { domains[between].level > domains[parent].level }
}

// Adds a domain as the last row. `level` can be at most one more than that of the row above.
fn Chip.add_domain(edit self, name: Str, level: Size) {
  require level == 0 or (@domains.last() is some(above) and level <= above.level + 1)
  proved require every domain in @domains { domain.name != name }
  proved require not name.starts_with("[")

  var parent: Size? = if @domains.is_empty() { none } else { @domains.size - 1 }
  while parent is some(row) and @domains[row].level >= level {
    invariant match parent {
      some(at) => at < @domains.size
        and @domains[at].level >= level - 1
        and every below in at + 1..@domains.size { @domains[below].level > @domains[at].level }
      none => level == 0
    }

    parent = @domains[row].parent
  }

  @domains.push(Domain { name, parent, level })
}

type Section = states | domains

// `indents` has the indentation of the latest domain and of its ancestors, outermost first.
type Parser {
  chip: Chip,
  section: Section? = none,
  state_names: Set<Text> = Set(),
  domain_names: Set<Text> = Set(),
  indents: List<Text> = [],
}
  claim every state in @chip.states { @state_names.has(state.name) }
  claim every domain in @chip.domains { @domain_names.has(domain.name) }

// Names go to a terminal and into XML, neither of which can show every character.
fn claim_name(edit taken: Set<Text>, name: Str, line_number: Int) {
  if not name.chars.all(c => unicode.is_printable(c)) {
    fail mistake(line_number, "this name has a character that can't be printed")
  }

  if name.starts_with("[") {
    fail mistake(line_number, "'{name}' isn't [states] or [domains], and a name can't begin with [")
  }

  if taken.has(name) { fail mistake(line_number, "'{name}' is listed twice") }
  taken.add(name)
}

fn Parser.add_state(edit self, line: Str, line_number: Int) {
  [name, digits] =
    line.words().list() else fail mistake(line_number, "expected a state's name and its depth")
  depth = lines.whole_number(digits)
    else fail mistake(line_number, "'{digits}' isn't a depth, which is a whole number from 0 up")
  if name is "(unknown)" | "(total)" {
    fail mistake(line_number, "'{name}' is a column of the report, so it can't be a state")
  }

  claim_name(edit @state_names, name, line_number)
  @chip.states.push(State { name, depth })
}

// Returns how deeply an indentation nests a domain, or none if it lines up with no open level.
fn level_of(indent: Str, open: [Text]) -> Size? {
  innermost = open.last() else return 0
  if indent.size > innermost.size and indent.starts_with(innermost) { return open.size }
  open.find_where(outer => outer == indent)
}

fn Parser.add_domain(edit self, line: Str, line_number: Int) {
  [name] = line.words().list() else fail mistake(line_number, "expected one domain's name")
  indent = line.trim_suffix(name)
  if not indent.bytes.all(blank => blank is ' ' | '\t') {
    fail mistake(line_number, "'{name}' is indented with something other than spaces and tabs")
  }

  level = level_of(indent, @indents) else fail mistake(
    line_number,
    "'{name}' doesn't line up with any domain that it could be beside",
  )
  claim_name(edit @domain_names, name, line_number)
  @indents.truncate(level)
  @indents.push(indent)
  @chip.add_domain(name, level)
}

fn Parser.add_line(edit self, line: Str, line_number: Int) {
  match line.trim() {
    "" => {}
    "[states]" => @section = :states
    "[domains]" => @section = :domains
    else => {
      section = @section else fail mistake(line_number, "expected [states] or [domains]")
      match section {
        :states => @add_state(line, line_number)
        :domains => @add_domain(line, line_number)
      }
    }
  }
}

pub fn parse(file: [u8]) -> Chip {
  claim if succeeds { result.states.size > 0 and result.domains.size > 0 }

  // With no active state, no trace could have a violation.
  claim if succeeds {
    any state in result.states { state.depth == 0 }
  }

  claim if succeeds {
    every at in 1..result.states.size { result.states[at - 1].depth <= result.states[at].depth }
  }

  var parser = Parser { chip: Chip { states: [], domains: [] } }
  without_mark = file.strip_prefix("\u{feff}") else file
  for index, line in without_mark.split('\n').list() {
    parser.add_line(lines.content(line, index + 1), index + 1)
  }

  var chip = take parser.chip
  if chip.states.is_empty() {
    fail Mistake { line_number: none, message: "it lists no states" }
  }

  if chip.domains.is_empty() {
    fail Mistake { line_number: none, message: "it lists no domains" }
  }

  chip.states.sort_by_int(state => state.depth)
  if chip.states[0].depth > 0 {
    fail Mistake { line_number: none, message: "it lists no state at depth 0, which means active" }
  }

  chip
}
