fn with_domains(domains: Str) -> Chip { parse("[states]\non 0\n[domains]\n{domains}") }

fn parents(chip: Chip) -> List<Int> { chip.domains.map(domain => domain.parent else -1) }

fn refusal(file: Str) -> Text {
  _ = parse(file) catch e { return "{e.line_number else 0}: {e.message}" }
  "accepted"
}

test "states are sorted by depth, and ties keep their order" {
  chip = parse("[domains]\nsoc\n[states]\noff 9\nrun 0\nidle 1\nboost 0\n")
  expect chip.states.map(state => "{state.name}={state.depth}").join(" ")
    == "run=0 boost=0 idle=1 off=9"
}

test "indentation gives each domain its parent" {
  chip = with_domains("soc\n  cpu\n      core0\n      core1\n  gpu\n   shader\nradio\n\tphy")
  expect parents(chip) == [-1, 0, 1, 1, 0, 4, -1, 6]
  expect chip.domains.map(domain => Int(domain.level)) == [0, 1, 2, 2, 1, 2, 0, 1]
  expect parents(with_domains("  soc\n    cpu\n  radio")) == [-1, 0, -1]
}

test "comments, blank lines, CR LF and a byte-order mark are ignored" {
  chip =
    parse("\u{feff}# rev B\r\n[states]\r\non 0 # awake\r\n\r\n[domains]\r\nsoc\r\n #\r\n cpu\r\n")
  expect chip == with_domains("soc\n cpu")
}

test "a parent is the nearest row above that's indented less" (steps: List<u8>) {
  var levels: List<Int> = [0]
  for step in steps { levels.push(Int(step) % (levels[levels.size - 1] + 2)) }
  var text = "", expected = List<Int>()
  for row, level in levels {
    text.add(" ".repeat(level) + "d{row}\n")
    expected.push(levels[..row].find_last_where(above => above < level) else -1)
  }

  expect parents(with_domains(text)) == expected
}

// Where a name appears on a screen.
fn column_after(indent: Str, tab_width: Int) -> Int {
  var column = 0
  for blank in indent.bytes {
    match blank {
      ' ' => column += 1
      '\t' => column += tab_width - column % tab_width
      '\r' => column = 0
      else => {}
    }
  }

  column
}

// Checks a chip with these indentations, and each that can be made by adding `more` rows to it.
fn expect_nested_as_it_looks(indents: [Text], more: Int) {
  row = indents.size - 1
  text = List.filled_by(indents.size, at => "{indents[at]}d{at}\n").join("")
  chip = with_domains(text) catch _ {
    // Keeping the row above's indentation, or adding spaces and tabs to it, is never a mistake.
    added = indents[row].strip_prefix(if row == 0 { "" } else { indents[row - 1][..] })
    expect not (added is some(blanks) and blanks.bytes.all(blank => blank is ' ' | '\t'))
    return
  }

  for tab_width in [1, 2, 4, 8] {
    columns = indents.map(indent => column_after(indent, tab_width))
    expect chip.domains[row].parent == columns.find_last_where(column => column < columns[row])
  }

  if more == 0 { return }
  for indent in short_indents() { expect_nested_as_it_looks(indents + [indent], more - 1) }
}

fn short_indents() -> List<Text> {
  blanks = [" ", "\t", "\r", "\u{c}"]
  var indents: List<Text> = [""]
  for first in blanks {
    indents.push(first)
    for second in blanks { indents.push(first + second) }
  }

  indents
}

test "a chip is nested the way it looks at any tab width, or else is refused" {
  for indent in short_indents() { expect_nested_as_it_looks([indent], more: 3) }
}

test "each mistake is refused with its line" {
  expect refusal("on 0") == "1: expected [states] or [domains]"
  expect refusal("[states]\non") == "2: expected a state's name and its depth"
  expect refusal("[states]\non -1") == "2: '-1' isn't a depth, which is a whole number from 0 up"
  expect refusal("[states]\non 0\non 1") == "3: 'on' is listed twice"
  expect refusal("[domains]\nsoc\n cpu\n  soc") == "4: 'soc' is listed twice"
  expect refusal("[domains]\nbig core") == "2: expected one domain's name"
  expect refusal("[domains]\na{each("\u{1b}", "\u{ffff}", "\u{202e}")}")
    == "2: this name has a character that can't be printed"
  expect refusal("[domains]\nsoc\n    cpu\n{each("  ", "\t", "\t\t\t\t\t")}gpu")
    == "4: 'gpu' doesn't line up with any domain that it could be beside"
  expect refusal("") == "0: it lists no states"
  expect refusal("[states]\non 0") == "0: it lists no domains"
}

type Shallow = Int where 0 <= it <= 3

// That includes chips with no sleep state, and with no nesting.
test "a chip is accepted exactly when one of its states is active" (
  first: Shallow,
  others: List<Shallow>,
) {
  depths = [first] + others
  states = List.filled_by(depths.size, at => "s{at} {depths[at]}\n").join("")
  expect refusal("[states]\n{states}[domains]\nsoc\n{each("", "pmic", "  cpu")}")
    == if depths.has(0) {
      "accepted"
    } else {
      "0: it lists no state at depth 0, which means active"
    }
}

test "a character that takes up no room doesn't indent a domain" {
  expect refusal("[states]\non 0\n[domains]\nsoc\n{each("\r", "\u{c}")}radio")
    == "5: 'radio' is indented with something other than spaces and tabs"
}

test "a name can't pass for a section, nor a state for one of the report's columns" {
  name = each("[", "[state]", "[States]", "[0]core")
  message = "'{name}' isn't [states] or [domains], and a name can't begin with ["
  expect refusal("[states]\non 0\n {name} 1") == "3: {message}"
  expect refusal("[domains]\nsoc\n{each("", "  ")}{name}") == "3: {message}"

  column = each("(unknown)", "(total)")
  expect refusal("[states]\n{column} 0")
    == "2: '{column}' is a column of the report, so it can't be a state"
}

test "names that only resemble those are fine" {
  name = each("core[0]", "]", "total", "(Total)", "(unknown)2")
  expect refusal("[states]\n{name} 0\n[domains]\n{name}\n (total)\n (unknown)") == "accepted"
}
