// These tests run the real main on a simulated machine.
import server/scenarios { CommandResult, read_file, run_command, start_command, write_file }
import ./samples { small_chip }

const small_trace = """
  100 soc on
  100 cpu on
  100 core boost
  100 gpu off
  400 cpu nap
  450 core off
  700 soc off
  1100 end
  """

fn with_tool(scene: fn()) {
  scenarios.run(
    main,
    autostart: false,
    files: [("chip", small_chip), ("trace", small_trace)],
    scene,
  )
}

fn residency(files: Str = "chip trace") -> CommandResult { run_command("{files} --out out.svg") }

fn refused(exit_code: Int, message: Str) -> CommandResult {
  CommandResult { exit_code, stderr: "residency: {message}\n" }
}

test "it prints each domain's residency in every state, and the violations" with scenarios {
  stdout = """
    Residency in microseconds, from 100 to 1100

    domain     on  boost  nap   off  (total)
    soc       600      0    0   400     1000
      cpu     300      0  700     0     1000
        core    0    350    0   650     1000
      gpu       0      0    0  1000     1000

    Violations, where a parent slept while its child was active

    parent  child  count  total     first   longest
    cpu     core       1     50  400..450  400..450

    """
  with_tool(() => { expect residency() == CommandResult { stdout } })
}

test "bad input is named, and nothing is reported" with scenarios {
  with_tool(() => {
    write_file("typo", "0 soc on\n5 \u{1b}soc off\n")
    write_file("empty", "")
    expect residency("chip typo") == refused(1, "typo:2: the chip has no domain '\\x1bsoc'")
    expect residency("chip empty") == refused(1, "empty: it's empty")
    expect residency("trace chip") == refused(1, "trace:1: expected [states] or [domains]")
    expect residency(each("x trace", "chip x")) == refused(2, "x: no such file or folder")
    expect residency("chip").exit_code == 2
    expect read_file("out.svg") is none
  })
}

test "it saves the picture" with scenarios {
  with_tool(() => {
    expect residency().exit_code == 0
    expect read_file("out.svg") == picture.svg(samples.read_trace(small_trace))
  })
}

test "the picture never overwrites an input, and a failure to save it is reported" with scenarios {
  with_tool(() => {
    input = each("chip", "./trace")
    expect run_command("chip trace -o {input}")
      == refused(2, "{input}: the picture would overwrite an input")
    expect read_file("chip") == small_chip and read_file("trace") == small_trace
    expect run_command("chip trace -o x/out.svg") == refused(3, "x/out.svg: no such file or folder")
  })
}

test "a reader that goes away ends the tool with 141" with scenarios {
  with_tool(() => {
    process = start_command("chip trace --out out.svg")
    process.close_output()
    expect process.wait_for_exit(1m) == 141
    expect read_file("out.svg") is not none
  })
}

// The model below is written from the spec. It looks at one microsecond at a time.
table ModelDomain | parent: Str {
  soc             | ""
  cpu             | "soc"
  core            | "cpu"
  gpu             | "soc"
}

table ModelState | depth: Int {
  on             | 0
  boost          | 0
  nap            | 1
  off            | 7
}

type Delay = Int where 0 <= it <= 3
data Change { delay: Delay, domain: ModelDomain, state: ModelState }

const model_start = 50

fn model_end(changes: [Change]) -> Int { model_start + changes.sum(change => change.delay) + 1 }

// The first line starts the trace, whatever the first change's delay is.
fn model_trace(changes: [Change]) -> Text {
  var text = "{model_start} soc on\n", time = model_start
  for change in changes {
    time += change.delay
    text.add("{time} {change.domain.name} {change.state.name}\n")
  }

  text + "{model_end(changes)} end\n"
}

fn state_at(changes: [Change], domain: ModelDomain, moment: Int) -> ModelState? {
  var state: ModelState? = if domain == :soc { :on } else { none }
  var time = model_start
  for change in changes {
    time += change.delay
    if time <= moment and change.domain == domain { state = change.state }
  }

  state
}

fn model_time_in(changes: [Change], domain: ModelDomain, state: ModelState?) -> Int {
  var count = 0
  for moment in model_start..model_end(changes) {
    if state_at(changes, domain, moment) == state { count += 1 }
  }

  count
}

// Returns each run of violating microseconds, as its start and its end.
fn model_violations(changes: [Change], child: ModelDomain) -> List<(Int, Int)> {
  parent = ModelDomain.from_name(child.parent) else return []
  var runs = List<(Int, Int)>()
  for moment in model_start..model_end(changes) {
    below = state_at(changes, child, moment) else continue
    above = state_at(changes, parent, moment) else continue
    if below.depth != 0 or above.depth == 0 { continue }
    if runs.last() is some((_, end)) and end == moment {
      runs[runs.size - 1].1 += 1
    } else {
      runs.push((moment, moment + 1))
    }
  }

  runs
}

fn model_violation_lines(changes: [Change]) -> List<Text> {
  var expected = List<Text>()
  for child in ModelDomain.all {
    runs = model_violations(changes, child)
    first = runs.first() else continue
    var longest = first, total = 0
    for (from, to) in runs {
      total += to - from
      if to - from > longest.1 - longest.0 { longest = (from, to) }
    }

    times = "{total} {first.0}..{first.1} {longest.0}..{longest.1}"
    expected.push("{child.parent} {child.name} {runs.size} {times}")
  }

  if expected.is_empty() { return ["", "No violations"] }
  headings: List<Text> = [
    "",
    "Violations, where a parent slept while its child was active",
    "",
    "parent child count total first longest",
  ]
  headings + expected
}

fn model_report(changes: [Change]) -> List<Text> {
  has_unknown = ModelDomain.all.any(domain => model_time_in(changes, domain, none) > 0)
  var expected: List<Text> = [
    "Residency in microseconds, from {model_start} to {model_end(changes)}",
    "",
    if has_unknown {
      "domain on boost nap off (unknown) (total)"
    } else {
      "domain on boost nap off (total)"
    },
  ]
  for domain in ModelDomain.all {
    var line = copy domain.name
    for state in ModelState.all { line.add(" {model_time_in(changes, domain, state)}") }
    if has_unknown { line.add(" {model_time_in(changes, domain, none)}") }
    expected.push("{line} {model_end(changes) - model_start}")
  }

  expected + model_violation_lines(changes)
}

test "the report matches a slow model" (changes: List<Change>) with scenarios {
  with_tool(() => {
    write_file("trace", model_trace(changes))
    outcome = residency()
    expect outcome.exit_code == 0
    expect outcome.stdout.lines().map(line => line.words().list().join(" "))
      == model_report(changes)
  })
}

test "damaged input is reported or refused, and never crashes" (
  is_chip: Bool,
  position: u16,
  new_byte: u8?,
) with scenarios {
  var input = copy (if is_chip { small_chip } else { small_trace }).bytes
  index = Int(position) % input.size
  if new_byte is some(byte) { input[index] = byte } else { input.truncate(index) }
  with_tool(() => {
    write_file(if is_chip { "chip" } else { "trace" }, input)
    outcome = residency()
    if read_file("out.svg") is none {
      expect outcome.exit_code == 1 and outcome.stdout == "" and outcome.stderr.lines().size == 1
    } else {
      expect outcome.exit_code == 0 and outcome.stderr == ""
    }
  })
}
