// These tests run the real main on a simulated machine.
import server/scenarios {
  CommandResult, main_host, read_file, run_command, start_command, write_file,
}
import ./model { Draft, Edge, Sample }
import ./report_model
import ./samples { small_chip }

const small_trace = """
  100 soc on
  100 cpu on
  100 core boost
  100 gpu off
  400 cpu nap
  450 core off
  700 soc off
  1100 end
  """

fn with_tool(scene: fn()) {
  scenarios.run(
    main,
    autostart: false,
    files: [("chip", small_chip), ("trace", small_trace)],
    scene,
  )
}

fn residency(files: Str = "chip trace") -> CommandResult { run_command("{files} --out out.svg") }

fn refused(exit_code: Int, message: Str) -> CommandResult {
  CommandResult { exit_code, stderr: "residency: {message}\n" }
}

test "it prints each domain's residency in every state, and the violations" with scenarios {
  stdout = """
    Residency in microseconds, from 100 to 1100

    domain     on  boost  nap   off  (total)
    soc       600      0    0   400     1000
      cpu     300      0  700     0     1000
        core    0    350    0   650     1000
      gpu       0      0    0  1000     1000

    Violations, where a parent slept while its child was active

    parent  child  count  total     first   longest
    cpu     core       1     50  400..450  400..450

    """
  with_tool(() => { expect residency() == CommandResult { stdout } })
}

fn expect_report(domains: Str, trace_file: Str, stdout: Str) {
  with_tool(() => {
    write_file("chip", "[states]\nrun 0\nret 1\noff 2\n[domains]\n{domains}\n")
    write_file("trace", trace_file)
    expect residency() == CommandResult { stdout }
  })
}

test "an unknown domain between a sleeping and an active one is no all-clear" with scenarios {
  stdout = """
    Residency in microseconds, from 0 to 100

    domain    run  ret  off  (unknown)  (total)
    soc         0    0  100          0      100
      cpu       0    0    0        100      100
        core  100    0    0          0      100

    No violations in the time that could be checked

    Unchecked, where an unknown state could hide a violation

    parent  child  total
    soc     cpu      100
    cpu     core     100

    """
  expect_report("soc\n  cpu\n    core", "0 soc off\n0 core run\n100 end\n", stdout)
}

test "under an unknown parent, a child is unchecked unless it's asleep" with scenarios {
  stdout = """
    Residency in microseconds, from 1000 to 1100

    domain   run  ret  off  (unknown)  (total)
    soc        0    0    0        100      100
      cpu     30   60    0         10      100
      radio    5    0   95          0      100

    No violations in the time that could be checked

    Unchecked, where an unknown state could hide a violation

    parent  child  total
    soc     cpu       40
    soc     radio      5

    """
  expect_report(
    "soc\n  cpu\n  radio",
    "1000 radio off\n1010 cpu run\n1040 cpu ret\n1070 radio run\n1075 radio off\n1100 end\n",
    stdout,
  )
}

test "unknown time that can't hide a violation is still an all-clear" with scenarios {
  stdout = """
    Residency in microseconds, from 0 to 50

    domain     run  ret  off  (unknown)  (total)
    soc         30    0    0         20       50
      core[0]    0    0   50          0       50
      core[1]   20   30    0          0       50

    No violations

    """
  expect_report(
    "soc\n  core[0]\n  core[1]",
    "0 core[0] off\n0 core[1] ret\n20 soc run\n30 core[1] run\n50 end\n",
    stdout,
  )
}

test "a capture that stops as the parent falls asleep is no all-clear" with scenarios {
  stdout = """
    Residency in microseconds, from 0 to 100

    domain  run  ret  off  (total)
    soc     100    0    0      100
      cpu   100    0    0      100

    No violations in the time that could be checked

    The trace ends with soc asleep and cpu active

    """
  closing = each("", "100 end\n")
  expect_report("soc\n  cpu", "0 soc run\n0 cpu run\n100 soc off\n{closing}", stdout)
}

test "violations come first, then unchecked time, then how the trace ends" with scenarios {
  stdout = """
    Residency in microseconds, from 0 to 90

    domain    run  ret  off  (unknown)  (total)
    soc        40   20   30          0       90
      cpu      90    0    0          0       90
        core   90    0    0          0       90
      radio    20    0   70          0       90
      uart      0    0   75         15       90

    Violations, where a parent slept while its child was active

    parent  child  count  total   first  longest
    soc     cpu        2     50   0..20   60..90
    soc     radio      1     20  70..90   70..90

    Unchecked, where an unknown state could hide a violation

    parent  child  total
    soc     uart      15

    The trace ends with cpu asleep and core active
    The trace ends with soc asleep and radio active
    The trace ends with soc asleep and uart active

    """
  expect_report(
    "soc\n  cpu\n    core\n  radio\n  uart",
    "0 soc ret\n0 cpu run\n0 core run\n0 radio off\n15 uart off\n20 soc run\n60 soc off\n"
      + "70 radio run\n90 cpu off\n90 uart run\n90 end\n",
    stdout,
  )
}

test "a violation that the last line puts right isn't how the trace ends" with scenarios {
  stdout = """
    Residency in microseconds, from 0 to 40

    domain  run  ret  off  (total)
    soc       0    0   40       40
      cpu    40    0    0       40

    Violations, where a parent slept while its child was active

    parent  child  count  total  first  longest
    soc     cpu        1     40  0..40    0..40

    """
  expect_report("soc\n  cpu", "0 soc off\n0 cpu run\n40 cpu off\n", stdout)
}

test "violations that share a mark in the picture are each counted in the report" with scenarios {
  stdout = """
    Residency in microseconds, from 0 to 100000

    domain    run  ret     off  (total)
    soc         0    0  100000   100000
      cpu   30010    0   69990   100000

    Violations, where a parent slept while its child was active

    parent  child  count  total         first       longest
    soc     cpu       11  30010  10000..10001  11000..41000

    """
  var text = "0 soc off\n0 cpu off\n"
  for at in 100..110 { text.add("{at}00 cpu run\n{at}01 cpu off\n") }
  expect_report("soc\n  cpu", text + "11000 cpu run\n41000 cpu off\n100000 end\n", stdout)
}

test "states that share a stack in the picture have their exact times in the report"
    with scenarios {
  stdout = """
    Residency in microseconds, from 0 to 10000000

    domain  C0  C1  C2  C3  C4  C5  C6  C7       C8   (total)
    cpu      1   1   1   1   1   1   1   1  9999992  10000000

    No violations

    """
  with_tool(() => {
    states = List.filled_by(9, depth => "C{depth} {depth}\n").join("")
    write_file("chip", "[states]\n{states}[domains]\ncpu\n")
    write_file("trace", List.filled_by(9, at => "{at} cpu C{at}\n").join("") + "10000000 end\n")
    expect residency() == CommandResult { stdout }
  })
}

test "bad input is named, and nothing is reported" with scenarios {
  with_tool(() => {
    write_file("typo", "0 soc on\n5 \u{1b}soc off\n")
    write_file("empty", "")
    expect residency("chip typo") == refused(1, "typo:2: the chip has no domain '\\x1bsoc'")
    expect residency("chip empty") == refused(1, "empty: it's empty")
    expect residency("trace chip") == refused(1, "trace:1: expected [states] or [domains]")
    expect residency(each("x trace", "chip x")) == refused(2, "x: no such file or folder")
    expect residency("chip").exit_code == 2
    expect read_file("out.svg") is none
  })
}

test "a state called (total), or a mistyped section, is refused with its line" with scenarios {
  with_tool(() => {
    (chip_file, line) = each(
      ("[states]\nrun 0\n(total) 1\n[domains]\nsoc\n", 3),
      ("[states]\nrun 0\n[domains]\nsoc\n[state]\n", 5),
    )
    write_file("c.chip", chip_file)
    write_file("t.trace", "0 soc run\n9 end\n")
    outcome = residency("c.chip t.trace")
    expect outcome.exit_code == 1 and outcome.stdout == "" and read_file("out.svg") is none
    expect outcome.stderr.starts_with("residency: c.chip:{line}: ")
  })
}

test "a chip whose depths are counted from 1 is refused" with scenarios {
  with_tool(() => {
    write_file("c.chip", "[states]\nrun 1\nret 2\noff 3\n[domains]\nsoc\n  cpu\n")
    write_file("t.trace", "0 soc off\n0 cpu run\n100 end\n")
    expect residency("c.chip t.trace")
      == refused(1, "c.chip: it lists no state at depth 0, which means active")
    expect read_file("out.svg") is none
  })
}

test "it saves the picture" with scenarios {
  with_tool(() => {
    expect residency().exit_code == 0
    recorded = samples.read_trace(small_trace)
    all = island.whole(recorded.chip)
    expect read_file("out.svg") == picture.svg(recorded, recorded.whole(), all)
    expect residency("chip trace --from 420 --to 800").exit_code == 0
    expect read_file("out.svg") == picture.svg(recorded, Interval { from: 420, to: 800 }, all)
  })
}

test "the picture never overwrites an input, and a failure to save it is reported" with scenarios {
  with_tool(() => {
    input = each("chip", "./trace")
    expect run_command("chip trace -o {input}")
      == refused(2, "{input}: the picture would overwrite an input")
    expect read_file("chip") == small_chip and read_file("trace") == small_trace
    expect run_command("chip trace -o x/out.svg") == refused(3, "x/out.svg: no such file or folder")
  })
}

test "a full disk is reported, and the old picture is kept" with scenarios {
  with_tool(() => {
    write_file("out.svg", "old")
    main_host().edit_disk(disk => { disk.free_bytes = 100 })
    expect residency() == refused(3, "out.svg: the disk is full")
    expect read_file("out.svg") == "old"
  })
}

test "whichever call to the disk fails, there's the right report or none" with scenarios {
  with_tool(() => {
    // The comments make the trace take several reads, and the part before them is valid by itself.
    write_file("trace", small_trace.replace("700 soc", "# padding\n".repeat(20_000) + "700 soc"))
    (whole, drawn) = (residency(), read_file("out.svg"))
    write_file("out.svg", "old")
    main_host().edit_disk(disk => { disk.failing_calls = [each(0..40)] })
    outcome = residency()
    saved = read_file("out.svg")
    match outcome.exit_code {
      0 => expect outcome == whole and saved == drawn
      2 => expect outcome.stdout == "" and saved == "old"
      // The picture may already be in place when its folder's sync fails.
      3 => expect outcome.stdout == "" and (saved == "old" or saved == drawn)
      else => panic("exit code {outcome.exit_code}")
    }
  })
}

test "a reader that goes away ends the tool with 141" with scenarios {
  with_tool(() => {
    process = start_command("chip trace --out out.svg")
    process.close_output()
    expect process.wait_for_exit(1m) == 141
    expect read_file("out.svg") is not none
  })
}

fn zoomed(options: Str) -> CommandResult { residency("chip trace {options}") }

// Keeps a line's indentation, and leaves one space between its columns.
fn without_padding(line: Str) -> Text {
  line.trim_suffix(line.trim_start()) + line.words().list().join(" ")
}

test "the report matches a slow model, on any chip" (draft: Draft) with scenarios {
  sample = draft.sample(delays: [0, 1, 2, 3])
  with_tool(() => {
    write_file("chip", sample.chip_file())
    write_file("trace", sample.trace_file())
    outcome = residency()
    expect outcome.exit_code == 0
    expect outcome.stdout.lines().map(line => without_padding(line)) == report_model.lines(sample)
  })
}

test "a window's report matches the slow model too" (draft: Draft, edges: [Edge; 2])
    with scenarios {
  sample = draft.sample(delays: [0, 1, 2, 3]).zoomed(edges)
  with_tool(() => {
    write_file("chip", sample.chip_file())
    write_file("trace", sample.trace_file())
    outcome = residency("chip trace --from {sample.from} --to +{sample.to - sample.start}us")
    expect outcome.exit_code == 0
    expect outcome.stdout.lines().map(line => without_padding(line)) == report_model.lines(sample)
  })
}

test "each island's report matches the slow model, in the whole trace and in a window" (
  draft: Draft,
  edges: [Edge; 2],
) with scenarios {
  all = draft.sample(delays: [0, 1, 2, 3])
  with_tool(() => {
    write_file("chip", all.chip_file())
    write_file("trace", all.trace_file())
    for top, domain in all.domains {
      for sample in [all.with_only(top), all.with_only(top).zoomed(edges)] {
        outcome = zoomed("--only {domain.name} --from {sample.from} --to {sample.to}")
        expect outcome.exit_code == 0
        expect outcome.stdout.lines().map(line => without_padding(line))
          == report_model.lines(sample)
      }
    }
  })
}

test "a mistake on any line is refused, whatever the window, and the old picture is kept" (
  draft: Draft,
  edges: [Edge; 2],
  is_chip: Bool,
  position: u8,
) with scenarios {
  sample = draft.sample(delays: [0, 1, 2, 3]).zoomed(edges)
  file = if is_chip { "chip" } else { "trace" }
  var text =
    (if is_chip { sample.chip_file() } else { sample.trace_file() }).lines().map(line => copy line)
  index = Int(position) % (text.size + 1)
  text.insert(index, "four words in line")
  with_tool(() => {
    write_file("chip", sample.chip_file())
    write_file("trace", sample.trace_file())
    write_file(file, text.join("\n"))
    write_file("out.svg", "old")
    for window in ["", " --from {sample.from} --to {sample.to}", " --from +2us --to +1us"] {
      outcome = residency("chip trace{window}")
      expect outcome.exit_code == 1 and outcome.stdout == "" and read_file("out.svg") == "old"
      expect outcome.stderr.starts_with("residency: {file}:{index + 1}: ")
    }
  })
}

test "a trace may have comments, tabs, CR LF and a byte-order mark" with scenarios {
  with_tool(() => {
    plain = residency()
    write_file(
      "trace",
      "\u{feff}" + small_trace.replace(" ", " \t").replace("\n", "#note\r\n\r\n "),
    )
    expect residency() == plain
  })
}

test "a comment that ends in a lone CR doesn't hide the next line" with scenarios {
  with_tool(() => {
    write_file("trace", "0 soc on\n0 cpu on # boot\r5 soc off\n10 end\n")
    expect residency() == refused(
      1,
      "trace:2: this line has a carriage return inside it; end lines with LF or CR LF",
    )
  })
}

table Ending | text: Str {
  lf         | "\n"
  cr_lf      | "\r\n"
  cr_cr_lf   | "\r\r\n"
  cr         | "\r"
}

// What follows the words on a line.
data Tail { comment_size: u8?, ending: Ending }

fn with_tails(file: Str, tails: [Tail]) -> Text {
  var text = ""
  for at, line in file.lines() {
    tail = tails[at % tails.size]
    comment = if tail.comment_size is some(size) { " #" + "# ".repeat(Int(size)) } else { "" }
    text.add(line + comment + tail.ending.text)
  }

  text
}

test "comments and line endings never change the report or the picture" (
  draft: Draft,
  is_chip: Bool,
  tails: [Tail; 3],
) with scenarios {
  sample = draft.sample(delays: [0, 1, 2, 3])
  (file, text) = if is_chip { ("chip", sample.chip_file()) } else { ("trace", sample.trace_file()) }
  is_cr_between_lines = tails.first_items(text.lines().size - 1).any(tail => tail.ending == :cr)
  with_tool(() => {
    write_file("chip", sample.chip_file())
    write_file("trace", sample.trace_file())
    plain = (residency(), read_file("out.svg"))
    write_file(file, with_tails(text, tails))
    write_file("out.svg", "old")
    outcome = residency()
    if is_cr_between_lines {
      expect outcome.exit_code == 1 and outcome.stdout == "" and read_file("out.svg") == "old"
    } else {
      expect (outcome, read_file("out.svg")) == plain
    }
  })
}

test "damaged input is reported or refused, and never crashes" (
  is_chip: Bool,
  position: u16,
  new_byte: u8?,
) with scenarios {
  var input = copy (if is_chip { small_chip } else { small_trace }).bytes
  index = Int(position) % input.size
  if new_byte is some(byte) { input[index] = byte } else { input.truncate(index) }
  with_tool(() => {
    write_file(if is_chip { "chip" } else { "trace" }, input)
    outcome = residency()
    if read_file("out.svg") is none {
      expect outcome.exit_code == 1 and outcome.stdout == "" and outcome.stderr.lines().size == 1
    } else {
      expect outcome.exit_code == 0 and outcome.stderr == ""
    }
  })
}
