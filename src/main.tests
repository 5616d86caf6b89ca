// These tests run the real main on a simulated machine.
import server/scenarios {
  CommandResult, main_host, read_file, run_command, start_command, write_file,
}
import ./model { Draft, Edge }
import ./samples { small_chip, small_trace }

fn with_tool(scene: fn()) {
  scenarios.run(
    main,
    autostart: false,
    files: [("chip", small_chip), ("trace", small_trace)],
    scene,
  )
}

fn residency(files: Str = "chip trace") -> CommandResult { run_command("{files} --out out.svg") }

fn refused(exit_code: Int, message: Str) -> CommandResult {
  CommandResult { exit_code, stderr: "residency: {message}\n" }
}

test "bad input is named, and nothing is reported" with scenarios {
  with_tool(() => {
    write_file("typo", "0 soc on\n5 \u{1b}soc off\n")
    write_file("empty", "")
    expect residency("chip typo") == refused(1, "typo:2: the chip has no domain '\\x1bsoc'")
    expect residency("chip empty") == refused(1, "empty: it's empty")
    expect residency("trace chip") == refused(1, "trace:1: expected [states] or [domains]")
    expect residency(each("x trace", "chip x")) == refused(2, "x: no such file or folder")
    expect residency("chip").exit_code == 2
    expect read_file("out.svg") is none
  })
}

test "a state called (total), or a mistyped section, is refused with its line" with scenarios {
  with_tool(() => {
    (chip_file, line) = each(
      ("[states]\nrun 0\n(total) 1\n[domains]\nsoc\n", 3),
      ("[states]\nrun 0\n[domains]\nsoc\n[state]\n", 5),
    )
    write_file("c.chip", chip_file)
    write_file("t.trace", "0 soc run\n9 end\n")
    outcome = residency("c.chip t.trace")
    expect outcome.exit_code == 1 and outcome.stdout == "" and read_file("out.svg") is none
    expect outcome.stderr.starts_with("residency: c.chip:{line}: ")
  })
}

test "a chip whose depths are counted from 1 is refused" with scenarios {
  with_tool(() => {
    write_file("c.chip", "[states]\nrun 1\nret 2\noff 3\n[domains]\nsoc\n  cpu\n")
    write_file("t.trace", "0 soc off\n0 cpu run\n100 end\n")
    expect residency("c.chip t.trace")
      == refused(1, "c.chip: it lists no state at depth 0, which means active")
    expect read_file("out.svg") is none
  })
}

test "it saves the picture" with scenarios {
  with_tool(() => {
    expect residency().exit_code == 0
    recorded = samples.read_trace(small_trace)
    all = island.whole(recorded.chip)
    expect read_file("out.svg") == picture.svg(recorded, recorded.whole(), all)
    expect residency("chip trace --from 420 --to 800").exit_code == 0
    expect read_file("out.svg") == picture.svg(recorded, Interval { from: 420, to: 800 }, all)
  })
}

test "the picture never overwrites an input, and a failure to save it is reported" with scenarios {
  with_tool(() => {
    input = each("chip", "./trace")
    expect run_command("chip trace -o {input}")
      == refused(2, "{input}: the picture would overwrite an input")
    expect read_file("chip") == small_chip and read_file("trace") == small_trace
    expect run_command("chip trace -o x/out.svg") == refused(3, "x/out.svg: no such file or folder")
  })
}

test "a full disk is reported, and the old picture is kept" with scenarios {
  with_tool(() => {
    write_file("out.svg", "old")
    main_host().edit_disk(disk => { disk.free_bytes = 100 })
    expect residency() == refused(3, "out.svg: the disk is full")
    expect read_file("out.svg") == "old"
  })
}

test "whichever call to the disk fails, there's the right report or none" with scenarios {
  with_tool(() => {
    // The comments make the trace take several reads, and the part before them is valid by itself.
    write_file("trace", small_trace.replace("700 soc", "# padding\n".repeat(20_000) + "700 soc"))
    (whole, drawn) = (residency(), read_file("out.svg"))
    write_file("out.svg", "old")
    main_host().edit_disk(disk => { disk.failing_calls = [each(0..40)] })
    outcome = residency()
    saved = read_file("out.svg")
    match outcome.exit_code {
      0 => expect outcome == whole and saved == drawn
      2 => expect outcome.stdout == "" and saved == "old"
      // The picture may already be in place when its folder's sync fails.
      3 => expect outcome.stdout == "" and (saved == "old" or saved == drawn)
      else => panic("exit code {outcome.exit_code}")
    }
  })
}

test "a reader that goes away ends the tool with 141" with scenarios {
  with_tool(() => {
    process = start_command("chip trace --out out.svg")
    process.close_output()
    expect process.wait_for_exit(1m) == 141
    expect read_file("out.svg") is not none
  })
}

test "a mistake on any line is refused, whatever the window, and the old picture is kept" (
  draft: Draft,
  edges: [Edge; 2],
  is_chip: Bool,
  position: u8,
) with scenarios {
  sample = draft.sample(delays: [0, 1, 2, 3]).zoomed(edges)
  file = if is_chip { "chip" } else { "trace" }
  var text =
    (if is_chip { sample.chip_file() } else { sample.trace_file() }).lines().map(line => copy line)
  index = Int(position) % (text.size + 1)
  text.insert(index, "four words in line")
  with_tool(() => {
    write_file("chip", sample.chip_file())
    write_file("trace", sample.trace_file())
    write_file(file, text.join("\n"))
    write_file("out.svg", "old")
    for window in ["", " --from {sample.from} --to {sample.to}", " --from +2us --to +1us"] {
      outcome = residency("chip trace{window}")
      expect outcome.exit_code == 1 and outcome.stdout == "" and read_file("out.svg") == "old"
      expect outcome.stderr.starts_with("residency: {file}:{index + 1}: ")
    }
  })
}

test "a trace may have comments, tabs, CR LF and a byte-order mark" with scenarios {
  with_tool(() => {
    plain = residency()
    write_file(
      "trace",
      "\u{feff}" + small_trace.replace(" ", " \t").replace("\n", "#note\r\n\r\n "),
    )
    expect residency() == plain
  })
}

test "a comment that ends in a lone CR doesn't hide the next line" with scenarios {
  with_tool(() => {
    write_file("trace", "0 soc on\n0 cpu on # boot\r5 soc off\n10 end\n")
    expect residency() == refused(
      1,
      "trace:2: this line has a carriage return inside it; end lines with LF or CR LF",
    )
  })
}

table Ending | text: Str {
  lf         | "\n"
  cr_lf      | "\r\n"
  cr_cr_lf   | "\r\r\n"
  cr         | "\r"
}

// What follows the words on a line.
data Tail { comment_size: u8?, ending: Ending }

fn with_tails(file: Str, tails: [Tail]) -> Text {
  var text = ""
  for at, line in file.lines() {
    tail = tails[at % tails.size]
    comment = if tail.comment_size is some(size) { " #" + "# ".repeat(Int(size)) } else { "" }
    text.add(line + comment + tail.ending.text)
  }

  text
}

test "comments and line endings never change the report or the picture" (
  draft: Draft,
  is_chip: Bool,
  tails: [Tail; 3],
) with scenarios {
  sample = draft.sample(delays: [0, 1, 2, 3])
  (file, text) = if is_chip { ("chip", sample.chip_file()) } else { ("trace", sample.trace_file()) }
  is_cr_between_lines = tails.first_items(text.lines().size - 1).any(tail => tail.ending == :cr)
  with_tool(() => {
    write_file("chip", sample.chip_file())
    write_file("trace", sample.trace_file())
    plain = (residency(), read_file("out.svg"))
    write_file(file, with_tails(text, tails))
    write_file("out.svg", "old")
    outcome = residency()
    if is_cr_between_lines {
      expect outcome.exit_code == 1 and outcome.stdout == "" and read_file("out.svg") == "old"
    } else {
      expect (outcome, read_file("out.svg")) == plain
    }
  })
}

test "damaged input is reported or refused, and never crashes" (
  is_chip: Bool,
  position: u16,
  new_byte: u8?,
) with scenarios {
  var input = copy (if is_chip { small_chip } else { small_trace }).bytes
  index = Int(position) % input.size
  if new_byte is some(byte) { input[index] = byte } else { input.truncate(index) }
  with_tool(() => {
    write_file(if is_chip { "chip" } else { "trace" }, input)
    outcome = residency()
    if read_file("out.svg") is none {
      expect outcome.exit_code == 1 and outcome.stdout == "" and outcome.stderr.lines().size == 1
    } else {
      expect outcome.exit_code == 0 and outcome.stderr == ""
    }
  })
}
