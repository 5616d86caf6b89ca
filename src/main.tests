// These tests run the command on files that are wrong, missing or on a failing disk.
import server/scenarios {
  CommandResult, main_host, read_file, run_command, start_command, write_file,
}
import ./command { answer, refusal, residency, with_inputs, with_sample }
import ./model { Draft, Edge }
import ./samples { chip_with, small_chip, small_trace }

test "bad input is named, and nothing is reported" with scenarios {
  with_inputs(small_chip, small_trace, () => {
    write_file("typo", "0 soc on\n5 \u{1b}soc off\n")
    write_file("empty", "")
    expect refusal(1, inputs: "chip typo") == "typo:2: the chip has no domain '\\x1bsoc'"
    expect refusal(1, inputs: "chip empty") == "empty: it's empty"
    expect refusal(1, inputs: "trace chip") == "trace:1: expected [states] or [domains]"
    expect refusal(2, inputs: each("x trace", "chip x")) == "x: no such file or folder"
    _ = refusal(2, inputs: "chip")
  })
}

test "a state called (total), or a mistyped section, is refused with its line" with scenarios {
  (chip_file, line) = each(
    ("[states]\nrun 0\n(total) 1\n[domains]\nsoc\n", 3),
    ("[states]\nrun 0\n[domains]\nsoc\n[state]\n", 5),
  )
  with_inputs(chip_file, "0 soc run\n9 end\n", () => {
    expect refusal(1).starts_with("chip:{line}: ")
  })
}

test "a chip whose depths are counted from 1 is refused" with scenarios {
  chip_file = "[states]\nrun 1\nret 2\noff 3\n[domains]\nsoc\n  cpu\n"
  with_inputs(chip_file, "0 soc off\n0 cpu run\n100 end\n", () => {
    expect refusal(1) == "chip: it lists no state at depth 0, which means active"
  })
}

test "a trace whose time goes backward is refused with its line" with scenarios {
  with_inputs(chip_with("soc\n  cpu"), "0 soc run\n9 cpu run\n8 soc off\n20 end\n", () => {
    expect refusal(1) == "trace:3: time goes backward, from 9 to 8"
  })
}

test "it saves the picture" with scenarios {
  with_inputs(small_chip, small_trace, () => {
    expect residency().exit_code == 0
    recorded = samples.read_trace(small_trace)
    all = island.all_rows(recorded.chip)
    expect read_file("out.svg") == picture.svg(recorded, recorded.whole(), all)
    expect residency("--from 420 --to 800").exit_code == 0
    expect read_file("out.svg") == picture.svg(recorded, Interval { from: 420, to: 800 }, all)
  })
}

fn failed(exit_code: Int, message: Str) -> CommandResult {
  CommandResult { exit_code, stderr: "residency: {message}\n" }
}

test "the picture never overwrites an input, and a failure to save it is reported" with scenarios {
  with_inputs(small_chip, small_trace, () => {
    input = each("chip", "./trace")
    expect run_command("chip trace -o {input}")
      == failed(2, "{input}: the picture would overwrite an input")
    expect read_file("chip") == small_chip and read_file("trace") == small_trace
    expect run_command("chip trace -o x/out.svg") == failed(3, "x/out.svg: no such file or folder")
  })
}

test "a full disk is reported, and the old picture is kept" with scenarios {
  with_inputs(small_chip, small_trace, () => {
    main_host().edit_disk(disk => { disk.free_bytes = 100 })
    expect refusal(3) == "out.svg: the disk is full"
  })
}

test "whichever call to the disk fails, there's the right report or none" with scenarios {
  // The comments make the trace take several reads, and the part before them is valid by itself.
  padded = small_trace.replace("700 soc", "# padding\n".repeat(20_000) + "700 soc")
  with_inputs(small_chip, padded, () => {
    (whole, drawn) = (residency(), read_file("out.svg"))
    write_file("out.svg", "old")
    main_host().edit_disk(disk => { disk.failing_calls = [each(0..40)] })
    outcome = residency()
    saved = read_file("out.svg")
    match outcome.exit_code {
      0 => expect outcome == whole and saved == drawn
      2 => expect outcome.stdout == "" and saved == "old"
      // The picture may already be in place when its folder's sync fails.
      3 => expect outcome.stdout == "" and (saved == "old" or saved == drawn)
      else => panic("exit code {outcome.exit_code}")
    }
  })
}

test "a reader that goes away ends the tool with 141" with scenarios {
  with_inputs(small_chip, small_trace, () => {
    process = start_command("chip trace --out out.svg")
    process.close_output()
    expect process.wait_for_exit(1m) == 141
    expect read_file("out.svg") is not none
  })
}

test "a mistake on any line is refused, whatever the window, and the old picture is kept" (
  draft: Draft,
  edges: [Edge; 2],
  is_chip: Bool,
  position: u8,
) with scenarios {
  sample = draft.sample(delays: [0, 1, 2, 3]).zoomed(edges)
  file = if is_chip { "chip" } else { "trace" }
  var text =
    (if is_chip { sample.chip_file() } else { sample.trace_file() }).lines().map(line => copy line)
  index = Int(position) % (text.size + 1)
  text.insert(index, "four words in line")
  with_sample(sample, () => {
    write_file(file, text.join("\n"))
    for window in ["", "--from {sample.from} --to {sample.to}", "--from +2us --to +1us"] {
      expect refusal(1, window).starts_with("{file}:{index + 1}: ")
    }
  })
}

test "damaged input is reported or refused, and never crashes" (
  is_chip: Bool,
  position: u16,
  new_byte: u8?,
) with scenarios {
  var input = copy (if is_chip { small_chip } else { small_trace }).bytes
  index = Int(position) % input.size
  if new_byte is some(byte) { input[index] = byte } else { input.truncate(index) }
  with_inputs(small_chip, small_trace, () => {
    write_file(if is_chip { "chip" } else { "trace" }, input)
    outcome = residency()
    if read_file("out.svg") is none {
      expect outcome.exit_code == 1 and outcome.stdout == "" and outcome.stderr.lines().size == 1
    } else {
      expect outcome.exit_code == 0 and outcome.stderr == ""
    }
  })
}
