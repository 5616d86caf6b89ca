// These tests run the command with a window.
import server/scenarios
import ./command { answer, refusal, with_inputs, with_sample }
import ./model { Draft }
import ./report_model
import ./samples { chip_with, phy_trace, radio_chip }

// The cpu's violation is 5600..5650, and the phy's are 5100..5400, 5420..5500 and 7000..7010.
const radio_trace = """
  5000 soc run
  5000 cpu run
  5000 radio run
  5000 phy run
  5100 radio off
  5400 phy off
  5420 phy run
  5500 phy off
  5600 soc ret
  5650 cpu off
  7000 phy run
  7010 phy off
  9000 end
  """

const hung_trace = """
  1000 soc off
  1000 radio off
  1000 phy off
  1040 cpu off
  1060 soc run
  1070 cpu run
  1100 soc off
  """

test "a violation that crosses a window's edge is cut there, and marked" with scenarios {
  expected = """
    Residency in microseconds, from 5350 to 5620, in a trace from 5000 to 9000

    domain   run  ret  off  (total)
    soc      250   20    0      270
      cpu    270    0    0      270
      radio    0    0  270      270
        phy  130    0  140      270

    Violations, where a parent slept while its child was active

    parent  child  count  total        first      longest
    soc     cpu        1     20  5600..5620>  5600..5620>
    radio   phy        2    130  <5350..5400   5420..5500

    Violations outside this window: 1

    """
  with_inputs(radio_chip, radio_trace, () => {
    expect answer("--from 5350 --to 5620").report == expected
  })
}

test "violations that only touch a window are outside it" with scenarios {
  expected = """
    Residency in microseconds, from 5650 to 7000, in a trace from 5000 to 9000

    domain   run   ret   off  (total)
    soc        0  1350     0     1350
      cpu      0     0  1350     1350
      radio    0     0  1350     1350
        phy    0     0  1350     1350

    No violations in this window

    Violations outside this window: 4

    """
  with_inputs(radio_chip, radio_trace, () => {
    expect answer("--from +0.65ms --to +0.002s").report == expected
  })
}

test "only a cut is marked, and of parts that are equally long the first is longest"
    with scenarios {
  (options, line) = each(
    ("--from 5101 --to 5399", "radio phy 1 298 <5101..5399> <5101..5399>"),
    ("--from 5100 --to 5400", "radio phy 1 300 5100..5400 5100..5400"),
    ("--from 5390 --to 5430", "radio phy 2 20 <5390..5400 <5390..5400"),
    ("--from 5390 --to 5431", "radio phy 2 21 <5390..5400 5420..5431>"),
  )
  with_inputs(radio_chip, radio_trace, () => {
    expect answer(options).unpadded_lines().any(shown => shown == line)
  })
}

test "a window inside one violation has it marked at both edges" with scenarios {
  expected = """
    Residency in microseconds, from 1201 to 1499, in a trace from 1000 to 2000

    domain   run  ret  off  (total)
    soc      298    0    0      298
      cpu    298    0    0      298
      radio    0    0  298      298
        phy  298    0    0      298

    Violations, where a parent slept while its child was active

    parent  child  count  total         first       longest
    radio   phy        1    298  <1201..1499>  <1201..1499>

    """
  with_inputs(radio_chip, phy_trace, () => {
    expect answer("--from 1201 --to +0.499ms").report == expected
  })
}

test "a window that reaches the trace's end says how it ends" with scenarios {
  expected = """
    Residency in microseconds, from 1040 to 1100, in a trace from 1000 to 1100

    domain   run  ret  off  (total)
    soc       40    0   20       60
      cpu     30    0   30       60
      radio    0    0   60       60
        phy    0    0   60       60

    No violations in the time that could be checked

    The trace ends with soc asleep and cpu active

    """
  with_inputs(radio_chip, hung_trace, () => { expect answer("--from +40us").report == expected })
}

test "a window that stops short has its unchecked time, but not the ending" with scenarios {
  expected = """
    Residency in microseconds, from 1000 to 1070, in a trace from 1000 to 1100

    domain   run  ret  off  (unknown)  (total)
    soc       10    0   60          0       70
      cpu      0    0   30         40       70
      radio    0    0   70          0       70
        phy    0    0   70          0       70

    No violations in the time that could be checked

    Unchecked, where an unknown state could hide a violation

    parent  child  total
    soc     cpu       40

    """
  with_inputs(radio_chip, hung_trace, () => { expect answer("--to 1070").report == expected })
}

test "a window that leaves out one microsecond gets no bare all-clear" with scenarios {
  with_inputs(radio_chip, "0 soc run\n0 radio run\n9 end", () => {
    expect answer().report.ends_with("\n\nNo violations\n")
    expect answer(each("--from 1", "--to 8")).report.ends_with("\n\nNo violations in this window\n")
  })
}

test "a window that's the whole trace changes nothing" with scenarios {
  with_inputs(radio_chip, radio_trace, () => {
    options = each(
      "--from 5000",
      "--to 9000",
      "--from +0s --to +4ms",
      "--around phy --margin 1s",
      "--around cpu --margin 99999999999999999999s",
    )
    expect answer(options) == answer()
  })
}

test "a window that isn't in the trace is refused, with the trace's start and end" with scenarios {
  (options, problem) = each(
    ("--from 350 --to 5620", "--from is outside the trace"),
    ("--from 4999", "--from is outside the trace"),
    ("--from 99999999999999999999", "--from is outside the trace"),
    ("--to 9001", "--to is outside the trace"),
    ("--to +4.001ms", "--to is outside the trace"),
    ("--to +9223372036854775807us", "--to is outside the trace"),
    ("--to +99999999999999999999s", "--to is outside the trace"),
    ("--from 9000", "the window from 9000 to 9000 is empty"),
    ("--to +0us", "the window from 5000 to 5000 is empty"),
    ("--from +2ms --to 6000", "the window from 7000 to 6000 is backward"),
  )
  with_inputs(radio_chip, radio_trace, () => {
    expect refusal(2, options) == "{problem}; the trace runs from 5000 to 9000"
  })
}

test "a malformed time is refused, and its option is named" with scenarios {
  (option, value) = (each("--from", "--to"), each("", "-1", "+5", "5us", "+0.5us", "+1.s", "6e3"))
  with_inputs(radio_chip, radio_trace, () => {
    expect refusal(2, "{option}={value}").contains("{option} must be a timestamp")
  })
}

test "a mistake after the window is still refused" with scenarios {
  with_inputs(radio_chip, radio_trace.replace("7010 phy off", "7010 phy of"), () => {
    options = each("--to 5200", "--around phy", "--around npu")
    expect refusal(1, options) == "trace:12: the chip has no state 'of'"
  })
}

test "--around widens a violation by its own length" with scenarios {
  expected = """
    Residency in microseconds, from 5340 to 5580, in a trace from 5000 to 9000

    domain   run  ret  off  (total)
    soc      240    0    0      240
      cpu    240    0    0      240
      radio    0    0  240      240
        phy  140    0  100      240

    Violations, where a parent slept while its child was active

    parent  child  count  total        first     longest
    radio   phy        2    140  <5340..5400  5420..5500

    Violations outside this window: 2

    """
  with_inputs(radio_chip, radio_trace, () => {
    expect answer("--around phy --nth 2").report == expected
  })
}

test "a margin stops at the trace's start" with scenarios {
  expected = """
    Residency in microseconds, from 5000 to 5550, in a trace from 5000 to 9000

    domain   run  ret  off  (total)
    soc      550    0    0      550
      cpu    550    0    0      550
      radio  100    0  450      550
        phy  480    0   70      550

    Violations, where a parent slept while its child was active

    parent  child  count  total       first     longest
    radio   phy        2    380  5100..5400  5100..5400

    Violations outside this window: 2

    """
  with_inputs(radio_chip, radio_trace, () => {
    expect answer("--around phy --margin 0.15ms").report == expected
  })
}

test "a margin that reaches both ends gives the whole trace's report" with scenarios {
  expected = """
    Residency in microseconds, from 1000 to 2000

    domain    run  ret  off  (total)
    soc      1000    0    0     1000
      cpu     600    0  400     1000
      radio   200    0  800     1000
        phy   500    0  500     1000

    Violations, where a parent slept while its child was active

    parent  child  count  total       first     longest
    radio   phy        1    300  1200..1500  1200..1500

    """
  with_inputs(radio_chip, phy_trace, () => {
    expect answer("--around phy --margin 1s").report == expected
  })
}

test "a violation can be widened at the largest timestamps" with scenarios {
  last = Int.max_value()
  with_inputs(radio_chip, "0 cpu run\n{last - 5} soc off\n{last} end", () => {
    expect answer("--around cpu").report.lines()[0]
      == "Residency in microseconds, from {last - 10} to {last}, in a trace from 0 to {last}"
  })
}

test "a report has room for the largest timestamps" with scenarios {
  expected = """
    Residency in microseconds, from 9223372036854775797 to 9223372036854775807, in a trace from 0 to 9223372036854775807

    domain  run  ret  off  (total)
    soc       5    0    5       10
      cpu    10    0    0       10

    Violations, where a parent slept while its child was active

    parent  child  count  total                                     first                                   longest
    soc     cpu        1      5  9223372036854775802..9223372036854775807  9223372036854775802..9223372036854775807

    The trace ends with soc asleep and cpu active

    """
  trace_file = "0 soc run\n0 cpu run\n9223372036854775802 soc off\n9223372036854775807 end\n"
  with_inputs(chip_with("soc\n  cpu"), trace_file, () => {
    expect answer("--around cpu").report == expected
  })
}

test "--around is refused if there's no such violation" with scenarios {
  (options, message) = each(
    ("--around npu", "the chip has no domain 'npu'"),
    ("--around soc", "'soc' has no parent, so it has no violations"),
    ("--around radio", "'radio' has only 0 violations"),
    ("--around cpu --nth 2", "'cpu' has only 1 violation"),
    ("--around phy --nth 4", "'phy' has only 3 violations"),
  )
  with_inputs(radio_chip, radio_trace, () => { expect refusal(2, options) == message })
}

test "--nth can't go past a domain's only violation" with scenarios {
  with_inputs(radio_chip, phy_trace, () => {
    expect refusal(2, "--around phy --nth 2") == "'phy' has only 1 violation"
  })
}

test "options that don't go together, or have a bad value, are refused" with scenarios {
  (options, complaint) = each(
    ("--around phy --from 5000", "--around can't go with --from or --to"),
    ("--around phy --to 9000", "--around can't go with --from or --to"),
    ("--nth 1", "--nth and --margin need --around"),
    ("--from 5100 --margin 0us", "--nth and --margin need --around"),
    ("--around phy --nth {each("0", "-1", "1.0", "x")}", "--nth "),
    ("--around phy --margin {each("5", "+5us", "-5us", "0.5us")}", "--margin must be a length"),
  )
  with_inputs(radio_chip, radio_trace, () => { expect refusal(2, options).contains(complaint) })
}

test "--around gives the report and the picture of the model's window" (
  draft: Draft,
  position: u8,
  margin: u8?,
) with scenarios {
  sample = draft.sample(delays: [0, 1, 2, 3])
  widening = if margin is some(length) { " --margin {length}us" } else { "" }
  with_sample(sample, () => {
    for row, child in sample.domains {
      found = report_model.violations(sample, row)
      if found.is_empty() { continue }
      at = Int(position) % found.size
      (start, end) = found[at]
      reach = if margin is some(length) { Int(length) } else { end - start }
      (from, to) = (max(start - reach, sample.start), min(end + reach, sample.end))
      expect answer("--around {child.name} --nth {at + 1}{widening}")
        == answer("--from {from} --to {to}")
    }
  })
}
