import server/scenarios { write_file }
import ./command { answer, refusal, with_inputs }
import ./drawing
import ./model { Draft }
import ./samples { chip_with, phy_trace, radio_chip }

fn two_roots() -> Chip {
  chip.parse("[states]\non 0\n[domains]\nsoc\n cpu\n  core\n   fpu\n  cache\n gpu\npmic\n ldo")
}

// Each name, after a dot for each level that it's indented.
fn outline(described: Chip, shown: Rows) -> Text {
  List
    .filled_by(shown.size(), at => {
      row = shown.first + at
      ".".repeat(shown.indent(described.domains, row)) + described.domains[row].name
    })
    .join(" ")
}

test "an island is a domain and all that's nested in it, indented from there" {
  (name, expected) = each(
    ("soc", "soc .cpu ..core ...fpu ..cache .gpu"),
    ("cpu", "cpu .core ..fpu .cache"),
    ("core", "core .fpu"),
    ("cache", "cache"),
    ("pmic", "pmic .ldo"),
    ("ldo", "ldo"),
  )
  expect named(two_roots(), name).map(shown => outline(two_roots(), shown)) == expected
}

test "the whole chip has every root" {
  expect outline(two_roots(), all_rows(two_roots()))
    == "soc .cpu ..core ...fpu ..cache .gpu pmic .ldo"
}

test "only a domain's exact name finds an island" {
  expect named(two_roots(), each("", "CPU", "cp", " cpu", "on")) is none
}

test "an island has the rows that the model finds by following parents" (draft: Draft) {
  sample = draft.sample(delays: [1])
  described = chip.parse(sample.chip_file())
  for top, domain in sample.domains {
    shown = named(described, domain.name) else panic("the chip has this domain")
    expected = sample.with_only(top)
    for row in 0..sample.domains.size { expect shown.has(row) == expected.is_shown(row) }
    for row in expected.shown() {
      expect shown.indent(described.domains, row) == expected.indent(row)
    }
  }
}

// The tests from here on run the command with --only.

const island_chip = """
  [states]
  run 0
  ret 1
  off 2
  [domains]
  soc
    cpu
      core
    radio
      phy
        pll
    debug_uart
  """

// The phy's violation is 1200..1230, and the radio's is 1500..1600.
const busy_trace = """
  1000 soc run
  1000 cpu run
  1000 core run
  1000 radio run
  1000 phy run
  1000 pll off
  1050 debug_uart off
  1100 core off
  1120 cpu ret
  1200 radio off
  1230 phy off
  1450 radio run
  1500 soc ret
  1600 radio off
  1900 soc run
  2000 cpu run
  """

// No pair has anything to list, though debug_uart is unknown at first.
const clear_trace = """
  1000 soc run
  1000 cpu run
  1000 core run
  1000 radio off
  1000 phy off
  1000 pll off
  1050 debug_uart run
  1100 core off
  1120 cpu ret
  1300 debug_uart off
  1400 soc ret
  2000 end
  """

test "--only shows an island, and its violations against its own parent" with scenarios {
  expected = """
    Residency in microseconds, from 1000 to 2000

    domain   run  ret   off  (total)
    radio    350    0   650     1000
      phy    230    0   770     1000
        pll    0    0  1000     1000

    Violations, where a parent slept while its child was active

    parent  child  count  total       first     longest
    soc     radio      1    100  1500..1600  1500..1600
    radio   phy        1     30  1200..1230  1200..1230

    """
  with_inputs(island_chip, busy_trace, () => { expect answer("--only radio").report == expected })
}

test "the picture of an island has its strips, and a pale bar for its own parent" with scenarios {
  with_inputs(island_chip, busy_trace, () => {
    rows = drawing.read(answer("--only radio").picture).rows
    warnings = rows.map(row => {
      marks = row.rects().filter(rect => not rect.text.contains(" for "))
      row.label().text + marks.map(rect => ", {rect.x}+{rect.width} {rect.fill}").join("")
    })

    expect warnings.join("\n") == """
      radio, 500+100 #f48f8a, 200+30 url(#stripes), 200+30 #f03214
      phy, 200+30 #f48f8a
      pll
      """
  })
}

test "a brief violation against a hidden parent has a triangle above the strip" with scenarios {
  expected = """
    Residency in microseconds, from 0 to 100000

    domain  run  ret    off  (total)
    cpu      20    0  99980   100000

    Violations, where a parent slept while its child was active

    parent  child  count  total         first       longest
    soc     cpu        1     20  85000..85020  85000..85020

    """
  trace_file = "0 soc ret\n0 cpu off\n85000 cpu run\n85020 cpu off\n100000 end\n"
  with_inputs(chip_with("soc\n  cpu"), trace_file, () => {
    alone = answer("--only cpu")
    expect alone.report == expected
    [cpu] = drawing.read(alone.picture).rows else panic("there's one row")
    expect cpu.all("polygon").map(shape => "{shape.points} {shape.fill} {shape.text}").join("\n")
      == "[(851, 0), (857, -10), (845, -10)] #f03214 "
        + "1 violation in 85000..85020 µs: soc asleep, cpu active"
  })
}

test "an island has its unchecked time and its ending" with scenarios {
  expected = """
    Residency in microseconds, from 1000 to 1100

    domain  run  ret  off  (unknown)  (total)
    phy      60    0    0         40      100
      pll    30    0   30         40      100

    Violations, where a parent slept while its child was active

    parent  child  count  total       first     longest
    radio   phy        1     40  1040..1080  1040..1080

    Unchecked, where an unknown state could hide a violation

    parent  child  total
    radio   phy       40
    phy     pll       40

    The trace ends with radio asleep and phy active

    """
  trace_file = """
    1000 soc run
    1000 cpu off
    1000 core off
    1000 debug_uart off
    1010 radio off
    1040 phy run
    1040 pll run
    1070 pll off
    1080 radio run
    1100 radio off
    """
  with_inputs(island_chip, trace_file, () => { expect answer("--only phy").report == expected })
}

test "unknown time in a row that isn't shown adds no column" with scenarios {
  expected = """
    Residency in microseconds, from 1000 to 2000

    domain  run  ret  off  (total)
    cpu     120  880    0     1000
      core  100    0  900     1000

    No violations

    """
  with_inputs(island_chip, clear_trace, () => { expect answer("--only cpu").report == expected })
}

test "an island may be one domain, with unknown time of its own" with scenarios {
  expected = """
    Residency in microseconds, from 1000 to 2000

    domain      run  ret  off  (unknown)  (total)
    debug_uart  250    0  700         50     1000

    No violations

    """
  with_inputs(island_chip, clear_trace, () => {
    expect answer("--only debug_uart").report == expected
  })
}

test "--only goes with a window" with scenarios {
  expected = """
    Residency in microseconds, from 1300 to 1480, in a trace from 1000 to 2000

    domain   run  ret  off  (total)
    radio     30    0  150      180
      phy      0    0  180      180
        pll    0    0  180      180

    No violations in this window

    Violations outside this window: 2

    """
  with_inputs(island_chip, busy_trace, () => {
    expect answer("--only radio --from +0.3ms --to 1480").report == expected
  })
}

test "--only goes with --around" with scenarios {
  expected = """
    Residency in microseconds, from 1170 to 1260, in a trace from 1000 to 2000

    domain        run  ret  off  (total)
    soc            90    0    0       90
      cpu           0   90    0       90
        core        0    0   90       90
      radio        30    0   60       90
        phy        60    0   30       90
          pll       0    0   90       90
      debug_uart    0    0   90       90

    Violations, where a parent slept while its child was active

    parent  child  count  total       first     longest
    radio   phy        1     30  1200..1230  1200..1230

    Violations outside this window: 1

    """
  with_inputs(island_chip, busy_trace, () => {
    expect answer("--only soc --around phy").report == expected
  })
}

test "--around may name a domain that isn't shown, whose violations aren't counted" with scenarios {
  expected = """
    Residency in microseconds, from 1170 to 1260, in a trace from 1000 to 2000

    domain  run  ret  off  (total)
    cpu       0   90    0       90
      core    0    0   90       90

    No violations in the domains shown, in this window

    """
  with_inputs(island_chip, busy_trace, () => {
    expect answer("--only cpu --around phy").report == expected
  })
}

test "--only changes nothing if it names the chip's only root" with scenarios {
  window = each("", "--from 1210 --to 1550")
  with_inputs(island_chip, each(busy_trace, clear_trace), () => {
    expect answer("--only soc {window}") == answer(window)
  })
}

test "--only is refused if the chip has no such domain, whatever the window" with scenarios {
  (name, window) = (each("Radio", "rad", "run", ""), each("", "--from 5", "--around npu"))
  with_inputs(island_chip, clear_trace, () => {
    expect refusal(2, "--only={name} {window}") == "the chip has no domain '{name}'"
  })
}

test "a mistake in either file comes first, even in a domain that isn't shown" with scenarios {
  options = "--only {each("radio", "Radio")}"
  with_inputs(island_chip, clear_trace.replace("1100 core off", "1100 core of"), () => {
    expect refusal(1, options) == "trace:8: the chip has no state 'of'"
    write_file("chip", island_chip + "\n  cpu")
    expect refusal(1, options) == "chip:13: 'cpu' is listed twice"
  })
}

test "an island beside a violation is only clear in the domains shown" with scenarios {
  expected = """
    Residency in microseconds, from 1000 to 2000

    domain  run  ret  off  (total)
    cpu     600    0  400     1000

    No violations in the domains shown

    """
  with_inputs(radio_chip, phy_trace, () => { expect answer("--only cpu").report == expected })
}

test "a clear island gets no bare all-clear unless the rest of the chip is clear too"
    with scenarios {
  (lines, verdict) = each(
    ("0 phy off\n9 end", "No violations"),
    ("0 phy run\n5 phy off\n9 end", "No violations in the domains shown"),  // a violation
    ("5 phy off\n9 end", "No violations in the domains shown"),             // unchecked time
    ("0 phy off\n9 phy run", "No violations in the domains shown"),         // how it ends
  )
  with_inputs(island_chip, "0 soc run\n0 cpu run\n0 radio off\n0 pll off\n{lines}", () => {
    // One island is above the phy's row, and the other is below it.
    expect answer("--only {each("cpu", "debug_uart")}").report.ends_with("\n\n{verdict}\n")
  })
}

const two_island_chip = chip_with("soc\n  cpu\n    core\n  radio\n    phy")

// The phy's violation is 1200..1230, and the core's is 1500..1510. The trace ends with the radio
// asleep and the phy active.
const two_island_trace = """
  1000 soc run
  1000 cpu run
  1000 core run
  1000 radio run
  1000 phy run
  1200 radio off
  1230 phy off
  1300 core off
  1320 cpu ret
  1500 core run
  1510 core off
  2000 phy run
  """

test "a window around a hidden violation is only clear in the domains shown" with scenarios {
  expected = """
    Residency in microseconds, from 1170 to 1260, in a trace from 1000 to 2000

    domain  run  ret  off  (total)
    cpu      90    0    0       90
      core   90    0    0       90

    No violations in the domains shown, in this window

    Violations outside this window: 1

    """
  with_inputs(two_island_chip, two_island_trace, () => {
    expect answer("--only cpu --around phy").report == expected
  })
}

test "a hidden violation outside a window doesn't change its all-clear" with scenarios {
  expected = """
    Residency in microseconds, from 1230 to 1500, in a trace from 1000 to 2000

    domain  run  ret  off  (total)
    cpu      90  180    0      270
      core   70    0  200      270

    No violations in this window

    Violations outside this window: 1

    """
  with_inputs(two_island_chip, two_island_trace, () => {
    expect answer("--only cpu --from 1230 --to 1500").report == expected
  })
}

test "a window with a hidden pair's ending is only clear in the domains shown" with scenarios {
  expected = """
    Residency in microseconds, from 1600 to 2000, in a trace from 1000 to 2000

    domain  run  ret  off  (total)
    cpu       0  400    0      400
      core    0    0  400      400

    No violations in the domains shown, in this window

    Violations outside this window: 1

    """
  with_inputs(two_island_chip, two_island_trace, () => {
    expect answer("--only cpu --from 1600").report == expected
  })
}

test "an island's unchecked time doesn't pass for all that's wrong with the chip" with scenarios {
  expected = """
    Residency in microseconds, from 0 to 100

    domain  run  ret  off  (unknown)  (total)
    cpu       0    0  100          0      100
      core    0    0   50         50      100

    No violations in the domains shown, in the time that could be checked

    Unchecked, where an unknown state could hide a violation

    parent  child  total
    cpu     core      50

    """
  trace_file = "0 soc run\n0 cpu off\n0 radio off\n0 phy run\n50 core off\n80 phy off\n100 end\n"
  with_inputs(two_island_chip, trace_file, () => { expect answer("--only cpu").report == expected })
}
