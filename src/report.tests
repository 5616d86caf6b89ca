// These tests run the command, and read its report.
import server/scenarios
import ./command { answer, with_inputs, with_sample }
import ./model { Draft, Edge }
import ./report_model
import ./samples { chip_with, small_chip, small_trace }

test "it prints each domain's residency in every state, and the violations" with scenarios {
  expected = """
    Residency in microseconds, from 100 to 1100

    domain     on  boost  nap   off  (total)
    soc       600      0    0   400     1000
      cpu     300      0  700     0     1000
        core    0    350    0   650     1000
      gpu       0      0    0  1000     1000

    Violations, where a parent slept while its child was active

    parent  child  count  total     first   longest
    cpu     core       1     50  400..450  400..450

    """
  with_inputs(small_chip, small_trace, () => { expect answer().report == expected })
}

test "an unknown domain between a sleeping and an active one is no all-clear" with scenarios {
  expected = """
    Residency in microseconds, from 0 to 100

    domain    run  ret  off  (unknown)  (total)
    soc         0    0  100          0      100
      cpu       0    0    0        100      100
        core  100    0    0          0      100

    No violations in the time that could be checked

    Unchecked, where an unknown state could hide a violation

    parent  child  total
    soc     cpu      100
    cpu     core     100

    """
  trace_file = "0 soc off\n0 core run\n100 end\n"
  with_inputs(chip_with("soc\n  cpu\n    core"), trace_file, () => {
    expect answer().report == expected
  })
}

test "under an unknown parent, a child is unchecked unless it's asleep" with scenarios {
  expected = """
    Residency in microseconds, from 1000 to 1100

    domain   run  ret  off  (unknown)  (total)
    soc        0    0    0        100      100
      cpu     30   60    0         10      100
      radio    5    0   95          0      100

    No violations in the time that could be checked

    Unchecked, where an unknown state could hide a violation

    parent  child  total
    soc     cpu       40
    soc     radio      5

    """
  trace_file =
    "1000 radio off\n1010 cpu run\n1040 cpu ret\n1070 radio run\n1075 radio off\n1100 end\n"
  with_inputs(chip_with("soc\n  cpu\n  radio"), trace_file, () => {
    expect answer().report == expected
  })
}

test "unknown time that can't hide a violation is still an all-clear" with scenarios {
  expected = """
    Residency in microseconds, from 0 to 50

    domain     run  ret  off  (unknown)  (total)
    soc         30    0    0         20       50
      core[0]    0    0   50          0       50
      core[1]   20   30    0          0       50

    No violations

    """
  trace_file = "0 core[0] off\n0 core[1] ret\n20 soc run\n30 core[1] run\n50 end\n"
  with_inputs(chip_with("soc\n  core[0]\n  core[1]"), trace_file, () => {
    expect answer().report == expected
  })
}

test "a capture that stops as the parent falls asleep is no all-clear" with scenarios {
  expected = """
    Residency in microseconds, from 0 to 100

    domain  run  ret  off  (total)
    soc     100    0    0      100
      cpu   100    0    0      100

    No violations in the time that could be checked

    The trace ends with soc asleep and cpu active

    """
  closing = each("", "100 end\n")
  trace_file = "0 soc run\n0 cpu run\n100 soc off\n{closing}"
  with_inputs(chip_with("soc\n  cpu"), trace_file, () => { expect answer().report == expected })
}

test "violations come first, then unchecked time, then how the trace ends" with scenarios {
  expected = """
    Residency in microseconds, from 0 to 90

    domain    run  ret  off  (unknown)  (total)
    soc        40   20   30          0       90
      cpu      90    0    0          0       90
        core   90    0    0          0       90
      radio    20    0   70          0       90
      uart      0    0   75         15       90

    Violations, where a parent slept while its child was active

    parent  child  count  total   first  longest
    soc     cpu        2     50   0..20   60..90
    soc     radio      1     20  70..90   70..90

    Unchecked, where an unknown state could hide a violation

    parent  child  total
    soc     uart      15

    The trace ends with cpu asleep and core active
    The trace ends with soc asleep and radio active
    The trace ends with soc asleep and uart active

    """
  trace_file =
    "0 soc ret\n0 cpu run\n0 core run\n0 radio off\n15 uart off\n20 soc run\n60 soc off\n"
      + "70 radio run\n90 cpu off\n90 uart run\n90 end\n"
  with_inputs(chip_with("soc\n  cpu\n    core\n  radio\n  uart"), trace_file, () => {
    expect answer().report == expected
  })
}

test "a violation that the last line puts right isn't how the trace ends" with scenarios {
  expected = """
    Residency in microseconds, from 0 to 40

    domain  run  ret  off  (total)
    soc       0    0   40       40
      cpu    40    0    0       40

    Violations, where a parent slept while its child was active

    parent  child  count  total  first  longest
    soc     cpu        1     40  0..40    0..40

    """
  trace_file = "0 soc off\n0 cpu run\n40 cpu off\n"
  with_inputs(chip_with("soc\n  cpu"), trace_file, () => { expect answer().report == expected })
}

test "violations that share a mark in the picture are each counted in the report" with scenarios {
  expected = """
    Residency in microseconds, from 0 to 100000

    domain    run  ret     off  (total)
    soc         0    0  100000   100000
      cpu   30010    0   69990   100000

    Violations, where a parent slept while its child was active

    parent  child  count  total         first       longest
    soc     cpu       11  30010  10000..10001  11000..41000

    """
  var changes = "0 soc off\n0 cpu off\n"
  for at in 100..110 { changes.add("{at}00 cpu run\n{at}01 cpu off\n") }
  trace_file = changes + "11000 cpu run\n41000 cpu off\n100000 end\n"
  with_inputs(chip_with("soc\n  cpu"), trace_file, () => { expect answer().report == expected })
}

test "states that share a stack in the picture have their exact times in the report"
    with scenarios {
  expected = """
    Residency in microseconds, from 0 to 10000000

    domain  C0  C1  C2  C3  C4  C5  C6  C7       C8   (total)
    cpu      1   1   1   1   1   1   1   1  9999992  10000000

    No violations

    """
  states = List.filled_by(9, depth => "C{depth} {depth}\n").join("")
  trace_file = List.filled_by(9, at => "{at} cpu C{at}\n").join("") + "10000000 end\n"
  with_inputs("[states]\n{states}[domains]\ncpu\n", trace_file, () => {
    expect answer().report == expected
  })
}

test "each root has its rows, and the states go by depth, however the files are laid out"
    with scenarios {
  expected = """
    Residency in microseconds, from 10 to 110

    domain  run  boost  idle  off  (total)
    soc      35      0    65    0      100
      cpu     0     30     0   70      100
    pmic    100      0     0    0      100
      ldo    40      0    60    0      100

    No violations

    """
  chip_file = "# rev B\r\n[domains]\r\nsoc\r\n\tcpu\r\npmic  # a second root\r\n    ldo\r\n\r\n"
    + "[states]\r\noff 9\r\nrun 0\r\nidle 2\r\nboost 0\r\n"
  trace_file =
    "# boot\r\n10 soc run\r\n10\tcpu\tboost\r\n10 pmic run\r\n10 ldo idle # trimmed\r\n\r\n"
      + "40 cpu off\r\n45 soc idle\r\n70 ldo run\r\n110 end\r\n"
  with_inputs(chip_file, trace_file, () => { expect answer().report == expected })
}

test "a sleep that lasts no time is no violation, and a change of state doesn't split one"
    with scenarios {
  expected = """
    Residency in microseconds, from 0 to 100

    domain  run  boost  ret  off  (total)
    soc      15      0   15   70      100
      cpu    55      5   20   20      100

    Violations, where a parent slept while its child was active

    parent  child  count  total   first  longest
    soc     cpu        3     45  10..15   20..40

    """
  chip_file = "[states]\nrun 0\nboost 0\nret 1\noff 2\n[domains]\nsoc\n  cpu\n"
  trace_file = """
    0 soc run
    0 cpu run
    5 soc off
    5 soc run
    10 soc ret
    15 soc run
    20 soc ret
    30 soc off
    35 cpu boost
    40 cpu off
    60 cpu run
    80 cpu ret
    100 end
    """
  with_inputs(chip_file, trace_file, () => { expect answer().report == expected })
}

test "the report matches a slow model, on any chip" (draft: Draft) with scenarios {
  sample = draft.sample(delays: [0, 1, 2, 3])
  with_sample(sample, () => {
    expect answer().unpadded_lines() == report_model.lines(sample)
  })
}

test "a window's report matches the slow model too" (draft: Draft, edges: [Edge; 2])
    with scenarios {
  sample = draft.sample(delays: [0, 1, 2, 3]).zoomed(edges)
  with_sample(sample, () => {
    expect answer("--from {sample.from} --to +{sample.to - sample.start}us").unpadded_lines()
      == report_model.lines(sample)
  })
}

test "each island's report matches the slow model, in the whole trace and in a window" (
  draft: Draft,
  edges: [Edge; 2],
) with scenarios {
  all = draft.sample(delays: [0, 1, 2, 3])
  with_sample(all, () => {
    for top, domain in all.domains {
      for sample in [all.with_only(top), all.with_only(top).zoomed(edges)] {
        expect answer("--only {domain.name} --from {sample.from} --to {sample.to}").unpadded_lines()
          == report_model.lines(sample)
      }
    }
  })
}
