# Power domain residency picture

This command is for a firmware engineer who is chasing a battery drain on a chip whose power domains
are nested, with islands inside islands. She gives it the tree of domains and a trace of their state
changes. It prints how long each domain spent in every state, and saves an SVG with a strip for each
domain, which is darker where the domain sleeps more deeply. Wherever a parent sleeps while its child
is active, that's a *violation*, which the report lists and the picture marks in red.

## Running it

From the project's folder, build the command and run it on the example, which is a smart watch:

    stet build
    tmp/main example/watch.chip example/watch.trace --out tmp/watch.svg

```
Residency in microseconds, from 0 to 100000

domain       run   idle  retention    off  (total)
soc        40000  10000      50000      0   100000
  cpu      33500      0      36500  30000   100000
    core0  26500   6000      37500  30000   100000
    core1   5000   5000          0  90000   100000
  radio    21000      0          0  79000   100000
    phy    56500      0          0  43500   100000
  sensors  15000      0      85000      0   100000
    accel  15020      0      84980      0   100000

Violations, where a parent slept while its child was active

parent   child  count  total         first       longest
radio    phy        1  37000  18000..55000  18000..55000
sensors  accel      1     20  85000..85020  85000..85020
```

The report shows the drain: the phy ran for 37 ms after its radio was turned off. Open tmp/watch.svg
in a browser to see where that falls in the trace.

## The inputs

The chip file gives each state's sleep depth, where zero means active, and nests the domains by
indenting them. It needs at least one domain and one state at depth 0, and it may have several roots.

    [states]
    run 0
    off 1

    [domains]
    soc
      cpu

The trace has a line `TIME DOMAIN STATE` for each change, in order of time, in whole microseconds.
It ends at its last timestamp, which may be on a line `TIME end`:

    0   soc run
    0   cpu run
    30  soc off
    100 end

In both files, names are single words, `#` starts a comment, and lines end with LF or CR LF. Both
files are always read in full, and a mistake anywhere in them is refused.

## Reading the report

After the residencies, the report has a line for each pair of a parent and its child that has
violations. A domain is only compared with its own parent. An interval `A..B` includes A but not B.

A domain's time before its first line is reported as `(unknown)`, and is never part of a violation.
It could hide one, though. A microsecond is *unchecked* when either domain of a pair is unknown,
unless the parent is known to be active or the child is known to be asleep. Pairs with such time are
listed after the violations:

```
No violations in the time that could be checked

Unchecked, where an unknown state could hide a violation

parent  child  total
soc     cpu       40
```

Last comes a line such as `The trace ends with soc asleep and cpu active` for each pair that's left
so once all the lines have taken effect. That's how a capture looks when the violation hangs the chip.
The report only says a bare `No violations` if it has nothing to list.

## Reading the picture

Time runs across each strip, which is 1,000 columns wide. Where spans are too brief to draw side by
side, their states are stacked. Brief states get a few pixels so that they don't vanish, which makes
them look larger than they were. In a browser, hover over a span or a bar for its exact times.

A violation's *mark* is red stripes and a red bar on the parent, and a paler bar on the child. A
triangle points out a very thin one. A child's violations that would touch share one mark, whose
tooltips give their count and their total time. Its bars cover them all, but it's only striped in the
columns where they take at least half of the time.

## Zooming in

To report and draw just a window of the trace, add one of these:

    --from 84980 --to 85040               timestamps, as in the report
    --from +50ms --to +0.06s              times since the trace's start, as on the axis
    --around accel                        a domain's first violation against its parent
    --around phy --nth 1 --margin 1.5ms   its Nth, with this much time on each side

A window includes its start but not its end, and `--from` and `--to` default to the trace's. A length
ends in `us`, `ms` or `s`, and has to come to whole microseconds. Without `--margin`, a violation is
widened on each side by its own length, and it's never widened past the trace's ends.

The report then counts only the window's time. For the example, `--from +50ms --to +0.06s` ends:

```
parent  child  count  total          first        longest
radio   phy        1   5000  <50000..55000  <50000..55000

Violations outside this window: 1
```

A violation that crosses an edge is cut there, with `<` if it began earlier and `>` if it goes on.
The last line counts the shown pairs' violations that have no time in the window. How the trace ends
is only given if the window reaches that end, and a bare `No violations` becomes
`No violations in this window`.

In the picture, the window fills the strips. The axis still counts from the trace's start, so the
label `84990 µs` is `+84990us` for the next zoom. A thin bar above the axis stands for the whole
trace, with the window's part picked out.

## Showing one island

`--only DOMAIN` reports and draws just that domain and all that's nested in it, indented from there.
Every state keeps its column and its shade, and the trace starts and ends where it did. It goes with
any window. For the example, `--only radio` gives:

```
Residency in microseconds, from 0 to 100000

domain    run  idle  retention    off  (total)
radio   21000     0          0  79000   100000
  phy   56500     0          0  43500   100000

Violations, where a parent slept while its child was active

parent  child  count  total         first       longest
radio   phy        1  37000  18000..55000  18000..55000
```

All that follows the residencies is about the pairs whose child is shown. That includes DOMAIN against
its own parent, whose violations are just pale bars above DOMAIN's strip, with a red triangle over a
very thin one.

A line that begins `No violations` still speaks for the whole chip, unless it says otherwise. If a
hidden pair has anything to list in the window, as with `--only cpu` in the example, it's one of these:

    No violations in the domains shown
    No violations in the domains shown, in this window
    No violations in the domains shown, in the time that could be checked

## Exit codes

| Code | Meaning |
|-|-|
| 0 | It saved the picture and printed the report, with or without violations. |
| 1 | An input has a mistake. |
| 2 | The command line is wrong, the inputs have no such window or domain, or a file can't be read. |
| 3 | The picture or the report can't be written. |
| 141 | The report went to a pipe that was closed early. There's no message. |

[NOTES.md](NOTES.md) has the rules that always hold, and the rarer cases.

## What's proved, and what's tested

These things are proved for every input, in the whole trace or in any window:

- **The inputs.** A trace's line is accepted exactly when it's valid, and is recorded just as it's
  written. A chip that's accepted has an active state, and its domains are in tree order. No picture
  is saved and no report is printed unless both files were read to their ends and accepted.
- **The residencies.** A domain's time in a state is the number of microseconds that its lines put it
  there, and its times add up to exactly the window's duration.
- **The violations.** Those that are found are exactly the moments when a child is at depth zero and
  its parent is deeper. A pair's unchecked time, and how it ends, are also found exactly.
- **The all-clear.** What follows the residencies begins `No violations` exactly when no shown pair has
  a violation, and then says `in the domains shown` if a hidden pair has one. A bare `No violations`
  means that no pair would have one whatever states filled the unknown time, and that the trace doesn't
  end with a parent asleep over an active child.
- **What's chosen.** The window for `--from` and `--to` is the one between their times. The time that
  `--around` widens is all in violation. An island is exactly a domain and all that's nested in it.
- **The picture's arithmetic.** A deeper state's shade is never lighter than a shallower one's, which
  rests on a table that's checked when the program is built. A strip's spans and stacks fill it with no
  gap or overlap, each at the place for its time. A child's marks are at least two columns wide, cover
  all of its violations, and account for their number and their time.

The proofs stop short of the command line, the files and most of what's printed, and they say nothing
about a run that crashes. These things are only tested:

- The options and the chip file are read correctly, every line of the trace is passed on, and each
  refusal has the right message and exit code.
- `--around` finds the Nth violation and takes all of it, and the report and the picture use the window
  and the island that were chosen.
- The report prints what was found, with each pair's count, total, first and longest violation, and
  with the number that are outside the window.
- The SVG shows what was worked out. That includes the states in each stack, the columns that are
  striped, the triangles, the tooltips, the axis and the legend.

The tests generate chips, traces, windows and islands, and compare the report and the SVG's shapes with
slow models. No test renders the picture. Other tests make the disk fail, and a script runs a million
changes through the built program.

To check a change, run `stet prove --thorough` and then `stet test --thorough --scripts`. The rule for
a violation is stated in src/rules.stet, and `stet prove --list-claims` lists all that's proved.
