# Power domain residency picture

Reads a tree of nested power domains and a trace of their state changes. It prints how long each
domain spent in every state, and saves an SVG with a strip for each domain, darker where it sleeps
more deeply. Wherever a parent sleeps while its child is active, that's a *violation*, marked in red.

    stet build
    tmp/main example/watch.chip example/watch.trace --out tmp/watch.svg

```
Residency in microseconds, from 0 to 100000

domain       run   idle  retention    off  (total)
soc        40000  10000      50000      0   100000
  cpu      33500      0      36500  30000   100000
    core0  26500   6000      37500  30000   100000
    core1   5000   5000          0  90000   100000
  radio    21000      0          0  79000   100000
    phy    56500      0          0  43500   100000
  sensors  15000      0      85000      0   100000
    accel  15020      0      84980      0   100000

Violations, where a parent slept while its child was active

parent   child  count  total         first       longest
radio    phy        1  37000  18000..55000  18000..55000
sensors  accel      1     20  85000..85020  85000..85020
```

It exits with 0 once it has reported, with or without violations; 1 for a mistake in an input; 2 for
a wrong command line, a window or a domain that the inputs don't have, or a file that can't be read;
and 3 if the output can't be written. If the report goes to a pipe that's closed early, it ends
quietly with 141.

Don't send the picture and the report to one place. It isn't refused, but `--out /dev/stdout` prints
the report after the SVG, which spoils it, and `--out x > x` loses the report.

## The inputs

The chip file gives each state's depth, where zero means active, and nests the domains by indenting
them. A chip with no state at depth 0 is refused, since no trace of it could have a violation.

    [states]
    run 0
    off 1

    [domains]
    soc
      cpu

The trace has a line `TIME DOMAIN STATE` for each change, in order of time, in whole microseconds.
It ends at its last timestamp, which may be on a line `TIME end`:

    0   soc run
    0   cpu run
    30  soc off
    100 end

Names are single words that don't begin with `[`, and a state can't be called `(unknown)` or
`(total)`. `#` starts a comment, and lines end with LF or CR LF. A domain's time before its first
line is reported as `(unknown)`, and is never part of a violation.

## What a trace can't show

A domain is only compared with its own parent. A microsecond is *unchecked* when either of the two
is unknown, unless the parent is known to be active or the child is known to be asleep. Pairs with
such time are listed after the violations, in the children's tree order:

```
No violations in the time that could be checked

Unchecked, where an unknown state could hide a violation

parent  child  total
soc     cpu       40
```

Last comes a line such as `The trace ends with soc asleep and cpu active` for each pair that's left
so once all the lines have taken effect, with or without `end`. That's how a capture looks when the
violation hangs the chip. The report only says a bare `No violations` if it has nothing to list.

An unknown state at the very last timestamp doesn't change the report, since it lasts no time. So a
trace whose last line puts a parent to sleep over a child that was never mentioned, or wakes a child
of an unknown parent, can still get a bare `No violations`, though a hang could hide there.

## The picture

A violation puts red stripes and a red bar on the parent, and a paler bar on the child. A triangle
points out a very thin one.

A child's violations that would touch share one mark, whose tooltips give their count and their total
time, as in `599 violations for 599 µs in 1000000..599000001 µs: soc asleep, cpu active`. Its bars
cover them all, but it's only striped in the columns where they take at least half of the time. A
column is exactly a thousandth of the window.

A strip is 1,000 columns wide and 28 pixels tall. Where spans are too brief to draw side by side,
their states are stacked, and a span that's shorter than a column's time is stacked with the time
around it. Each state is sure of 3 pixels in a stack of up to four states, 2 in one of five or six,
and 1 in a larger one, as far as they go. The rest are shared out by time. So brief states still look
larger than they were: in a browser, hover over a span or a bar for its exact times. A state that
comes once in a stack gives its own start and end, and one that comes again gives the stack's.

## Zooming in

To report and draw just a window of the trace, add one of these:

    --from 84980 --to 85040               timestamps, as in the report
    --from +50ms --to +0.06s              times since the trace's start, as on the axis
    --around accel                        a domain's first violation against its parent
    --around phy --nth 1 --margin 1.5ms   its Nth, with this much time on each side

A window includes its start but not its end, and `--from` and `--to` default to the trace's. A length
ends in `us`, `ms` or `s`, and has to come to whole microseconds. Without `--margin`, a violation is
widened on each side by its own length, and it's never widened past the trace's ends. The whole trace
is still read, and a mistake anywhere in it is refused. A window that's the whole trace changes
nothing.

The report then counts only the window's time. For the example, `--from +50ms --to +0.06s` ends:

```
parent  child  count  total          first        longest
radio   phy        1   5000  <50000..55000  <50000..55000

Violations outside this window: 1
```

A violation that crosses an edge is cut there, with `<` if it began earlier and `>` if it goes on.
The longest goes by its time inside the window, and the earliest wins a tie. The last line counts the
violations, of all shown pairs, that have no time in the window. How the trace ends is only given if
the window reaches that end, and a bare `No violations` becomes `No violations in this window`.

In the picture, the window fills the strips, and tooltips give only time inside it. The axis still
counts from the trace's start, so the label `84990 µs` is `+84990us` for the next zoom. A thin bar
above the axis stands for the whole trace, with the window's part picked out.

## Showing one island

`--only DOMAIN` reports and draws just that domain and all that's nested in it, indented from there.
For the example, `--only radio` gives:

```
Residency in microseconds, from 0 to 100000

domain    run  idle  retention    off  (total)
radio   21000     0          0  79000   100000
  phy   56500     0          0  43500   100000

Violations, where a parent slept while its child was active

parent  child  count  total         first       longest
radio   phy        1  37000  18000..55000  18000..55000
```

All that follows the residencies is about the pairs whose child is shown. That includes DOMAIN against
its own parent, whose violations are pale bars above DOMAIN's strip. A red triangle points down at a
very thin one. Every state keeps its column and its shade, and the trace starts and ends where it did.
Both files are still read in full, and a mistake anywhere in them is refused. It goes with any window,
and `--around` may name a domain that isn't shown.

A line that begins `No violations` still speaks for the whole chip, unless it says otherwise. If a
hidden pair has a violation, unchecked time or such an ending in the window, as with `--only cpu` in
the example, it's one of these:

    No violations in the domains shown
    No violations in the domains shown, in this window
    No violations in the domains shown, in the time that could be checked

## What's proved, and what's tested

Proved, about the inputs:
- A trace's line is accepted exactly when it's blank, or has a valid time and the chip's names, keeps
  time in order and doesn't follow `end`. It also has to be UTF-8 outside its comment, with no
  carriage return in its middle. An accepted line is recorded just as it's written.
- A trace runs from its first timestamp to its last. Once its lines are accepted, it's refused only
  if that's no time at all.
- A chip's domains are in tree order: each comes after its parent, with only that parent's other
  descendants between them. Its states are in order of depth, and no two domains, or two states,
  share a name. No name begins with `[`, and no state is called `(unknown)` or `(total)`. At least
  one state is at depth 0.
- No picture is saved and no report is printed unless both files were read to their ends and
  accepted. A run only succeeds if the picture and the report were both written.

Proved, about choosing what to show:
- `--from` and `--to` choose the window between their times. It's accepted exactly when it's in the
  trace, and isn't empty or backward.
- The time that `--around` picks is all in violation, by the domain that it names. It's widened by
  just the margin, or its own length, as far as the trace's ends. That it finds the Nth violation
  whenever there is one, and takes all of it, is only tested.
- The island found for `--only` is exactly that domain and all that's nested in it, however deeply.
  One is found exactly when the chip has that name. If it's the chip's only root, the island is the
  whole chip.

Proved, about the numbers, in the whole trace or any window:
- At every microsecond, a domain is given the state on its last line at or before that time, or
  `(unknown)` if there's no such line.
- A domain's residency in a state is the number of microseconds that its lines put it there. Its
  times, with any `(unknown)`, add up to exactly the window's duration.
- The violations found are exactly the window's moments when the lines put a child at depth zero and
  its parent at a depth above zero.
- A pair's unchecked time is exactly the number of the window's microseconds that are unchecked as
  defined above, and none of them is part of a violation.
- The residencies, the time in violation and the unchecked time of two adjoining windows add up to
  those of the two joined.
- A pair is found to end with the parent asleep and the child active exactly when their last lines
  leave them so and the window reaches the trace's end.

Proved, about the all-clear. A pair is *clear* if the window gives it no violation, no unchecked time
and no such ending:
- A line that begins `No violations` is never printed if a shown pair has a violation in the window.
  If a hidden pair has one, the line says `in the domains shown`.
- The report says a bare `No violations` exactly when it covers the whole trace and every pair, shown
  or not, is clear. Then there would be no violation, whatever states filled the unknown time.
- It says `No violations in the domains shown` exactly when it covers the whole trace and the shown
  pairs are clear, but another pair isn't.
- It says `No violations in this window` exactly when it covers a smaller window and every pair is
  clear, and `No violations in the domains shown, in this window` if just the shown pairs are. If
  nothing follows either line, the shown pairs have no violation in the rest of the trace either,
  though they may have unchecked time or such an ending there.
- It says `in the time that could be checked` exactly when the shown pairs have no violation but
  aren't all clear. That line says `in the domains shown` exactly when a hidden pair isn't clear.

Proved, about what's worked out for the picture:
- The shade chosen for a deeper state is no lighter, in red, green or blue, than a shallower one's.
  This rests on a table of shades that's checked when the program is built. That different depths
  get different shades is only tested, for up to 100 sleep depths. Beyond 128, two may share one.
- A strip is divided into blocks, each a span or a stack, with no gap or overlap in pixels or in time.
  Each begins and ends at the pixel for its time. A stack is at most two pixels wide, or three at the
  strip's end.
- Each block stands for at least a column's time. A shorter span is all in one stack, and so never
  fills a column alone.
- The heights in a stack add up to 28 pixels. Each state gets at least 3 if there are up to four, 2
  if there are up to six, and 1 if there are up to 28. If there are up to 12, each gets at least its
  time's share of 16 pixels. That all the rest goes by time is only tested.
- A child's marks cover all of its violations, each with at least two columns. They cover no other
  column, except to widen a violation to two. They don't touch each other, their counts add up to the
  number of its violations, and their times to its time in violation. Which of a mark's columns are
  striped is only tested. Two children's marks can still cover each other on their parent.
- The thin bar above the axis picks out just the window's part of the trace, widened to two pixels if
  it's narrower. That part never sticks out of the bar.

The proofs stop short of the command line and the files. These are only tested:
- Reading the options, passing each one on, and refusing those that don't go together.
- Stopping, with no picture and no report, for a window or a domain that the inputs don't have.
- Reading the chip file's names, depths and indentation, and refusing its mistakes.
- Splitting the trace file into lines and passing each one on, the messages and the exit codes.
- That the report and the picture use the window and the island that were chosen, and that a shown
  domain has the same times and violations in them as without `--only`.
- Printing the tables and the lines on how the trace ends, including each pair's count, total, first
  and longest violation, the `<` and `>`, and the number of violations outside the window.
- All that's written into the SVG: the rows, blocks, shades and marks, which states are in a stack
  and for how long, the tooltips, the axis, the subtitle, the bar, the legend and the picture's size.

The tests generate chips of up to eight domains and eight states, with one root or several, their
islands, and windows of their traces. They compare the report with a model that looks at each
microsecond, and read the SVG back to compare its shapes with a model too. They check that nothing
is cut off and no label is covered, taking a character to be 0.6 of the font's size wide; no test
renders the picture. The fixed styling is compared with src/golden/small.svg, and a script runs a
million changes through the built program, whole, in windows and for an island. Other tests fill the
disk, and make each call to it fail in turn.

The proofs say nothing about a run that crashes. Overflow and indexes are checked at run time where
they aren't proved.
