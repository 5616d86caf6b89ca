# Power domain residency picture

Reads a tree of nested power domains and a trace of their state changes. It prints how long each
domain spent in every state, and saves an SVG with a strip for each domain, darker where it sleeps
more deeply. Wherever a parent sleeps while its child is active, that's a *violation*, marked in red.

    stet build
    tmp/main example/watch.chip example/watch.trace --out tmp/watch.svg

```
Residency in microseconds, from 0 to 100000

domain       run   idle  retention    off  (total)
soc        40000  10000      50000      0   100000
  cpu      33500      0      36500  30000   100000
    core0  26500   6000      37500  30000   100000
    core1   5000   5000          0  90000   100000
  radio    21000      0          0  79000   100000
    phy    56500      0          0  43500   100000
  sensors  15000      0      85000      0   100000
    accel  15020      0      84980      0   100000

Violations, where a parent slept while its child was active

parent   child  count  total         first       longest
radio    phy        1  37000  18000..55000  18000..55000
sensors  accel      1     20  85000..85020  85000..85020
```

It exits with 0 once it has reported, with or without violations; 1 for a mistake in an input; 2 for
a wrong command line or a file that can't be read; and 3 if the output can't be written. If the
report goes to a pipe that's closed early, it ends quietly with 141.

Don't send the picture and the report to one place. It isn't refused, but `--out /dev/stdout` prints
the report after the SVG, which spoils it, and `--out x > x` loses the report.

## The inputs

The chip file gives each state's depth, where zero means active, and nests the domains by indenting
them:

    [states]
    run 0
    off 1

    [domains]
    soc
      cpu

The trace has a line `TIME DOMAIN STATE` for each change, in order of time, in whole microseconds.
It ends at its last timestamp, which may be on a line `TIME end`:

    0   soc run
    0   cpu run
    30  soc off
    100 end

Names are single words that don't begin with `[`, and a state can't be called `(unknown)` or
`(total)`. `#` starts a comment, and lines end with LF or CR LF. A domain's time before its first
line is reported as `(unknown)`, and is never part of a violation.

## What a trace can't show

A domain is only compared with its own parent. A microsecond is *unchecked* when either of the two
is unknown, unless the parent is known to be active or the child is known to be asleep. Pairs with
such time are listed after the violations, in the children's tree order:

```
No violations in the time that could be checked

Unchecked, where an unknown state could hide a violation

parent  child  total
soc     cpu       40
```

Last comes a line such as `The trace ends with soc asleep and cpu active` for each pair that's left
so once all the lines have taken effect, with or without `end`. That's how a capture looks when the
violation hangs the chip. The report only says a bare `No violations` if it has nothing to list.

An unknown state at the very last timestamp doesn't change the report, since it lasts no time. So a
trace whose last line puts a parent to sleep over a child that was never mentioned, or wakes a child
of an unknown parent, can still get a bare `No violations`, though a hang could hide there.

## The picture

A violation puts red stripes and a red bar on the parent, and a paler bar on the child. A triangle
points out a very thin one.

A strip is 1,000 columns wide and 28 pixels tall. Where spans are too brief to draw side by side,
their states are stacked, and a span that's shorter than a column's time is stacked with the time
around it. In a stack of up to nine states, each gets 3 pixels, and the rest are shared out by time.
In a larger one, each gets a pixel, as far as they go. So brief states still look larger than they
were: in a browser, hover over a span or a bar for its exact times. A state that comes once in a
stack gives its own start and end, and one that comes again gives the stack's.

## What's proved, and what's tested

Proved, about the numbers:
- A trace's line is accepted exactly when it's blank, or has a valid time and the chip's names, keeps
  time in order and doesn't follow `end`. It also has to be UTF-8 outside its comment, with no
  carriage return in its middle. An accepted line is recorded as the time, domain and state that it
  spells.
- A trace runs from its first timestamp to its last. Once its lines are accepted, it's refused only
  if that's no time at all.
- At every microsecond, a domain's spans give the state on its last line at or before that time, or
  `(unknown)` if there's no such line.
- A domain's residency in a state is the number of microseconds that its lines put it there. Its
  times, with any `(unknown)`, add up to exactly the trace's duration.
- The violations found are exactly the moments when the lines put a child at depth zero and its
  parent at a depth above zero.
- A pair's unchecked time is exactly the number of microseconds that are unchecked as defined above,
  and none of them is part of a violation.
- A pair is found to end with the parent asleep and the child active exactly when their last lines
  leave them so.
- The text that follows the residencies is a bare `No violations` exactly when no pair has a
  violation, unchecked time or such an ending. Then there would be no violation, whatever states
  filled the unknown time.
- A chip's domains are in tree order: each comes after its parent, with only that parent's other
  descendants between them. Its states are in order of depth, and no two domains, or two states,
  share a name. No name begins with `[`, and no state is called `(unknown)` or `(total)`.
- No picture is saved and no report is printed unless both inputs were read to their ends without a
  refusal. A run only succeeds if the picture and the report were both written, though the exit code
  that says so is only tested.

Proved, about what's worked out for the picture:
- The shade chosen for a deeper state is no lighter, in red, green or blue, than a shallower one's.
  This rests on a table of shades that's checked when the program is built. That different depths
  get different shades is only tested, for up to 100 sleep depths. Beyond 128, two may share one.
- A strip is divided into blocks with no gap or overlap, in pixels or in time, and each begins and
  ends at the pixel for its time. A block with several spans is at most two pixels wide, or three if
  it's the last.
- Each block stands for at least a column's time. A shorter span is all in one block, and so never
  has one to itself.
- The heights worked out for a stack add up to 28 pixels. Each is at least 3 if there are up to nine,
  and at least 1 if there are up to 28. That the rest goes by time is only tested.
- Every violation's pixels are marked, and at least two of them. No pixel is marked but a violation's
  own, or those that widen it to two. A child's marks don't touch, and their counts add up to the
  number of its violations.

The proofs stop short of the files at both ends. These are only tested:
- Reading the chip file's names, depths and indentation, and refusing its mistakes.
- Splitting the trace file into lines and passing each one on, the messages and the exit codes.
- Printing the tables and the lines on how the trace ends, including each pair's count, total, first
  and longest violation.
- All that's written into the SVG: the rows, blocks, shades and marks, which states are in a stack
  and for how long, the tooltips, the axis, the legend and the picture's size.

The tests generate chips of up to eight domains and eight states, with one root or several. They
compare the report with a model that looks at each microsecond, and read the SVG back to compare its
shapes with a model too. They check that nothing is cut off and no label is covered, taking a
character to be 0.6 of the font's size wide; no test renders the picture. The fixed styling is
compared with src/golden/small.svg, and a script runs a million changes through the built program.
Other tests fill the disk, and make each call to it fail in turn.

A claim says nothing about a run that panics. Overflow and indexes are checked at run time where they
aren't proved.
