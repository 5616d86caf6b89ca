# Power domain residency picture

Reads a tree of nested power domains and a trace of their state changes. It prints how long each
domain spent in every state, and saves an SVG with a strip for each domain, darker where it sleeps
more deeply. Wherever a parent sleeps while its child is active, that's a *violation*, marked in red.

    stet build
    tmp/main example/watch.chip example/watch.trace --out tmp/watch.svg

```
Residency in microseconds, from 0 to 100000

domain       run   idle  retention    off  (total)
soc        40000  10000      50000      0   100000
  cpu      33500      0      36500  30000   100000
    core0  26500   6000      37500  30000   100000
    core1   5000   5000          0  90000   100000
  radio    21000      0          0  79000   100000
    phy    56500      0          0  43500   100000
  sensors  15000      0      85000      0   100000
    accel  15020      0      84980      0   100000

Violations, where a parent slept while its child was active

parent   child  count  total         first       longest
radio    phy        1  37000  18000..55000  18000..55000
sensors  accel      1     20  85000..85020  85000..85020
```

It exits with 0 once it has reported, with or without violations; 1 for a mistake in an input; 2 for
a wrong command line or a file that can't be read; and 3 if the output can't be written.

## The inputs

The chip file gives each state's depth, where zero means active, and nests the domains by indenting
them:

    [states]
    run 0
    off 1

    [domains]
    soc
      cpu

The trace has a line `TIME DOMAIN STATE` for each change, in order of time, in whole microseconds.
It ends at its last timestamp, which may be on a line `TIME end`:

    0   soc run
    0   cpu run
    30  soc off
    100 end

Names are single words, and `#` starts a comment. A domain's time before its first line is reported
as `(unknown)`, and is never part of a violation.

## The picture

A violation puts red stripes and a red bar on the parent, and a paler bar on the child. A triangle
points out a very thin one. Where spans are too brief to draw side by side, their states are stacked,
each about as tall as its share of the time. In a browser, hover over a span or a bar for its exact
times.

## What's proved, and what's tested

Proved, for every chip and trace once they've been read:
- The violations found are exactly the moments when a child is at depth zero and its parent's depth
  is above zero.
- A domain's residency in a state is the length of its spans in that state, and its times, with any
  `(unknown)`, add up to exactly the trace's duration.
- The domains are listed in tree order: each comes after its parent, with only that parent's other
  descendants between them.
- The shade chosen for a deeper state is no lighter, in red, green or blue, than a shallower one's.
  This rests on a table of shades that's checked when the program is built.
- Every violation is given a mark that's at least two pixels wide.

Only tested: reading the two files into a tree and spans, refusing mistakes, printing the tables,
placing things along the time axis, and writing the rows, shades and marks into the SVG. The tests
compare the report with a model that looks at each microsecond, read the SVG back, and run a million
changes through the built program. Overflow and indexes are checked at run time where they aren't
proved.
