# Notes

## Open questions about the spec
None.

## Rules that must always hold
1. A moment is called a violation exactly when a child is at depth zero and its parent's depth is
   above zero.
2. A pair's microsecond is unchecked exactly when either domain is unknown, unless the parent is
   known to be active or the child is known to be asleep. It's never counted as a violation.
3. Every microsecond is credited to the state that the domain was really in, so each domain's
   residency times, in whole microseconds, add up to exactly the window's duration. The window is the
   whole trace unless a smaller one is chosen.
4. A mistake anywhere in the input is refused, whatever the window, and never turned into a plausible
   report.
5. A line that begins "No violations" is true of every pair, hidden or not, unless it says "in the
   domains shown". A bare one is only given for the whole trace. It means that no pair would have a
   violation whatever states filled the unknown time, and that the trace doesn't end with a parent
   asleep over an active child.
6. A window changes no microsecond's states, nor whether it's a violation or unchecked. So the times
   of two adjoining windows add up to those of the two joined, and a window that's the whole trace
   gives exactly the report and picture that no window does.
7. `--only` changes no shown domain's times, nor its violations against its parent. With a chip's
   only root, it gives exactly the report and picture that no `--only` does.
8. Rows are in tree order, with every parent above its children.
9. A deeper state is never shaded lighter than a shallower one.
10. A child's marks account for all of its time in violation in the window, and no violation is too
    brief to see.
11. A span shorter than a column's time, which is a thousandth of the window, never fills a column
    alone.

## Other rules

### The inputs
- Changes at one timestamp take effect together. A domain's last one holds, and a state that lasts
  no time is neither drawn nor a violation, though it counts for how the trace ends.
- Timestamps and depths are from 0 to 2^63 - 1.
- A trace is refused if its time goes backward, it covers no time, it goes on after `end`, or it
  names a domain or a state that the chip lacks. Refused input leaves the picture's file untouched.
- A line has to be UTF-8 outside its comment. A carriage return in its middle is refused, even in a
  comment. One at either end of a trace's line is ignored.
- Domains are indented with spaces and tabs only, and a tab never matches any number of spaces.
- A name is case-sensitive and printable, and can't begin with `[` or be listed twice. A state can't be
  called `(unknown)` or `(total)`. Any domain may use any state.

### The command line
- A malformed option is refused before any file is read. A mistake in either file exits with 1 even if
  the window or `--only` is wrong. If both of those are wrong, the message is about `--only`.
- A TIME or a LENGTH may have any number of digits. One that's too large for any trace is outside
  this one, and as a margin it reaches both ends.
- `--around` may name a domain that `--only` doesn't show.
- `--out` is refused if it names one of the inputs, but not if it's where the report goes. So
  `--out /dev/stdout` prints the report after the SVG, which spoils it, and `--out x > x` loses the
  report.

### The report
- Siblings keep the file's order, and pairs are listed in their children's order. States are listed
  from the shallowest to the deepest.
- The `(unknown)` column, and the legend's key for it, appear only if a domain that's shown has such
  time in the window.
- One violation runs on through a change from one sleep state to another, or from one active state to
  another.
- The longest violation goes by its time inside the window, and the earliest wins a tie. One that
  begins or ends exactly at a window's edge, or the trace's end, gets no `<` or `>` there.
- How the trace ends lasts no time, so `--around` and `Violations outside this window` don't count it.
- For the same reason, an unknown state at the very last timestamp doesn't change the report. A trace
  whose last line puts a parent to sleep over a child that was never mentioned, or wakes a child of an
  unknown parent, can still get a bare `No violations`, though a hang could hide there.

### The picture
- Shades are spaced by the order of the chip's depths, and not by their size. States of equal depth
  share a shade. Up to 100 sleep depths each get their own, and beyond 128, two may share one.
- A stack stands for at least a column's time, and is at most two pixels wide, or three at the strip's
  end. It takes the time that it lacks from the span after it, or at the end from the one before, and
  that span's tooltips then give its parts. A span shorter than a column's time is never divided.
- A strip is 28 pixels tall. Each state is sure of 3 in a stack of up to four states, 2 in one of five
  or six, and 1 in a larger one, as far as they go. The rest are shared out by time. Unknown time
  counts as one of the states.
- A span or a violation that crosses the window's edge is as long as its part inside, in tooltips too.
- Tooltips use the trace's own timestamps. A state that comes once in a stack gives its own start and
  end, and one that comes again gives the stack's.
- A mark, and the window's part of the bar above the axis, are widened to two columns if they're
  narrower. Two children's marks can cover each other on their parent.
- Stripes stay within their mark's bars, which end at the last whole column. So the column in which a
  mark's last violation ends may have no stripes, even if that takes most of its time.
- The legend's two keys for violations appear together, if a domain that's shown has a violation in
  the window.
- An axis label is a whole number of µs, ms or s. A smaller window has fewer ticks if its labels are
  long.
- The picture grows to fit its names, however long they are.
