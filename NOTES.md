# Notes

## Open questions about the spec
None.

## Rules that must always hold
1. A moment is called a violation exactly when a child is at depth zero and its parent's depth is
   above zero.
2. A pair's microsecond is unchecked exactly when either domain is unknown, unless the parent is
   known to be active or the child is known to be asleep. It's never counted as a violation.
3. Every microsecond is credited to the state that the domain was really in, so each domain's
   residency times, in whole microseconds, add up to exactly the window's duration. The window is the
   whole trace unless a smaller one is chosen.
4. A mistake anywhere in the input is refused, whatever the window, and never turned into a plausible
   report.
5. A line that begins "No violations" is true of every pair, hidden or not, unless it says "in the
   domains shown". A bare one is only given for the whole trace. It means that no pair would have a
   violation whatever states filled the unknown time, and that the trace doesn't end with a parent
   asleep over an active child.
6. A window changes no microsecond's states, nor whether it's a violation or unchecked. So the times
   of two adjoining windows add up to those of the two joined, and a window that's the whole trace
   gives exactly the report and picture that no window does.
7. `--only` changes no shown domain's times, nor its violations against its parent. With a chip's
   only root, it gives exactly the report and picture that no `--only` does.
8. Rows are in tree order, with every parent above its children.
9. A deeper state is never shaded lighter than a shallower one.
10. A child's marks account for all of its time in violation in the window, and no violation is too
    brief to see.
11. A span shorter than a column's time, which is a thousandth of the window, never fills a column
    alone.

## Other rules
- Changes at one timestamp take effect together. A domain's last one holds, and a state that lasts
  no time is neither drawn nor a violation, though it counts for how the trace ends.
- An interval `A..B` includes A but not B. One violation runs on through a change from one sleep
  state to another, or from one active state to another.
- Timestamps and depths are from 0 to 2^63 - 1.
- A trace is refused if its time goes backward, it covers no time, it goes on after `end`, or it
  names a domain or a state that the chip lacks. Refused input leaves the picture's file untouched.
- In either file, a carriage return in the middle of a line is refused, even in a comment. One at
  either end of a trace's line is ignored.
- A chip needs a domain, but no sleep state and no nesting. It may have several roots. Siblings keep
  the file's order.
- Domains are indented with spaces and tabs only, and a tab never matches any number of spaces.
- A name is case-sensitive and printable, and can't be listed twice. Any domain may use any state.
- States are listed from the shallowest to the deepest, and those of equal depth share a shade.
  Shades are spaced by the order of the chip's depths, and not by their size.
- The `(unknown)` column and the legend's key for it appear only if a domain that's shown has such
  time in the window.
- The legend's two keys for violations appear together, if a domain that's shown has a violation in
  the window.
- With `--only`, a violation against DOMAIN's own parent has no stripes and no red bar, since they
  belong to the parent's strip, which isn't drawn.
- The picture's axis counts from the trace's start. Tooltips and the report use its own timestamps.
- A stack stands for at least a column's time. It takes what it lacks from the span after it, or at
  the trace's end from the one before, and that span's tooltips then give its parts. A span shorter
  than a column's time is never divided.
- Unknown time counts as one of a stack's states.
- Stripes stay within their mark's bars, which end at the last whole column. So the column in which a
  mark's last violation ends may have no stripes, even if that takes most of its time.
- The picture grows to fit its names, however long they are.
- A malformed option is refused before any file is read. A window is only compared with the chip and
  the trace once both have been read, so a mistake in either exits with 1 even if the window is wrong.
  If `--only` and the window are both wrong, the message is about `--only`.
- A TIME or a LENGTH may have any number of digits. One that's too large for any trace is outside
  this one, and as a margin it reaches both ends.
- A violation that begins or ends exactly at a window's edge gets no `<` or `>` there, and nor does
  one that lasts until the trace's end.
- How the trace ends lasts no time, so `--around` and `Violations outside this window` don't count it.
- In the picture, a span or a violation that crosses the window's edge is as long as its part inside.
- An axis label is a whole number of µs, ms or s. A smaller window has fewer ticks if its labels are
  long.
- `--out` is refused if it names one of the inputs.
