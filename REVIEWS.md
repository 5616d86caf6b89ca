# Reviews

## 2027-01-07, at b60044d

**No bug found.**

### What was tried
- 10,000 random runs against a model written for this review, with up to 60 domains, 28 states and
  times up to 2^63 - 1, with ties, bursts and unknown time, and with `--only`, `--from`, `--to` and
  `--around` mixed. Every report matched exactly, and so did the SVG's rows, tooltip times, marks,
  order of shades and ticks. Five pictures were looked at in Chromium.
- Odd names (`end`, markup, Hebrew, Chinese), invisible indentation, bad and repeated options, and
  each file twice over.
- The example trace cut at every byte, a trace replaced and one rewritten while it was being read,
  `--out` through links and onto an input, and the picture piped back in.
- Size: five million changes over 60 domains took 2 s and 143 MB, or 5 s in a wide window. The slowest
  was 20 s, for a wide window of two million changes over 999 children of one busy parent.

### For the owner to decide
Each of these was seen, and looks deliberate, but could mislead a user. The likeliest to hurt is first.
The example is example/watch.chip with example/watch.trace, and other states are `on 0` and `off 1`.

1. **With `--only`, an all-clear can sound like the whole chip's.** On the example,
   `--only cpu --around accel` centers the window on a violation, and ends with just
   `No violations in this window`. `No violations in the time that could be checked` also ignores
   hidden pairs. The ticket asks for both, but nothing in such a report or its picture says that
   domains were left out. Should it?
2. **The whole trace goes the other way, against the ticket.** On the example, `--only cpu` ends with
   `No violations in the domains shown`, where the ticket asks for `No violations`. That's the open
   question in NOTES.md, and is best settled together with 1.
3. **A hang shows only in the report.** With soc over cpu, `0 soc on`, `0 cpu on`, `100 soc off`
   reports that the trace ends with soc asleep and cpu active. But the picture has no warning,
   `--around cpu` says `only 0 violations`, and `--to 99` gives just `No violations in this window`.
   Should the picture mark such an ending?
4. **One child's mark hides another's on their parent.** With soc over a and b, `0 soc on`, `0 a on`,
   `0 b on`, `30 soc off`, `60 soc on`, `100 end` draws two red bars in one place. The top one's
   tooltip is `1 violation in 30..60 µs: soc asleep, b active`. NOTES.md says that violations which
   touch share a mark that counts them, but that only holds for one child. The report and the pale
   bars have both. Should the parent's bar name both, or should NOTES.md say "a child's"?
5. **A brief violation against DOMAIN's own parent is easy to miss.** On the example, `--only accel`
   draws it as a pale bar of 2 by 6 pixels, with no triangle, which looks much like a tick of the
   axis. Is that enough for rule 6?
6. **Some doubtful inputs get a bare `No violations`:**
   - a trace with no `end` that was cut off between lines, such as the example's first 18 lines;
   - `0 soc on`, `100 soc off`, where cpu is never mentioned (this and the one above were settled
     earlier);
   - `50 soc off` and then `50 soc on` over an active cpu, since that sleep lasts no time;
   - a chip whose depths are numbered from 1, so that no state is active. Should it be refused?
7. **In a stack of over 28 states, the longest can get no height.** With 30 states, 29 of them for
   1 µs each and then the active one until 100000, the active one has 71% of the first column's time
   and none of its pixels. Few chips have so many states.
