# Reviews

## 2027-01-07, at b60044d

**No bug found.**

### What was tried
- 10,000 random runs against a model written for this review, with up to 60 domains, 28 states and
  times up to 2^63 - 1, with ties, bursts and unknown time, and with `--only`, `--from`, `--to` and
  `--around` mixed. Every report matched exactly, and so did the SVG's rows, tooltip times, marks,
  order of shades and ticks. Five pictures were looked at in Chromium.
- Odd names (`end`, markup, Hebrew, Chinese), invisible indentation, bad and repeated options, and
  each file twice over.
- The example trace cut at every byte, a trace replaced and one rewritten while it was being read,
  `--out` through links and onto an input, and the picture piped back in.
- Size: five million changes over 60 domains took 2 s and 143 MB, or 5 s in a wide window. The slowest
  was 20 s, for a wide window of two million changes over 999 children of one busy parent.

### For the owner to decide
Each of these was seen, and looks deliberate, but could mislead a user. The likeliest to hurt is first.
The example is example/watch.chip with example/watch.trace, and other states are `on 0` and `off 1`.

1. **With `--only`, an all-clear can sound like the whole chip's.** On the example,
   `--only cpu --around accel` centers the window on a violation, and ends with just
   `No violations in this window`. `No violations in the time that could be checked` also ignores
   hidden pairs. The ticket asks for both, but nothing in such a report or its picture says that
   domains were left out. Should it?
2. **The whole trace goes the other way, against the ticket.** On the example, `--only cpu` ends with
   `No violations in the domains shown`, where the ticket asks for `No violations`. That's the open
   question in NOTES.md, and is best settled together with 1.
3. **A hang shows only in the report.** With soc over cpu, `0 soc on`, `0 cpu on`, `100 soc off`
   reports that the trace ends with soc asleep and cpu active. But the picture has no warning,
   `--around cpu` says `only 0 violations`, and `--to 99` gives just `No violations in this window`.
   Should the picture mark such an ending?
4. **One child's mark hides another's on their parent.** With soc over a and b, `0 soc on`, `0 a on`,
   `0 b on`, `30 soc off`, `60 soc on`, `100 end` draws two red bars in one place. The top one's
   tooltip is `1 violation in 30..60 µs: soc asleep, b active`. NOTES.md says that violations which
   touch share a mark that counts them, but that only holds for one child. The report and the pale
   bars have both. Should the parent's bar name both, or should NOTES.md say "a child's"?
5. **A brief violation against DOMAIN's own parent is easy to miss.** On the example, `--only accel`
   draws it as a pale bar of 2 by 6 pixels, with no triangle, which looks much like a tick of the
   axis. Is that enough for rule 6?
6. **Some doubtful inputs get a bare `No violations`:**
   - a trace with no `end` that was cut off between lines, such as the example's first 18 lines;
   - `0 soc on`, `100 soc off`, where cpu is never mentioned (this and the one above were settled
     earlier);
   - `50 soc off` and then `50 soc on` over an active cpu, since that sleep lasts no time;
   - a chip whose depths are numbered from 1, so that no state is active. Should it be refused?
7. **In a stack of over 28 states, the longest can get no height.** With 30 states, 29 of them for
   1 µs each and then the active one until 100000, the active one has 71% of the first column's time
   and none of its pixels. Few chips have so many states.

## 2027-01-07, a second review, at 0f717ee

**No bug found.** This one looked where the first didn't. Its seven points still stand.

### What was tried
- 700 random chips, with each run compared to a related one and not to a model: the chip's sections
  swapped, ties reordered, every line doubled, and time shifted up to 2^63 - 1 or multiplied by 1000.
  Two adjoining windows added up, and 837 reported violations were found again by `--from` and `--to`
  and by `--around`. Lengths lay on both sides of 1,000, 2,000 and 3,000 µs. Names resembled numbers,
  options, markup and the report's own words, and each whole trace's SVG parsed as XML.
- Pipes: a trace sent a byte at a time, with its byte-order mark, CR LF and UTF-8 split up, and a
  pause of two minutes in the chip, in the trace, and in the readers of the report and the picture.
- 90 runs sent SIGINT, SIGTERM or SIGKILL at a random moment, and eight at once saving to one file.
  The picture was always a whole one, old or new, and no temporary file was left.
- UTF-16, gzip, NUL bytes and escape codes as a trace; swapped inputs; options before the files;
  folders, looping and dangling links, and file names that aren't UTF-8.
- Other kinds of size: 50,000 siblings (6 s, the slowest), 3,000 levels, 3,000 states, two million
  lines at one timestamp, a line of 200 MB, and `--nth 4000000` among five million violations.
- Seven pictures in Chromium, mostly of periodic wakeups and of busy chips.

### For the owner to decide
Each of these was seen, and breaks no written rule, but could mislead a user. The likeliest to hurt is
first. The numbers go on from the list above.

8. **Brief, regular violations look like one long one.** With soc off for ten minutes, and cpu on for
   1 µs of each second, soc is striped from end to end, as if cpu had never slept. The tooltip is
   `599 violations in 1000000..599000001 µs`, and only the report says that they come to 599 µs.
   Should a shared mark give its total time, or look different from an unbroken one?
9. **Stepping down through states hides good sleep.** Take states C0 to C8, and a domain that spends
   1 µs in each of C0 to C7 every 10 ms, for 20 s. It's in C8 for 99.9% of the time, but C8 gets 4 of
   the strip's 28 pixels, and each other state gets 3. With four states, the deepest gets 19.
   README.md gives the rule, and the table is right, but the strip looks like a battery drain. Should
   the brief states share a fixed part of the height?
10. **A chip with no nesting gets a bare `No violations`.** Strip the indentation from
    example/watch.chip, as a paste might, and the example ends with that line, since every domain is
    a root and no pair is compared. Should the report say that there was nothing to check?
11. **A second `--only` replaces the first, with no warning.** On the example,
    `--only radio --only cpu` shows just cpu's island, and ends with
    `No violations in the domains shown`, though radio's has one of 37 ms. Someone who wants two
    islands could type that. Should it be refused?
12. **`--out` replaces any file but that run's own inputs.** `watch.chip a.trace -o b.trace` puts the
    picture in place of another capture. And `--out x > x` loses the report, as README.md warns, but
    exits with 0. Should either be refused?
13. **A busy chip's picture is heavy.** A million random changes over 60 domains give an SVG of 14 MB
    with four states, and 41 MB with twelve. Chromium took 6 s and 20 s to show them, though the
    command took under a second. Is that acceptable, given `--only`?
