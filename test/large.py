#!/usr/bin/env python3
"""Runs a trace of a million changes, and checks the report and the picture against a replay.
Then it does so for two windows that make up the trace, and for one island."""
import os
import random
import subprocess
from xml.etree import ElementTree

STATES = {"run": 0, "idle": 1, "retention": 2, "off": 3}
# The second root's name has to be escaped, which a strict XML parser checks.
PARENTS = {"soc": None, "cpu": "soc", "core": "cpu", "radio": "soc", "<r&d>": None}
START = 1_700_000_000_000_000

with open("chip", "w") as chip:
    chip.write("[states]\n" + "".join(f"{name} {depth}\n" for name, depth in STATES.items()))
    chip.write("[domains]\nsoc\n  cpu\n    core\n  radio\n<r&d>\n")

rng = random.Random(1)
time = START
current = dict.fromkeys(PARENTS, "run")
residency = {domain: dict.fromkeys(STATES, 0) for domain in PARENTS}
runs = {domain: [] for domain in PARENTS}  # each violation's start and end
with open("trace", "w") as trace:
    trace.writelines(f"{time} {domain} run\n" for domain in PARENTS)
    for _ in range(1_000_000):
        delay = rng.randrange(50)
        time += delay
        for domain, parent in PARENTS.items():
            residency[domain][current[domain]] += delay
            if delay and parent and STATES[current[domain]] == 0 and STATES[current[parent]] > 0:
                found = runs[domain]
                start = found.pop()[0] if found and found[-1][1] == time - delay else time - delay
                found.append((start, time))
        domain = rng.choice(list(PARENTS))
        current[domain] = rng.choice(list(STATES))
        trace.write(f"{time} {domain} {current[domain]}\n")


def run_program(*options):
    """Returns the report, and leaves the picture in out.svg."""
    command = [os.environ["PROGRAM"], "chip", "trace", "--out", "out.svg", *options]
    return subprocess.check_output(command, text=True)


def sections(report):
    """Splits a report at its blank lines, and each line into words."""
    return [[line.split() for line in part.splitlines()] for part in report.split("\n\n")]


_, table, _, violations, *endings = sections(run_program())
assert table[1:] == [
    [domain, *map(str, times.values()), str(time - START)] for domain, times in residency.items()
]
assert violations[1:] == [
    [
        PARENTS[domain],
        domain,
        str(len(found)),
        str(sum(end - start for start, end in found)),
        "{}..{}".format(*found[0]),
        "{}..{}".format(*max(found, key=lambda run: run[1] - run[0])),
    ]
    for domain, found in runs.items()
    if found
]
assert sum(endings, []) == [
    f"The trace ends with {parent} asleep and {domain} active".split()
    for domain, parent in PARENTS.items()
    if parent and STATES[current[domain]] == 0 and STATES[current[parent]] > 0
]


def read_bar(tip):
    """Returns a mark's count and time. A lone violation gives just its start and its end."""
    count, _, _, amount, *_ = tip.split()
    if count == "1":
        start, end = map(int, amount.split(".."))
        return 1, end - start
    return int(count.replace(",", "")), int(amount)


def read_picture():
    """Returns each row's time in each state, and its violations' count and time, by tooltips."""
    assert os.path.getsize("out.svg") < 2_000_000
    drawn, marked = {}, {}
    for row in ElementTree.parse("out.svg").iterfind("{*}g[@class='row']"):
        name = row.findtext("{*}text")
        times = drawn[name] = dict.fromkeys(STATES, 0)
        for tip in row.iterfind("{*}rect/{*}title"):
            state, _, amount, *_ = tip.text.split()
            if state in STATES:
                times[state] += int(amount)
        bars = [read_bar(tip.text) for tip in row.iterfind("{*}rect[@y='-6']/{*}title")]
        marked[name] = (sum(count for count, _ in bars), sum(total for _, total in bars))
    return drawn, marked


def tally(found):
    return len(found), sum(end - start for start, end in found)


# The picture is well-formed and stays small, and its tooltips account for every microsecond
# and every violation.
assert read_picture() == (residency, {domain: tally(found) for domain, found in runs.items()})

# Two windows that meet inside a violation add up to the whole.
cut = next(start + 1 for start, end in runs["core"][10_000:] if end - start > 1)
added = {domain: dict.fromkeys(STATES, 0) for domain in PARENTS}
for option, left, right in ("--to", START, cut), ("--from", cut, time):
    _, table, _, violations, *_, outside = sections(run_program(option, str(cut)))
    inside = {
        domain: [min(b, right) - max(a, left) for a, b in found if a < right and left < b]
        for domain, found in runs.items()
    }
    assert [line[1:4] for line in violations[1:]] == [
        [domain, str(len(parts)), str(sum(parts))] for domain, parts in inside.items() if parts
    ]
    left_out = sum(len(runs[domain]) - len(inside[domain]) for domain in PARENTS)
    assert outside == [f"Violations outside this window: {left_out}".split()]

    reported = {domain: dict(zip(STATES, map(int, times))) for domain, *times in table[1:]}
    tallies = {domain: (len(parts), sum(parts)) for domain, parts in inside.items()}
    assert read_picture() == (reported, tallies)
    for domain, times in reported.items():
        for state, amount in times.items():
            added[domain][state] += amount
assert added == residency

# The last violation can be found among all the others.
report = run_program("--around", "core", "--nth", str(len(runs["core"])), "--margin", "0us")
assert report.startswith("Residency in microseconds, from {} to {}, in".format(*runs["core"][-1]))

# An island keeps its times and its violations, including those against its own parent.
island = ["cpu", "core"]
_, table, _, violations, *_ = sections(run_program("--only", "cpu"))
assert table[1:] == [
    [domain, *map(str, residency[domain].values()), str(time - START)] for domain in island
]
assert [line[:3] for line in violations[1:]] == [
    [PARENTS[domain], domain, str(len(runs[domain]))] for domain in island
]
assert read_picture() == (
    {domain: residency[domain] for domain in island},
    {domain: tally(runs[domain]) for domain in island},
)

# The second root has no pairs, but the first one's violations still rule out a bare all-clear.
report = run_program("--only", "<r&d>")
assert report.endswith("\n\nNo violations in the domains shown\n")
