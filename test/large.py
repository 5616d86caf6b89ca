#!/usr/bin/env python3
"""Runs a trace of a million changes, and checks the report and the picture against a replay."""
import os
import random
import subprocess
from xml.etree import ElementTree

STATES = {"run": 0, "idle": 1, "retention": 2, "off": 3}
# The second root's name has to be escaped, which a strict XML parser checks.
PARENTS = {"soc": None, "cpu": "soc", "core": "cpu", "radio": "soc", "<r&d>": None}
START = 1_700_000_000_000_000

with open("chip", "w") as chip:
    chip.write("[states]\n" + "".join(f"{name} {depth}\n" for name, depth in STATES.items()))
    chip.write("[domains]\nsoc\n  cpu\n    core\n  radio\n<r&d>\n")

rng = random.Random(1)
time = START
current = dict.fromkeys(PARENTS, "run")
residency = {domain: dict.fromkeys(STATES, 0) for domain in PARENTS}
runs = {domain: [] for domain in PARENTS}  # each violation's start and end
with open("trace", "w") as trace:
    trace.writelines(f"{time} {domain} run\n" for domain in PARENTS)
    for _ in range(1_000_000):
        delay = rng.randrange(50)
        time += delay
        for domain, parent in PARENTS.items():
            residency[domain][current[domain]] += delay
            if delay and parent and STATES[current[domain]] == 0 and STATES[current[parent]] > 0:
                found = runs[domain]
                start = found.pop()[0] if found and found[-1][1] == time - delay else time - delay
                found.append((start, time))
        domain = rng.choice(list(PARENTS))
        current[domain] = rng.choice(list(STATES))
        trace.write(f"{time} {domain} {current[domain]}\n")

command = [os.environ["PROGRAM"], "chip", "trace", "--out", "out.svg"]
report = subprocess.run(command, check=True, capture_output=True, text=True).stdout
_, table, _, violations, *endings = [
    [line.split() for line in part.splitlines()] for part in report.split("\n\n")
]
assert table[1:] == [
    [domain, *map(str, times.values()), str(time - START)] for domain, times in residency.items()
]
assert violations[1:] == [
    [
        PARENTS[domain],
        domain,
        str(len(found)),
        str(sum(end - start for start, end in found)),
        "{}..{}".format(*found[0]),
        "{}..{}".format(*max(found, key=lambda run: run[1] - run[0])),
    ]
    for domain, found in runs.items()
    if found
]
assert sum(endings, []) == [
    f"The trace ends with {parent} asleep and {domain} active".split()
    for domain, parent in PARENTS.items()
    if parent and STATES[current[domain]] == 0 and STATES[current[parent]] > 0
]

# The picture is well-formed and stays small, and its tooltips account for every microsecond
# and every violation.
assert os.path.getsize("out.svg") < 2_000_000
drawn, marked = {}, {}
for row in ElementTree.parse("out.svg").iterfind("{*}g[@class='row']"):
    times = drawn[row.findtext("{*}text")] = dict.fromkeys(STATES, 0)
    for tip in row.iterfind("{*}rect/{*}title"):
        state, _, amount, *_ = tip.text.split()
        if state in STATES:
            times[state] += int(amount)
    bars = row.iterfind("{*}rect[@y='-6']/{*}title")
    marked[row.findtext("{*}text")] = sum(int(tip.text.split()[0].replace(",", "")) for tip in bars)
assert drawn == residency
assert marked == {domain: len(found) for domain, found in runs.items()}
