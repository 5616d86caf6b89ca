#!/usr/bin/env python3
"""Runs a trace of a million changes, and checks the report and the picture against a replay."""
import os
import random
import subprocess
from xml.etree import ElementTree

STATES = {"run": 0, "idle": 1, "retention": 2, "off": 3}
PARENTS = {"soc": None, "cpu": "soc", "core": "cpu", "radio": "soc"}
START = 1_700_000_000_000_000

with open("chip", "w") as chip:
    chip.write("[states]\n" + "".join(f"{name} {depth}\n" for name, depth in STATES.items()))
    chip.write("[domains]\nsoc\n  cpu\n    core\n  radio\n")

rng = random.Random(1)
time = START
current = dict.fromkeys(PARENTS, "run")
residency = {domain: dict.fromkeys(STATES, 0) for domain in PARENTS}
violating = dict.fromkeys(PARENTS, 0)
with open("trace", "w") as trace:
    trace.writelines(f"{time} {domain} run\n" for domain in PARENTS)
    for _ in range(1_000_000):
        delay = rng.randrange(50)
        time += delay
        for domain, parent in PARENTS.items():
            residency[domain][current[domain]] += delay
            if parent and STATES[current[domain]] == 0 and STATES[current[parent]] > 0:
                violating[domain] += delay
        domain = rng.choice(list(PARENTS))
        current[domain] = rng.choice(list(STATES))
        trace.write(f"{time} {domain} {current[domain]}\n")

command = [os.environ["PROGRAM"], "chip", "trace", "--out", "out.svg"]
report = subprocess.run(command, check=True, capture_output=True, text=True).stdout
_, table, _, violations = [
    [line.split() for line in part.splitlines()] for part in report.split("\n\n")
]
assert table[1:] == [
    [domain, *map(str, times.values()), str(time - START)] for domain, times in residency.items()
]
assert [(row[0], row[1], int(row[3])) for row in violations[1:]] == [
    (parent, domain, violating[domain]) for domain, parent in PARENTS.items() if parent
]

# The picture is well-formed and stays small, and its tooltips account for every microsecond.
assert os.path.getsize("out.svg") < 2_000_000
drawn = {}
for row in ElementTree.parse("out.svg").iterfind("{*}g[@class='row']"):
    times = drawn[row.findtext("{*}text")] = dict.fromkeys(STATES, 0)
    for tip in row.iterfind("{*}rect/{*}title"):
        state, _, amount, *_ = tip.text.split()
        if state in STATES:
            times[state] += int(amount)
assert drawn == residency
