#!/usr/bin/env python3
"""Runs each command of the built program, $PROGRAM, on the fullest days that there can be: a sample
in every second, with the largest counts and gauges."""
import os
import random
import subprocess

DAY, DAYS = 86400, 4
MAX_COUNT, MAX_VALUE = 10**14, 10**18 - 1


def run(*arguments):
    return subprocess.check_output([os.environ["PROGRAM"], *arguments], text=True)


rng = random.Random(1)
counts = [MAX_COUNT - rng.randrange(10**9) for _ in range(DAYS * DAY)]
counts[100_000:100_600] = [0] * 600
with open("metrics.csv", "w") as file:
    file.write("time,count,gauge\n")
    for second, count in enumerate(counts):
        file.write(f"{second},{count},{rng.randint(-MAX_VALUE, MAX_VALUE)}\n")

run("pack", "metrics.csv", "-o", "large.recipe")
restored = [int(line.split(",")[1]) for line in run("restore", "large.recipe").splitlines()[1:]]
for start in range(0, DAYS * DAY, DAY):
    assert sum(restored[start : start + DAY]) == sum(counts[start : start + DAY])
assert "count,100000,100599,600,0,0" in run("incidents", "large.recipe").splitlines()
assert "daily totals: 4 of 4 exact" in run("compare", "large.recipe", "metrics.csv")
