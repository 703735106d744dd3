#!/usr/bin/env python3
"""Runs each command of the built program, $PROGRAM, on the fullest days that there can be: a sample
in every second, with the largest counts and gauges. Then packs the largest rare events."""
import os
import random
import subprocess

DAY, DAYS = 86400, 4
MAX_COUNT, MAX_VALUE = 10**14, 10**18 - 1


def run(*arguments, **options):
    return subprocess.check_output([os.environ["PROGRAM"], *arguments], text=True, **options)


rng = random.Random(1)
counts = [MAX_COUNT - rng.randrange(10**9) for _ in range(DAYS * DAY)]
counts[100_000:100_600] = [0] * 600

# Events at nearly the largest rate for an hour a day, and otherwise rare.
is_rush = [second % DAY < 3600 for second in range(DAYS * DAY)]
events = [round(rng.gauss(0.81 * MAX_COUNT, 9e6)) if rush else int(rng.random() < 0.1) for rush in is_rush]
with open("metrics.csv", "w") as file:
    file.write("time,count,gauge,events\n")
    for second, count in enumerate(counts):
        file.write(f"{second},{count},{rng.randint(-MAX_VALUE, MAX_VALUE)},{events[second]}\n")

run("pack", "metrics.csv", "-o", "large.recipe")
rows = [line.split(",") for line in run("restore", "large.recipe").splitlines()[1:]]
for column, original in [(1, counts), (3, events)]:
    restored = [int(row[column]) for row in rows]
    for start in range(0, DAYS * DAY, DAY):
        assert sum(restored[start : start + DAY]) == sum(original[start : start + DAY])
assert "count,100000,100599,600,0,0" in run("incidents", "large.recipe").splitlines()
assert run("compare", "large.recipe", "metrics.csv").count("daily totals: 4 of 4 exact") == 2

# Half a year by the minute, on a timer that no rhythm fits. One series has too many nonzero samples
# to keep, and more events than fit in 64 bits. The other has the most that are kept exactly.
MINUTES = range(183 * 1440)
many = [MAX_COUNT * (minute % 11 in (0, 2, 4, 6, 8)) for minute in MINUTES]
few = [(MAX_COUNT - minute) * (minute % 104 < 2 and minute < 104 * 2500) for minute in MINUTES]
with open("rare.csv", "w") as file:
    file.write("time,many,few\n")
    file.writelines(f"{60 * minute},{many[minute]},{few[minute]}\n" for minute in MINUTES)

said = run("pack", "rare.csv", "-o", "rare.recipe", stderr=subprocess.STDOUT)
assert "many misses the bound" in said and "few is kept exactly" in said, said
assert [int(line.split(",")[2]) for line in run("restore", "rare.recipe").splitlines()[1:]] == few
