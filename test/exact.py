#!/usr/bin/env python3
"""Packs small files of awkwardly spelled numbers with the built program, $PROGRAM, and checks the
incidents, totals and ranges against the files' own text and the --error that was typed."""
import collections
import csv
import os
import random
import statistics
import subprocess
from decimal import Decimal
from fractions import Fraction

ROWS, STEP = 300, 600
NAMES = ["a", "b=c", "d"]


def run(*arguments):
    return subprocess.run([os.environ["PROGRAM"], *arguments], capture_output=True, text=True)


def spelled(rng, digits, places):
    number = Decimal(f"{digits}e{-places}")
    return rng.choice([f"{number:f}", f"{number:+f}", f"{number:e}", f"{digits}E-{places}", f"{number:.{places + 2}f}"])


def column(rng):
    """Returns cells that hover around a level, with some spikes, some blanks and maybe a wild reading."""
    places = rng.choice([0, 0, 1, 3, 17, 25])
    level = rng.choice([1, 1, -1]) * rng.randrange(50, 500) * 10 ** rng.randrange(places + 9)
    cells = []
    for _ in range(ROWS):
        share = rng.uniform(-0.5, 8) if rng.random() < 0.02 else rng.gauss(0, 0.01)
        digits = level + int(level * share) + rng.randrange(10)
        cells.append(rng.choice(["", "NaN"]) if rng.random() < 0.05 else spelled(rng, digits, places))
    if rng.random() < 0.3:
        cells[rng.randrange(ROWS)] = spelled(rng, level * rng.choice([99, 101, 1000]), places)
    return cells


def allowed_by(error, values):
    if error.endswith("%"):
        median = statistics.median_low(abs(value) for value in values if value)
        sizes = [abs(value) for value in values if abs(value) <= 100 * median]
        return Fraction(error[:-1]) / 100 * sum(sizes) / len(sizes)
    return Fraction(error)


def places_to_keep(values):
    """Returns as many places as the values need, and as fit in 18 digits."""
    largest, places = max(map(abs, values)), 0
    while places < 18 and largest * 10 ** (places + 1) < 10**18 and is_cut(values, places):
        places += 1
    return places


def is_cut(values, places):
    return any(10**places % value.denominator for value in values)


def is_refused(error, values):
    places = places_to_keep(values)
    return is_cut(values, places) and allowed_by(error, values) < Fraction(1, 10**places)


def check(original, restored, incidents, error):
    assert restored.keys() == original.keys()
    values = list(original.values())
    for time in incidents:
        assert abs(restored[time] - original[time]) <= allowed_by(error, values), time

    # The range's ends are cut toward zero, as each sample is.
    unit = 10 ** places_to_keep(values)
    assert int(min(values) * unit) <= min(restored.values()) * unit
    assert max(restored.values()) * unit <= int(max(values) * unit)

    if unit == 1 and min(values) >= 0:
        difference = collections.Counter()
        for time, value in restored.items():
            assert value.denominator == 1
            difference[time // 86400] += value - original[time]
        assert not any(difference.values())


def samples(rows, name):
    return {int(row["t"]): Fraction(row[name]) for row in rows if row[name] not in ("", "NaN")}


tally = collections.Counter()
for case in range(120):
    rng = random.Random(case)
    print("case", case)
    with open("metrics.csv", "w") as file:
        rows = zip(range(-9 * STEP, ROWS * STEP, STEP), *(column(rng) for _ in NAMES))
        csv.writer(file).writerows([["t", *NAMES], *rows])
    with open("metrics.csv") as file:
        rows = list(csv.DictReader(file))
    originals = {name: samples(rows, name) for name in NAMES}

    choices = ["0", "0.0049", "2.5", "17", "1e-12", "3e4", "0.07%", "2%", "1.5e1%", "0.333333333333333333333%"]
    general, special = rng.choice([None, *choices]), rng.choice(choices)
    errors = {name: general or "1%" for name in NAMES} | {"b=c": special}
    packed = run("pack", "metrics.csv", "-o", "r", f"--error=b=c={special}", *([f"--error={general}"] if general else []))
    if any(is_refused(errors[name], list(originals[name].values())) for name in NAMES):
        assert packed.returncode == 2 and "needs more than 18 digits" in packed.stderr, packed
        tally["refusals"] += 1
        continue

    assert packed.returncode == 0, packed
    rows = list(csv.DictReader(run("restore", "r").stdout.splitlines()))
    for name in NAMES:
        listed = list(csv.DictReader(run("incidents", "r", "--series", name).stdout.splitlines()))
        spanned = [time for row in listed for time in range(int(row["first"]), int(row["last"]) + 1, STEP)]
        incidents = [time for time in spanned if time in originals[name]]
        assert len(incidents) == sum(int(row["samples"]) for row in listed)
        check(originals[name], samples(rows, name), incidents, errors[name])
        tally["incidents"] += len(incidents)

assert tally["refusals"] > 5 and tally["incidents"] > 1000, tally
