#!/usr/bin/env python3
"""Packs three months of the demo's metrics with the built program, $PROGRAM, and checks its
windows, incidents, totals, hourly rows, ranges and likeness from the outside, with none of the
program's own arithmetic."""
import collections
import csv
import os
import statistics
import subprocess
import sys
from decimal import ROUND_HALF_UP, Decimal

DEMO = os.path.join(os.path.dirname(os.path.abspath(__file__)), "..", "demo", "make_metrics.py")
ERRORS = {"requests": "10", "errors": "2", "latency_ms": "0.5", "cpu_percent": "1", "memory_mb": "5"}
COUNTS = ["requests", "errors"]


def rows_from(*arguments):
    output = subprocess.check_output([os.environ["PROGRAM"], *arguments], text=True)
    return list(csv.DictReader(output.splitlines()))


def daily_totals(rows, name):
    totals = collections.Counter()
    for row in rows:
        totals[row["time"][:10]] += int(row[name])
    return totals


def hourly_means(values):
    return [statistics.fmean(values[i : i + 60]) for i in range(0, len(values), 60)]


def usual_move(values, lag):
    return statistics.fmean(abs(a - b) for a, b in zip(values, values[lag:]))


with open("metrics.csv", "w") as file:
    subprocess.run([sys.executable, DEMO, "90"], stdout=file, check=True)
with open("metrics.csv") as file:
    original = list(csv.DictReader(file))

rows_from("pack", "metrics.csv", "-o", "demo.recipe", *(f"--error={n}={e}" for n, e in ERRORS.items()))
assert os.path.getsize("demo.recipe") < 4096
restored = rows_from("restore", "demo.recipe")
times = [row["time"] for row in original]
assert [row["time"] for row in restored] == times

for start, end in [(0, 1), (1439, 1441), (32_500, 32_600), (70_000, 75_001), (129_000, 129_599)]:
    window = ["restore", "demo.recipe", "--from", times[start], "--to", times[end]]
    assert rows_from(*window) == restored[start:end], window
    alone = rows_from(*window, "--series", "errors")
    assert [row["errors"] for row in alone] == [row["errors"] for row in restored[start:end]]

found = set()
for incident in rows_from("incidents", "demo.recipe"):
    name = incident["series"]
    for i in range(times.index(incident["first"]), times.index(incident["last"]) + 1):
        found.add((name, times[i]))
        miss = abs(Decimal(restored[i][name]) - Decimal(original[i][name]))
        assert miss <= Decimal(ERRORS[name]), (name, times[i])

# These are the demo's outage, rush and slow database. Its nightly backup isn't an incident.
for name in ["requests", "errors", "latency_ms", "cpu_percent"]:
    assert all((name, f"2026-01-23T14:{minute:02}:00Z") in found for minute in range(45)), name
assert ("requests", "2026-02-15T10:30:00Z") in found
assert ("latency_ms", "2026-03-18T11:00:00Z") in found
assert ("cpu_percent", "2026-02-10T02:05:00Z") not in found
assert len(found) < len(times) * len(ERRORS) / 200

for name in COUNTS:
    assert all(row[name].isdigit() for row in restored), name
    assert daily_totals(restored, name) == daily_totals(original, name), name

hourly = rows_from("restore", "demo.recipe", "--step", "1h")
assert [row["time"] for row in hourly] == times[::60]
for name in ERRORS:
    if name in COUNTS:
        assert daily_totals(hourly, name) == daily_totals(original, name), name
        continue
    for hour, row in enumerate(hourly):
        samples = [Decimal(each[name]) for each in restored[60 * hour : 60 * hour + 60]]
        assert min(samples) <= Decimal(row[name]) <= max(samples), (name, row["time"])
        assert row[name] == str((sum(samples) / 60).quantize(samples[0], ROUND_HALF_UP)), (name, row["time"])

for name in ERRORS:
    before, after = ([float(row[name]) for row in rows] for rows in (original, restored))
    assert min(before) <= min(after) and max(after) <= max(before), name
    assert statistics.correlation(hourly_means(before), hourly_means(after)) > 0.98, name
    for lag in [1, 5, 30]:
        ratio = usual_move(after, lag) / usual_move(before, lag)
        assert 0.85 < ratio < 1.15, (name, lag, ratio)
