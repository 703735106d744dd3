#!/usr/bin/env python3
"""Measures how closely the built program, $PROGRAM, imitates each kind of series, and holds it to
the bounds that README.md gives. Each series has 30 days by the minute, and a known true level.

`likeness.py HISTORIES` tries that many histories of each kind. It prints the range of each measure."""
import collections
import itertools
import math
import os
import random
import statistics
import subprocess
import sys

DAY = 1440
MINUTES = range(30 * DAY)


def load(minute):
    """Goes from 0 at midnight to 1 at noon."""
    return (1 - math.cos(math.tau * minute / DAY)) / 2


def is_weekend(minute):
    return minute // DAY % 7 >= 5


def wander(rng, memory):
    """Returns noise of width 1, in which each value keeps that share of the last."""
    fresh = math.sqrt(1 - memory**2)
    return list(itertools.accumulate(MINUTES, lambda last, _: memory * last + fresh * rng.gauss(0, 1)))


def events(rng, rate):
    """Draws from a Poisson distribution."""
    count, product = 0, rng.random()
    while product > math.exp(-rate):
        count, product = count + 1, product * rng.random()
    return count


# Each kind of series is a function that returns its true levels and its samples.
def smooth_gauge(rng):
    levels = [300 + minute / 300 + 200 * load(minute) for minute in MINUTES]
    return levels, [round(level + 20 * z, 1) for level, z in zip(levels, wander(rng, 0.9))]


def skewed_gauge(rng):
    levels = [80 + 60 * load(minute) for minute in MINUTES]
    factors = [math.exp(0.3 * z - 0.045) for z in wander(rng, 0.5)]
    return levels, [round(level * factor, 1) for level, factor in zip(levels, factors)]


def independent_events(rng, floor, peak):
    rates = [floor + peak * load(minute) * (0.2 if is_weekend(minute) else 1) for minute in MINUTES]
    return rates, [events(rng, rate) for rate in rates]


def busy_count(rng):
    return independent_events(rng, 5, 25)


def small_count(rng):
    return independent_events(rng, 0.2, 3)


def sparse_count(rng):
    return independent_events(rng, 0, 0.3)


def rare_events(rng):
    return independent_events(rng, 0, 0.06)


def bursts(rng):
    rates = [0.1 * math.exp(1.5 * z - 1.125) for z in wander(rng, 0.95)]
    return [0.1] * len(rates), [events(rng, rate) for rate in rates]


def queue_length(rng):
    levels = [5 + 3 * load(minute) for minute in MINUTES]
    return levels, [max(round(level + 1.5 * z), 0) for level, z in zip(levels, wander(rng, 0.95))]


def replicas(rng, width, memory):
    """A count from 2 to 12 that follows the load, and can change only each quarter of an hour."""
    levels = [2 + 10 * load(minute) for minute in MINUTES]
    wanted = [min(max(round(level + width * z), 2), 12) for level, z in zip(levels, wander(rng, memory))]
    return levels, [wanted[minute - minute % 15] for minute in MINUTES]


def steady_replicas(rng):
    return replicas(rng, 0.15, 0)


def restless_replicas(rng):
    return replicas(rng, 0.8, 0.97)


def on_or_off(rng):
    return [0.5] * len(MINUTES), [int(z > 0) for z in wander(rng, 0.99)]


def bounds(shape, width, persistence, move, slow_move, **others):
    """Returns the lowest and highest that each of the `measures` may be."""
    persistence = (-persistence, persistence)
    return dict(shape=(0, shape), width=width, persistence=persistence, move=move, slow_move=slow_move, **others)


def within(percent):
    return 1 - percent / 100, 1 + percent / 100


BOUNDS = {
    smooth_gauge: bounds(0.8, within(4), 0.03, within(4), within(4)),
    skewed_gauge: bounds(0.3, within(4), 0.03, within(4), within(4)),
    busy_count: bounds(0.2, within(4), 0.03, within(4), within(4)),
    small_count: bounds(0.2, within(6), 0.03, within(8), within(8)),
    rare_events: bounds(0.08, within(6), 0.04, within(8), within(8), run=(0, 2)),
    sparse_count: bounds(0.1, within(6), 0.04, within(8), within(8), run=(0, 2)),
    bursts: bounds(0.2, within(6), 0.1, within(15), within(8), run=(0, 4)),
    queue_length: bounds(0.6, within(6), 0.05, within(40), within(8)),
    steady_replicas: bounds(1, within(20), 0.05, within(60), within(8)),
    restless_replicas: bounds(1, within(25), 0.05, within(60), within(50)),
    on_or_off: bounds(1, within(6), 0.05, within(40), within(50)),
}


def shape(values):
    """Returns the average of each day, and of each three hours of weekdays and of weekends."""
    groups = collections.defaultdict(list)
    for start in range(0, len(values), 180):
        part = statistics.fmean(values[start : start + 180])
        groups[start // DAY].append(part)
        groups[is_weekend(start), start % DAY].append(part)
    return [statistics.fmean(parts) for parts in groups.values()]


def persistence(misses):
    return statistics.correlation(misses[1:], misses[:-1])


def usual_move(values, lag):
    return statistics.fmean([abs(a - b) for a, b in zip(values, values[lag:])])


def longest_run(values):
    return max(len(list(run)) for is_nonzero, run in itertools.groupby(values, bool) if is_nonzero)


def measures(levels, original, restored):
    before, after = ([value - level for value, level in zip(values, levels)] for values in (original, restored))
    width = math.hypot(*before) / math.sqrt(len(before))
    return {
        "shape": max(abs(a - b) for a, b in zip(shape(original), shape(restored))) / width,
        "width": math.hypot(*after) / math.hypot(*before),
        "persistence": persistence(after) - persistence(before),
        "move": usual_move(restored, 1) / usual_move(original, 1),
        "slow_move": usual_move(restored, 30) / usual_move(original, 30),
        "run": longest_run(restored) / longest_run(original),
    }


def imitations(columns):
    with open("metrics.csv", "w") as file:
        file.write("time," + ",".join(columns) + "\n")
        for minute, row in enumerate(zip(*columns.values())):
            file.write(f"{60 * minute}," + ",".join(map(str, row)) + "\n")
    program = os.environ["PROGRAM"]
    subprocess.run([program, "pack", "metrics.csv", "-o", "kinds.recipe"], check=True, capture_output=True)
    lines = subprocess.check_output([program, "restore", "kinds.recipe"], text=True).splitlines()
    return list(zip(*(map(float, line.split(",")[1:]) for line in lines[1:])))


found = collections.defaultdict(list)
for history in range(int(sys.argv[1]) if len(sys.argv) > 1 else 8):
    made = {kind: kind(random.Random(history)) for kind in BOUNDS}
    restored = imitations({kind.__name__: samples for kind, (_, samples) in made.items()})
    for (kind, (levels, samples)), imitation in zip(made.items(), restored, strict=True):
        for measure, value in measures(levels, samples, imitation).items():
            found[kind, measure].append(value)

misses = []
for kind, limits in BOUNDS.items():
    for measure, (low, high) in limits.items():
        least, most = min(found[kind, measure]), max(found[kind, measure])
        line = f"{kind.__name__} {measure}: {least:.2f} to {most:.2f}, where {low:.2f} to {high:.2f} is allowed"
        print(line)
        if not low <= least <= most <= high:
            misses.append(line)
assert not misses, "\n".join(misses)
