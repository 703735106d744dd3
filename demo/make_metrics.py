#!/usr/bin/env python3
"""Prints made-up metrics of a web service: make_metrics.py [DAYS [SECONDS_PER_SAMPLE]]."""
import math
import random
import sys
import time

START = 1767225600  # 2026-01-01T00:00:00Z, a Thursday
HOUR, DAY = 3600, 86400

days = int(sys.argv[1]) if len(sys.argv) > 1 else 90
step = int(sys.argv[2]) if len(sys.argv) > 2 else 60
rng = random.Random(1)


def jitter(seconds):
    """Yields noise that takes about that long to forget a value."""
    memory = math.exp(-step / seconds)
    value = 0
    while True:
        value = memory * value + math.sqrt(1 - memory**2) * rng.gauss(0, 1)
        yield value


def events(rate):
    """Draws from a Poisson distribution."""
    if rate > 30:
        return max(round(rng.gauss(rate, math.sqrt(rate))), 0)
    count, product = 0, rng.random()
    while product > math.exp(-rate):
        count, product = count + 1, product * rng.random()
    return count


def since(t, share_of_history, hour):
    """Returns the minutes since that hour, on the day that's that far through the history."""
    return (t - int(days * share_of_history) * DAY - hour * HOUR) / 60


traffic_jitter, latency_jitter, cpu_jitter, memory_jitter = map(jitter, [400, 150, 300, 1800])
print("time,requests,errors,latency_ms,cpu_percent,memory_mb")
for t in range(0, days * DAY, step):
    hour = t % DAY / HOUR
    is_weekend = (t // DAY + 3) % 7 >= 5
    busy = math.exp(-(((hour - 11) / 3) ** 2)) + 0.8 * math.exp(-(((hour - 16) / 2.5) ** 2))
    load = (0.2 + busy * (0.5 if is_weekend else 1)) * (1 + t / (180 * DAY))
    failing, slowness = 0.0004, 1

    if 0 <= since(t, 0.25, 14) < 45:  # an outage
        load, failing, slowness = load * 0.1, 0.5, 6
    if 0 <= since(t, 0.5, 10) < 240:  # a rush of visitors
        load *= 1 + 1.5 * math.exp(-since(t, 0.5, 10) / 50)
    if 0 <= since(t, 0.85, 9) < 150:  # a slow database
        failing, slowness = 0.004, 1.8
    if since(t, 0.65, 15) >= 0:  # a release that made things faster for good
        slowness *= 0.7
    is_backing_up = 2 <= hour < 2.25

    rate = 25 * step * load * (1 + 0.04 * next(traffic_jitter))
    latency = (80 + 30 * load) * slowness * math.exp(0.1 * next(latency_jitter))
    cpu = min(8 + 35 * load + 25 * is_backing_up + 1.5 * next(cpu_jitter), 100)
    memory = 900 + 40 * (t % (11 * DAY)) / DAY + 6 * next(memory_jitter)  # a leak, and restarts
    when = time.strftime("%Y-%m-%dT%H:%M:%SZ", time.gmtime(START + t))
    print(f"{when},{events(rate)},{events(rate * failing)},{latency:.1f},{cpu:.1f},{memory:.1f}")
