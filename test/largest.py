#!/usr/bin/env python3
"""Runs each command of the built program, $PROGRAM, on the fullest days that there can be: a sample
in every second, with the largest counts and gauges, also by the shortest and longest steps. Then
packs the largest rare events, a gauge that's mostly 0, a spell, a change of hours and a stray sample,
and loops the fullest week, and a small one over the years 0 to 9999."""
import os
import random
import subprocess

DAY, DAYS = 86400, 4
EARLIEST, LATEST = -62_167_219_200, 253_402_300_799
MAX_COUNT, MAX_VALUE = 10**14, 10**18 - 1


def run(*arguments, **options):
    return subprocess.check_output([os.environ["PROGRAM"], *arguments], text=True, **options)


rng = random.Random(1)
counts = [MAX_COUNT - rng.randrange(10**9) for _ in range(DAYS * DAY)]
counts[100_000:100_600] = [0] * 600

# Events at nearly the largest rate for an hour a day, and otherwise rare.
is_rush = [second % DAY < 3600 for second in range(DAYS * DAY)]
events = [round(rng.gauss(0.81 * MAX_COUNT, 9e6)) if rush else int(rng.random() < 0.1) for rush in is_rush]
with open("metrics.csv", "w") as file:
    file.write("time,count,gauge,events\n")
    for second, count in enumerate(counts):
        file.write(f"{second},{count},{rng.randint(-MAX_VALUE, MAX_VALUE)},{events[second]}\n")

run("pack", "metrics.csv", "-o", "large.recipe")
rows = [line.split(",") for line in run("restore", "large.recipe").splitlines()[1:]]
for column, original in [(1, counts), (3, events)]:
    restored = [int(row[column]) for row in rows]
    for start in range(0, DAYS * DAY, DAY):
        assert sum(restored[start : start + DAY]) == sum(original[start : start + DAY])
assert "count,100000,100599,600,0,0" in run("incidents", "large.recipe").splitlines()
assert run("compare", "large.recipe", "metrics.csv").count("daily totals: 4 of 4 exact") == 2

# A day's count is nearly all that 64 bits hold, and the sum of its gauges is more.
assert run("restore", "large.recipe", "--step=1s") == run("restore", "large.recipe")
daily = []
for start in range(0, DAYS * DAY, DAY):
    count, gauge, event = (sum(int(row[i]) for row in rows[start : start + DAY]) for i in (1, 2, 3))
    average = (2 * abs(gauge) + DAY) // (2 * DAY)
    daily.append(f"{start},{count},{average if gauge > 0 else -average},{event}")
assert run("restore", "large.recipe", "--step=1d").splitlines()[1:] == daily

# Half a year by the minute, on a timer that no rhythm fits. One series has too many nonzero samples
# to keep, and more events than fit in 64 bits. The other has the most that are kept exactly.
MINUTES = range(183 * 1440)
many = [MAX_COUNT * (minute % 11 in (0, 2, 4, 6, 8)) for minute in MINUTES]
few = [(MAX_COUNT - minute) * (minute % 104 < 2 and minute < 104 * 2500) for minute in MINUTES]
with open("rare.csv", "w") as file:
    file.write("time,many,few\n")
    file.writelines(f"{60 * minute},{many[minute]},{few[minute]}\n" for minute in MINUTES)

said = run("pack", "rare.csv", "-o", "rare.recipe", stderr=subprocess.STDOUT)
assert "many misses the bound" in said and "few is kept exactly" in said, said
assert [int(line.split(",")[2]) for line in run("restore", "rare.recipe").splitlines()[1:]] == few


# Half a year by the minute, in which one stray sample makes the step a second. The largest spell
# comes on day 100, and the hours change on days 40, 80 and 140.
def is_open(minute):
    return (minute // 60 + sum(minute >= 1440 * day for day in (40, 80, 140)) % 2 - 14) % 24 < 8


errors = [MAX_COUNT if minute // 1440 == 100 else 60 if minute // 60 == 254 else rng.randrange(9) for minute in MINUTES]
desks = [1 + 2 * is_open(minute) for minute in MINUTES]
blips = [rng.randint(-MAX_VALUE, MAX_VALUE) * (is_open(minute) and rng.random() < 0.25) for minute in MINUTES]
with open("mixed.csv", "w") as file:
    file.write("time,errors,desks,blips\n-1,4,1,0\n")
    file.writelines(f"{60 * minute},{errors[minute]},{desks[minute]},{blips[minute]}\n" for minute in MINUTES)

said = run("pack", "mixed.csv", "-o", "mixed.recipe", "--gauge=blips", stderr=subprocess.STDOUT)
assert "recipe:" not in said and os.path.getsize("mixed.recipe") < 6000, said
rows = [list(map(int, line.split(","))) for line in run("restore", "mixed.recipe", "--from=0").splitlines()[1:]]
assert all(row[1] == was if was > 20 else row[1] <= 20 for row, was in zip(rows, errors, strict=True))
assert [row[2] for row in rows] == desks
assert all(13 <= minute // 60 % 24 < 22 for minute, row in enumerate(rows) if row[3])

# The fullest week, across a seam at the far end of the calendar. It begins on a Thursday.
with open("week.csv", "w") as file:
    file.write("time,count\n")
    file.writelines(f"{second},{counts[second % len(counts)]}\n" for second in range(7 * DAY))

run("pack", "week.csv", "-o", "week.recipe")
recorded = [line.split(",")[1] for line in run("restore", "week.recipe").splitlines()[1:]]
start = (LATEST + 1) - 3 * DAY
looped = run("restore", "week.recipe", "--until=0001-01-01", "--loop", f"--from={start}", f"--to={LATEST}")
assert looped.splitlines()[1:] == [f"{second},{recorded[second % (7 * DAY)]}" for second in range(start, LATEST)]

# The calendar's last step is whole, though no window reaches its last second, and none follows it.
last_hour = LATEST + 1 - 3600
total = sum(int(recorded[second % (7 * DAY)]) for second in range(last_hour, LATEST + 1))
hourly = ["restore", "week.recipe", "--loop", "--step=1h", f"--to={LATEST}"]
assert run(*hourly, f"--from={last_hour}").splitlines()[1:] == [f"{last_hour},{total}"]
assert run(*hourly, f"--from={last_hour + 1}").splitlines()[1:] == []

# The most seams that there can be, with a sample and an incident between each two.
hours = "".join(f"{3600 * hour},{9 if hour == 50 else 1},{7 if hour == 50 else ''}\n" for hour in range(7 * 24))
run("pack", "-", "-o", "small.recipe", input="time,spiky,lone\n" + hours)
always = ["small.recipe", "--loop", f"--from={EARLIEST}", f"--to={LATEST}"]
moments = range(EARLIEST + (50 * 3600 - EARLIEST) % (7 * DAY), LATEST, 7 * DAY)
assert run("restore", *always, "--series=lone").splitlines()[1:] == [f"{moment},7" for moment in moments]
by_day = run("restore", *always, "--series=lone", "--step=1d").splitlines()[1:]
assert by_day == [f"{moment - 2 * 3600},7" for moment in moments]
assert run("incidents", *always).splitlines()[1:] == [f"spiky,{moment},{moment},1,9,9" for moment in moments]
