#!/usr/bin/env python3
"""Checks through a shell that the built program, $PROGRAM, never overwrites the metrics, however
they're named, and never loses its output quietly."""
import itertools
import os
import pathlib
import subprocess

METRICS = "time,up\n0,1\n60,1\n"
ORIGINAL = pathlib.Path("m.csv")


def shell(arguments):
    return subprocess.run(f'"$PROGRAM" {arguments}', shell=True, capture_output=True, text=True)


ORIGINAL.write_text(METRICS)
os.symlink("m.csv", "soft.csv")
os.link("m.csv", "hard.csv")
NAMES = ["m.csv", "./m.csv", os.path.abspath("m.csv"), "soft.csv", "hard.csv"]
INPUTS = [way.format(name) for way in ["{}", "- < {}", "/dev/stdin < {}"] for name in NAMES]

for source, out in itertools.product(INPUTS, [*NAMES, "/dev/stdout >> m.csv"]):
    packed = shell(f"pack {source} -o {out}")
    assert packed.returncode == 2 and ORIGINAL.read_text() == METRICS, packed

# Another file may be replaced, even if it has the same contents.
for source in INPUTS:
    pathlib.Path("r").write_text(METRICS)
    assert shell(f"pack {source} -o r").returncode == 0, source
    assert shell("restore r").stdout == METRICS, source

# Whatever a command was asked for, it fails if that can't be written.
for arguments in [
    "pack m.csv -o /dev/full",
    "restore r > /dev/full",
    "restore r --compare m.csv > /dev/full",
    "restore r --compare m.csv 2> /dev/full",
    "compare r m.csv > /dev/full",
    "incidents r > /dev/full",
]:
    assert shell(arguments).returncode == 3, arguments

# So does pack, if it can't say that a series misses a bound. Its table alone may be lost.
jobs = "".join(f"{60 * minute},{int(minute % 7 < 2)}\n" for minute in range(14 * 1440))
pathlib.Path("jobs.csv").write_text("time,jobs\n" + jobs)
assert shell("pack jobs.csv -o r 2> /dev/full").returncode == 3
assert shell("pack m.csv -o r 2> /dev/full").returncode == 0
