#!/usr/bin/env python3
"""Plans for an all-sky survey that has doubled its disks. The tiles are sparse files.

An argument sets the number of tiles, which is also the number of requests."""
import collections
import math
import os
import random
import sys

sys.dont_write_bytecode = True
from survey import numbers, run, write_table

count = int(sys.argv[1]) if len(sys.argv) > 1 else 50_000
rng = random.Random(1)
disks = {f"disk{number}": count * 50_000_000 for number in range(8)}
for folder in disks:
    os.mkdir(folder)

# A spiral covers the sphere evenly, and each of four disks starts with a quarter of it.
tiles, held = [], collections.Counter()
for number in range(count):
    ra, dec = number * 137.50776405 % 360, math.degrees(math.asin((2 * number + 1) / count - 1))
    name = f"{number // 1000}/{number}.fits"
    path = f"disk{int(ra // 90)}/{name}"
    os.makedirs(os.path.dirname(path), exist_ok=True)
    with open(path, "wb") as tile:
        tile.truncate(rng.randint(50, 150) * 1_000_000)
    held[f"disk{int(ra // 90)}"] += os.path.getsize(path)
    tiles.append((name, ra, dec))

spacing = math.sqrt(41_253 / count)
patches = [(0, 0, 180, 1)]
for _ in range(count):
    ra, dec = rng.uniform(0, 360), math.degrees(math.asin(rng.uniform(-1, 1)))
    patches.append((ra, dec, rng.uniform(1, 4) * spacing, 100))

write_table("tiles.csv", "name,ra,dec", tiles)
write_table("log.csv", "ra,dec,radius,count", patches)
run("link", disks)

budget = count * 90_000_000


def plan(label, limits, options="--patches log.csv"):
    """Returns the report, and the seconds of processor time that it took."""
    began = os.times()
    report = run(f"plan {options} --budget {budget}", limits)
    seconds = os.times().children_user - began.children_user
    print(f"{label}: planned in {seconds:.1f} s", *report.split("\n\n")[-1].splitlines(), sep="\n  ")
    return report, seconds


report, usual_seconds = plan("doubled disks", disks)

# Eight disks can at best cut a patch's wait to an eighth.
before, after = numbers("reads from each request's busiest disk", report)
assert after < before / 4
assert numbers("bytes copied", report)[0] <= budget


def expect_usual_time(label, radius_of=lambda number: 0, limits=disks, options="--patches log.csv"):
    rows = [(*tile, radius_of(number)) for number, tile in enumerate(tiles)]
    write_table("tiles.csv", "name,ra,dec,radius", rows)
    report, seconds = plan(label, limits, options)
    assert seconds < 6 * usual_seconds, f"{label}: {seconds:.0f} s, against {usual_seconds:.0f} s"
    return report


expect_usual_time("one tile is a map of the whole sky", lambda number: 180 * (number == 0))
ranks = rng.sample(range(1, count + 1), count)
expect_usual_time("tiles have radii of every size", lambda number: 180 / ranks[number])

full = dict(held)
expect_usual_time("full disks, and a tiny new one", limits=full | {"disk4": 200_000_000})
for spare in [150_000_000, 300_000_000]:
    limits = full | {"disk0": held["disk0"] + spare}
    expect_usual_time(f"one disk has {spare:,} bytes to spare", limits=limits)

# Each tile has about ten neighbors.
neighbors = f"--neighbors {1.87 * spacing}"
options = f"--patches log.csv {neighbors} --widest 90 --trial log.csv"
report = expect_usual_time("all three options", options=options)
assert "requests left out as too wide: 1\n" in report
before, after = numbers("reads in the trial log", report)
assert [before, after] == numbers("reads from each request's busiest disk", report)
assert after < before / 4

# Once this request is evenly spread it bars every move, and only swaps can part the neighbors.
write_table("whole.csv", "ra,dec,radius", [(0, 0, 180)])
options = f"--patches whole.csv {neighbors} --trial log.csv"
report = expect_usual_time("the log is one request for the whole sky", options=options)
before, after = numbers("reads in the trial log", report)
assert after < before / 4
