#!/usr/bin/env python3
"""Moves real files while a reader uses the links, and kills the program again and again."""
import os
import random
import subprocess
import sys
import tempfile
import threading
import time

sys.dont_write_bytecode = True
from survey import command, numbers, run, score, write_table

rng = random.Random(1)
tiles = {
    f"dec{dec}/ra{ra}.fits": (ra, dec) for ra in range(0, 360, 30) for dec in range(-75, 90, 30)
}
patches = [
    (rng.uniform(-180, 180), rng.uniform(-90, 90), rng.uniform(20, 50), rng.randint(1, 9))
    for _ in range(200)
]
contents = {name: rng.randbytes(rng.choice([0, 5000, 70_000, 90_000, 1_200_000])) for name in tiles}


def bytes_in(folder):
    paths = [f"{at}/{name}" for at, _, names in os.walk(folder) for name in names]
    return sum(map(os.path.getsize, paths))


def read_until(stop, failures):
    while not stop.is_set():
        for name, expected in contents.items():
            try:
                with open(f"sky/{name}", "rb") as tile:
                    if tile.read() != expected:
                        failures.append(f"{name} was incomplete")
            except OSError as error:
                failures.append(str(error))
        time.sleep(0.001)


def main(other_disk):
    for name, (ra, _) in tiles.items():
        path = f"{'old1' if ra < 180 else 'old2'}/{name}"
        os.makedirs(os.path.dirname(path), exist_ok=True)
        with open(path, "wb") as tile:
            tile.write(contents[name])
        os.chmod(path, 0o444)
    os.mkdir("new")
    os.chmod(other_disk, os.stat("new").st_mode)  # It was made private, so it would get no tile.
    write_table("tiles.csv", "name,ra,dec", [(name, *at) for name, at in tiles.items()])
    write_table("log.csv", "ra,dec,radius,count", patches)
    disks = {"old1": bytes_in("old1"), "old2": bytes_in("old2")}  # These start full.
    disks |= {"new": 200_000, other_disk: 3_000_000}
    run("link", disks)

    stop, failures = threading.Event(), []
    threading.Thread(target=read_until, args=(stop, failures), daemon=True).start()

    # The report is what was planned, and what a count of the real links gives.
    before = score(tiles, patches)
    planned = run("plan --patches log.csv --budget 100k", disks)
    assert run("apply --patches log.csv --budget 100k", disks) == planned
    assert numbers("crowding score", planned) == [before, score(tiles, patches)]
    assert 0 < numbers("bytes copied", planned)[0] <= 100_000

    # So it is with assumed requests, and without the wide ones.
    narrow = [patch for patch in patches if patch[2] <= 35]
    scored = narrow + [(*at, 31, 1) for at in tiles.values()]
    whole, logged = score(tiles, scored), score(tiles, narrow)
    report = run("apply --patches log.csv --neighbors 31 --widest 35 --budget 100k", disks)
    assert numbers("crowding score", report) == [whole, score(tiles, scored)]
    assert numbers("of which logged", report) == [logged, score(tiles, narrow)]
    assert score(tiles, narrow) < logged

    for _ in range(25):
        line = command("apply --patches log.csv --budget 1G", disks)
        with subprocess.Popen(line, stdout=subprocess.DEVNULL) as process:
            time.sleep(rng.choice([0.02, 0.15]) * rng.random())
            process.kill()
        assert process.returncode in (0, -9)
        assert all(bytes_in(folder) <= limit for folder, limit in disks.items())

    run("apply --patches log.csv --budget 1G", disks)
    run("check", disks)
    stop.set()
    assert failures == [], failures
    assert score(tiles, patches) < before / 2
    assert sum(map(bytes_in, disks)) == sum(map(len, contents.values())), "a copy was left behind"
    assert all(os.stat(f"sky/{name}").st_mode & 0o777 == 0o444 for name in tiles)


# One disk is on another file system, where there is one.
parent = "/dev/shm" if os.access("/dev/shm", os.W_OK) else "."
with tempfile.TemporaryDirectory(dir=parent) as folder:
    main(folder)
