#!/usr/bin/env python3
"""Times real runs in which many old copies linger at once. An argument sets the number of moves."""
import os
import shutil
import signal
import subprocess
import sys
import tempfile
import time

sys.dont_write_bytecode = True
from survey import command, run, write_table

disks = {"old": "1G", "new": "1G"}
top = os.getcwd()


def start_survey(moves):
    """One of each pair of tiles has to move."""
    os.chdir(tempfile.mkdtemp(dir=top))
    os.mkdir("old")
    os.mkdir("new")
    for tile in range(2 * moves):
        with open(f"old/t{tile}", "wb") as file:
            file.write(bytes(1000))
    rows = [(f"t{tile}", tile // 2 * 360 / moves, 0) for tile in range(2 * moves)]
    write_table("tiles.csv", "name,ra,dec", rows)
    run("link", disks)


def timed(words):
    began = time.monotonic()
    return run(words, disks), time.monotonic() - began


def tiles_on(disk):
    return len(os.listdir(disk)) - 1  # It also has .skyspread.


def bytes_written(process):
    with open(f"/proc/{process.pid}/io") as counts:
        return int(dict(line.split(": ") for line in counts)["wchar"])


start_survey(20)
report, seconds = timed("apply --neighbors 0 --budget 1M --linger 2s")
assert "crowding score: 40 -> 0 (-100.0%)\n" in report and 2 <= seconds < 10, (report, seconds)
assert tiles_on("old") == tiles_on("new") == 20

# Every move is made before any old copy goes, and each writes as little as the first.
moves = int(sys.argv[1]) if len(sys.argv) > 1 else 500
start_survey(moves)
line = command("apply --neighbors 0 --budget 1G --linger 1h", disks)
began = time.monotonic()
with subprocess.Popen(line, stdout=subprocess.PIPE) as process:
    try:
        signal.signal(signal.SIGALRM, lambda *_: process.kill())
        signal.alarm(60 + moves // 100)
        for _ in range(moves):
            assert process.stdout.readline().startswith(b"move ")
        signal.alarm(0)
        assert bytes_written(process) < 5000 * moves
    finally:
        process.kill()
moving = time.monotonic() - began
assert tiles_on("old") == 2 * moves and tiles_on("new") == moves

report, seconds = timed("apply --neighbors 0 --budget 0 --linger 2s")
print(f"{moves} moves took {moving:.1f} s, and clearing up after them {seconds:.1f} s")
assert report.startswith("cleared up after an interrupted step\ndisk ")
assert 2 <= seconds < 10 + 5 * moving
assert tiles_on("old") == tiles_on("new") == moves
assert not os.path.exists("sky/.skyspread/step.json")

# A real disk tells the files of a move from mine, though it gives mine their inode numbers.
start_survey(4)
with subprocess.Popen(line, stdout=subprocess.PIPE) as process:
    try:
        moved = [process.stdout.readline().split()[1].decode() for _ in range(4)]
    finally:
        process.kill()
time.sleep(0.05)  # A file's times only move with each tick of the clock.
os.remove(f"old/{moved[0]}")
shutil.copy2(f"new/{moved[0]}", "old")
for name in moved[1:3]:
    os.remove(f"sky/{name}")
    os.symlink(os.path.realpath(f"old/{name}"), f"sky/{name}")
done = subprocess.run(command("apply --neighbors 0 --budget 0", disks), capture_output=True)
assert done.returncode == 0 and tiles_on("old") == 7 and tiles_on("new") == 2, done
assert len(done.stderr.splitlines()) == 1 and f"old/{moved[0]},".encode() in done.stderr, done
