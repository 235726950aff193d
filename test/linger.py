#!/usr/bin/env python3
"""Times real runs in which many old copies linger at once. An argument sets the number of moves."""
import os
import signal
import subprocess
import sys
import time

sys.dont_write_bytecode = True
from survey import PAIR_DISKS, command, files_on, run, start_pairs


def timed(words):
    began = time.monotonic()
    return run(words, PAIR_DISKS), time.monotonic() - began


def bytes_written(process):
    with open(f"/proc/{process.pid}/io") as counts:
        return int(dict(line.split(": ") for line in counts)["wchar"])


start_pairs(20)
report, seconds = timed("apply --neighbors 0 --budget 1M --linger 2s")
assert "crowding score: 40 -> 0 (-100.0%)\n" in report and 2 <= seconds < 10, (report, seconds)
assert len(files_on("old")) == len(files_on("new")) == 20

# Every move is made before any old copy goes, and each writes as little as the first.
moves = int(sys.argv[1]) if len(sys.argv) > 1 else 500
start_pairs(moves)
line = command("apply --neighbors 0 --budget 1G --linger 1h", PAIR_DISKS)
began = time.monotonic()
with subprocess.Popen(line, stdout=subprocess.PIPE) as process:
    try:
        signal.signal(signal.SIGALRM, lambda *_: process.kill())
        signal.alarm(60 + moves // 100)
        for _ in range(moves):
            assert process.stdout.readline().startswith(b"move ")
        signal.alarm(0)
        assert bytes_written(process) < 5000 * moves
    finally:
        process.kill()
moving = time.monotonic() - began
assert len(files_on("old")) == 2 * moves and len(files_on("new")) == moves

report, seconds = timed("apply --neighbors 0 --budget 0 --linger 2s")
print(f"{moves} moves took {moving:.1f} s, and clearing up after them {seconds:.1f} s")
assert report.startswith("cleared up after an interrupted step\ndisk ")
assert 2 <= seconds < 10 + 5 * moving
assert len(files_on("old")) == len(files_on("new")) == moves
assert not os.path.exists("sky/.skyspread/step.json")
