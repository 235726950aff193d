#!/usr/bin/env python3
"""Tries a recovery on a real disk, which has to tell the files of a move from mine."""
import os
import shutil
import subprocess
import sys
import time

sys.dont_write_bytecode = True
from survey import (
    EXAMPLE_DISKS, PAIR_DISKS, command, files_on, run, skip, start_example, start_pairs,
)


def kill_after_moves(count, line):
    """Returns the names of the tiles that moved."""
    with subprocess.Popen(line, stdout=subprocess.PIPE, text=True) as process:
        try:
            return [process.stdout.readline().split()[1] for _ in range(count)]
        finally:
            process.kill()


# My copy is kept, though the disk gives it the inode number of the old copy that I removed.
start_pairs(4)
moved = kill_after_moves(4, command("apply --neighbors 0 --budget 1G --linger 1h", PAIR_DISKS))
time.sleep(0.05)  # A file's times only move with each tick of the clock.
os.remove(f"old/{moved[0]}")
shutil.copy2(f"new/{moved[0]}", "old")
for name in moved[1:3]:
    os.remove(f"sky/{name}")
    os.symlink(os.path.realpath(f"old/{name}"), f"sky/{name}")
line = command("apply --neighbors 0 --budget 0", PAIR_DISKS)
done = subprocess.run(line, capture_output=True, text=True)
assert done.returncode == 0 and len(files_on("old")) == 7 and len(files_on("new")) == 2, done
assert len(done.stderr.splitlines()) == 1 and f"old/{moved[0]}," in done.stderr, done

if subprocess.check_output(["stat", "--format=%W", "tiles.csv"]).strip() in (b"0", b"?"):
    skip("this file system keeps no time of creation, which the last case needs")

# An old copy that I've touched is kept and named once, but a chmod doesn't make one mine.
start_example()
kill_after_moves(2, command("apply --patches log.csv --budget 5k --linger 3s", EXAMPLE_DISKS))
time.sleep(1)
os.utime("old/r/w1")
os.chmod("old/r/w2", 0o600)
recover = "apply --patches log.csv --budget 0"
done = subprocess.run(command(recover, EXAMPLE_DISKS), capture_output=True, text=True)
assert done.returncode == 0 and files_on("old") == ["e1", "e2", "w1"], done
assert len(done.stderr.splitlines()) == 1 and "old/r/w1," in done.stderr, done
assert "\nold       2  3,000  1,000,000\n" in done.stdout, done
run(recover, EXAMPLE_DISKS)  # This fails if there's anything on standard error.
