#!/usr/bin/env python3
"""Tries README.md's example on disks that refuse part of a tile. strace plays their errors."""
import errno
import os
import shutil
import subprocess
import sys
import tempfile

sys.dont_write_bytecode = True
from survey import EXAMPLE_DISKS, EXAMPLE_TILES, command, run, start_example

APPLY = "apply --patches log.csv --budget 5k --linger 0s"
STRACE = ["strace", "-f", "-o", "trace"]


def apply_with(*faults):
    """Each fault is as for strace's inject, such as fsetxattr:error=EIO:when=2."""
    options = [f"--inject={fault}" for fault in faults]
    line = STRACE + options + command(APPLY, EXAMPLE_DISKS)
    return subprocess.run(line, capture_output=True, text=True)


def attributes_of(path):
    return {name: os.getxattr(path, name) for name in os.listxattr(path)}


def can_hold(folder, name, value):
    with tempfile.NamedTemporaryFile(dir=folder) as file:
        try:
            os.setxattr(file.name, name, value)
        except OSError as error:
            if error.errno not in (errno.ENOTSUP, errno.ENOSPC, errno.E2BIG, errno.EPERM):
                raise
            return False
    return True


def files_on(disk):
    return sorted(name for _, _, names in os.walk(disk) for name in names)


def expect_nothing_moved(done, case):
    assert done.returncode == 1 and "r/w1" in done.stderr, (case, done)
    assert all(os.path.samefile(f"sky/{name}", f"old/{name}") for name in EXAMPLE_TILES), case
    assert files_on("new") == [], case


def expect_spread(case):
    assert files_on("old") == ["e1", "e2"] and files_on("new") == ["w1", "w2"], case
    run("check", EXAMPLE_DISKS)


def expect_header_stays(header, *faults):
    for name in ["w1", "w2"]:
        os.setxattr(f"old/r/{name}", "user.header", header)
    expect_nothing_moved(apply_with(*faults), faults)
    assert all(os.getxattr(f"sky/r/{name}", "user.header") == header for name in ["w1", "w2"])


can_trace = shutil.which("strace") and subprocess.run(STRACE + ["true"]).returncode == 0
if not can_trace or not can_hold(".", "user.sum", b"x"):
    with open(os.environ["SKIP_FILE"], "w") as reason:
        reason.write("strace can't run here, or this file system has no attributes for users")
    sys.exit(0)

# A tile stays if the new disk can't hold its attribute. tmpfs holds more than ext4 does.
header = b"x" * 5760
if os.access("/dev/shm", os.W_OK) and can_hold("/dev/shm", "user.header", header):
    if not can_hold(".", "user.header", header):
        with tempfile.TemporaryDirectory(dir="/dev/shm") as roomy:
            os.chmod(roomy, 0o755)
            start_example(roomy)
            os.chmod("new", 0o755)
            expect_header_stays(header)

# So it does if that disk has no attributes or is briefly full, or if they can't be listed.
for fault in [
    "fsetxattr:error=EOPNOTSUPP",
    "fsetxattr:error=ENOSPC:when=1",
    "flistxattr:error=EIO",
    "flistxattr:error=EIO:when=1",
]:
    start_example()
    expect_header_stays(b"x", fault)
    run(APPLY, EXAMPLE_DISKS)
    expect_spread(fault)

# Tiles with no attributes move as usual between disks that support none.
start_example()
planned = run("plan --patches log.csv --budget 5k", EXAMPLE_DISKS)
done = apply_with("flistxattr,fgetxattr,fsetxattr,fremovexattr:error=EOPNOTSUPP")
assert (done.returncode, done.stdout, done.stderr) == (0, planned, ""), done
expect_spread("no attributes")
