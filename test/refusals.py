#!/usr/bin/env python3
"""Tries README.md's example on disks that refuse part of a tile. strace plays their errors."""
import itertools
import os
import shutil
import struct
import subprocess
import sys
import tempfile

sys.dont_write_bytecode = True
from survey import (
    ACL, EXAMPLE_DISKS, EXAMPLE_TILES, can_hold, command, files_on, pack_acl, run, skip,
    start_example,
)

APPLY = "apply --patches log.csv --budget 5k --linger 0s"
STRACE = ["strace", "-f", "-o", "trace"]


def apply_with(*faults):
    """Each fault is as for strace's inject, such as fsetxattr:error=EIO:when=2."""
    options = [f"--inject={fault}" for fault in faults]
    line = STRACE + options + command(APPLY, EXAMPLE_DISKS)
    return subprocess.run(line, capture_output=True, text=True)


def was_injected():
    with open("trace", "rb") as trace:
        return b"(INJECTED)" in trace.read()


def attributes_of(path):
    return {name: os.getxattr(path, name) for name in os.listxattr(path)}


def expect_nothing_moved(done, case):
    assert done.returncode == 1 and "r/w1" in done.stderr, (case, done)
    assert all(os.path.samefile(f"sky/{name}", f"old/{name}") for name in EXAMPLE_TILES), case
    assert files_on("new") == [], case


def expect_spread(case):
    assert files_on("old") == ["e1", "e2"] and files_on("new") == ["w1", "w2"], case
    run("check", EXAMPLE_DISKS)


def expect_header_stays(header, *faults):
    for name in ["w1", "w2"]:
        os.setxattr(f"old/r/{name}", "user.header", header)
    expect_nothing_moved(apply_with(*faults), faults)
    assert all(os.getxattr(f"sky/r/{name}", "user.header") == header for name in ["w1", "w2"])


can_trace = shutil.which("strace") and subprocess.run(STRACE + ["true"]).returncode == 0
if not can_trace or not can_hold(".", "user.sum", b"x"):
    skip("strace can't run here, or this file system has no attributes for users")

# A tile stays if the new disk can't hold its attribute. tmpfs holds more than ext4 does.
header = b"x" * 5760
if os.access("/dev/shm", os.W_OK) and can_hold("/dev/shm", "user.header", header):
    if not can_hold(".", "user.header", header):
        with tempfile.TemporaryDirectory(dir="/dev/shm") as roomy:
            os.chmod(roomy, 0o755)
            start_example(roomy)
            os.chmod("new", 0o755)
            expect_header_stays(header)

# So it does if that disk has no attributes or is briefly full, or if they can't be listed.
for fault in [
    "fsetxattr:error=EOPNOTSUPP",
    "fsetxattr:error=ENOSPC:when=1",
    "flistxattr:error=EIO",
    "flistxattr:error=EIO:when=1",
]:
    start_example()
    expect_header_stays(b"x", fault)
    run(APPLY, EXAMPLE_DISKS)
    expect_spread(fault)

# Tiles with no attributes move as usual between disks that support none.
start_example()
planned = run("plan --patches log.csv --budget 5k", EXAMPLE_DISKS)
done = apply_with("flistxattr,fgetxattr,fsetxattr,fremovexattr:error=EOPNOTSUPP")
assert (done.returncode, done.stdout, done.stderr) == (0, planned, ""), done
expect_spread("no attributes")

# Whatever its attributes, and whichever call on them fails, a tile either has them all or stays.
kinds = {
    "user.sum": b"abc",
    "user.empty": b"",
    os.fsdecode(b"user.not\xffutf8"): b"x",
    "trusted.origin": b"x",
    "security.signed": b"x",
    ACL: pack_acl(owner=6, readers=4),
}
kinds = {name: value for name, value in kinds.items() if can_hold(".", name, value)}
calls, errors = ["flistxattr", "fgetxattr", "fsetxattr"], ["EIO", "ENOSPC", "EPERM"]
for call, error, onward in itertools.product(calls, errors, ["", "+"]):
    for when in itertools.count(1):
        fault = f"{call}:error={error}:when={when}{onward}"
        start_example()
        for name, value in kinds.items():
            os.setxattr("old/r/w1", name, value)
        before = attributes_of("sky/r/w1")
        done = apply_with(fault)
        assert attributes_of("sky/r/w1") == before, fault
        if not was_injected():
            assert done.returncode == 0, (fault, done)
            expect_spread(fault)
            break
        if os.path.exists("old/r/w1") and os.path.exists("new/r") and not files_on("new"):
            expect_nothing_moved(done, fault)

# The library leaves a file capability out of a copy.
capability = struct.pack("<5I", 0x02000000, 1, 0, 0, 0)
if can_hold(".", "security.capability", capability):
    start_example()
    os.setxattr("old/r/w1", "security.capability", capability)
    expect_nothing_moved(apply_with(), "capability")

# A label that the system puts on every file stops no move, even if the copy can't have it.
if can_hold(".", "security.selinux", b"system_u:object_r:tmp_t:s0\0"):
    start_example()
    os.setxattr("old/r/w1", "security.selinux", b"system_u:object_r:tmp_t:s0\0")
    assert apply_with("fsetxattr:error=EOPNOTSUPP").returncode == 0
    expect_spread("label")

# Root's move leaves a tile where it is, until the new disk will give the copy to the tile's owner.
if os.geteuid() == 0:
    for error in ["EPERM", "EDQUOT"]:
        start_example()
        for name in EXAMPLE_TILES:
            os.chown(f"old/{name}", 1234, 1234)
            os.chmod(f"old/{name}", 0o600)
        expect_nothing_moved(apply_with(f"fchown,fchownat:error={error}"), error)
        assert all(os.stat(f"sky/{name}").st_uid == 1234 for name in EXAMPLE_TILES)
        run(APPLY, EXAMPLE_DISKS)
        expect_spread(error)
        assert all(os.stat(f"sky/{name}").st_uid == 1234 for name in EXAMPLE_TILES)
