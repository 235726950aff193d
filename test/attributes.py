#!/usr/bin/env python3
"""Tries README.md's example with real attributes. The simulated disk has no ACLs."""
import itertools
import os
import subprocess
import sys

sys.dont_write_bytecode = True
from survey import ACL, DEFAULT_ACL, EXAMPLE_DISKS, can_hold, command, pack_acl, skip, start_example

GUEST_MAY_ENTER = pack_acl(owner=7, readers=5)


def give_acl(path, kind=ACL):
    os.setxattr(path, kind, GUEST_MAY_ENTER)


def expect_moves(should_move, case):
    line = command("apply --patches log.csv --budget 5k --linger 0s", EXAMPLE_DISKS)
    done = subprocess.run(line, capture_output=True, text=True)
    assert done.returncode == 0, (case, done.stderr)
    assert sorted(os.listdir("new/r")) == (["w1", "w2"] if should_move else []), case
    assert len(done.stderr.splitlines()) == (0 if should_move else 1), (case, done.stderr)


if not can_hold(".", ACL, GUEST_MAY_ENTER) or not can_hold(".", "user.sum", b""):
    skip("this file system has no ACLs, or no attributes for users")

# An ACL only counts where some may enter and some may not, other than by being the owner.
kinds = [None, ACL, DEFAULT_ACL]
for case in itertools.product(["", "/r"], [0o755, 0o750, 0o705, 0o700], kinds, kinds):
    folder, mode, old_kind, new_kind = case
    start_example()
    os.mkdir("new/r")
    for path, kind in [(f"old{folder}", old_kind), (f"new{folder}", new_kind)]:
        if kind:
            give_acl(path, kind)
        os.chmod(path, mode)
    expect_moves(mode in (0o755, 0o700) or (old_kind == ACL) == (new_kind == ACL), case)

# A new folder matches its twin, whatever it would inherit from the folder above it.
for case in itertools.product([False, True], repeat=2):
    twin_has_acl, would_inherit = case
    start_example()
    os.chmod("old/r", 0o750)
    if twin_has_acl:
        give_acl("old/r")
    if would_inherit:
        give_acl("new", DEFAULT_ACL)
    expect_moves(True, case)
    assert (ACL in os.listxattr("new/r")) == twin_has_acl, case

# A moved tile keeps its extended attributes, and its ACL is one of them.
start_example()
os.setxattr("old/r/w1", "user.sum", b"abc")
give_acl("old/r/w1")
acl = os.getxattr("old/r/w1", ACL)
expect_moves(True, "attributes")
kept = {name: os.getxattr("new/r/w1", name) for name in ["user.sum", ACL]}
assert kept == {"user.sum": b"abc", ACL: acl}, kept
