"""What the scripts share: made-up surveys on real folders, and a plain model of their score."""
import collections
import errno
import math
import os
import re
import struct
import subprocess
import sys
import tempfile

PROGRAM = os.environ["PROGRAM"]
TOP = os.getcwd()
EXAMPLE_TILES = {"r/w2": 358.5, "r/w1": 359.5, "r/e1": 0.5, "r/e2": 1.5}
EXAMPLE_DISKS = {"old": "1M", "new": "1M"}
PAIR_DISKS = {"old": "1G", "new": "1G"}
ACL, DEFAULT_ACL = "system.posix_acl_access", "system.posix_acl_default"


def skip(reason):
    """Ends a script that can't go on here."""
    with open(os.environ["SKIP_FILE"], "w") as file:
        file.write(reason)
    sys.exit(0)


def can_hold(folder, name, value):
    """Whether a file in the folder can have this extended attribute."""
    with tempfile.NamedTemporaryFile(dir=folder) as file:
        try:
            os.setxattr(file.name, name, value)
        except OSError as error:
            if error.errno not in (errno.ENOTSUP, errno.ENOSPC, errno.E2BIG, errno.EPERM):
                raise
            return False
    return True


def pack_acl(owner, readers):
    """Returns an ACL that gives the bits of `readers` to user 2000, as well as to the group."""
    entries = [
        (0x01, owner, -1),
        (0x02, readers, 2000),
        (0x04, readers, -1),  # the group
        (0x10, readers, -1),  # the mask
        (0x20, 0, -1),  # everyone else
    ]
    return struct.pack("<I", 2) + b"".join(struct.pack("<HHi", *entry) for entry in entries)


def write_table(path, header, rows):
    with open(path, "w") as table:
        print(header, file=table)
        for row in rows:
            print(*row, sep=",", file=table)


def command(words, disks):
    """`disks` has a limit for each folder."""
    line = [PROGRAM, *words.split(), "--tiles", "tiles.csv", "--links", "sky"]
    for folder, limit in disks.items():
        line += ["--disk", folder, "--limit", str(limit)]
    return line


def run(words, disks):
    done = subprocess.run(command(words, disks), capture_output=True, text=True)
    assert done.returncode == 0 and done.stderr == "", (words, done.returncode, done.stderr)
    return done.stdout


def start_example(old_disk=None):
    """Sets up README.md's example in a new folder. `old` is a link to `old_disk`, if given."""
    os.chdir(tempfile.mkdtemp(dir=TOP))
    if old_disk:
        os.symlink(old_disk, "old")
    os.makedirs("old/r")
    os.mkdir("new")
    for name in EXAMPLE_TILES:
        with open(f"old/{name}", "wb") as tile:
            tile.write(bytes(1000))
    write_table("tiles.csv", "name,ra,dec", [(name, ra, 0) for name, ra in EXAMPLE_TILES.items()])
    write_table("log.csv", "ra,dec,radius,count", [(0, 0, 2, 1), (0, 0, 1, 5)])
    run("link", EXAMPLE_DISKS)


def start_pairs(moves):
    """Sets up a survey in a new folder. With --neighbors 0, one of each pair of tiles moves."""
    os.chdir(tempfile.mkdtemp(dir=TOP))
    os.mkdir("old")
    os.mkdir("new")
    for tile in range(2 * moves):
        with open(f"old/t{tile}", "wb") as file:
            file.write(bytes(1000))
    rows = [(f"t{tile}", tile // 2 * 360 / moves, 0) for tile in range(2 * moves)]
    write_table("tiles.csv", "name,ra,dec", rows)
    run("link", PAIR_DISKS)


def files_on(disk):
    return sorted(name for _, _, names in os.walk(disk) for name in names)


def numbers(label, report):
    """Returns the first two numbers on the report's line with this label."""
    found = re.search(rf"^{label}: ([\d,]+) (?:->|of) ([\d,]+)", report, re.M)
    return [int(number.replace(",", "")) for number in found.groups()]


def separation(a, b):
    (ra_a, dec_a), (ra_b, dec_b) = map(math.radians, a), map(math.radians, b)
    across = math.cos(dec_a) * math.cos(dec_b) * math.sin((ra_a - ra_b) / 2) ** 2
    along = math.sin((dec_a - dec_b) / 2) ** 2
    return math.degrees(2 * math.asin(min(1, math.sqrt(along + across))))


def score(tiles, patches):
    """Counts the crowded pairs, going by where the links lead now."""
    disk_of = {name: os.readlink(f"sky/{name}")[: -len(name)] for name in tiles}
    total = 0
    for ra, dec, radius, count in patches:
        inside = [name for name, at in tiles.items() if separation(at, (ra, dec)) <= radius]
        on_disk = collections.Counter(disk_of[name] for name in inside)
        total += count * sum(math.comb(n, 2) for n in on_disk.values())
    return total
