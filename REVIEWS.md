# Reviews
Bugs 1 to 5 have since been fixed. README.md gives bug 6 and the owner's questions as limits.

## 2027-01-09, at 9aa6338
Three bugs, worst first. Each starts from README.md's example, after `link`.

### 1. If a disk or the tree is replaced during a run, `apply` breaks sound links and exits 0
```sh
survey apply --patches log.csv --budget 1k --linger 3s &
sleep 1; pkill -P $!; wait          # only so that the next run pauses before its move
survey apply --patches log.csv --budget 5k --linger 3s &
sleep 1; mv new new.was; cp -a new.was new   # every link is sound after this
wait $!; echo $?; cat sky/r/w2
```
**Right:** `sky/r/w2` still leads to a complete copy, as SPEC.md and rule 1 of NOTES.md require. The
run could stop with exit 1, and leave w2 on `old`.

**Seen:** it prints `move r/w2 from old to new`, shows two tiles on `new`, and exits 0. But
`sky/r/w2` leads to no file, and `old/r/w2` has been removed. The only copy is in `new.was`, which
I'd take for a leftover and delete.
- It needs no earlier interruption. When `new` was replaced in that way after 12 of 2,000 moves, the
  run exited 0 and left 1,988 dead links.
- The same happens with `mv sky sky.was; cp -a sky.was sky`. `sky/r/w2` still leads to `old/r/w2`,
  which the run removes. On the large survey, 1,991 links were dead.
- After just `mv new new.was` during a linger, the old copies are removed although their links lead
  nowhere, and the run exits 0.

### 2. A recovery forgets a swap's second old copy, if the first tile's link has changed
Use the swap of TICKET.md's case 4: e1 and e2 begin on `new`, and the log has the rows
`359,0,0.6,1`, `1,0,0.6,1` and `0,0,2,5`. Kill `apply --patches log.csv --budget 5k --linger 3s`
once it has printed `swap r/w2 on old with r/e1 on new`. Then:
```sh
ln -sfn "$PWD/old/r/w2" sky/r/w2
survey apply --patches log.csv --budget 0
```
**Right:** `new/r/e1` is removed. It's the run's own old copy, and nothing of e1 was touched. See
the ticket's second "must hold", and rule 12.

**Seen:** `cleared up after an interrupted step` and exit 0, but `new/r/e1` stays and step.json is
gone. No later `apply` removes it, `check` passes, and it counts toward `new`'s limit for good.

In place of the `ln`, try `rm sky/r/w2` or `rm new/r/w2`. The recovery rightly fails on w2, but it
leaves `new/r/e1` too, though NOTES.md says that one old copy doesn't hold up the others. (With two
plain moves, it doesn't.) Mending the removed link by `rm new/r/w2`, `link` and `apply` then forgets
`new/r/e1` as above.

### 3. A recovery removes my own copy of a tile that was never moved
Make the tiles 300 MiB each, with limits and a budget of 2G. Kill `apply` as soon as
`new/r/.skyspread-draft` exists, so that the run has never made `new/r/w1`. Then:
```sh
cp old/r/w1 old/r/w2 new/r/        # my own backup
survey apply --patches log.csv --budget 0
```
**Right:** both of my files stay. A recovery "removes nothing else of mine" (the ticket, and rules 5
and 12).

**Seen:** `new/r/w1` is removed, with only `cleared up after an interrupted step`, and exit 0. It
had the same bytes as `old/r/w1`, so what's lost is the backup and not the tile.

### For the owner to decide
README.md or NOTES.md names each of these gaps. I tried them, and they could hurt.
- **A recovery can cut a linger short.** Kill a run with `--linger 1m`, and run `apply` without the
  option: the old copies go 0.1 s later, while NFS clients may still hold the old links. Should it
  wait for the interrupted run's linger?
- **A move can change who may read a tile, with no warning.** Tiles moved to a disk below a folder
  of mode 700, between folders whose ACLs name different users, and between folders of mode 750 with
  different owners. Should any of those be refused?
- **`check` passes a tile that has been cut to 0 bytes.** Should sizes be kept?

### What else I tried, and found no bug in
- 3,000 random surveys at the wrap and the poles, many nearly full, against a separate model of the
  score. Each step lowered it, and `apply` printed what `plan` did. After about 1,250 kills, every
  link and limit held, and the recovery left no second copy.
- Copies that differ, a writer on an old copy, two runs at once, hard links, a default ACL, and
  symbolic links in place of tiles and folders, also during a linger.
- Tables that are cut short, piped in, or have a BOM or stray quotes; counts at the overflow limit;
  odd names for tiles and disks, through a kill and a recovery.
- Plans for 100,000 tiles with 64 disks, full disks or whole-sky requests took 3 to 25 s. One
  contrived log is quadratic: a strip of tiles on alternating disks, with one pair out of step, and
  a request for each pair of neighbors whose count falls along the strip. It took 2 s for 8,000
  tiles, and 35 s for 32,000.

Not tried: NFS, real mounts, power cuts, and any user but root.

## 2027-01-09, a second look, at 0c9a54e
Three more bugs, worst first. The code is the same as above, so bugs 1 to 3 still stand.

### 4. A move drops the attributes that it can't copy, removes the original, and exits 0
Start from README.md's example, with `old` on tmpfs and `new` on ext4, which holds about 4 KB of
attributes for each file. After `link`:
```sh
python3 -c 'import os; [os.setxattr(f"old/r/{t}", "user.header", b"x" * 5760) for t in ("w1", "w2")]'
survey apply --patches log.csv --budget 5k; echo $?
python3 -c 'import os; print(os.listxattr("sky/r/w1"), os.listxattr("sky/r/w2"))'
```
**Right:** both tiles still have `user.header`, since NOTES.md says that a moved tile keeps its
attributes. The run could stop with exit 1 and leave them on `old`, as it does for a tile's group.

**Seen:** both tiles move, the exit code is 0, and the last line prints `[] []`. The old copies are
removed, so the attributes are gone for good. Standard error has one line for the two of them, which
names no tile: `A saved file has fewer permissions or fewer attributes than it had before. (said
once an hour)`.
- It also happens within one ext4 file system, to an attribute of 4,000 bytes, if `new/r` has a
  default ACL that names ten users.
- A one-byte attribute is lost too if the new disk has no attributes, or is briefly full or failing.
  I played those with `strace -f -e inject=fsetxattr:error=EOPNOTSUPP`, and with `ENOSPC`, `EDQUOT`
  and `EIO`.
- With `inject=flistxattr:error=EIO:when=1`, the attribute is lost and standard error is empty.

### 5. If the new disk refuses a tile's owner, root's move shuts that owner out, with no warning
Start from README.md's example, after `link`, as root. I had no disk that refuses a `chown`, as NFS
with `root_squash` or a full quota would, so strace plays one.
```sh
chown 1234:1234 old/r/*; chmod 600 old/r/*
strace -f -o /dev/null -e inject=fchown:error=EPERM "$skyspread" --tiles tiles.csv --links sky \
  --disk old --limit 1M --disk new --limit 1M apply --patches log.csv --budget 5k; echo $?
stat -Lc '%n %a %u:%g' sky/r/*
```
**Right:** every tile is still 1234's. NOTES.md says that a moved tile keeps its group, "and its
owner if root moves it". The run could stop with exit 1, and leave the tiles on `old`.

**Seen:** exit 0, and nothing on standard error. w1 and w2 are now `600 0:0`, so their only reader
has lost them, and the old copies are removed. `EDQUOT` does the same.

### 6. With many disks, `apply` lists a whole disk for every move
Make 500,000 tiles in pairs, on 16 disks with a limit of 1G each, and run `link`:
```python
import os
for disk in range(16): os.mkdir(f"d{disk}")
with open("tiles.csv", "w") as table:
    print("name,ra,dec", file=table)
    for tile in range(500_000):
        pair = tile // 2
        open(f"d{pair % 16}/{tile}", "w").write("x")
        print(tile, pair % 1000 / 10, pair // 1000 / 10, sep=",", file=table)
```
Then time `apply --neighbors 0 --budget 4k`, which makes 4,000 moves.

**Right:** about 17 s, which the same tiles and as many moves take on 4 disks. NOTES.md gives
measuring "up to a tenth of the run's time".

**Seen:** 281 s, of which 6 s are needed with a budget of 0. Under strace, 300 moves added 316
listings of a whole disk. At that rate, the full plan's 250,000 moves would take nearly five hours.
- It isn't just that layout. With a grid of 500,000 tiles scattered at random, 3,000 moves with
  `--neighbors 0.15` took 55 s on 16 disks and 12 s on 4. `plan` took 9 s and 7 s.
- The cost was up to 70 ms a move, so it matters most where tiles are small.

### For the owner to decide
- **An ACL that shuts someone out of an open folder is lost on a move.** `old/r` had mode 755 and
  the entry `user:1234:---`, and `new/r` had mode 755 and no ACL. Tiles moved with no warning.
  README.md asks nothing more "if everyone may enter", but here not everyone may. Should such
  folders match?

### What else I tried, and found no bug in
- 7,077 runs of the built program with a failing system call, once or from then on, at each file
  call of two moves, a swap and a swap on nearly full disks. Every link and limit held, and the next
  `apply` left no second copy. They found only the losses of bugs 4 and 5.
- Moves between tmpfs and ext4 with attributes that fit, times before 1970 and after 2262, other
  users' tiles and folders, a umask of 077, and an old copy that's immutable.
- SIGINT, SIGTERM, SIGHUP and SIGQUIT during a linger; a full or closed standard output; and a
  recovery of 10,000 old copies, which took 8 s with a linger of 2 s.
- Disks with FIFOs, link loops, names that aren't UTF-8, folders 1,500 deep, or files that come and
  go while they're listed. A second tree inside the first, or inside one of its disks. 600 disks.
- Odd and extreme sizes and lingers, and tables with blank cells, uneven rows or a repeated column.
- Plans for 20,000 tiles with patches of up to thousands, on roomy and full disks: 2 to 26 s.

Not tried: NFS, mounting or unmounting a disk, power cuts, and running as any user but root.
