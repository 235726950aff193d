# Reviews

## 2027-01-09, at 9aa6338
Three bugs, worst first. Each starts from README.md's example, after `link`.

### 1. If a disk or the tree is replaced during a run, `apply` breaks sound links and exits 0
```sh
survey apply --patches log.csv --budget 1k --linger 3s &
sleep 1; pkill -P $!; wait          # only so that the next run pauses before its move
survey apply --patches log.csv --budget 5k --linger 3s &
sleep 1; mv new new.was; cp -a new.was new   # every link is sound after this
wait $!; echo $?; cat sky/r/w2
```
**Right:** `sky/r/w2` still leads to a complete copy, as SPEC.md and rule 1 of NOTES.md require. The
run could stop with exit 1, and leave w2 on `old`.

**Seen:** it prints `move r/w2 from old to new`, shows two tiles on `new`, and exits 0. But
`sky/r/w2` leads to no file, and `old/r/w2` has been removed. The only copy is in `new.was`, which
I'd take for a leftover and delete.
- It needs no earlier interruption. When `new` was replaced in that way after 12 of 2,000 moves, the
  run exited 0 and left 1,988 dead links.
- The same happens with `mv sky sky.was; cp -a sky.was sky`. `sky/r/w2` still leads to `old/r/w2`,
  which the run removes. On the large survey, 1,991 links were dead.
- After just `mv new new.was` during a linger, the old copies are removed although their links lead
  nowhere, and the run exits 0.

### 2. A recovery forgets a swap's second old copy, if the first tile's link has changed
Use the swap of TICKET.md's case 4: e1 and e2 begin on `new`, and the log has the rows
`359,0,0.6,1`, `1,0,0.6,1` and `0,0,2,5`. Kill `apply --patches log.csv --budget 5k --linger 3s`
once it has printed `swap r/w2 on old with r/e1 on new`. Then:
```sh
ln -sfn "$PWD/old/r/w2" sky/r/w2
survey apply --patches log.csv --budget 0
```
**Right:** `new/r/e1` is removed. It's the run's own old copy, and nothing of e1 was touched. See
the ticket's second "must hold", and rule 12.

**Seen:** `cleared up after an interrupted step` and exit 0, but `new/r/e1` stays and step.json is
gone. No later `apply` removes it, `check` passes, and it counts toward `new`'s limit for good.

In place of the `ln`, try `rm sky/r/w2` or `rm new/r/w2`. The recovery rightly fails on w2, but it
leaves `new/r/e1` too, though NOTES.md says that one old copy doesn't hold up the others. (With two
plain moves, it doesn't.) Mending the removed link by `rm new/r/w2`, `link` and `apply` then forgets
`new/r/e1` as above.

### 3. A recovery removes my own copy of a tile that was never moved
Make the tiles 300 MiB each, with limits and a budget of 2G. Kill `apply` as soon as
`new/r/.skyspread-draft` exists, so that the run has never made `new/r/w1`. Then:
```sh
cp old/r/w1 old/r/w2 new/r/        # my own backup
survey apply --patches log.csv --budget 0
```
**Right:** both of my files stay. A recovery "removes nothing else of mine" (the ticket, and rules 5
and 12).

**Seen:** `new/r/w1` is removed, with only `cleared up after an interrupted step`, and exit 0. It
had the same bytes as `old/r/w1`, so what's lost is the backup and not the tile.

### For the owner to decide
README.md or NOTES.md names each of these gaps. I tried them, and they could hurt.
- **A recovery can cut a linger short.** Kill a run with `--linger 1m`, and run `apply` without the
  option: the old copies go 0.1 s later, while NFS clients may still hold the old links. Should it
  wait for the interrupted run's linger?
- **A move can change who may read a tile, with no warning.** Tiles moved to a disk below a folder
  of mode 700, between folders whose ACLs name different users, and between folders of mode 750 with
  different owners. Should any of those be refused?
- **`check` passes a tile that has been cut to 0 bytes.** Should sizes be kept?

### What else I tried, and found no bug in
- 3,000 random surveys at the wrap and the poles, many nearly full, against a separate model of the
  score. Each step lowered it, and `apply` printed what `plan` did. After about 1,250 kills, every
  link and limit held, and the recovery left no second copy.
- Copies that differ, a writer on an old copy, two runs at once, hard links, a default ACL, and
  symbolic links in place of tiles and folders, also during a linger.
- Tables that are cut short, piped in, or have a BOM or stray quotes; counts at the overflow limit;
  odd names for tiles and disks, through a kill and a recovery.
- Plans for 100,000 tiles with 64 disks, full disks or whole-sky requests took 3 to 25 s. One
  contrived log is quadratic: a strip of tiles on alternating disks, with one pair out of step, and
  a request for each pair of neighbors whose count falls along the strip. It took 2 s for 8,000
  tiles, and 35 s for 32,000.

Not tried: NFS, real mounts, power cuts, and any user but root.
