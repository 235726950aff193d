# Notes
README.md defines the terms that are used here.

## Rules that must always hold
1. A tile's public link leads to a complete copy at all times, even after a crash or a power cut.
2. No move takes a disk over its limit, even while the tile is on two disks. When `apply` exits with
   0, each disk that it copied to, even to finish a swap, was within its limit when measured at the
   end.
3. Each accepted move or swap strictly lowers the crowding score, and doesn't raise its logged part.
   A swap is judged as a whole.
4. A plan never copies more bytes than its budget.
5. Nothing of mine is overwritten or removed, except the spare copy of a tile that a run was moving.
   That goes only once the tile's link, followed by its path, has led to another complete copy for
   the whole linger. However a run is stopped, the next `apply` can clear up every copy that it
   left, except that a file which can't be told from mine is kept and named. That includes the old
   copies on a disk that I've replaced with a copy, and one whose time of change has moved on a disk
   that keeps no time of creation.
6. A patch has the same tiles, and a tile the same neighbors, wherever it lies: across right
   ascension 0, or over a pole.
7. A tile moves only between folders that match, and only if it keeps the attributes that README.md
   counts, and its owner if root moves it. So a private tile stays private, and a public one stays
   public.
8. The program reads only its tables, its tree and its disks. The one exception is that `link` looks
   for `.skyspread/owner` in each folder above a new disk.
9. The trial log never changes which steps are made.

## Other rules
### The plan
- An assumed request has the radius of `--neighbors`, whatever its own tile's radius.
- A run is refused if the score could overflow, which takes about 10^18 pairs, logged and assumed
  together. A request that's left out, or in the trial log, is refused only if its figure in the
  report could overflow.
- A plan moves a tile at most once. A second run may find a little more relief.
- If the budget is tight, the search also tries the most relief for each step, whatever its bytes,
  and keeps the better plan.
- A step that's barred for raising the logged part hides neither that tile's other disks nor its
  swaps, even one with a distant tile whose move makes up for it.
- A patch of over 512 tiles counts in the score, but its tiles aren't tried as swaps with each
  other. With `--neighbors` they are, if they also share a smaller patch, or are in just the same
  wide ones. Any other swap is priced as its two moves, so one that only gains by a wide patch can
  be missed.
- A tile isn't sent to a disk where something else has its name.
- If tiles from folders that don't match all want a disk that lacks the folder, the plan's first
  such step decides what it will be like, and the others can't follow.
- Two disks get a line about folders that don't match if one of them has a tile in such a folder,
  whether or not that tile would have moved.

### Room on a disk
- Each folder is a disk of its own, even if two are on one device. The score then falls with no gain
  in speed.
- The lengths of all the files in a disk's folder count toward its limit, tiles or not. Each hard
  link counts in full. So does a sparse file, and its copy isn't sparse.
- A disk that's over its limit to begin with gets no tile that doesn't fit, but it isn't emptied for
  its own sake, since every move has to lower the score.
- A swap is two moves, so one of its disks needs room for a whole tile. Two full disks can't swap.
- Other programs are taken to seldom write to the disks during a run. A disk is measured again
  before a copy, once ten times as long as its last measurement took has passed. A file that arrives
  between a measurement and the end of a copy can still take a disk over its limit. That copy stays.
- A limit isn't compared with the file system's free space. If that runs out, the run stops, even if
  it's only taken by old copies that linger.

### A move
- A moved tile keeps its mode, group and modification time, but no set-ID or sticky bit. A new
  folder gets the whole mode, the group and the ACL of its twin on the old disk, but not its default
  ACL. Emptied folders stay.
- A folder that root makes gets its twin's owner too. If the disk refuses that, the tile stays where
  it is, unless everyone may enter the folder.
- Tiles are taken to be read-only. Any change to a tile during its copy stops the run, even a
  `chmod` or a new hard link to it, and its link stays where it was.
- If something else has replaced a tile's link by the end of its copy, the run stops, and keeps that
  and both copies. A link that was only removed by then is made again. If a link is removed or made
  again while its old copy lingers, both copies stay and the run stops.
- The tree and the disks of a move have to stay at both the path that I gave and the full path that
  it led to. A disk that has no move left to make or clear up isn't looked for.
- Old copies go in the order of their moves: before a step, when a move needs their room, and after
  the last step. So a swap isn't stopped halfway by copies that differ, unless it needed room.
- After the last step, and in a recovery, an old copy that can't be removed doesn't hold up the
  others, even the other tile of its swap. The run then fails, and names the first.

### A recovery
- The tables and the angles are all checked before an interrupted step is touched.
- A recovery's old copies are all gone before the run makes a plan. The second half of a swap shares
  their wait, unless an old copy is in its way.
- Until half a swap is finished, the score or its logged part may be higher than before the swap.
- If I point a swap's first link back after an interruption, a second tile that has moved stays
  moved.
- A record from before files were marked has less to go on. An original is cleared up if it hasn't
  changed since that record was written. A new copy that no link leads to is kept, and named.
- After an interrupted run, `plan` and `check` name one tile, from its latest unfinished step.

### The tree and the disks
- `plan` and `apply` refuse to start unless every tile's link holds the full path of its copy on a
  listed disk. `link` never changes an existing link, and skips a tile that's on several disks or is
  open for writing.
- A disk belongs to one tree, which its link `.skyspread/owner` names. `apply` refuses a disk
  without one, since it may not be mounted. After moving the tree, remove those links and run
  `link`.
- `link` notes each disk's path in the tree, and refuses to run if such a disk has lost its
  `.skyspread` folder. After putting a new disk at an old one's path, make that folder on it.
- The disks and the tree can't be inside one another. `link` also refuses a new disk that's above or
  below a disk of any tree.
- `link` and `apply` run alone. A run that would overlap with one of them exits with 1.
- Names that begin with `.skyspread` are the program's own, and no tile may have one.
