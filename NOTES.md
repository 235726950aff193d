# Notes

## Open questions
SPEC.md is a short brief, so these were decided here. The owner may want them otherwise.
- **What is the crowding score?** For each request, the number of pairs of its tiles that share a
  disk, added up over the log. Tiles that nobody has requested together add nothing.
- **What shape is a patch?** A circle on the sky, as in a cone search.
- **What counts toward a limit?** The lengths of all the files in the folder, tiles or not.
- **What about a disk that is over its limit to begin with?** It gets no tile that doesn't fit, but
  it isn't emptied for its own sake, since every move has to lower the score.
- **Does the plan have to be the best one possible?** No: finding that is NP-hard. The search is
  greedy, and prefers the most relief for each byte.
- **Do other programs write to the disks during a run?** It's assumed that they seldom do. A disk is
  measured again between moves, for up to a tenth of the run's time, so a file that arrives between
  a measurement and the end of a copy can still take it over its limit. Then only `check` says so.
  Tiles are taken to be read-only: a move stops if it sees its tile or its link change, but it can't
  see a write in the instant before it replaces the link or removes the old copy.
- **Should a tile go to a folder with other permissions?** It does, if the folder is already there.
  So a tile that only its folder's mode kept private can become readable, or readers can be shut
  out. The disks' top folders aren't compared either. Such moves could be refused instead.
- **Should half a swap be finished, or undone?** The next `apply` finishes it, even with a budget of
  0, and leaves that tile out of "bytes copied". Until it can, the score may be higher than before
  the swap, and `apply` does nothing else. Undoing it would also copy a tile.
- **Is each folder a disk of its own?** It's taken to be, even if two are on one device. The score
  then falls with no gain in speed. `link` could warn of that.
- **Should `check` look inside the tiles?** It doesn't, since no sizes or checksums are kept. A tile
  that another program has cut short passes.

## Rules that must always hold
1. A tile's public link leads to a complete copy at all times, even after a crash or a power cut.
2. No move takes a disk over its limit, even while the tile is on two disks.
3. Each accepted move or swap strictly lowers the crowding score.
4. A plan never copies more bytes than its budget.
5. Nothing of mine is overwritten or deleted, except a copy of a tile that has just been moved.
6. A patch has the same tiles wherever it lies: across right ascension 0, or over a pole.

## Other rules
- A plan moves a tile at most once. A second run may find a little more relief.
- A swap is two moves, so one of its disks needs room for a whole tile. Two full disks can't swap.
- If the budget is tight, the search also tries the most relief for each step, whatever its bytes,
  and keeps the better plan.
- A patch of over 512 tiles counts in the score, but its tiles aren't tried as swaps with each other.
- If the second tile of an interrupted swap no longer fits, the swap is left half made, and the run
  says so.
- If something else has replaced a tile's link by the end of its copy, the run stops, and keeps that
  and both copies. A link that was only removed is made again.
- Any change to a tile during its copy stops the run, even a `chmod` or a new hard link to it. Its
  link stays where it was.
- A tile that's open for writing gets no link. `apply` stops before a step that would move one.
- A tile isn't sent to a disk where something else has its name.
- A moved tile keeps its mode, group, attributes and modification time, and its owner if root moves
  it, but no set-ID or sticky bit. A new folder gets the whole mode, the group and the ACL of its
  twin on the old disk, but not its default ACL. Emptied folders stay.
- A sparse file counts at its full length, and its copy isn't sparse. Each hard link counts in full.
- A limit isn't compared with the file system's free space. If that runs out, the run stops.
- `plan` and `apply` refuse to start unless every tile's link holds the full path of its copy on a
  listed disk. `link` never changes an existing link, and skips a tile that's on several disks.
- A disk belongs to one tree, which its link `.skyspread/owner` names. `apply` refuses a disk without
  one, since it may not be mounted. After moving the tree, remove those links and run `link`.
- `link` notes each disk's path in the tree, and refuses to run if such a disk has lost its
  `.skyspread` folder. After putting a new disk at an old one's path, make that folder on it.
- The disks and the tree can't be inside one another. `link` also refuses a new disk that's above or
  below a disk of any tree. To see that, the program may read outside the folders that it's given.
- `link` and `apply` run alone. A run that would overlap with one of them exits with 1.
- Names that begin with `.skyspread` are the program's own, and no tile may have one.
- A request is refused if the score could overflow, which takes about 10^18 pairs.
